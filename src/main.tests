// These tests run the real main on a simulated machine.
import server/scenarios { CommandResult, run_command, start_command, write_file }
import ./inventory { Money }
import ./json_samples { heir_json, inventory_json, item_json }

const family: [u8] = embed "../examples/family.json"
const marked_car: [u8] = embed "../examples/marked.json"

fn with_tool(scene: fn()) {
  scenarios.run(main, autostart: false, () => {
    write_file("family.json", family)
    scene()
  })
}

fn divide_inventory(source: Str) -> CommandResult {
  write_file("inventory.json", source)
  run_command("divide inventory.json")
}

fn refused(message: Str) -> CommandResult {
  CommandResult { exit_code: 1, stderr: "heirlooms: {message}\n" }
}

// The commands and their exit codes.

test "each command prints its report" with scenarios {
  divided = divide(heirlooms.read_estate(family))
  with_tool(() => {
    expect run_command("divide family.json") == CommandResult { stdout: summary(divided) }
    expect run_command("statement family.json ben")
      == CommandResult { stdout: statement_text(statement_for(divided, 1)) }
    expect run_command("--help").stdout.contains("statement")
  })
}

test "a mistake in the inventory or the heir's name exits with 1" with scenarios {
  with_tool(() => {
    expect divide_inventory(inventory_json([], []))
      == refused("the shares add up to 0/1, and not to the whole")
    expect divide_inventory(inventory_json([], [], cash: -5))
      == refused(`"cash": must be from 0 to 1,000,000,000,000,000`)
    expect run_command("statement family.json Dan") == refused(`no heir is named "Dan"`)
  })
}

test "an inventory's mistakes are refused one at a time, in a fixed order" with scenarios {
  ann_values = [("Pot", 20), ("Sofa", 100), ("Clock", 20)]
  ann = heir_json("Ann", ann_values, yearly_limit: 50)
  ben = heir_json("Ben", [("Pot", 20)], share: "1/3")
  pot = item_json("Pot", 10, set: "Tea set")
  ring = item_json("Ring", 10, left_to: "Di")
  sofa = item_json("Sofa", 0, sell: "true")
  ben_with_half = heir_json("Ben", [("Pot", 20)])

  // Each refusal, with the entry that it's about and that entry once it's mended.
  mistakes: List<(Text, Text, Text)> = [
    ("the shares add up to 5/6, and not to the whole", ben, ben_with_half),
    (`"Ann" has a yearly_limit, but the inventory has no terms`, ann, heir_json("Ann", ann_values)),
    (
      `only one item is in the set "Tea set"; check how the others spell it`,
      pot,
      item_json("Pot", 10),
    ),
    (
      `"Ring" is left to "Di", who isn't among the heirs`,
      ring,
      item_json("Ring", 10, left_to: "Ben"),
    ),
    (
      `"Sofa" is marked to be sold for nothing, but an heir wants it; unmark it, or check its sale_price`,
      sofa,
      item_json("Sofa", 10, sell: "true"),
    ),
    (
      `"Ben" hasn't valued "Clock"; if they don't want it, write what it would sell for`,
      ben_with_half,
      heir_json("Ben", [("Pot", 20), ("Clock", 20)]),
    ),
  ]

  with_tool(() => {
    var source = inventory_json([pot, ring, sofa, item_json("Clock", 10)], [ann, ben])
    for (message, wrong, mended) in mistakes {
      expect divide_inventory(source) == refused(message)
      source = source.replace(wrong, mended)
    }

    expect divide_inventory(source).exit_code == 0
  })
}

test "a missing file or operand exits with 2" with scenarios {
  with_tool(() => {
    expect run_command("divide x")
      == CommandResult { exit_code: 2, stderr: "heirlooms: \"x\": no such file or folder\n" }
    expect run_command("statement family.json").exit_code == 2
  })
}

test "a reader that goes away ends the tool with 141" with scenarios {
  with_tool(() => {
    process = start_command("divide family.json")
    process.close_output()
    expect process.wait_for_exit(1m) == 141
  })
}

// Names.

// Mary Ann's name and the clock's are each spelled in two ways.
fn wall_clock() -> Text {
  items = [item_json("Wall clock", 10), item_json("Ring", left_to: "Mary  Ann")]
  mary_ann = heir_json("Mary Ann", [("Wall\u{a0}clock", 100)], cash_limit: 100)
  inventory_json(items, [mary_ann, heir_json("Ben", [("Wall clock", 60)])])
}

test "odd spaces don't matter in a valuation, a bequest or the command line" with scenarios {
  with_tool(() => {
    write_file("clock.json", wall_clock())
    text = run_command("statement clock.json Mary\u{a0}Ann").stdout
    expect text.starts_with("""
      Statement for Mary Ann

      Left to you in the will
        Ring

      You receive                                Your valuation
        Wall clock                                       100.00
      """)
    expect text.ends_with("You pay 40.00. Your limit is 100.00.\n")
  })
}

test "names that print alike, or as nothing, are refused" with scenarios {
  with_tool(() => {
    clocks = wall_clock().replace("Wall clock", "Clock").replace("Ring", "Clock\u{200b}")
    expect divide_inventory(clocks) == refused("two items are named \"Clock\u{200b}\"")
    expect divide_inventory(wall_clock().replace("Ben", "Mary\u{a0}Ann"))
      == refused("two heirs are named \"Mary\u{a0}Ann\"")
    expect divide_inventory(wall_clock().replace("Ring", "\u{200b}"))
      == refused(`"items[1].name": can't be blank`)
  })
}

// An item that an heir doesn't want.

// An inventory in which everyone but Dan wants the cabin.
fn cabin_among_four(dans_valuations: [(Str, Int)]) -> Text {
  inventory_json(
    [item_json("Cabin", 70_000)],
    [
      heir_json("Ann", [("Cabin", 100_000)], share: "1/4", cash_limit: 90_000),
      heir_json("Ben", [("Cabin", 100_000)], share: "1/4"),
      heir_json("Cleo", [("Cabin", 100_000)], share: "1/4"),
      heir_json("Dan", dans_valuations, share: "1/4"),
    ],
  )
}

test "an heir who doesn't want an item is told to write its sale price" with scenarios {
  with_tool(() => {
    message = `"Dan" hasn't valued "Cabin"; if they don't want it, write what it would sell for`
    expect divide_inventory(cabin_among_four([])) == refused(message)
  })
}

test "the executor is warned if writing 0 has cost an heir" with scenarios {
  with_tool(() => {
    expect divide_inventory(cabin_among_four([("Cabin", 0)])).stdout == """
      Belongings  Go to
        Cabin     Ann

      Cash                 Share    Paid in   Paid out
        Ann                  1/4  68,750.00
        Ben                  1/4             31,250.00
        Cleo                 1/4             31,250.00
        Dan                  1/4              6,250.00
        The estate's cash              0.00
        Sale proceeds                  0.00
        Total                     68,750.00  68,750.00

      Notes
        "Dan" would get more if everything were sold. Check their low valuations.

      """
  })
}

// Marks.

// Divides an estate whose one item is a painting, which only Ann wants.
fn divide_painting(sell: Str?, sale_price: Money? = 50_000) -> CommandResult {
  ann = heir_json("Ann", [("Painting", 100)], cash_limit: 1000)
  ben = heir_json("Ben", [("Painting", 0)])
  divide_inventory(inventory_json([item_json("Painting", sale_price, sell: sell)], [ann, ben]))
}

test "a marked painting is sold, with no warning about its price" with scenarios {
  with_tool(() => {
    stdout = """
      Belongings  Go to
        Painting  sold   for 50,000.00, by the executor's choice

      Cash                 Share    Paid in   Paid out
        Ann                  1/2             25,000.00
        Ben                  1/2             25,000.00
        The estate's cash              0.00
        Sale proceeds             50,000.00
        Total                     50,000.00  50,000.00

      """
    expect divide_painting(sell: "true") == CommandResult { stdout }
  })
}

test "a sell of false is the same as none" with scenarios {
  with_tool(() => {
    kept = divide_painting(sell: "false")
    expect kept == divide_painting(sell: none)
    expect kept.stdout == """
      Belongings  Go to
        Painting  Ann

      Cash                 Share  Paid in  Paid out
        Ann                  1/2    25.00
        Ben                  1/2              25.00
        The estate's cash            0.00
        Sale proceeds                0.00
        Total                       25.00     25.00

      Notes
        "Painting" would sell for more than any heir valued it.
        "Ann" would get more if everything were sold. Check their low valuations.
        "Ben" would get more if everything were sold. Check their low valuations.

      """
  })
}

test "a mark with no sale price, or that isn't true or false, exits with 1" with scenarios {
  with_tool(() => {
    expect divide_painting(sell: "true", sale_price: none)
      == refused(`"Painting" needs a sale_price, since it's marked to be sold`)

    for value in [`"yes"`, "1", "0", `"true"`] {
      expect divide_painting(sell: value) == refused(`"items[0].sell": must be true or false`)
    }

    expect divide_painting(sell: "null") == refused(`"items[0].sell": is null`)
  })
}

test "an heir's statement is the same whether or not they valued a marked car" with scenarios {
  with_tool(() => {
    for valuation in [`"Car": 20000, `, ""] {
      write_file("marked.json", marked_car.replace(`"Car": 20000, `, valuation))
      expect run_command("statement marked.json Ann").stdout == """
        Statement for Ann

        You receive                                Your valuation
          Piano                                          9,000.00

        Sold                                       Your valuation
          Car                                                      for 12,000.00

        Your account, in your own valuations
          All the belongings, apart from bequests        9,000.00
          The estate's cash                              3,000.00
          Sold by the executor's choice                 12,000.00
          Your share of those (2/3)                     16,000.00
          Plus your part of the surplus                    600.00
          Due to you                                    16,600.00
          Less the belongings that you receive           9,000.00
          Balance                                        7,600.00

        You receive 7,600.00 in cash.

        """
    }
  })
}

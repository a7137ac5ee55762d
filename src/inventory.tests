import ./division { divide }
import ./json_samples { heir_json, inventory_json, item_json }
import ./samples { Spelling, padding, terms_of }

const sample = """
  \{"cash": 10.50,
   "items": [
     \{"name": "Table", "sale_price": 3, "set": "Dining set"},
     \{"name": "Piano", "sale_price": 40},
     \{"name": "Chairs", "sale_price": 2, "set": "dining set"},
     \{"name": "Ring", "left_to": "cy"}],
   "heirs": [
     \{"name": "Ann", "share": "2/3", "cash_limit": 5,
      "valuations": \{"Piano": 90, "Table": 7, "Chairs": 1, "Ring": 1000}},
     \{"name": "Bob", "share": "1/3", "cash_limit": 0.01,
      "valuations": \{"chairs": 4, "table": 0, "piano": 60}},
     \{"name": "Cy", "share": "0", "cash_limit": 0}]}
  """

fn verdict(source: Str) -> Text {
  _ = read_estate(source) catch e { return "{e}" }
  "accepted"
}

// The message for the sample with one mistake in it.
fn refusal(right: Str, wrong: Str) -> Text { verdict(sample.replace(right, wrong)) }

// The inventory with each of these items marked to be sold.
fn marking(source: Str, items: [Str]) -> Text {
  var marked = Text(source)
  for item in items {
    marked = marked.replace("\"name\": \"{item}\"", "\"name\": \"{item}\", \"sell\": true")
  }

  marked
}

// An inventory with these terms, in which Ann would pay over the years and Ben wait.
fn cabin_on(terms: Str?, yearly_limit: Money = 9000, wait_limit: Money = 30_000) -> Text {
  ann = heir_json("Ann", [("Cabin", 100_000)], cash_limit: 15_000, yearly_limit: yearly_limit)
  ben = heir_json("Ben", [("Cabin", 80_000)], wait_limit: wait_limit)
  inventory_json([item_json("Cabin", 70_000)], [ann, ben], terms: terms)
}

// Bequests, sets and lots.

test "an inventory becomes bequests and lots" {
  expect read_estate(sample) == Estate {
    cash: 1050,
    heirs: [
      Heir { name: "Ann", parts: 2, cash_limit: 500 },
      Heir { name: "Bob", parts: 1, cash_limit: 1 },
      Heir { name: "Cy", parts: 0, cash_limit: 0 },
    ],
    lots: [
      Lot {
        name: "Dining set",
        contents: ["Table", "Chairs"],
        sale_price: 500,
        valuations: [800, 400, 0],
      },
      Lot { name: "Piano", sale_price: 4000, valuations: [9000, 6000, 0] },
    ],
    bequests: [Bequest { item: "Ring", heir: 2 }],
  }
}

test "a bequest comes out of its set, and the rest stay together" {
  estate =
    read_estate(sample.replace(`"Ring", "left_to"`, `"Ring", "set": "Dining set", "left_to"`))
  expect estate.bequests == [Bequest { item: "Ring", heir: 2, taken_from: "Dining set" }]
  expect estate.lots == read_estate(sample).lots
}

// A generated item is in one of two sets or none, and is left to one of two heirs or nobody.
type Figure = Int where 0 <= it <= 9
data DrawnItem { set: Bool?, left_to: Bool?, figure: Figure }

test "every item is in one bequest or one lot, with the rest of its set" (drawn: List<DrawnItem>) {
  items = List.filled_by(drawn.size, at => Item {
    name: "item {at}",
    sale_price: Money(drawn[at].figure),
    set: drawn[at].set.map(set => Name("set {set}")),
    left_to: drawn[at].left_to.map(heir => Name("heir {heir}")),
  })

  half = Share.of(1, 2) else panic("that's a share")
  valuations = Map.of(items, item => (Text(item.name), Amount((item.sale_price else 0) * 2)))
  heirs = [false, true].map(heir => HeirEntry {
    name: "heir {heir}",
    share: half,
    cash_limit: 0,
    valuations,
  })

  inventory = Inventory { cash: 0, items, heirs }
  if [false, true].any(set => drawn.count(item => item.set == set) == 1) {
    expect inventory.to_estate() fails :set_of_one(_)
    return
  }

  estate = inventory.to_estate()
  listed =
    estate.lots.flat_map(lot => if lot.contents.is_empty() { [lot.name] } else { lot.contents })
  expect (listed + estate.bequests.map(bequest => bequest.item)).sorted()
    == items.map(item => Text(item.name)).sorted()
  for item in items {
    if item.left_to is some(heir) {
      expect estate.bequests.any(
        gift => gift.item == item.name and estate.heirs[gift.heir].name == heir
      )
    } else if item.set is some(set) {
      lot = estate.lots.first_where(lot => lot.name == set) else panic("the set is a lot")
      expect lot.contents.has(item.name)
    }
  }

  dollars = drawn.sum(item => if item.left_to is none { item.figure } else { 0 })
  expect estate.lots.sum(lot => lot.sale_price) == dollars * 100
  expect estate.lots.sum(lot => lot.valuations[1]) == dollars * 200
}

// An inventory with this item, and with a stool and a metronome that are in the set "Piano".
fn music_room(piano: Text, metronomes_set: Str? = "Piano") -> Text {
  stool = item_json("Stool", 50, set: "Piano")
  inventory_json(
    [piano, stool, item_json("Metronome", 20, set: metronomes_set)],
    [
      heir_json("Ann", [("Piano", 5000), ("Stool", 50), ("Metronome", 20)], cash_limit: 9000),
      heir_json("Ben", [("Piano", 4000), ("Stool", 100), ("Metronome", 40)], cash_limit: 9000),
    ],
  )
}

test "an item can't have the name of a set that it isn't in" {
  piano = each(
    item_json("piano", 3000),
    item_json("piano", 3000, left_to: "Ben"),
    item_json("piano", 3000, set: "Parlor"),
  )

  expect verdict(music_room(piano))
    == `"piano" has the name of a set that it isn't in; put it in the set, or rename one of them`
}

test "an item is named even if the set with its name has only one item" {
  source = music_room(item_json("Piano", 3000), metronomes_set: none)
  expect read_estate(source) fails Problem.outside_its_set("Piano")
}

test "an item may be in the set of its own name" {
  division = divide(read_estate(music_room(item_json("Piano", 3000, set: "Piano"))))
  expect division.fates == [:to_heir(0)] and division.cash == [-2302_50, 2302_50]
  expect verdict(music_room(item_json("piano", 3000, set: " PIANO", left_to: "Ben"))) == "accepted"
}

// Names.

// Ann wants the pot and the jug. Ben wants the cups and the saucers, whose set is spelled this way.
fn tea_things(spelling: Str) -> Text {
  items = ["Pot", "Jug"].map(name => item_json(name, 10, set: "Tea set"))
    + ["Cups", "Saucers"].map(name => item_json(name, 10, set: spelling))
  inventory_json(items, [
    heir_json("Ann", [("Pot", 100), ("Jug", 100), ("Cups", 50), ("Saucers", 50)], cash_limit: 1000),
    heir_json("Ben", [("Pot", 50), ("Jug", 50), ("Cups", 80), ("Saucers", 80)], cash_limit: 1000),
  ])
}

test "a set stays together if its name is pasted with odd spaces" {
  division = divide(read_estate(tea_things(each("Tea\u{a0}set", "Tea  set", "Tea set\u{200b}"))))
  expect division.estate.lots.map(lot => lot.name) == ["Tea set"]
  expect division.estate.lots[0].contents == ["Pot", "Jug", "Cups", "Saucers"]
  expect division.fates == [:to_heir(0)] and division.cash == [-140_00, 140_00]
}

test "a name without its space is another set" {
  division = divide(read_estate(tea_things(each("Teaset", "Tea\u{200b}set"))))
  expect division.fates == [:to_heir(0), :to_heir(1)] and division.cash == [-10_00, 10_00]
}

test "however a name is pasted, it names the same set, item or heir" (
  one: Spelling,
  other: Spelling,
) {
  pot = Item { name: one.of("Tea pot"), sale_price: 1, set: one.of("Tea set"), left_to: none }
  jug = Item { ..pot, name: "Jug", set: other.of("Tea set") }
  ring = Item { name: "Ring", sale_price: none, set: none, left_to: other.of("Mary Ann") }
  heir = HeirEntry {
    name: one.of("Mary Ann"),
    share: Share.of(1, 1) else panic("that's a share"),
    cash_limit: 0,
    valuations: Map.of_pairs([(other.of("Tea pot"), Amount(5)), ("Jug", Amount(2))]),
  }

  inventory = Inventory { cash: 0, items: [pot, jug, ring], heirs: [heir] }
  estate = inventory.to_estate()
  expect estate == Estate {
    cash: 0,
    heirs: [Heir { name: heir.name, parts: 1, cash_limit: 0 }],
    lots: [
      Lot {
        name: one.of("Tea set"),
        contents: [pot.name, "Jug"],
        sale_price: 200,
        valuations: [700],
      },
    ],
    bequests: [Bequest { item: "Ring", heir: 0 }],
  }

  expect find_heir(estate.heirs, other.of("Mary Ann")) == 0

  twin = HeirEntry { ..heir, name: other.of("Mary Ann") }
  expect Inventory { ..inventory, heirs: [heir, twin] }.to_estate() fails :repeated_heir(_)

  second_pot = Item { ..ring, name: other.of("Tea pot") }
  expect Inventory { ..inventory, items: [pot, jug, second_pot] }.to_estate() fails :repeated_item(
    _
  )

  namesake = Item { ..ring, name: other.of("Tea set") }
  expect Inventory { ..inventory, items: [pot, namesake] }.to_estate() fails :outside_its_set(_)

  var twice = copy inventory
  twice.heirs[0].valuations[one.of("TEA POT")] = 5
  expect twice.to_estate() fails :repeated_valuation(_, _)
}

test "a name with nothing visible in it is blank" (drawn: List<u8>) {
  expect Name.of(padding(drawn)) is none
  expect Name.of(padding(drawn) + ".") is not none
}

// Terms.

test "the terms and each heir's limits are read" {
  estate = read_estate(cabin_on(`"years": 4, "interest": "5%"`))
  expect estate.terms == terms_of(4, 500)
  expect estate.heirs == [
    Heir { name: "Ann", parts: 1, cash_limit: 15_000_00, yearly_limit: 9000_00 },
    Heir { name: "Ben", parts: 1, cash_limit: 0, wait_limit: 30_000_00 },
  ]

  expect read_estate(cabin_on(`"years": 30, "interest": "20%"`)).terms == terms_of(30, 2000)
  expect read_estate(cabin_on(`"years": 1, "interest": "0%"`)).terms == terms_of(1, 0)
}

test "the years have to be whole, and from 1 to 30" {
  expect verdict(cabin_on(`"interest": "5%", "years": ` + each("0", "31")))
    == `"terms.years": must be a whole number from 1 to 30`
  expect verdict(cabin_on(`"interest": "5%", "years": 2.5`))
    == `"terms.years": must be a whole number`
}

test "the interest has to be a percentage from 0% to 20%, with at most two decimals" {
  interest = each(`"20.01%"`, `"4.125%"`, `"-1%"`, `"4"`)
  expect verdict(cabin_on(`"years": 4, "interest": ` + interest))
    == `"terms.interest": must be from "0%" to "20%", with a percent sign and at most two decimals`
  expect verdict(cabin_on(`"years": 4, "interest": 4`)) == `"terms.interest": must be a string`
}

test "terms need both of their fields" {
  expect verdict(cabin_on(`"years": 4`)) == `"terms.interest": is needed`
  expect verdict(cabin_on(`"interest": "5%"`)) == `"terms.years": is needed`
}

test "a yearly limit or a wait limit above 0 needs terms" {
  expect verdict(cabin_on(none)) == `"Ann" has a yearly_limit, but the inventory has no terms`
  expect verdict(cabin_on(none, yearly_limit: 0))
    == `"Ben" has a wait_limit, but the inventory has no terms`
  expect verdict(cabin_on(none, yearly_limit: 0, wait_limit: 0)) == "accepted"
}

// Marks.

test "a marked item is taken out of the lots, whoever has valued it" {
  plain = read_estate(sample)
  valuation = each(`"Piano": 90, `, `"Piano": 0, `, `"Piano": 1000000000000000, `, "")
  expect read_estate(marking(sample, ["Piano"]).replace(`"Piano": 90, `, valuation)) == Estate {
    ..plain,
    lots: [plain.lots[0]],
    marked: [MarkedLot { name: "Piano", sale_price: 4000 }],
  }
}

test "a set whose items are marked is sold as one lot, and its valuations aren't added up" {
  source = sample.replace(`"Table": 7`, `"Table": 1000000000000000`)
  expect read_estate(marking(source, ["Table", "Chairs"])).marked
    == [MarkedLot { name: "Dining set", contents: ["Table", "Chairs"], sale_price: 500 }]
}

test "a bequest can't be marked" {
  source = sample.replace(`"left_to"`, each(`"left_to"`, `"sale_price": 9, "left_to"`))
  expect verdict(marking(source, ["Ring"]))
    == `"Ring" is bequeathed, so it can't be marked to be sold`
  expect refusal(`"left_to"`, `"sell": false, "left_to"`) == "accepted"
}

test "part of a set can't be marked, unless the rest is bequeathed" {
  expect verdict(marking(sample, ["Chairs"]))
    == `only part of the set "Dining set" is marked to be sold; mark "Table" too, or take what's marked out of the set`

  source = sample.replace(`"Table", `, `"Table", "left_to": "Bob", `)
  estate = read_estate(marking(source, ["Chairs"]))
  expect estate.marked == [MarkedLot { name: "dining set", contents: ["Chairs"], sale_price: 200 }]
  expect estate.bequests[0] == Bequest { item: "Table", heir: 1, taken_from: "Dining set" }
}

test "a marked item is only sold for nothing if no heir with a share wants it" {
  source = marking(sample, ["Piano"]).replace(`"sale_price": 40`, `"sale_price": 0`)
  only_bob = source.replace(`"Piano": 90, `, "")
  expect verdict(each(source, only_bob))
    == `"Piano" is marked to be sold for nothing, but an heir wants it; unmark it, or check its sale_price`

  only_cy = only_bob
    .replace(`"piano": 60`, `"piano": 0`)
    .replace(`"cash_limit": 0}`, `"cash_limit": 0, "valuations": {"Piano": 5}}`)
  expect read_estate(only_cy).marked == [MarkedLot { name: "Piano", sale_price: 0 }]
}

test "a marked set only has to fetch something as a whole" {
  source = marking(sample, ["Table", "Chairs"]).replace(`"sale_price": 3`, `"sale_price": 0`)
  expect verdict(source) == "accepted"
  expect read_estate(
    source.replace(`"sale_price": 2`, `"sale_price": 0`)
  ) fails Problem.marked_for_nothing("Table")
}

// Other mistakes.

test "each mistake is explained" {
  expect refusal(`"Bob"`, `" ANN"`) == `two heirs are named " ANN"`
  expect refusal(`"name": "Piano"`, `"name": "ring"`) == `two items are named "Ring"`
  expect refusal("2/3", "1/2") == "the shares add up to 5/6, and not to the whole"
  expect refusal("2/3", "1/1000000000")
    == "the shares have no common denominator up to 1,000,000,000"
  expect refusal(`"cy"`, `"Di"`) == `"Ring" is left to "Di", who isn't among the heirs`
  expect refusal("dining set", "dinning set")
    == `only one item is in the set "Dining set"; check how the others spell it`
  expect refusal(`, "sale_price": 40`, "")
    == `"Piano" needs a sale_price, in case nobody can afford it`
  expect refusal(`"table": 0, `, "")
    == `"Bob" hasn't valued "Table"; if they don't want it, write what it would sell for`
  expect refusal(`"table": 0`, `"table": 0, "TABLE": 1`) == `"Bob" has valued "TABLE" twice`
  expect refusal(`"table"`, `"stable"`) == `"Bob" has valued "stable", which isn't among the items`
}

test "a point is a decimal point, even before three zeros" {
  expect read_estate(sample.replace(`"Piano": 90`, `"Piano": 100.000`)).lots[1].valuations[0]
    == 100_00
}

test "a malformed field is named" {
  expect refusal("10.50", "-1") == `"cash": must be from 0 to 1,000,000,000,000,000`
  expect refusal("10.50", "10.505") == `"cash": must have at most 2 digits after the point`
  expect refusal("left_to", "left_too")
    == `"items[3]": line 6: left_too isn't allowed here. Did you mean left_to?`
  expect refusal("2/3", "most")
    == `"heirs[0].share": must be a share of the whole, such as "1/3" or "12.5%"`
  expect refusal(`"Bob"`, `" "`) == `"heirs[1].name": can't be blank`
  expect refusal(`"table": 0`, `"table": 0, "table": 1`)
    == `"heirs[1].valuations.*, line 11": appears twice`
  expect refusal(`"cash_limit": 5,`, "") == `"heirs[0].cash_limit": is needed`
}

test "an estate too large for the arithmetic is refused" {
  too_large = "the estate could come to more than 1,000,000,000,000,000"
  expect refusal("10.50", "999999999999902") == "accepted"
  expect refusal("10.50", "999999999999902.01") == too_large
  expect refusal(`"Table": 7`, `"Table": 1000000000000000`) == too_large
}

test "a marked item counts at its price toward the most that an estate can be worth" {
  source = marking(sample, ["Piano"])
  expect verdict(source.replace("10.50", "999999999999952")) == "accepted"
  expect read_estate(source.replace("10.50", "999999999999952.01")) fails Problem.too_valuable
}

test "damaged input is refused or read, and never panics" (position: u16, new_byte: u8?) {
  source = each(sample, marking(sample, ["Piano"]), cabin_on(`"years": 4, "interest": "5%"`))
  var input = copy source.bytes
  index = Int(position) % input.size
  if new_byte is some(byte) { input[index] = byte } else { input.truncate(index) }
  _ = read_estate(input) catch _ {}
}

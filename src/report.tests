import ./division { divide }
import ./estate { Bequest, Lot, MarkedLot }
import ./inventory
import ./json_samples { heir_json, inventory_json, item_json }
import ./samples {
  DrawnEstate, DrawnTerms, Figure, amounts, borrower, cabin_on_credit, cabin_with_two_lenders,
  estate_of, heir, lender, lot, terms_of, too_many_to_search, with_marked, without_terms,
}

const family: [u8] = embed "../examples/family.json"

// Two heirs owe, one waits, and the last is paid in full now.
fn two_debts() -> Estate {
  heirs = [borrower(1, 0, 500_00), borrower(1, 0, 500_00), lender(1, 500_00), heir(1, 0)]
  lots = [lot([400_00, 400_00, 400_00, 400_00]), lot([0, 320_00, 320_00, 320_00])]
  estate_of(heirs, lots, cash: 400_00, terms: terms_of(1, 250))
}

// Nobody wants the one lot, and a painting and a set are marked.
fn three_sales() -> Estate {
  marked: List<MarkedLot> = [
    MarkedLot { name: "Painting", sale_price: 500_00 },
    MarkedLot { name: "Dining set", contents: ["Table", "Chairs"], sale_price: 80_00 },
  ]

  Estate { ..estate_of([heir(1), heir(1)], [lot([0, 0], 6_00)], cash: 10_00), marked }
}

// The summary's tables.

test "the executor's summary" {
  expect summary(divide(inventory.read_estate(family))) == """
    Belongings        Go to
      Wedding ring    Cleo   bequest
      Cabin           Ann
      Piano           Ben    reassigned
      Dining set      Cleo
        - Table
        - Six chairs
      Sailboat        sold   for 9,000.00, to meet the cash limits
      Quilt           Cleo

    Cash                 Share    Paid in   Paid out
      Ann                  1/2  23,675.00
      Ben                  1/4             26,425.00
      Cleo                 1/4             24,250.00
      The estate's cash         18,000.00
      Sale proceeds              9,000.00
      Total                     50,675.00  50,675.00

    """
}

test "a keepsake that nobody can pay for stays with its winner" {
  letters = lot([500_00, each(400_00, 0)])
  division = divide(estate_of([heir(1, 0), heir(1, 0)], [letters]))
  expect summary(division).lines()[1] == "  lot0      heir0  free of charge"
  expect division.cash == [0, 0]
}

test "the summary lists marked lots as sold, and counts them as proceeds and not as cash" {
  expect summary(divide(three_sales())) == """
    Belongings    Go to
      lot0        sold   for 6.00, nobody wanted it
      Painting    sold   for 500.00, by the executor's choice
      Dining set  sold   for 80.00, by the executor's choice
        - Table
        - Chairs

    Cash                 Share  Paid in  Paid out
      heir0                1/2             298.00
      heir1                1/2             298.00
      The estate's cash           10.00
      Sale proceeds              586.00
      Total                      596.00    596.00

    """
}

test "the summary shows what moves now, who owes or waits, and each year" {
  expect summary(divide(cabin_with_two_lenders())) == """
    Belongings  Go to
      lot0      heir0

    Cash now             Share    Paid in   Paid out
      heir0                1/2  10,000.00
      heir1                1/4              4,872.96
      heir2                1/4             13,127.04
      The estate's cash          8,000.00
      Sale proceeds                  0.00
      Total                     18,000.00  18,000.00

    Instalments over 3 years at 4%       Owes  Waits for
      heir0                         38,500.00
      heir1                                    25,877.04
      heir2                                    12,622.96
      Total                         38,500.00  38,500.00

    Year 1     Paid in  Interest in it   Paid out  Interest in it
      heir0  14,373.34        1,540.00
      heir1                              9,660.76        1,035.08
      heir2                              4,712.58          504.92
      Total  14,373.34        1,540.00  14,373.34        1,540.00

    Year 2     Paid in  Interest in it   Paid out  Interest in it
      heir0  13,859.99        1,026.66
      heir1                              9,315.73          690.05
      heir2                              4,544.26          336.61
      Total  13,859.99        1,026.66  13,859.99        1,026.66

    Year 3     Paid in  Interest in it   Paid out  Interest in it
      heir0  13,346.66          513.33
      heir1                              8,970.70          345.02
      heir2                              4,375.96          168.31
      Total  13,346.66          513.33  13,346.66          513.33

    """
}

test "the summary adds up several debts, and leaves out an heir who neither owes nor waits" {
  expect summary(divide(two_debts())).ends_with("""

    Instalments over 1 year at 2.5%    Owes  Waits for
      heir0                          180.00
      heir1                           20.00
      heir2                                     200.00
      Total                          200.00     200.00

    Year 1   Paid in  Interest in it  Paid out  Interest in it
      heir0   184.50            4.50
      heir1    20.50            0.50
      heir2                             205.00            5.00
      Total   205.00            5.00    205.00            5.00

    """)
}

test "with no debt, the summary is as it would be without terms" {
  estate = each(cabin_on_credit(cash_limit: 45_000_00), cabin_on_credit(yearly_limit: 8999_99))
  expect summary(divide(estate)) == summary(divide(without_terms(estate)))
}

test "a name can't forge a line" {
  forged = "x\nYou pay 0.00\u{1b}"
  var estate = estate_of([heir(1), heir(1)], [lot([1, 2], 3)])
  for at in 0..2 { estate.heirs[at].name = "{forged}{at}" }
  estate.lots[0].name = forged
  estate.bequests.push(Bequest { item: "{forged} too", heir: 0, taken_from: forged })
  estate.marked.push(MarkedLot { name: forged, contents: ["{forged} sold"], sale_price: 1 })
  division = divide(estate)
  text = summary(division) + statement_text(statement_for(division, 0))
  expect not text.contains("\nYou pay 0.00") and not text.contains("\u{1b}")
}

// The summary's notes.

// The notes that end the summary, each of which is indented and has a line to itself.
fn notes_of(division: Division) -> List<Text> {
  text = summary(division)
  (_, some(printed)) = text.cut_text("\n\nNotes\n") else return []
  notes = printed.lines().map(note => Text(note.trim()))
  expect printed == notes.map(note => "  {note}\n").join("")
  notes
}

fn low_note(at: Size) -> Text {
  "\"heir{at}\" would get more if everything were sold. Check their low valuations."
}

fn no_room_note(amount: Str) -> Text {
  "Instalments weren't used. The heirs would have to wait for {amount} more."
}

const gave_up_note = "There were too many plans to try them all. Another might give up less value."
const not_spared_note = "No plan was found that avoids selling the lots of heirs who aren't short."

test "the summary points out what the executor should look into" {
  plain = estate_of([heir(1), heir(1)], [lot([100, 90], 101), lot([0, 0], 5), lot([7, 0], 7)])
  bequests: List<Bequest> = [Bequest { item: "Stool", heir: 0, taken_from: "Piano set" }]
  division = divide(Estate { ..plain, bequests })
  expect summary(division).contains("sold   for 0.05, nobody wanted it\n")
  expect notes_of(division) == [
    `"Stool" is bequeathed, so it was taken out of the set "Piano set".`,
    `"lot0" would sell for more than any heir valued it.`,
    low_note(1),
  ]
}

test "the note on room comes first, and then those on bequests, on lots and on heirs" {
  items = [
    item_json("Cabin", 70_000),
    item_json("Piano", set: "Music", left_to: "Ben"),
    item_json("Stool", 500, set: "Music"),
    item_json("Car", 2000, sell: "true"),
  ]

  ann = heir_json("Ann", [("Cabin", 100_000), ("Stool", 100)], yearly_limit: 10_000)
  ben = heir_json("Ben", [("Cabin", 80_000), ("Stool", 0)], wait_limit: 20_000)
  source = inventory_json(items, [ann, ben], terms: `"years": 10, "interest": "0%"`)
  division = divide(inventory.read_estate(source))
  expect division.estate.lots.map(each => each.name) == ["Cabin", "Music"]
  expect division.fates == [:sold, :to_heir(0)] and division.cash == [35_975_00, 36_025_00]
  expect statement_for(division, 1).bequests == ["Piano"]
  expect notes_of(division) == [
    no_room_note("24,025.00"),
    `"Piano" is bequeathed, so it was taken out of the set "Music".`,
    `"Music" would sell for more than any heir valued it.`,
    `"Ann" would get more if everything were sold. Check their low valuations.`,
    `"Ben" would get more if everything were sold. Check their low valuations.`,
  ]
}

test "a set that's all bequeathed makes no lot, and each of its items has a note" {
  items = ["Pot", "Cups"].map(name => item_json(name, set: "Tea set", left_to: "Ben"))
  source = inventory_json(items, [heir_json("Ann", []), heir_json("Ben", [])], cash: 100)
  expect summary(divide(inventory.read_estate(source))) == """
    Belongings  Go to
      Pot       Ben    bequest
      Cups      Ben    bequest

    Cash                 Share  Paid in  Paid out
      Ann                  1/2              50.00
      Ben                  1/2              50.00
      The estate's cash          100.00
      Sale proceeds                0.00
      Total                      100.00    100.00

    Notes
      "Pot" is bequeathed, so it was taken out of the set "Tea set".
      "Cups" is bequeathed, so it was taken out of the set "Tea set".

    """
}

test "notes on low valuations come in the heirs' order, between those on lots and on the search" {
  lots = [lot([0, 90, 0], 100), lot([0, 9000, 0], 8000), lot([0, 90_000, 0], 100)]
  heirs = [heir(1, 0), heir(1, 5000), heir(1, 0)]
  expect notes_of(divide(estate_of(heirs, lots + too_many_to_search(lot([0, 0, 0]))))) == [
    `"lot0" would sell for more than any heir valued it.`,
    low_note(0),
    low_note(2),
    gave_up_note,
  ]
}

test "the summary says if instalments weren't used for lack of room" {
  estate = cabin_on_credit(wait_limit: 20_000_00)
  expect summary(divide(estate)) == summary(divide(without_terms(estate))) + """

    Notes
      Instalments weren't used. The heirs would have to wait for 10,000.00 more.

    """
}

// The note on an heir who would get more from a sale.

test "a low valuation is only noted if it leaves its heir worse off than selling everything" {
  (written, cash, is_noted) = each(
    (0, [-68_750_00, 31_250_00, 31_250_00, 6250_00], true),
    (59_999_00, [-72_499_94, 27_500_06, 27_500_06, 17_499_82], true),
    (60_000_00, [-72_500_00, 27_500_00, 27_500_00, 17_500_00], false),
    (70_000_00, [-73_125_00, 26_875_00, 26_875_00, 19_375_00], false),
  )

  heirs = [heir(1, 90_000_00), heir(1, 0), heir(1, 0), heir(1, 0)]
  cabin = lot([100_000_00, 100_000_00, 100_000_00, written], 70_000_00)
  division = divide(estate_of(heirs, [cabin]))
  expect division.fates == [:to_heir(0)] and division.cash == cash
  expect notes_of(division) == if is_noted { [low_note(3)] } else { [] }
}

test "selling everything counts the cash and the marked lots, and no bequest" {
  (piano, cash, is_noted) = each((2000, 9125_00, false), (0, 8625_00, true))
  items = [
    item_json("Ring", 50_000, left_to: "heir0"),
    item_json("Car", 12_000, sell: "true"),
    item_json("Piano", 4000),
    item_json("Clock", 1000),
  ]

  heirs = [
    heir_json("heir0", [("Piano", 5000), ("Clock", 1000)]),
    heir_json("heir1", [("Piano", piano), ("Clock", 1500)]),
  ]

  division = divide(inventory.read_estate(inventory_json(items, heirs, cash: 4000)))
  expect division.fates == [:to_heir(0), :to_heir(1)] and division.cash[1] == cash
  expect notes_of(division) == if is_noted { [low_note(1)] } else { [] }
}

// The figure in the row "Due to you" of an heir's statement.
fn printed_due(division: Division, at: Size) -> Int {
  text = statement_text(statement_for(division, at))
  row = text.lines().first_where(row => row.contains("Due to you")) else panic("they have a share")
  row.replace("Due to you", "").replace(",", "").replace(".", "").trim().to_int()
    else panic("it's an amount")
}

test "the summary names just the heirs who are due less than selling everything would bring" (
  drawn: DrawnEstate,
  drawn_terms: DrawnTerms?,
  marked_price: Figure,
) {
  plain = with_marked(drawn.estate(), [marked_price * 37])
  estate = if drawn_terms is some(terms) { terms.add_to(plain) } else { plain }
  division = divide(estate)
  proceeds = estate.cash + marked_price * 37 + estate.lots.sum(each => each.sale_price)
  var expected = List<Text>()
  for at, each in estate.heirs {
    by_selling = proceeds * each.parts / estate.heirs.sum(other => other.parts)
    if each.parts > 0 and printed_due(division, at) < by_selling {
      expected.push(low_note(at))
      expect estate.lots.any(one => one.valuations[at] < one.sale_price)
    }
  }

  expect notes_of(division).filter(note => note.contains("would get more")) == expected
}

// The notes on a search that gave up.

test "the summary says if the search gave up without sparing the heirs who aren't short" {
  lots = too_many_to_search(lot([0, 0])) + [lot([9000, 8000], 1000), lot([2000, 2400], 1000)]
  expect notes_of(divide(estate_of([heir(1, 0), heir(1, 0)], lots)))
    == [gave_up_note, not_spared_note]
  expect notes_of(divide(estate_of([heir(1, 0), heir(1, 600)], lots))) == [gave_up_note]
}

test "a lot that's kept free isn't sold, so it doesn't bring the note that no plan was found" {
  // The search sells the second heir's letters for nothing, and they then keep them free.
  lots = too_many_to_search(lot([0, 0])) + [lot([9000, 8000], 1000), lot([2000, 2400])]
  division = divide(estate_of([heir(1, 0), heir(1, 0)], lots))
  expect division.fates.last_items(2) == [:sold, :kept_free(1)]
  expect notes_of(division) == [gave_up_note]
}

test "the summary says that a search gave up, even if a second one then finished" {
  // Only the first search may sell the second heir's quilt, or their many buttons.
  lots = [lot([8000_00, 4000_00], 1000_00), lot([1000_00, 0], 800_00), lot([0, 4000_00], 3900_00)]
  buttons = too_many_to_search(lot([0, 1], 1))
  division = divide(estate_of([heir(1, 1700_00), heir(1, 0)], lots + buttons))
  expect division.fates[..3] == [:to_heir(0), :sold, :to_heir(1)]
  expect notes_of(division) == [gave_up_note] and not division.is_best
}

// The second heir is only short at first without their credit.
fn notes_of_hard_search(credit: Cents) -> List<Text> {
  large = [lot([9000, 8000, 0], 1000), lot([0, 9000, 0], 1000)]
  heirs = [heir(1, 0), borrower(1, 0, credit), heir(1, 0)]
  lots = too_many_to_search(lot([0, 0, 0])) + large
  notes_of(divide(estate_of(heirs, lots, terms: terms_of(1, 0))))
}

test "the note on heirs who aren't short counts their credit, unless instalments weren't used" {
  expect notes_of_hard_search(credit: 300).has(not_spared_note)

  lacking_room = notes_of_hard_search(credit: 4000)
  expect lacking_room[0].contains("weren't used") and not lacking_room.has(not_spared_note)
}

test "the summary says it once if the searches with credit and without both gave up" {
  expect notes_of_hard_search(credit: 4000).count(note => note == gave_up_note) == 1
}

// The first heir would pay over ten years for these lots, and for some things that both heirs want.
fn ten_years_for(lots: [Lot], things: Size, wait_limit: Cents) -> Division {
  small = List.filled_by(things, at => lot([100_00 * (at + 1), 90_00 * (at + 1)], 70_00 * (at + 1)))
  heirs = [borrower(1, 0, 11_000_00), lender(1, wait_limit)]
  divide(estate_of(heirs, lots + small, terms: terms_of(10, 0)))
}

test "the summary says that the search with credit gave up, though instalments weren't used" {
  set_time_limit(120s)
  cabin = lot([200_000_00, 180_000_00], 140_000_00)
  hard = ten_years_for([cabin], things: 40, wait_limit: 100_000_00)
  expect notes_of(hard) == [no_room_note("9,992.50"), gave_up_note] and not hard.is_best
  expect hard.fates == [Fate.sold] + List.filled(40, Fate.to_heir(0))

  easy = ten_years_for([cabin], things: 0, wait_limit: 90_000_00)
  expect notes_of(easy) == [no_room_note("5,000.00")] and easy.is_best
}

test "a search that finished without credit isn't said to have found no plan" {
  set_time_limit(120s)

  // The second heir wins the piano, and is only short once the cabin is sold.
  lots = [lot([800_000_00, 780_000_00], 140_000_00), lot([600_000_00, 600_001_00], 1000_00)]
  division = ten_years_for(lots, things: 40, wait_limit: 0)
  expect division.fates[..2] == [:sold, :sold] and division.missing_room > 0
  expect notes_of(division)[1..] == [gave_up_note]
}

// A statement's lots and account.

test "an heir's statement" {
  expect statement_text(statement_for(divide(inventory.read_estate(family)), 2)) == """
    Statement for Cleo

    Left to you in the will
      Wedding ring

    You receive                                Your valuation
      Dining set                                     2,000.00
        - Table
        - Six chairs
      Quilt                                            450.00

    Ann receives                               Your valuation
      Cabin                                         60,000.00

    Ben receives                               Your valuation
      Piano                                          3,000.00

    Sold                                       Your valuation
      Sailboat                                           0.00  for 9,000.00

    Your account, in your own valuations
      All the belongings, apart from bequests       65,450.00
      The estate's cash                             18,000.00
      Your share of those (1/4)                     20,862.50
      Plus your part of the surplus                  5,837.50
      Due to you                                    26,700.00
      Less the belongings that you receive           2,450.00
      Balance                                       24,250.00

    You receive 24,250.00 in cash.

    """
}

test "a statement says what to pay, and doesn't hide a shortfall" {
  paying = statement_text(statement_for(divide(inventory.read_estate(family)), 0))
  expect paying.ends_with("-23,675.00\n\nYou pay 23,675.00. Your limit is 25,000.00.\n")

  short = statement_text(
    statement_for(divide(estate_of([heir(1, 0), heir(1, 0)], [lot([1000, 200], 600)])), 0)
  )
  expect short.contains("Less the shortfall from lots reassigned or sold            2.00\n")
}

test "someone with no share is told only of their bequests" {
  unmarked = estate_of([heir(1), heir(0)], [lot([100, 0])], cash: 500)
  plain = each(unmarked, with_marked(unmarked, [70]))
  division = divide(Estate { ..plain, bequests: [Bequest { item: "Clock", heir: 1 }] })
  expect statement_text(statement_for(division, 1)) == """
    Statement for heir1

    Left to you in the will
      Clock

    You have no share in the rest of the estate, and nothing to pay.

    """
}

test "each statement lists a free lot under its winner, and its account adds up" {
  division = divide(estate_of([heir(1, 0), heir(1, 0)], [lot([500_00, 400_00])]))
  expect statement_text(statement_for(division, 0)) == """
    Statement for heir0

    You receive                                    Your valuation
      lot0                                                 500.00  free of charge

    Your account, in your own valuations
      All the belongings, apart from bequests              500.00
      The estate's cash                                      0.00
      Your share of those (1/2)                            250.00
      Plus your net gain, counting lots kept free          250.00
      Due to you                                           500.00
      Less the belongings that you receive                 500.00
      Balance                                                0.00

    You receive 0.00 in cash.

    """

  expect statement_text(statement_for(division, 1)) == """
    Statement for heir1

    heir0 receives                                 Your valuation
      lot0                                                 400.00  free of charge

    Your account, in your own valuations
      All the belongings, apart from bequests              400.00
      The estate's cash                                      0.00
      Your share of those (1/2)                            200.00
      Less the shortfall, counting lots kept free          200.00
      Due to you                                             0.00
      Less the belongings that you receive                   0.00
      Balance                                                0.00

    You receive 0.00 in cash.

    """
}

test "a free lot plays no part in the account of an heir who valued it at nothing" {
  division = divide(estate_of([heir(1, 0), heir(1, 0)], [lot([500_00, 0])]))
  text = statement_text(statement_for(division, 1))
  expect text.contains("0.00  free of charge\n") and text.contains("Plus your part of the surplus")
}

test "a statement lists marked lots as sold, with no valuation, and its account has their total" {
  expect statement_text(statement_for(divide(three_sales()), 0)) == """
    Statement for heir0

    Sold                                       Your valuation
      lot0                                               0.00  for 6.00
      Painting                                                 for 500.00
      Dining set                                               for 80.00
        - Table
        - Chairs

    Your account, in your own valuations
      All the belongings, apart from bequests            0.00
      The estate's cash                                 10.00
      Sold by the executor's choice                    580.00
      Your share of those (1/2)                        295.00
      Plus your part of the surplus                      3.00
      Due to you                                       298.00
      Less the belongings that you receive               0.00
      Balance                                          298.00

    You receive 298.00 in cash.

    """
}

test "an account has its row for marked lots even if they bring in nothing" {
  division = divide(with_marked(estate_of([heir(1)], []), [0]))
  expect statement_text(statement_for(division, 0))
    .contains("  Sold by the executor's choice                      0.00\n")
}

// A statement's instalments.

test "the statement of an heir who owes goes on from their whole balance" {
  expect statement_text(statement_for(divide(cabin_on_credit()), 0)).ends_with("""
      Balance                                      -45,000.00

    Your instalments, over 4 years at 5%    You pay  Interest in it
      Now                                 15,000.00
      Year 1                               9,000.00        1,500.00
      Year 2                               8,625.00        1,125.00
      Year 3                               8,250.00          750.00
      Year 4                               7,875.00          375.00
      Total interest                                       3,750.00

    You pay 15,000.00 now, and 30,000.00 later, plus 3,750.00 in interest.
    Your limits are 15,000.00 now and 9,000.00 a year.

    """)
}

test "the statement of an heir who waits has only their own schedule" {
  expect statement_text(statement_for(divide(cabin_with_two_lenders()), 2)).ends_with("""
      Balance                                       25,750.00

    Your instalments, over 3 years at 4%  You receive  Interest in it
      Now                                   13,127.04
      Year 1                                 4,712.58          504.92
      Year 2                                 4,544.26          336.61
      Year 3                                 4,375.96          168.31
      Total interest                                         1,009.84

    You receive 13,127.04 in cash now, and 12,622.96 later, plus 1,009.84 in interest.
    You agreed to wait for up to 15,000.00.

    """)
}

// The figures in each row of a text that begins with this label.
fn figures_after(label: Str, text: Str) -> List<Text> {
  text.lines().filter_map(row => {
    figures = try row.trim().strip_prefix(label)
    figures.words().list().join(" ")
  })
}

test "a debt of two cents still has every year listed" {
  heirs = [borrower(1, 39_98, 1_00), lender(1, 1_00)]
  division = divide(estate_of(heirs, [lot([100_00, 60_00], 10_00)], terms: terms_of(3, 500)))
  expect division.fates == [:to_heir(0)]

  name = each("heir0", "heir1")
  years = summary(division).split_text("\n\nYear ").list()[1..]
  expect years.map(year => figures_after(name, year))
    == [["0.01 0.00"], ["0.01 0.00"], ["0.00 0.00"]]
  expect figures_after("Year", statement_text(statement_for(division, each(0, 1))))
    == ["1 0.01 0.00", "2 0.01 0.00", "3 0.00 0.00"]
  expect statement_text(statement_for(division, 0))
    .contains("\nYou pay 39.98 now, and 0.02 later, plus 0.00 in interest.\n")
}

test "one account can have a marked lot, a free lot and instalments" {
  heirs = [borrower(1, 10_000_00, 15_000_00), lender(1, 30_000_00)]
  lots = [lot([100_000_00, 80_000_00], 70_000_00), lot([4000_00, 0])]
  division = divide(with_marked(estate_of(heirs, lots, terms: terms_of(2, 0)), [10_000_00]))
  expect division.fates == [:to_heir(0), :kept_free(0)] and notes_of(division).is_empty()
  expect amounts(division.schedules[0]) == [-10_000_00, -15_000_00, -15_000_00]
  expect amounts(division.schedules[1]) == [20_000_00, 15_000_00, 15_000_00]

  text = statement_text(statement_for(division, 0))
  expect figures_after("Your share of those (1/2)", text) == ["57,000.00"]
  expect figures_after("Plus your net gain, counting lots kept free", text) == ["7,000.00"]
  expect figures_after("Balance", text) == ["-40,000.00"]
}

test "an heir with no cash pays nothing now" {
  expect statement_text(statement_for(divide(two_debts()), 1))
    .contains("\nYou pay 0.00 now, and 20.00 later, plus 0.50 in interest.\n")
}

test "an heir who neither owes nor waits isn't told of the others' instalments" {
  expect statement_text(statement_for(divide(two_debts()), 3))
    .ends_with(" 300.00\n\nYou receive 300.00 in cash.\n")
}

test "with no debt, each statement is as it would be without terms" {
  estate = each(
    cabin_on_credit(cash_limit: 45_000_00),
    cabin_on_credit(yearly_limit: 8999_99),
    cabin_on_credit(wait_limit: 20_000_00),
  )

  at = each(0, 1)
  expect statement_for(divide(estate), at) == statement_for(divide(without_terms(estate)), at)
}

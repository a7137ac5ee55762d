import ./division { divide }
import ./estate { Bequest }
import ./inventory
import ./samples { estate_of, heir, lot }

const family: [u8] = embed "../examples/family.json"

test "the executor's summary" {
  expect summary(divide(inventory.read_estate(family))) == """
    Belongings        Go to
      Wedding ring    Cleo   bequest
      Cabin           Ann
      Piano           Ben    reassigned
      Dining set      Cleo
        - Table
        - Six chairs
      Sailboat        sold   for 9,000.00, to meet the cash limits
      Quilt           Cleo

    Cash                 Share    Paid in   Paid out
      Ann                  1/2  23,675.00
      Ben                  1/4             26,425.00
      Cleo                 1/4             24,250.00
      The estate's cash         18,000.00
      Sale proceeds              9,000.00
      Total                     50,675.00  50,675.00

    """
}

test "an heir's statement" {
  expect statement_text(statement_for(divide(inventory.read_estate(family)), 2)) == """
    Statement for Cleo

    Left to you in the will
      Wedding ring

    You receive                                Your valuation
      Dining set                                     2,000.00
        - Table
        - Six chairs
      Quilt                                            450.00

    Ann receives                               Your valuation
      Cabin                                         60,000.00

    Ben receives                               Your valuation
      Piano                                          3,000.00

    Sold                                       Your valuation
      Sailboat                                           0.00  for 9,000.00

    Your account, in your own valuations
      All the belongings, apart from bequests       65,450.00
      The estate's cash                             18,000.00
      Your share of those (1/4)                     20,862.50
      Plus your part of the surplus                  5,837.50
      Due to you                                    26,700.00
      Less the belongings that you receive           2,450.00
      Balance                                       24,250.00

    You receive 24,250.00 in cash.

    """
}

test "a statement says what to pay, and doesn't hide a shortfall" {
  paying = statement_text(statement_for(divide(inventory.read_estate(family)), 0))
  expect paying.ends_with("-23,675.00\n\nYou pay 23,675.00. Your limit is 25,000.00.\n")

  short = statement_text(
    statement_for(divide(estate_of([heir(1, 0), heir(1, 0)], [lot([1000, 200], 600)])), 0)
  )
  expect short.contains("Less the shortfall from lots reassigned or sold            2.00\n")
}

test "the summary points out what the executor should look into" {
  plain = estate_of([heir(1), heir(1)], [lot([100, 90], 101), lot([0, 0], 5), lot([7, 0], 7)])
  bequests: List<Bequest> = [Bequest { item: "Stool", heir: 0, taken_from: "Piano set" }]
  text = summary(divide(Estate { ..plain, bequests }))
  expect text.contains("sold   for 0.05, nobody wanted it\n")
  expect text.ends_with("""

    Notes
      "Stool" is bequeathed, so it was taken out of the set "Piano set".
      "lot0" would sell for more than any heir valued it.

    """)
}

test "the summary says if the search gave up without sparing the heirs who aren't short" {
  trifles = List.filled(1001, lot([0, 0]))
  lots = trifles + [lot([9000, 8000], 1000), lot([2000, 2400], 1000)]
  gave_up = "  There were too many plans to try them all. Another might give up less value.\n"
  not_spared = "  No plan was found that avoids selling the lots of heirs who aren't short.\n"
  expect summary(divide(estate_of([heir(1, 0), heir(1, 0)], lots))).ends_with(gave_up + not_spared)
  expect summary(divide(estate_of([heir(1, 0), heir(1, 600)], lots))).ends_with(gave_up)
}

test "a keepsake that nobody can pay for stays with its winner" {
  letters = lot([500_00, each(400_00, 0)])
  division = divide(estate_of([heir(1, 0), heir(1, 0)], [letters]))
  expect summary(division).lines()[1] == "  lot0      heir0  free of charge"
  expect division.cash == [0, 0]
}

test "each statement lists a free lot under its winner, and its account adds up" {
  division = divide(estate_of([heir(1, 0), heir(1, 0)], [lot([500_00, 400_00])]))
  expect statement_text(statement_for(division, 0)) == """
    Statement for heir0

    You receive                                    Your valuation
      lot0                                                 500.00  free of charge

    Your account, in your own valuations
      All the belongings, apart from bequests              500.00
      The estate's cash                                      0.00
      Your share of those (1/2)                            250.00
      Plus your net gain, counting lots kept free          250.00
      Due to you                                           500.00
      Less the belongings that you receive                 500.00
      Balance                                                0.00

    You receive 0.00 in cash.

    """

  expect statement_text(statement_for(division, 1)) == """
    Statement for heir1

    heir0 receives                                 Your valuation
      lot0                                                 400.00  free of charge

    Your account, in your own valuations
      All the belongings, apart from bequests              400.00
      The estate's cash                                      0.00
      Your share of those (1/2)                            200.00
      Less the shortfall, counting lots kept free          200.00
      Due to you                                             0.00
      Less the belongings that you receive                   0.00
      Balance                                                0.00

    You receive 0.00 in cash.

    """
}

test "a free lot plays no part in the account of an heir who valued it at nothing" {
  division = divide(estate_of([heir(1, 0), heir(1, 0)], [lot([500_00, 0])]))
  text = statement_text(statement_for(division, 1))
  expect text.contains("0.00  free of charge\n") and text.contains("Plus your part of the surplus")
}

test "a name can't forge a line" {
  forged = "x\nYou pay 0.00\u{1b}"
  var estate = estate_of([heir(1), heir(1)], [lot([1, 2], 3)])
  for at in 0..2 { estate.heirs[at].name = "{forged}{at}" }
  estate.lots[0].name = forged
  estate.bequests.push(Bequest { item: "{forged} too", heir: 0, taken_from: forged })
  division = divide(estate)
  text = summary(division) + statement_text(statement_for(division, 0))
  expect not text.contains("\nYou pay 0.00") and not text.contains("\u{1b}")
}

test "someone with no share is told only of their bequests" {
  plain = estate_of([heir(1), heir(0)], [lot([100, 0])], cash: 500)
  division = divide(Estate { ..plain, bequests: [Bequest { item: "Clock", heir: 1 }] })
  expect statement_text(statement_for(division, 1)) == """
    Statement for heir1

    Left to you in the will
      Clock

    You have no share in the rest of the estate, and nothing to pay.

    """
}

import ./estate { Cents, max_cents }
import ./samples {
  DrawnEstate, DrawnTerms, Figure, amounts, borrower, cabin_on_credit, cabin_with_two_lenders,
  estate_of, heir, lender, lot, terms_of, with_marked, without_terms,
}

// Cash limits.

test "an heir may pay exactly their limit, and not a cent more" {
  lots = [lot([1000, 600], 500)]
  kept = divide(estate_of([heir(1, 400), heir(1, 0)], lots))
  expect kept.fates == [:to_heir(0)] and kept.cash == [-400, 400]

  sold = divide(estate_of([heir(1, 399), heir(1, 0)], lots))
  expect sold.fates == [:sold] and sold.cash == [250, 250]
}

test "an heir's part of the estate's cash helps them to pay" {
  division = divide(estate_of([heir(1, 0), heir(1, 0)], [lot([1000, 600], 500)], cash: 800))
  expect division.fates == [:to_heir(0)] and division.cash == [0, 800]
}

test "a sole heir gets everything, and an empty estate gives nothing" {
  alone = divide(estate_of([heir(1, 0)], [lot([700], 900)], cash: 5))
  expect alone.fates == [:to_heir(0)] and alone.cash == [5]
  expect divide(estate_of([heir(1, 0), heir(2, 0)], [])).cash == [0, 0]
}

test "every estate is divided, with the cash in balance and within the limits" (
  drawn: DrawnEstate,
) {
  estate = drawn.estate()
  division = divide(estate)
  var available: Int = estate.cash
  for at, each in estate.lots {
    if division.fates[at] is :sold { available += each.sale_price }
  }

  expect division.cash.sum() == available
  for at, each in estate.heirs { expect division.cash[at] >= -each.cash_limit }
}

// Which lots are sold.

test "a lot isn't sold if its winner could pay even with the short heirs' lots sold" {
  // Selling the second heir's lot would lose little, and would let the first heir keep theirs.
  lots = [lot([9000, 1000], 2000), lot([0, 4000], 3990)]
  division = divide(estate_of([heir(1, 600), heir(1, 5000)], lots))
  expect division.fates == [:sold, :to_heir(1)]
}

test "a lot isn't sold for another's sake if selling the short heir's own is enough" {
  // Selling the quilt would lose only 100, where the boat loses 200.
  cabin = lot([8000_00, 4000_00], 1000_00)
  boat = lot([1000_00, 0], 800_00)
  quilt = lot([0, 4000_00], 3900_00)
  division = divide(estate_of([heir(1, 1700_00), heir(1, 0)], [cabin, boat, quilt]))
  expect division.fates == [:to_heir(0), :sold, :to_heir(1)]
  expect division.cash == [-1600_00, 2400_00] and division.is_best
}

test "of two lots that are alike, the first is reassigned and the second is sold" {
  alike = lot([90_000_00, 60_000_00], 30_000_00)
  cabin = Lot { ..alike, name: "Cabin" }
  boat = Lot { ..alike, name: "Boat" }
  family = estate_of([heir(1, 0), heir(1, 30_000_00)], [])
  division = divide(Estate { ..family, lots: each([cabin, boat], [boat, cabin]) })
  expect division.fates == [:to_heir(1), :sold] and division.cash == [45_000_00, -15_000_00]
}

test "one heir's sale can leave another short" {
  lots = [lot([9000, 8000], 1000), lot([2000, 2400], 1000)]
  division = divide(estate_of([heir(1, 0), heir(1, 0)], lots))
  expect division.fates == [:sold, :sold] and division.cash == [1000, 1000] and division.is_best
}

test "the cabin isn't sold if an heir can keep it by giving up everything else" {
  set_time_limit(120s)
  heirs = [heir(2, 3663_00), heir(1, 1417_00), heir(2, 500_00), heir(3, 2643_00), heir(2, 500_00)]
  appraisals = [
    20_000, 9000, 849, 641, 996, 753, 1214, 467, 1053, 305, 597, 306, 214, 1286, 533, 1110, 1464,
    1252, 320, 655, 222, 171, 1420, 696, 986, 1166, 226, 744, 909, 667, 1271, 1331, 438, 1151, 996,
    926, 1087, 553, 147, 1143, 48, 211,
  ]

  lots = appraisals.map(dollars => lot(heirs.map(_ => Cents(dollars * 100)), dollars * 70))
  expect not divide(estate_of(heirs, lots)).fates.has(:sold)
}

test "one more book doesn't get the cabin sold" {
  set_time_limit(120s)
  (books, kept) = each((999, 99), (1000, 100), (1100, 150))
  cabin = lot([120_000_00, 120_000_00], 84_000_00)
  lots = [cabin] + List.filled(books, lot([100_00, 100_00], 70_00))
  division = divide(estate_of([heir(1, 20_000_00), heir(1, 0)], lots))
  expect division.fates[0] == :to_heir(0)
  expect division.fates[1..].count(fate => fate == :to_heir(0)) == kept
  expect division.fates[1..].count(fate => fate == :to_heir(1)) == books - kept

  paid = if books == 999 { 19_950_00 } else { 20_000_00 }
  expect division.cash == [-paid, paid]
}

// Free keepsakes.

test "a keepsake is only free if nobody who wants it can pay" {
  letters = lot([500_00, 400_00])
  free = divide(estate_of([heir(1, 224_99), heir(1, 199_99)], [letters]))
  expect free.fates == [:kept_free(0)] and free.cash == [0, 0]

  reassigned = divide(estate_of([heir(1, 0), heir(1, 200_00)], [letters]))
  expect reassigned.fates == [:to_heir(1)] and reassigned.cash == [200_00, -200_00]

  paid_for = divide(estate_of([heir(1, 225_00), heir(1, 0)], [letters]))
  expect paid_for.fates == [:to_heir(0)] and paid_for.cash == [-225_00, 225_00]
}

test "overstating a keepsake gets it free" {
  heirs = [heir(1, 0), heir(1, 0)]
  paid_for = divide(estate_of(heirs, [lot([1000_00, 0])], cash: 4000_00))
  expect paid_for.fates == [:to_heir(0)] and paid_for.cash == [1750_00, 2250_00]

  free = divide(estate_of(heirs, [lot([100_000_00, 0])], cash: 4000_00))
  expect free.fates == [:kept_free(0)] and free.cash == [2000_00, 2000_00]
}

test "a token valuation takes a keepsake from its winner" {
  heirs = [heir(1, 0), heir(1, 1_00)]
  taken = divide(estate_of(heirs, [lot([10_000_00, 1_00])]))
  expect taken.fates == [:to_heir(1)] and taken.cash == [50, -50]

  kept = divide(estate_of(heirs, [lot([10_000_00, 0])]))
  expect kept.fates == [:kept_free(0)] and kept.cash == [0, 0]
}

test "a short heir keeps a keepsake free before another's lot is sold" {
  letters = lot([1000_00, 0])
  lots = [lot([8000_00, 4000_00], 1000_00), letters, lot([0, 4000_00], 3900_00)]
  division = divide(estate_of([heir(1, 2000_00), heir(1, 0)], lots))
  expect division.fates == [:to_heir(0), :kept_free(0), :to_heir(1)]
}

test "a sale for nothing still counts as a sale while the plan is chosen" {
  // The second heir isn't short at first. Keeping their letters free would save their piano, but
  // would change another lot's fate.
  letters = lot([2100, 2200])
  lots = [lot([9000, 8000], 1000), letters, lot([0, 2000], 1900)]
  expect divide(estate_of([heir(1, 0), heir(1, 0)], lots)).fates == [:sold, :to_heir(1), :sold]
}

test "a lot that's worth nothing to anyone isn't called free" {
  division = divide(estate_of([heir(1, 0), heir(1, 0)], [lot([0, 0]), lot([0, 500])]))
  expect division.fates == [:to_heir(0), :kept_free(1)]
}

// Instalments.

fn interest(own: Schedule) -> List<Int> { own.years.map(year => year.interest) }

test "an heir keeps the cabin by paying over the years" {
  division = divide(cabin_on_credit())
  expect division.fates == [:to_heir(0)] and division.cash == [-45_000_00, 45_000_00]
  expect amounts(division.schedules[0]) == [-15_000_00, -9000_00, -8625_00, -8250_00, -7875_00]
  expect amounts(division.schedules[1]) == [15_000_00, 9000_00, 8625_00, 8250_00, 7875_00]
  expect interest(division.schedules[0]).sum() == -3750_00
    and interest(division.schedules[1]).sum() == 3750_00
}

test "an heir who can pay it all now owes nothing" {
  division = divide(cabin_on_credit(cash_limit: 45_000_00))
  expect amounts(division.schedules[0]) == [-45_000_00]
    and amounts(division.schedules[1]) == [45_000_00]
}

test "the cabin is sold if credit is a cent short" {
  division = divide(cabin_on_credit(yearly_limit: 8999_99))
  expect division.fates == [:sold] and division.missing_room == 0
  expect amounts(division.schedules[each(0, 1)]) == [35_000_00]
}

test "the cabin is sold if the others won't wait for enough" {
  division = divide(cabin_on_credit(wait_limit: 20_000_00))
  expect division.fates == [:sold] and division.missing_room == 10_000_00
  expect amounts(division.schedules[each(0, 1)]) == [35_000_00]
}

test "no other plan with credit is tried if the first lacks room" {
  // The second heir could buy the cabin with a debt of 5,000, for which the first would wait.
  var estate = cabin_on_credit(wait_limit: 29_999_99)
  estate.heirs[0].wait_limit = 50_000_00
  estate.heirs[1].cash_limit = 35_000_00
  estate.heirs[1].yearly_limit = 9000_00
  division = divide(estate)
  expect division.fates == [:sold] and division.missing_room == 1
}

test "a debt is shared in proportion to room" {
  division = divide(cabin_with_two_lenders())
  expect division.fates == [:to_heir(0)] and division.cash == [-48_500_00, 30_750_00, 25_750_00]
  expect division.schedules.map(own => own.later) == [-38_500_00, 25_877_04, 12_622_96]
  expect amounts(division.schedules[0]) == [-10_000_00, -14_373_34, -13_859_99, -13_346_66]
  expect amounts(division.schedules[1]) == [4872_96, 9660_76, 9315_73, 8970_70]
  expect amounts(division.schedules[2]) == [13_127_04, 4712_58, 4544_26, 4375_96]
  expect interest(division.schedules[0]) == [-1540_00, -1026_66, -513_33]
  expect interest(division.schedules[1]) == [1035_08, 690_05, 345_02]
  expect interest(division.schedules[2]) == [504_92, 336_61, 168_31]
}

test "a lot is reassigned so that the rest are within an heir's credit" {
  cabin = lot([90_000_00, 70_000_00], 60_000_00)
  lots = [cabin, lot([6000_00, 5000_00], 3000_00), lot([10_000_00, 0], 8000_00)]
  heirs = [borrower(1, 10_000_00, 6000_00), lender(1, 50_000_00)]
  division = divide(estate_of(heirs, lots, terms: terms_of(5, 0)))
  expect division.fates == [:to_heir(0), :to_heir(1), :to_heir(0)]
  expect amounts(division.schedules[0]) == [-10_000_00] + List.filled(5, -6000_00)
  expect amounts(division.schedules[1]) == [10_000_00] + List.filled(5, 6000_00)
}

test "two heirs can owe at once, and one who pays doesn't wait" {
  ann = Heir { ..borrower(1, 5000_00, 5000_00), wait_limit: 9000_00 }
  heirs = [ann, borrower(1, 0, 2000_00), lender(1, 20_000_00)]
  cabin = lot([30_000_00, 24_000_00, 21_000_00], 20_000_00)
  boat = lot([9000_00, 21_000_00, 12_000_00], 10_000_00)
  division = divide(estate_of(heirs, [cabin, boat], terms: terms_of(2, 1000)))
  expect division.fates == [:to_heir(0), :to_heir(1)]
  expect amounts(division.schedules[0]) == [-5000_00, -4800_00, -4400_00]
  expect amounts(division.schedules[1]) == [0, -1200_00, -1100_00]
  expect amounts(division.schedules[2]) == [5000_00, 6000_00, 5500_00]
}

test "a keepsake isn't free if its winner's credit covers it" {
  letters = lot([500_00, 400_00])
  terms = terms_of(2, 350)
  paid_for = divide(estate_of([borrower(1, 0, 125_00), lender(1, 500_00)], [letters], terms: terms))
  expect paid_for.fates == [:to_heir(0)] and amounts(paid_for.schedules[0]) == [0, -120_37, -116_43]

  free = divide(estate_of([borrower(1, 0, 120_00), lender(1, 500_00)], [letters], terms: terms))
  expect free.fates == [:kept_free(0)] and amounts(free.schedules[each(0, 1)]) == [0]
}

test "credit counts in judging who is short, even if nobody ends up owing" {
  // The third heir wins the second lot, and is only short without credit.
  lots = [lot([1000, 100, 600], 300), lot([800, 100, 1700], 800), lot([1700, 1600, 1300], 900)]
  heirs = [heir(1, 200), borrower(1, 0, 200), borrower(1, 0, 100)]
  estate = estate_of(heirs, lots, terms: terms_of(1, 0))
  expect divide(without_terms(estate)).fates == [:to_heir(0), :sold, :sold]

  division = divide(estate)
  expect division.fates == [:to_heir(2), :to_heir(0), :sold] and division.cash == [100, 500, 300]
}

test "the highest limits add up without overflow" {
  heirs = [borrower(1, each(0, 1, max_cents), max_cents), lender(999_999_999, max_cents)]
  division = divide(estate_of(heirs, [lot([max_cents, max_cents - 1])], terms: terms_of(30, 2000)))
  expect division.fates == [:to_heir(0)] and division.missing_room == 0
}

test "lots and balances are those with credit as cash, or else those without terms" (
  drawn: DrawnEstate,
  drawn_terms: DrawnTerms,
) {
  plain = drawn.estate()
  estate = drawn_terms.add_to(plain)
  var richer = copy plain
  for at, each in estate.heirs {
    richer.heirs[at].cash_limit += drawn_terms.terms.credit(each.yearly_limit)
  }

  on_credit = divide(richer)
  var debt = 0, room = 0
  for at, cash in on_credit.cash {
    if cash < -plain.heirs[at].cash_limit { debt += -cash - plain.heirs[at].cash_limit }
    if cash > 0 { room += min(cash, estate.heirs[at].wait_limit) }
  }

  expected = if debt > room { divide(plain) } else { on_credit }
  division = divide(estate)
  expect division.fates == expected.fates and division.cash == expected.cash
  expect division.missing_room == max(debt - room, 0)
}

// Marked lots.

test "what marked lots bring in is split by shares" {
  expect divide(with_marked(estate_of([heir(3), heir(0), heir(1)], []), [400])).cash
    == [300, 0, 100]

  thirds = estate_of([heir(1, 0), heir(1, 0), heir(1, 0)], [])
  expect divide(with_marked(thirds, [60_00, 40_00])).cash == [33_33, 33_33, 33_34]
}

test "marking the boat lets an heir keep the cabin" {
  heirs = [heir(1, 30_000_00), heir(1, 0)]
  cabin = lot([100_000_00, 80_000_00], 70_000_00)
  unmarked = divide(estate_of(heirs, [cabin, lot([0, 32_000_00], 30_000_00)]))
  expect unmarked.fates == [:sold, :to_heir(1)] and unmarked.cash == [43_000_00, 27_000_00]

  marked = divide(with_marked(estate_of(heirs, [cabin]), [30_000_00]))
  expect marked.fates == [:to_heir(0)] and marked.cash == [-30_000_00, 60_000_00]
}

test "dividing again after a sale can move other lots, even if it fetched more" {
  heirs = [heir(1, 10_000_00), heir(1, 0)]
  cabin = lot([60_000_00, 90_000_00], 42_000_00)
  boat = lot([60_000_00, 48_000_00], 30_000_00)
  others = [boat, lot([20_000_00, 0], 14_000_00), lot([15_000_00, 0], 5000_00)]
  expect divide(estate_of(heirs, [cabin] + others)).fates
    == [:sold, :to_heir(1), :to_heir(0), :to_heir(0)]
  expect divide(with_marked(estate_of(heirs, others), [43_000_00])).fates
    == [:to_heir(0), :sold, :to_heir(0)]
}

test "what a marked lot brings in is paid out now, beside any instalments" {
  estate = cabin_on_credit(cash_limit: 10_000_00, yearly_limit: 6000_00, wait_limit: 20_000_00)
  division = divide(with_marked(estate, [30_000_00]))
  expect division.fates == [:to_heir(0)]
  expect amounts(division.schedules[0]) == [-10_000_00, -6000_00, -5750_00, -5500_00, -5250_00]
  expect amounts(division.schedules[1]) == [40_000_00, 6000_00, 5750_00, 5500_00, 5250_00]
}

test "an estate is divided as if its marked lots were cash" (
  drawn: DrawnEstate,
  drawn_terms: DrawnTerms?,
  figures: List<Figure>,
) {
  plain = if drawn_terms is some(terms) { terms.add_to(drawn.estate()) } else { drawn.estate() }
  prices = figures.first_items(3).map(figure => Cents(figure * 37))
  expected = divide(Estate { ..plain, cash: plain.cash + prices.sum() })
  division = divide(with_marked(plain, prices))
  expect division.fates == expected.fates and division.cash == expected.cash
  expect division.schedules == expected.schedules
  expect division.missing_room == expected.missing_room and division.is_best == expected.is_best
}

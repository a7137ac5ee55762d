import ./estate { Cents }
import ./samples { DrawnEstate, estate_of, heir, lot }

test "an heir may pay exactly their limit, and not a cent more" {
  lots = [lot([1000, 600], 500)]
  kept = divide(estate_of([heir(1, 400), heir(1, 0)], lots))
  expect kept.fates == [:to_heir(0)] and kept.cash == [-400, 400]

  sold = divide(estate_of([heir(1, 399), heir(1, 0)], lots))
  expect sold.fates == [:sold] and sold.cash == [250, 250]
}

test "an heir's part of the estate's cash helps them to pay" {
  division = divide(estate_of([heir(1, 0), heir(1, 0)], [lot([1000, 600], 500)], cash: 800))
  expect division.fates == [:to_heir(0)] and division.cash == [0, 800]
}

test "a lot isn't sold if its winner could pay even with the short heirs' lots sold" {
  // Selling the second heir's lot would lose little, and would let the first heir keep theirs.
  lots = [lot([9000, 1000], 2000), lot([0, 4000], 3990)]
  division = divide(estate_of([heir(1, 600), heir(1, 5000)], lots))
  expect division.fates == [:sold, :to_heir(1)]
}

test "a lot isn't sold for another's sake if selling the short heir's own is enough" {
  // Selling the quilt would lose only 100, where the boat loses 200.
  cabin = lot([8000_00, 4000_00], 1000_00)
  boat = lot([1000_00, 0], 800_00)
  quilt = lot([0, 4000_00], 3900_00)
  division = divide(estate_of([heir(1, 1700_00), heir(1, 0)], [cabin, boat, quilt]))
  expect division.fates == [:to_heir(0), :sold, :to_heir(1)]
  expect division.cash == [-1600_00, 2400_00] and division.is_best
}

test "a short heir keeps a keepsake free before another's lot is sold" {
  letters = lot([1000_00, 0])
  lots = [lot([8000_00, 4000_00], 1000_00), letters, lot([0, 4000_00], 3900_00)]
  division = divide(estate_of([heir(1, 2000_00), heir(1, 0)], lots))
  expect division.fates == [:to_heir(0), :kept_free(0), :to_heir(1)]
}

test "a sale for nothing still counts as a sale while the plan is chosen" {
  // The second heir isn't short at first. Keeping their letters free would save their piano, but
  // would change another lot's fate.
  letters = lot([2100, 2200])
  lots = [lot([9000, 8000], 1000), letters, lot([0, 2000], 1900)]
  expect divide(estate_of([heir(1, 0), heir(1, 0)], lots)).fates == [:sold, :to_heir(1), :sold]
}

test "a keepsake is only free if nobody who wants it can pay" {
  letters = lot([500_00, 400_00])
  free = divide(estate_of([heir(1, 224_99), heir(1, 199_99)], [letters]))
  expect free.fates == [:kept_free(0)] and free.cash == [0, 0]

  reassigned = divide(estate_of([heir(1, 0), heir(1, 200_00)], [letters]))
  expect reassigned.fates == [:to_heir(1)] and reassigned.cash == [200_00, -200_00]

  paid_for = divide(estate_of([heir(1, 225_00), heir(1, 0)], [letters]))
  expect paid_for.fates == [:to_heir(0)] and paid_for.cash == [-225_00, 225_00]
}

test "a lot that's worth nothing to anyone isn't called free" {
  division = divide(estate_of([heir(1, 0), heir(1, 0)], [lot([0, 0]), lot([0, 500])]))
  expect division.fates == [:to_heir(0), :kept_free(1)]
}

test "one heir's sale can leave another short" {
  lots = [lot([9000, 8000], 1000), lot([2000, 2400], 1000)]
  division = divide(estate_of([heir(1, 0), heir(1, 0)], lots))
  expect division.fates == [:sold, :sold] and division.cash == [1000, 1000] and division.is_best
}

test "a sole heir gets everything, and an empty estate gives nothing" {
  alone = divide(estate_of([heir(1, 0)], [lot([700], 900)], cash: 5))
  expect alone.fates == [:to_heir(0)] and alone.cash == [5]
  expect divide(estate_of([heir(1, 0), heir(2, 0)], [])).cash == [0, 0]
}

test "every estate is divided, with the cash in balance and within the limits" (
  drawn: DrawnEstate,
) {
  estate = drawn.estate()
  division = divide(estate)
  var available: Int = estate.cash
  for at, each in estate.lots {
    if division.fates[at] is :sold { available += each.sale_price }
  }

  expect division.cash.sum() == available
  for at, each in estate.heirs { expect division.cash[at] >= -each.cash_limit }
}

test "the cabin isn't sold if an heir can keep it by giving up everything else" {
  set_time_limit(120s)
  heirs = [heir(2, 3663_00), heir(1, 1417_00), heir(2, 500_00), heir(3, 2643_00), heir(2, 500_00)]
  appraisals = [
    20_000, 9000, 849, 641, 996, 753, 1214, 467, 1053, 305, 597, 306, 214, 1286, 533, 1110, 1464,
    1252, 320, 655, 222, 171, 1420, 696, 986, 1166, 226, 744, 909, 667, 1271, 1331, 438, 1151, 996,
    926, 1087, 553, 147, 1143, 48, 211,
  ]

  lots = appraisals.map(dollars => lot(heirs.map(_ => Cents(dollars * 100)), dollars * 70))
  expect not divide(estate_of(heirs, lots)).fates.has(:sold)
}

import ./estate { max_cents, max_parts }
import ./knaster
import ./samples { DrawnEstate, estate_of, heir, lot }

// The heirs' shares of their own totals are 4,433.33, 2,833.33 and 4,666.67, and the surplus is
// 6,066.67.
test "three equal heirs" {
  lots = [
    lot([10_000_00, 4_000_00, 7_000_00]),
    lot([2_000_00, 1_000_00, 4_000_00]),
    lot([500_00, 1_500_00, 2_000_00]),
    lot([800_00, 2_000_00, 1_000_00]),
  ]

  estate = estate_of([heir(1), heir(1), heir(1)], lots)
  expect settle(estate, knaster.first_choices(estate)) == [-3_544_45, 2_855_56, 688_89]
}

test "unequal shares split the surplus unequally" {
  // The shares of their own valuations are 600 and 300, which leaves a surplus of 300.
  estate = estate_of([heir(3), heir(1)], [lot([800, 1200])], cash: 100)
  expect settle(estate, [:to_heir(1)]) == [600 + 225 + 75, 300 + 75 + 25 - 1200]
}

test "a sold lot is split like cash, whatever anyone thought it worth" {
  estate = estate_of([heir(3), heir(1)], [lot([0, 9000], 400)], cash: 100)
  expect settle(estate, [:sold]) == [375, 125]
}

test "a valuation above the recipient's earns nothing more" {
  for bluff in [600, 601, 1_000_000] {
    estate = estate_of([heir(1), heir(1), heir(1)], [lot([bluff, 600, 150])])
    expect settle(estate, [:to_heir(1)]) == [250, -350, 100]
  }
}

test "no cent is lost in rounding" {
  expect settle(estate_of([heir(1), heir(1), heir(1), heir(0)], [], cash: 100), [])
    == [33, 33, 34, 0]
}

test "a fraction of a cent is carried to the next heir" {
  expect settle(estate_of([heir(1), heir(1), heir(1), heir(1)], [], cash: 2), []) == [0, 1, 0, 1]
  expect settle(estate_of([heir(9), heir(2), heir(9)], [], cash: 2), []) == [0, 1, 1]
}

test "the largest estate and the finest shares" {
  estate = estate_of([heir(max_parts - 1), heir(1)], [lot([0, max_cents])])
  due = max_cents - 2 * 100_000_000
  expect settle(estate, [:to_heir(1)]) == [due, -due]
}

// The method as a textbook gives it, in floats.
fn textbook_cash(estate: Estate) -> List<F64> {
  shares = estate.heirs.map(each => F64(each.parts) / F64(estate.heirs.sum(one => one.parts)))
  var cash = shares.map(share => share * F64(estate.cash))
  for each in estate.lots {
    bids =
      List.filled_by(shares.size, at => (shares[at] > 0.0, each.valuations[at], shares[at], -at))
    winner = -(bids.max_by(bid => bid) else panic("there's an heir")).3
    var kitty = F64(each.valuations[winner])
    cash[winner] -= kitty
    for at, share in shares {
      cash[at] += share * F64(each.valuations[at])
      kitty -= share * F64(each.valuations[at])
    }

    if each.valuations[winner] == 0 { kitty = F64(each.sale_price) }
    for at, share in shares { cash[at] += share * kitty }
  }

  cash
}

test "payments are within a cent of the textbook's" (drawn: DrawnEstate) {
  estate = drawn.estate()
  expected = textbook_cash(estate)
  for at, cash in settle(estate, knaster.first_choices(estate)) {
    expect (F64(cash) - expected[at]).abs() < 0.9999
  }
}

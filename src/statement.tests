import ./division { divide }
import ./estate { Bequest, Estate }
import ./knaster
import ./samples { DrawnEstate, estate_of, heir, lot, with_marked }

test "an account shows the share, the surplus and the balance" {
  division = divide(estate_of([heir(3), heir(1)], [lot([800, 1200]), lot([40, 0])], cash: 100))
  expect statement_for(division, 1).account == Account {
    lots_value: 1200,
    estate_cash: 100,
    fair_share: 325,
    surplus: 78,
    value_received: 1200,
    cash: -797,
  }
}

test "a sale below an heir's valuation shows as a shortfall" {
  division = divide(estate_of([heir(1, 0), heir(1, 0)], [lot([1000, 200], 600)]))
  expect statement_for(division, 0).account.surplus == -200
  expect statement_for(division, 1).account.surplus == 200
}

test "a free lot changes no payment, and is among its winner's belongings" {
  letters = lot([2000_00, 0, 1000_00])
  clock = lot([200_00, 400_00, 300_00], 200_00)
  heirs = [heir(2, 0), heir(1, 500_00), heir(1, 0)]
  division = divide(estate_of(heirs, [letters, clock], cash: 100_00))
  expect division.fates == [:kept_free(0), :to_heir(1)]
  expect division.cash == [212_50, -243_75, 131_25]

  account = statement_for(division, 0).account
  expect account.fair_share + account.surplus == 2212_50 and account.value_received == 2000_00
}

test "a bequest is listed for its heir, and changes no payment" {
  plain = estate_of([heir(1), heir(1)], [lot([800, 1200])])
  division = divide(Estate { ..plain, bequests: [Bequest { item: "Ring", heir: 1 }] })
  expect statement_for(division, 0) == statement_for(divide(plain), 0)
  expect statement_for(division, 1)
    == Statement { ..statement_for(divide(plain), 1), bequests: ["Ring"] }
}

test "other heirs' figures don't show when the outcome is the same" {
  one = divide(estate_of([heir(1), heir(1, 7000), heir(1, 10)], [lot([900, 300, 600])]))
  other = divide(estate_of([heir(1), heir(1, 20), heir(1, 30)], [lot([900, 450, 450])]))
  expect statement_for(one, 0) == statement_for(other, 0)
}

test "nobody has a shortfall unless a lot was reassigned, sold or kept free" (drawn: DrawnEstate) {
  estate = drawn.estate()
  division = divide(estate)
  is_unchanged = division.fates == knaster.first_choices(estate)
  for at in 0..estate.heirs.size {
    account = statement_for(division, at).account
    expect account.surplus >= 0 or not is_unchanged
    expect account.fair_share + account.surplus >= 0
  }
}

test "an heir's share covers what marked lots bring in" {
  estate = estate_of([heir(2, 50_000_00), heir(1, 0)], [lot([9000_00, 6300_00], 4000_00)], 3000_00)
  expect statement_for(divide(with_marked(estate, [12_000_00])), 1).account == Account {
    lots_value: 6300_00,
    estate_cash: 3000_00,
    marked_proceeds: 12_000_00,
    fair_share: 7100_00,
    surplus: 300_00,
    value_received: 0,
    cash: 7400_00,
  }
}

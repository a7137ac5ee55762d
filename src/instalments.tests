import random
import ./estate { max_cents }
import ./samples { amounts, borrower, lender, terms_of }

test "with no debt, everything moves now" {
  expect schedule(terms_of(4, 500), [borrower(1, 700, 500), lender(1, 900)], [-700, 800])
    == [Schedule { now: -700, later: 0, years: [] }, Schedule { now: 800, later: 0, years: [] }]
}

test "room is the lesser of the wait limit and the cash that's due" {
  heirs = [Heir { ..borrower(1, 0, 1000), wait_limit: 5000 }, lender(1, 5000), lender(1, 100)]
  expect missing_room(heirs, [-1000, 300, 700]) == 600
  expect missing_room(heirs, [-1000, 899, 101]) == 1
  expect missing_room(heirs, [-1000, 900, 100]) == 0
}

test "a tiny debt is repaid early, and its cents go down the list" {
  heirs = [lender(1, 1), borrower(1, 0, 1), lender(1, 1), lender(1, 1)]
  expect schedule(terms_of(3, 2000), heirs, [5, -2, 5, 5]).map(own => amounts(own))
    == [[5, 0, 0, 0], [0, -1, -1, 0], [4, 0, 1, 0], [4, 1, 0, 0]]
}

test "the largest debt is repaid in full at the highest rate" {
  heirs = [borrower(1, 0, max_cents), lender(1, max_cents), lender(1, max_cents)]
  balances = [-max_cents, 1, max_cents - 1]
  schedules = schedule(terms_of(30, 2000), heirs, balances)
  expect schedules.map(own => own.years.sum(year => year.part)) == balances
  expect schedules[0].years[0].interest == -max_cents / 5
}

// What follows is a model, which keeps a running ledger and rounds running totals.

fn model_shares(total: Int, weights: [Int]) -> List<Int> {
  if total == 0 { return weights.map(_ => 0) }
  up_to = List.filled_by(weights.size + 1, count => total * weights[..count].sum() / weights.sum())
  List.filled_by(weights.size, at => up_to[at + 1] - up_to[at])
}

fn model_schedules(terms: Terms, heirs: [Heir], balances: [Int]) -> List<Schedule>? {
  var owes = heirs.map(_ => 0), rooms = heirs.map(_ => 0)
  for at, balance in balances {
    if balance > 0 { rooms[at] = min(balance, heirs[at].wait_limit) }
    if balance < 0 { owes[at] = -balance - min(-balance, heirs[at].cash_limit) }
  }

  if owes.sum() > rooms.sum() { return none }
  var is_owed = model_shares(owes.sum(), rooms)
  var schedules = List.filled_by(heirs.size, at => {
    Schedule {
      now: balances[at] + owes[at] - is_owed[at],
      later: is_owed[at] - owes[at],
      years: [],
    }
  })

  if owes.sum() == 0 { return schedules }
  for years_left in reverse 1..=terms.years {
    parts = owes.map(left => left.ceil_div(years_left))
    interest = owes.map(left => left * terms.interest.basis_points / 100 / 100)
    repaid = model_shares(parts.sum(), is_owed)
    earned = model_shares(interest.sum(), is_owed)
    for at in 0..heirs.size {
      schedules[at].years.push(
        if balances[at] < 0 {
          Instalment { part: -parts[at], interest: -interest[at] }
        } else {
          Instalment { part: repaid[at], interest: earned[at] }
        }
      )

      owes[at] -= parts[at]
      is_owed[at] -= repaid[at]
    }
  }

  schedules
}

test "schedules agree with the model, to the cent" {
  var rng = random.new(1), with_debt = 0
  for _ in 0..5000 {
    most = rng.choice([5, 100, 100_000_00]) else panic("there are three sizes")
    terms = terms_of(1 + rng.below(30), rng.below(2001))
    heirs = List.filled_by(2 + rng.below(5), _ => {
      Heir { ..borrower(1, rng.below(most / 2), max_cents), wait_limit: rng.below(2 * most) }
    })

    balances = heirs.map(_ => rng.below(2 * most) - most)
    expected = model_schedules(terms, heirs, balances)
    expect (missing_room(heirs, balances) > 0) == (expected is none)
    schedules = expected else continue
    expect schedule(terms, heirs, balances) == schedules
    if schedules.any(own => own.later < 0) { with_debt += 1 }
  }

  expect with_debt > 1000
}

// Splits each heir's balance into what moves now and what moves in each year of the terms. As in a
// balance, an amount is in cents, and is negative for an heir who pays it.
import ./estate { Cents, Heir, credit_of, max_cents }
import ./settlement { round_to_cents }
import ./terms { Terms }

// What one heir receives or pays in one year, in cents.
pub data Instalment {
  part: Int,  // a part of their balance
  interest: Int,
}

pub fn Instalment.amount(self) -> Int { @part + @interest }

// When one heir's balance moves, in cents.
pub data Schedule {
  now: Int,
  later: Int,               // what they wait for, or owe if it's negative, interest aside
  years: List<Instalment>,  // one for each year of the terms, or empty if no heir owes anything
}

pub fn Schedule.total_interest(self) -> Int { @years.sum(year => year.interest) }

// What an heir can't pay now.
pub spec fn debt(heir: Heir, balance: Int) -> Int { max(-balance - heir.cash_limit, 0) }

// The most that an heir can be asked to wait for.
pub spec fn room(heir: Heir, balance: Int) -> Int {
  if balance > 0 { min(heir.wait_limit, balance) } else { 0 }
}

pub spec fn total_debt(heirs: [Heir], balances: [Int]) -> Int {
  require balances.size == heirs.size
  claim result >= 0
  claim (result == 0) == every at, heir in heirs { -balances[at] <= heir.cash_limit }

  range_list(0, heirs.size).sum(at => debt(heirs[at], balances[at]))
}

pub spec fn total_room(heirs: [Heir], balances: [Int]) -> Int {
  require balances.size == heirs.size
  claim result >= 0

  range_list(0, heirs.size).sum(at => room(heirs[at], balances[at]))
}

// Whether there's a balance for each heir, and neither side comes to more than an estate can.
pub spec fn are_balances(heirs: [Heir], balances: [Int]) -> Bool {
  balances.size == heirs.size
    and balances.sum(balance => max(balance, 0)) <= max_cents
    and balances.sum(balance => max(-balance, 0)) <= max_cents
}

proof fn totals_are_within_balances(heirs: [Heir], balances: [Int], count: Size) {
  require balances.size == heirs.size, count <= heirs.size
  claim range_list(0, count).sum(at => debt(heirs[at], balances[at]))
    <= balances[..count].sum(balance => max(-balance, 0))
  claim range_list(0, count).sum(at => room(heirs[at], balances[at]))
    <= balances[..count].sum(balance => max(balance, 0))

  if count > 0 { totals_are_within_balances(heirs, balances, count - 1) }
}

fn debts_of(heirs: [Heir], balances: [Int]) -> List<Cents> {
  proved require are_balances(heirs, balances)
  claim result.size == heirs.size and result.sum() == total_debt(heirs, balances) <= max_cents
  claim every at, heir in heirs { result[at] == debt(heir, balances[at]) }
  claim never panics

  proof totals_are_within_balances(heirs, balances, heirs.size)
  List.filled_by(heirs.size, at => Cents(max(-balances[at] - heirs[at].cash_limit, 0)))
}

fn rooms_of(heirs: [Heir], balances: [Int]) -> List<Cents> {
  proved require are_balances(heirs, balances)
  claim result.size == heirs.size and result.sum() == total_room(heirs, balances) <= max_cents
  claim every at, heir in heirs { result[at] == room(heir, balances[at]) }
  claim never panics

  proof totals_are_within_balances(heirs, balances, heirs.size)
  List.filled_by(heirs.size, at => Cents(min(heirs[at].wait_limit, max(balances[at], 0))))
}

// How much more the heirs would have to wait for, to cover all that's owed.
pub fn missing_room(heirs: [Heir], balances: [Int]) -> Int {
  proved require are_balances(heirs, balances)
  claim result == max(total_debt(heirs, balances) - total_room(heirs, balances), 0)
  claim never panics

  max(debts_of(heirs, balances).sum() - rooms_of(heirs, balances).sum(), 0)
}

// Shares a total in proportion to some amounts, which are together at least as large.
fn share_out(total: Cents, weights: [Cents]) -> List<Int> {
  proved require total <= weights.sum() <= max_cents
  claim result.size == weights.size and result.sum() == total
  claim every at, weight in weights { 0 <= result[at] <= weight }
  claim every at, weight in weights {
    total == 0 or (result[at] * weights.sum() - total * weight).abs() < weights.sum()
  }

  claim never panics

  whole = weights.sum()
  if whole == 0 { return List.filled(weights.size, 0) }
  exact = weights.map(weight => i128(total) * weight)
  round_to_cents(exact, whole)
}

// Whether this is what an heir with this debt pays in a year.
pub spec fn is_repayment(instalment: Instalment, terms: Terms, owed: Cents, year: Size) -> Bool {
  require year < terms.years

  instalment.part == -terms.part(owed, year)
    and instalment.interest == -terms.interest_due(owed, year)
}

// Whether a year pays out what it takes in, and only takes what's due on each debt.
spec fn is_year(
  row: [Instalment],
  terms: Terms,
  debts: [Cents],
  waits: [Cents],
  year: Size,
) -> Bool {
  require year < terms.years, waits.size == debts.size

  row.size == debts.size
    and row.sum(each => each.part) == 0
    and row.sum(each => each.interest) == 0
    and every heir, each in row {
      if waits[heir] == 0 {
        is_repayment(each, terms, debts[heir], year)
      } else {
        each.part >= 0 and each.interest >= 0
      }
    }
}

// Returns every heir's instalment, for each year in turn.
fn repay(terms: Terms, debts: [Cents], waits: [Cents]) -> List<List<Instalment>> {
  proved require waits.size == debts.size, waits.sum() == debts.sum() <= max_cents
  proved require every heir, wait in waits { wait == 0 or debts[heir] == 0 }
  claim result.size == terms.years
  claim every year, row in result { is_year(row, terms, debts, waits, year) }
  claim every heir, wait in waits { result.sum(row => row[heir].part) == wait - debts[heir] }
  claim never panics

  var years = List<List<Instalment>>(), awaited = copy waits
  for year in 0..terms.years {
    invariant years.size == year and awaited.size == debts.size
    invariant every done, row in years { is_year(row, terms, debts, waits, done) }
    invariant awaited.sum() == debts.sum(owed => terms.still_owed(owed, year)) <= max_cents
    invariant every heir, wait in waits { awaited[heir] <= wait }
    invariant every heir, wait in waits {
      years.sum(row => row[heir].part)
        == (wait - awaited[heir]) - (debts[heir] - terms.still_owed(debts[heir], year))
    }

    parts = debts.map(owed => terms.part(owed, year))
    interest = debts.map(owed => terms.interest_due(owed, year))
    proof totals_of_a_year(terms, debts, year)
    prove parts.sum() <= awaited.sum() and interest.sum() <= awaited.sum()
    repaid = share_out(parts.sum(), awaited)
    earned = share_out(interest.sum(), awaited)
    row = List.filled_by(debts.size, heir => Instalment {
      part: repaid[heir] - parts[heir],
      interest: earned[heir] - interest[heir],
    })

    prove is_year(row, terms, debts, waits, year)
    years.push(row)
    awaited = List.filled_by(debts.size, heir => Cents(awaited[heir] - repaid[heir]))
  }

  years
}

proof fn totals_of_a_year(terms: Terms, debts: [Cents], year: Size) {
  require year < terms.years

  spec left = debts.sum(owed => terms.still_owed(owed, year))
  claim 0
    <= debts.sum(owed => terms.still_owed(owed, year + 1))
    == left - debts.sum(owed => terms.part(owed, year))
  claim debts.sum(owed => terms.interest_due(owed, year)) <= left
}

// Each heir pays now up to their cash limit, and the others wait for the rest.
pub fn schedule(terms: Terms?, heirs: [Heir], balances: [Int]) -> List<Schedule> {
  proved require are_balances(heirs, balances)
  spec all_debt = total_debt(heirs, balances)
  spec all_room = total_room(heirs, balances)
  proved require all_debt <= all_room
  proved require every at, heir in heirs { debt(heir, balances[at]) <= credit_of(heir, terms) }
  claim result.size == heirs.size and result.sum(own => own.now) == balances.sum()
  claim every at, own in result {
    own.now + own.later == balances[at] and own.later == own.years.sum(year => year.part)
  }

  claim every at, own in result {
    max(-own.later, 0) == debt(heirs[at], balances[at])
      and own.later <= room(heirs[at], balances[at])
  }

  // The debt is shared in proportion to room, to within a cent.
  claim every at, own in result {
    all_debt == 0
      or (max(own.later, 0) * all_room - all_debt * room(heirs[at], balances[at])).abs() < all_room
  }

  spec year_count = if terms is some(agreed) and all_debt > 0 { agreed.years } else { 0 }
  claim every own in result { own.years.size == year_count }
  claim every year in 0..year_count {
    result.sum(own => own.years[year].part) == 0
      and result.sum(own => own.years[year].interest) == 0
  }

  claim if terms is some(agreed) {
    every own in result {
      every year, each in own.years {
        if own.later > 0 {
          each.part >= 0 and each.interest >= 0
        } else {
          is_repayment(each, agreed, -own.later, year)
        }
      }
    }
  }

  claim every at, own in result {
    every each in own.years { -(each.part + each.interest) <= heirs[at].yearly_limit }
  }

  claim never panics
  claim terminates

  prove terms is not none or all_debt == 0
  debts = debts_of(heirs, balances)
  waits = share_out(debts.sum(), rooms_of(heirs, balances)).map(wait => Cents(wait))
  years = if terms is some(agreed) and debts.sum() > 0 { repay(agreed, debts, waits) } else { [] }
  List.filled_by(heirs.size, heir => {
    later = waits[heir] - debts[heir]
    Schedule { now: balances[heir] - later, later, years: years.map(year => year[heir]) }
  })
}

// Splits each heir's balance into what moves now and what moves in each year of the terms. As in a
// balance, an amount is in cents, and is negative for an heir who pays it.
import ./estate { Cents, Heir }
import ./settlement { round_to_cents }
import ./terms { Terms }

// What one heir receives or pays in one year.
pub data Instalment {
  part: Int,  // a part of their balance
  interest: Int,
}

pub fn Instalment.amount(self) -> Int { @part + @interest }

// When one heir's balance moves.
pub data Schedule {
  now: Int,
  later: Int,               // what they wait for, or owe if it's negative, interest aside
  years: List<Instalment>,  // one for each year of the terms, or empty if no heir owes anything
}

pub fn Schedule.total_interest(self) -> Int { @years.sum(year => year.interest) }

// What each heir can't pay now.
fn debts_of(heirs: [Heir], balances: [Int]) -> List<Cents> {
  List.filled_by(heirs.size, at => Cents(max(-balances[at] - heirs[at].cash_limit, 0)))
}

// The most that each heir can be asked to wait for.
fn rooms_of(heirs: [Heir], balances: [Int]) -> List<Cents> {
  List.filled_by(heirs.size, at => Cents(min(heirs[at].wait_limit, max(balances[at], 0))))
}

// How much more the heirs would have to wait for, to cover all that's owed.
pub fn missing_room(heirs: [Heir], balances: [Int]) -> Int {
  max(debts_of(heirs, balances).sum() - rooms_of(heirs, balances).sum(), 0)
}

// Shares a total in proportion to some amounts, which are together at least as large.
fn share_out(total: Cents, weights: [Cents]) -> List<Int> {
  whole = weights.sum()
  if whole == 0 { return List.filled(weights.size, 0) }
  round_to_cents(weights.map(weight => i128(total) * weight), whole)
}

// Returns every heir's instalment, for each year in turn.
fn repay(terms: Terms, debts: [Cents], waits: [Cents]) -> List<List<Instalment>> {
  var years = List<List<Instalment>>(), awaited = copy waits
  for year in 0..terms.years {
    parts = debts.map(debt => terms.part(debt, year))
    interest = debts.map(debt => terms.interest_due(debt, year))
    repaid = share_out(parts.sum(), awaited)
    earned = share_out(interest.sum(), awaited)
    years.push(List.filled_by(debts.size, heir => Instalment {
      part: repaid[heir] - parts[heir],
      interest: earned[heir] - interest[heir],
    }))

    awaited = List.filled_by(debts.size, heir => Cents(awaited[heir] - repaid[heir]))
  }

  years
}

// Each heir pays now up to their cash limit, and the others wait for the rest.
pub fn schedule(terms: Terms?, heirs: [Heir], balances: [Int]) -> List<Schedule> {
  require missing_room(heirs, balances) == 0

  debts = debts_of(heirs, balances)
  waits = share_out(debts.sum(), rooms_of(heirs, balances)).map(wait => Cents(wait))
  years = if terms is some(agreed) and debts.sum() > 0 { repay(agreed, debts, waits) } else { [] }
  List.filled_by(heirs.size, heir => {
    later = waits[heir] - debts[heir]
    Schedule { now: balances[heir] - later, later, years: years.map(year => year[heir]) }
  })
}

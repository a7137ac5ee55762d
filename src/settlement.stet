// Works out the balancing payments, once it's known what becomes of each lot.
//
// Each heir is due their share of the estate as they valued it. What the estate really yields is
// more than those dues add up to, since lots go to those who value them most, and that surplus is
// split by shares too. An heir takes their due in lots, and the difference in cash.
//
// An *exact* amount is in cents times the square of the number of parts, so it's a whole number.
part proofs/settlement

import ./estate { Cents, Estate, Fate, Heir, Lot, differ_only_in_limits, max_cents, max_parts }

// One cent as an exact amount, with the finest shares.
pub const max_exact_cent: i128 = i128(max_parts) * max_parts
pub const max_exact: i128 = max_exact_cent * max_cents

// What a lot yields: its recipient's valuation, its sale price, or nothing if it's kept free.
pub fn price(lot: Lot, fate: Fate) -> Cents {
  match fate {
    :to_heir(recipient) => lot.valuations[recipient]
    :kept_free(_) => 0
    :sold => lot.sale_price
  }
}

// What a lot counts for in an heir's share. It's never more than the lot yields, or an heir could
// be compensated for a valuation that they can't pay.
fn counted_value(lot: Lot, fate: Fate, heir: Size) -> Cents {
  if fate is :sold { lot.sale_price } else { min(lot.valuations[heir], price(lot, fate)) }
}

pub spec fn sale_proceeds(lots: [Lot], fates: [Fate]) -> Int {
  range_list(0, lots.size).sum(at => if fates[at] is :sold { lots[at].sale_price } else { 0 })
}

// What the lots that an heir receives are worth to them, apart from any that they keep free.
pub spec fn value_received(lots: [Lot], fates: [Fate], heir: Int) -> Int {
  require lots.size <= fates.size, every lot in lots { 0 <= heir < lot.valuations.size }

  range_list(0, lots.size).sum(at => {
    if fates[at] is :to_heir(recipient) and recipient == heir {
      lots[at].valuations[heir]
    } else {
      0
    }
  })
}

// What the lots are worth to an heir, with each sold lot at its price and each other lot at no more
// than its recipient's valuation.
pub spec fn value_realized(lots: [Lot], fates: [Fate], heir: Int) -> Int {
  range_list(0, lots.size).sum(at => match fates[at] {
    :to_heir(recipient) => min(lots[at].valuations[heir], lots[at].valuations[recipient])
    :kept_free(_) => 0
    :sold => lots[at].sale_price
  })
}

// What the lots yield, with each at its recipient's valuation or its sale price.
pub spec fn value_yielded(lots: [Lot], fates: [Fate]) -> Int {
  range_list(0, lots.size).sum(at => match fates[at] {
    :to_heir(recipient) => lots[at].valuations[recipient]
    :kept_free(_) => 0
    :sold => lots[at].sale_price
  })
}

// An heir's share of what's realized, before any surplus. It's in cents times all the parts.
pub spec fn own_share(estate: Estate, fates: [Fate], heir: Int) -> Int {
  require estate.is_plan(fates), 0 <= heir < estate.heirs.size

  estate.heirs[heir].parts * (estate.funds() + value_realized(estate.lots, fates, heir))
}

// What's left once every heir has their own share, in the same units.
pub spec fn total_surplus(estate: Estate, fates: [Fate]) -> Int {
  require estate.is_plan(fates)

  estate.whole() * (estate.funds() + value_yielded(estate.lots, fates))
    - range_list(0, estate.heirs.size).sum(heir => own_share(estate, fates, heir))
}

// Knaster's rule for an heir's cash, as an exact amount: their own share, plus their share of the
// surplus, less the lots that they receive.
pub spec fn exact_cash(estate: Estate, fates: [Fate], heir: Int) -> Int {
  require estate.is_plan(fates), 0 <= heir < estate.heirs.size

  estate.whole() * own_share(estate, fates, heir)
    + estate.heirs[heir].parts * total_surplus(estate, fates)
    - estate.whole() * estate.whole() * value_received(estate.lots, fates, heir)
}

// Whether these are the payments of Knaster's rule, each rounded up or down to a cent.
pub spec fn follows_the_rule(estate: Estate, fates: [Fate], payments: [Int]) -> Bool {
  require estate.is_plan(fates), payments.size == estate.heirs.size

  cent = estate.whole() * estate.whole()
  every heir, cash in payments { -cent < cash * cent - exact_cash(estate, fates, heir) < cent }
}

// How much more an heir could pay, exactly.
pub spec fn headroom(estate: Estate, fates: [Fate], heir: Int) -> Int {
  opaque

  require estate.is_plan(fates), 0 <= heir < estate.heirs.size

  exact_cash(estate, fates, heir) + estate.whole() * estate.whole() * estate.heirs[heir].cash_limit
}

// Whether an heir would be over their limit, even by a fraction of a cent.
pub spec fn is_short(estate: Estate, fates: [Fate], heir: Int) -> Bool {
  require estate.is_plan(fates), 0 <= heir < estate.heirs.size

  headroom(estate, fates, heir) < 0
}

pub spec fn nobody_is_short(estate: Estate, fates: [Fate]) -> Bool {
  estate.is_plan(fates) and every heir in 0..estate.heirs.size { not is_short(estate, fates, heir) }
}

// Splits `total` exactly, among heirs who count it as worth `counted`.
fn exact_dues(heirs: [Heir], total: Int, counted: [Int]) -> List<i128> {
  spec whole = heirs.sum(heir => heir.parts)
  proved require counted.size == heirs.size, every value in counted { 0 <= value <= total }
  proved require 0 <= total <= max_cents, whole <= max_parts
  claim never panics
  claim every due in result { 0 <= due <= total * whole * whole }
  claim result.size == heirs.size and result.sum() == total * whole * whole
  claim every at, heir in heirs { result[at] >= heir.parts * counted[at] * whole }
  spec left_over =
    whole * total - range_list(0, heirs.size).sum(at => heirs[at].parts * counted[at])
  claim every at, heir in heirs { result[at] == heir.parts * (whole * counted[at] + left_over) }

  var parts = i128(0), surplus = i128(0)
  spec var weighted = 0
  for at, heir in heirs {
    invariant parts == heirs[..at].sum(each => each.parts)

    // `weighted` is what the heirs so far are due before the surplus, times all the parts.
    invariant weighted == range_list(0, at).sum(done => heirs[done].parts * counted[done])
    invariant 0 <= surplus <= parts * total and surplus == parts * total - weighted

    prove parts + heir.parts <= whole
    prove 0 <= heir.parts * (total - counted[at]) <= heir.parts * total
    prove (parts + heir.parts) * total <= max_parts * max_cents
    spec weighted += heir.parts * counted[at]
    parts += heir.parts
    surplus += i128(heir.parts) * (total - counted[at])
  }

  prove parts == whole and surplus == left_over and surplus <= max_parts * max_cents
  var dues = List<i128>()
  for at, heir in heirs {
    invariant dues.size == at
    invariant every done, due in dues {
      due == heirs[done].parts * (whole * counted[done] + left_over)
    }

    invariant dues.sum()
      == parts * range_list(0, at).sum(done => heirs[done].parts * counted[done])
        + surplus * heirs[..at].sum(each => each.parts)

    prove 0 <= parts * counted[at] <= max_parts * max_cents
    prove heir.parts * (parts * counted[at] + surplus) <= max_parts * (2 * max_parts * max_cents)
    dues.push(heir.parts * (parts * counted[at] + surplus))
  }

  dues
}

// Rounds each exact amount up or down to a cent. What one loses is carried to the next, so their
// total stays the same.
pub fn round_to_cents(amounts: [i128], cent: i128) -> List<Int> {
  proved require 0 < cent <= max_exact_cent,
    every amount in amounts { 0 <= amount <= max_cents * cent }
  claim never panics
  claim every cents in result { cents <= max_cents }
  claim result.size == amounts.size
  claim 0 <= amounts.sum() - result.sum() * cent < cent
  claim every at, amount in amounts {
    result[at] >= 0 and -cent < result[at] * cent - amount < cent
  }

  var rounded = List<Int>(), carry = i128(0)
  for at, amount in amounts {
    invariant 0 <= carry < cent and rounded.sum() * cent + carry == amounts[..at].sum()

    rounded.push(Int((amount + carry) / cent))
    carry = (amount + carry) % cent
  }

  rounded
}

// The totals that the payments are worked out from.
data Totals {
  yielded: Int,         // the funds, and the price of every lot
  counted: List<Int>,   // what that counts for in each heir's share
  received: List<Int>,  // the price of each heir's lots
}

fn add_up(estate: Estate, fates: [Fate]) -> Totals {
  proved require estate.is_plan(fates)
  claim never panics
  claim result.yielded <= max_cents
    and every value in result.received { 0 <= value <= result.yielded }
  claim result.counted.size == estate.heirs.size and result.received.size == estate.heirs.size
  claim result.yielded == estate.funds() + sale_proceeds(estate.lots, fates) + result.received.sum()
  claim result.yielded == estate.funds() + value_yielded(estate.lots, fates)
  claim every heir in 0..estate.heirs.size {
    0 <= result.counted[heir] <= result.yielded
      and result.counted[heir] == estate.funds() + value_realized(estate.lots, fates, heir)
      and result.received[heir] == value_received(estate.lots, fates, heir)
  }

  heir_count = estate.heirs.size
  var yielded = estate.cash_to_split()
  var counted = List.filled(heir_count, yielded), received = List.filled(heir_count, 0)
  for at, lot in estate.lots {
    invariant yielded <= estate.funds() + estate.lots[..at].sum(done => done.highest_figure())
    invariant every value in received { 0 <= value <= yielded }
    invariant counted.size == heir_count and received.size == heir_count
    invariant yielded == estate.funds() + value_yielded(estate.lots[..at], fates)
    invariant yielded == estate.funds() + sale_proceeds(estate.lots[..at], fates) + received.sum()
    invariant every heir in 0..heir_count { 0 <= counted[heir] <= yielded }
    invariant every heir in 0..heir_count {
      counted[heir]
        == estate.funds()
          + range_list(0, at).sum(done => counted_value(estate.lots[done], fates[done], heir))
    }

    invariant every heir in 0..heir_count {
      received[heir] == value_received(estate.lots[..at], fates, heir)
    }

    fate = fates[at]
    prove price(lot, fate) <= lot.highest_figure()
    prove estate.lots[..at + 1].sum(done => done.highest_figure())
      <= estate.lots.sum(each => each.highest_figure())
    yielded += price(lot, fate)
    counted = List.filled_by(heir_count, heir => counted[heir] + counted_value(lot, fate, heir))
    if fate is :to_heir(recipient) { received[recipient] += price(lot, fate) }
  }

  Totals { yielded, counted, received }
}

// Returns the cash that each heir receives, in cents. It's negative for an heir who pays.
pub fn settle(estate: Estate, fates: [Fate]) -> List<Int> {
  require estate.is_plan(fates)
  claim result.size == estate.heirs.size
  claim result.sum() == estate.funds() + sale_proceeds(estate.lots, fates)
  claim never panics

  // Neither what's received nor what's paid comes to more than an estate can.
  claim result.sum(cash => max(cash, 0)) <= max_cents
    and result.sum(cash => max(-cash, 0)) <= max_cents

  // Nobody pays more than what they receive is worth to them.
  claim every heir, cash in result { -cash <= value_received(estate.lots, fates, heir) }

  // Everyone gets their share of what's realized, to within a cent.
  claim every heir, cash in result {
    (value_received(estate.lots, fates, heir) + cash + 1) * estate.whole()
      > estate.heirs[heir].parts * (estate.funds() + value_realized(estate.lots, fates, heir))
  }

  // The surplus is split by shares too.
  claim follows_the_rule(estate, fates, result)

  // An heir with no share is due nothing.
  claim every heir, cash in result {
    if estate.heirs[heir].parts == 0 and not fates.has(:to_heir(heir)) { cash == 0 }
  }

  // Rounding takes nobody over their limit.
  claim every heir, cash in result {
    is_short(estate, fates, heir) or -cash <= estate.heirs[heir].cash_limit
  }

  totals = add_up(estate, fates)
  exact = exact_dues(estate.heirs, totals.yielded, totals.counted)
  spec cent = estate.whole() * estate.whole()
  prove range_list(0, estate.heirs.size).sum(at => estate.heirs[at].parts * totals.counted[at])
    == range_list(0, estate.heirs.size).sum(heir => own_share(estate, fates, heir))
  prove every heir, due in exact {
    due == exact_cash(estate, fates, heir) + cent * totals.received[heir]
  }

  prove every heir, due in exact {
    if estate.heirs[heir].parts == 0 { due == 0 }
  }

  dues = round_to_cents(exact, exact_cent(estate))
  prove every heir, due in dues {
    if estate.heirs[heir].parts == 0 { due == 0 }
  }

  balances = List.filled_by(dues.size, heir => dues[heir] - totals.received[heir])
  proof sides_are_bounded(balances, dues, totals.received)
  balances
}

// In any plan, marked lots add just an heir's share of their prices to that heir's balance.
pub proof fn marked_lots_are_split_by_shares(
  estate: Estate,
  without: Estate,
  fates: [Fate],
  heir: Size,
) {
  require without.marked.is_empty(), without.cash == estate.cash
  require without.heirs == estate.heirs, without.lots == estate.lots
  require estate.is_plan(fates), heir < estate.heirs.size

  spec proceeds = estate.marked.sum(lot => lot.sale_price)
  claim exact_cash(estate, fates, heir)
    == exact_cash(without, fates, heir) + estate.whole() * estate.heirs[heir].parts * proceeds

  funds_change_shares(estate, without, fates, estate.heirs.size)
  prove total_surplus(estate, fates) == total_surplus(without, fates)
}

// One cent, as an exact amount.
pub fn exact_cent(estate: Estate) -> i128 {
  claim result == estate.whole() * estate.whole() and 1 <= result <= max_exact_cent
  claim never panics

  i128(estate.total_parts()) * estate.total_parts()
}

// How much more each heir could pay, exactly. It's negative for an heir who is over their limit.
pub fn exact_headroom(estate: Estate, fates: [Fate]) -> List<i128> {
  require estate.is_plan(fates)
  claim result.size == estate.heirs.size
  claim every heir, each in result { each == headroom(estate, fates, heir) }
  claim never panics

  totals = add_up(estate, fates)
  dues = exact_dues(estate.heirs, totals.yielded, totals.counted)
  prove range_list(0, estate.heirs.size).sum(at => estate.heirs[at].parts * totals.counted[at])
    == range_list(0, estate.heirs.size).sum(heir => own_share(estate, fates, heir))
  prove every heir, due in dues {
    due == exact_cash(estate, fates, heir) + estate.whole() * estate.whole() * totals.received[heir]
  }

  cent = exact_cent(estate)
  List.filled_by(dues.size, heir => {
    dues[heir] + (estate.heirs[heir].cash_limit - totals.received[heir]) * cent
  })
}

// Whether this lot and fate name only the estate's heirs.
pub fn can_befall(estate: Estate, lot: Lot, fate: Fate) -> Bool {
  lot.valuations.size == estate.heirs.size
    and (fate.recipient() is not some(heir) or heir < estate.heirs.size)
}

// What one lot adds to an heir's cash, exactly. Before rounding, an heir's cash is the sum of these
// and their share of the estate's funds.
pub spec fn cash_from(estate: Estate, lot: Lot, fate: Fate, heir: Int) -> Int {
  opaque

  require can_befall(estate, lot, fate), 0 <= heir < estate.heirs.size

  whole = estate.whole()
  estate.heirs[heir].parts * (
    whole * counted_value(lot, fate, heir) + surplus_from(estate, lot, fate)
  ) - whole * whole * paid_by(lot, fate, heir)
}

spec fn surplus_from(estate: Estate, lot: Lot, fate: Fate) -> Int {
  require can_befall(estate, lot, fate)

  estate.whole() * price(lot, fate) - range_list(0, estate.heirs.size)
    .sum(each => estate.heirs[each].parts * counted_value(lot, fate, each))
}

spec fn paid_by(lot: Lot, fate: Fate, heir: Int) -> Int {
  if fate is :to_heir(recipient) and recipient == heir { lot.valuations[heir] } else { 0 }
}

pub fn exact_cash_from(estate: Estate, lot: Lot, fate: Fate) -> List<i128> {
  require can_befall(estate, lot, fate)
  claim result.size == estate.heirs.size
  claim every heir, cash in result { cash == cash_from(estate, lot, fate, heir) }
  claim every cash in result {
    -price(lot, fate) * max_exact_cent <= cash <= price(lot, fate) * max_exact_cent
  }

  claim never panics

  counted = List.filled_by(estate.heirs.size, heir => Int(counted_value(lot, fate, heir)))
  var cash = exact_dues(estate.heirs, price(lot, fate), counted)
  prove range_list(0, estate.heirs.size).sum(at => estate.heirs[at].parts * counted[at])
    == range_list(0, estate.heirs.size)
      .sum(each => estate.heirs[each].parts * counted_value(lot, fate, each))
  if fate is :to_heir(recipient) { cash[recipient] -= price(lot, fate) * exact_cent(estate) }
  cash
}

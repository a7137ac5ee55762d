// Lemmas about the exact amounts, which only other proofs use.
part of settlement

// An heir is only short if their lots are worth more to them than their limit.
pub proof fn headroom_is_at_least(estate: Estate, fates: [Fate], heir: Int) {
  require estate.is_plan(fates), 0 <= heir < estate.heirs.size
  claim headroom(estate, fates, heir)
    >= estate.whole() * estate.whole()
      * (estate.heirs[heir].cash_limit - value_received(estate.lots, fates, heir))

  surplus_is_not_negative(estate, fates)
}

proof fn surplus_is_not_negative(estate: Estate, fates: [Fate]) {
  require estate.is_plan(fates)
  claim total_surplus(estate, fates) >= 0

  total = estate.funds() + value_yielded(estate.lots, fates)
  heirs = range_list(0, estate.heirs.size)

  sum_le(heirs, heir => own_share(estate, fates, heir), heir => total * estate.heirs[heir].parts)
}

// Moving one lot changes an heir's headroom by just the change in that lot's cash. The search
// relies on this, to keep running totals.
pub proof fn moving_a_lot(estate: Estate, fates: [Fate], at: Size, fate: Fate, heir: Int) {
  require estate.is_plan(fates), at < fates.size, 0 <= heir < estate.heirs.size

  spec lot = estate.lots[at]

  require can_befall(estate, lot, fate)

  spec moved = fates.with_item_at(at, fate)
  claim estate.is_plan(moved)
  claim headroom(estate, moved, heir) - headroom(estate, fates, heir)
    == cash_from(estate, lot, fate, heir) - cash_from(estate, lot, fates[at], heir)

  moving_changes_surplus(estate, fates, at, fate)
  moving_changes_values(estate, fates, at, fate, heir)
  unfold cash_from(estate, lot, fate, heir)
  unfold cash_from(estate, lot, fates[at], heir)
}

proof fn moving_changes_values(estate: Estate, fates: [Fate], at: Size, fate: Fate, heir: Int) {
  require estate.is_plan(fates), at < fates.size, 0 <= heir < estate.heirs.size

  spec lots = estate.lots
  spec lot = lots[at]

  require can_befall(estate, lot, fate)

  spec moved = fates.with_item_at(at, fate)
  claim value_yielded(lots, moved) - value_yielded(lots, fates)
    == price(lot, fate) - price(lot, fates[at])
  claim value_realized(lots, moved, heir) - value_realized(lots, fates, heir)
    == counted_value(lot, fate, heir) - counted_value(lot, fates[at], heir)
  claim value_received(lots, moved, heir) - value_received(lots, fates, heir)
    == paid_by(lot, fate, heir) - paid_by(lot, fates[at], heir)
}

proof fn moving_changes_surplus(estate: Estate, fates: [Fate], at: Size, fate: Fate) {
  require estate.is_plan(fates), at < fates.size

  spec lot = estate.lots[at]

  require can_befall(estate, lot, fate)

  spec moved = fates.with_item_at(at, fate)

  require estate.is_plan(moved)

  claim total_surplus(estate, moved) - total_surplus(estate, fates)
    == surplus_from(estate, lot, fate) - surplus_from(estate, lot, fates[at])

  moving_changes_values(estate, fates, at, fate, 0)
  moving_changes_shares(estate, fates, at, fate, estate.heirs.size)
}

proof fn moving_changes_shares(estate: Estate, fates: [Fate], at: Size, fate: Fate, count: Int) {
  require estate.is_plan(fates), at < fates.size, 0 <= count <= estate.heirs.size

  spec lot = estate.lots[at]
  spec moved = fates.with_item_at(at, fate)

  require can_befall(estate, lot, fate), estate.is_plan(moved)

  spec heirs = range_list(0, count)
  claim heirs.sum(heir => own_share(estate, moved, heir))
      - heirs.sum(heir => own_share(estate, fates, heir))
    == heirs.sum(heir => estate.heirs[heir].parts * counted_value(lot, fate, heir))
      - heirs.sum(heir => estate.heirs[heir].parts * counted_value(lot, fates[at], heir))

  if count > 0 {
    last = count - 1
    moving_changes_shares(estate, fates, at, fate, last)
    moving_changes_values(estate, fates, at, fate, last)
    prove own_share(estate, moved, last) - own_share(estate, fates, last)
      == estate.heirs[last].parts * counted_value(lot, fate, last)
        - estate.heirs[last].parts * counted_value(lot, fates[at], last)
  }
}

// Whether two plans differ only in lots that yield nothing in either.
pub spec fn yield_alike(estate: Estate, a: [Fate], b: [Fate]) -> Bool {
  estate.is_plan(a) and estate.is_plan(b) and every at, lot in estate.lots {
    a[at] == b[at] or (price(lot, a[at]) == 0 and price(lot, b[at]) == 0)
  }
}

proof fn alike_plans_count_alike(estate: Estate, a: [Fate], b: [Fate], heir: Int) {
  require yield_alike(estate, a, b), 0 <= heir < estate.heirs.size
  claim value_yielded(estate.lots, a) == value_yielded(estate.lots, b)
  claim value_realized(estate.lots, a, heir) == value_realized(estate.lots, b, heir)
  claim value_received(estate.lots, a, heir) == value_received(estate.lots, b, heir)
}

pub proof fn alike_plans_afford_alike(estate: Estate, a: [Fate], b: [Fate]) {
  require yield_alike(estate, a, b)
  claim nobody_is_short(estate, a) == nobody_is_short(estate, b)

  prove every heir in 0..estate.heirs.size {
    own_share(estate, a, heir) == own_share(estate, b, heir)
  } by {
    alike_plans_count_alike(estate, a, b, heir)
  }

  alike_plans_count_alike(estate, a, b, 0)
  prove total_surplus(estate, a) == total_surplus(estate, b)
  prove every heir in 0..estate.heirs.size {
    headroom(estate, a, heir) == headroom(estate, b, heir)
  } by {
    alike_plans_count_alike(estate, a, b, heir)
  }
}

pub proof fn alike_plans_settle_alike(estate: Estate, a: [Fate], b: [Fate]) {
  require yield_alike(estate, a, b)
  claim settle(estate, a) == settle(estate, b)

  one = add_up(estate, a)
  other = add_up(estate, b)
  prove every heir in 0..estate.heirs.size {
    one.counted[heir] == other.counted[heir] and one.received[heir] == other.received[heir]
  } by {
    alike_plans_count_alike(estate, a, b, heir)
  }

  alike_plans_count_alike(estate, a, b, 0)
  prove one == other
}

// How far the first `count` heirs are over their limits in all, exactly.
pub spec fn total_shortfall(estate: Estate, fates: [Fate], count: Int) -> Int {
  require estate.is_plan(fates), 0 <= count <= estate.heirs.size

  range_list(0, count).sum(heir => max(-headroom(estate, fates, heir), 0))
}

pub proof fn shortfall_is_bounded(estate: Estate, fates: [Fate], count: Int) {
  require estate.is_plan(fates), 0 <= count <= estate.heirs.size
  claim 0 <= total_shortfall(estate, fates, count) <= max_exact

  shortfall_is_below_lots(estate, fates, count)
  received_is_below_yield(estate, fates, count, fates.size)
  prove estate.lots[..fates.size] == estate.lots
  yield_is_bounded(estate, fates)
}

proof fn shortfall_is_below_lots(estate: Estate, fates: [Fate], count: Int) {
  require estate.is_plan(fates), 0 <= count <= estate.heirs.size
  claim total_shortfall(estate, fates, count)
    <= max_exact_cent * range_list(0, count).sum(heir => value_received(estate.lots, fates, heir))

  if count > 0 {
    shortfall_is_below_lots(estate, fates, count - 1)
    headroom_is_bounded(estate, fates, count - 1)
  }
}

proof fn received_is_below_yield(estate: Estate, fates: [Fate], count: Int, lot_count: Int) {
  require estate.is_plan(fates), 0 <= count <= estate.heirs.size, 0 <= lot_count <= fates.size

  spec lots = estate.lots[..lot_count]
  claim range_list(0, count).sum(heir => value_received(lots, fates, heir))
    <= value_yielded(lots, fates)

  if lot_count > 0 {
    received_is_below_yield(estate, fates, count, lot_count - 1)
    one_heir_receives(estate, fates, count, lot_count - 1)
  }
}

proof fn one_heir_receives(estate: Estate, fates: [Fate], count: Int, at: Int) {
  require estate.is_plan(fates), 0 <= count <= estate.heirs.size, 0 <= at < fates.size
  claim range_list(0, count).sum(heir => value_received(estate.lots[..at + 1], fates, heir))
    == range_list(0, count).sum(heir => value_received(estate.lots[..at], fates, heir))
      + if fates[at] is :to_heir(recipient) and recipient < count {
        estate.lots[at].valuations[recipient]
      } else {
        0
      }

  if count > 0 {
    one_heir_receives(estate, fates, count - 1, at)
    prove value_received(estate.lots[..at + 1], fates, count - 1)
      == value_received(estate.lots[..at], fates, count - 1)
        + paid_by(estate.lots[at], fates[at], count - 1)
  }
}

proof fn yield_is_bounded(estate: Estate, fates: [Fate]) {
  require estate.is_plan(fates)
  claim estate.funds() + value_yielded(estate.lots, fates) <= max_cents
}

pub proof fn headroom_is_bounded(estate: Estate, fates: [Fate], heir: Int) {
  require estate.is_plan(fates), 0 <= heir < estate.heirs.size

  spec received = value_received(estate.lots, fates, heir)
  claim 0 <= received <= max_cents
  claim -max_exact_cent * received <= headroom(estate, fates, heir) <= 3 * max_exact

  whole = estate.whole()
  yield_is_bounded(estate, fates)
  surplus_is_not_negative(estate, fates)
  prove 0 <= received <= value_yielded(estate.lots, fates)
  prove 0 <= whole * whole <= max_exact_cent
  prove 0 <= value_realized(estate.lots, fates, heir) <= value_yielded(estate.lots, fates)
  prove 0 <= own_share(estate, fates, heir) <= max_parts * max_cents
  prove every each in 0..estate.heirs.size {
    value_realized(estate.lots, fates, each) >= 0 and own_share(estate, fates, each) >= 0
  }

  prove total_surplus(estate, fates) <= whole * (estate.funds() + value_yielded(estate.lots, fates))
  prove total_surplus(estate, fates) <= max_parts * max_cents
}

proof fn sides_are_bounded(balances: [Int], dues: [Int], received: [Int]) {
  require dues.size == balances.size, received.size == balances.size
  require every at, balance in balances {
    dues[at] >= 0 and received[at] >= 0 and balance == dues[at] - received[at]
  }

  claim balances.sum(cash => max(cash, 0)) <= dues.sum()
  claim balances.sum(cash => max(-cash, 0)) <= received.sum()

  if balances.size > 0 {
    last = balances.size - 1
    sides_are_bounded(balances[..last], dues[..last], received[..last])
  }
}

// Limits decide which plan is chosen, and play no part in its payments.
pub proof fn limits_change_no_payment(a: Estate, b: Estate, fates: [Fate]) {
  require differ_only_in_limits(a, b), a.is_plan(fates)
  claim b.is_plan(fates) and settle(a, fates) == settle(b, fates)

  one = add_up(a, fates)
  other = add_up(b, fates)
  prove one == other
  prove range_list(0, a.heirs.size).sum(at => a.heirs[at].parts * one.counted[at])
    == range_list(0, b.heirs.size).sum(at => b.heirs[at].parts * one.counted[at])
  prove exact_dues(a.heirs, one.yielded, one.counted)
    == exact_dues(b.heirs, one.yielded, one.counted)
}

proof fn funds_change_shares(a: Estate, b: Estate, fates: [Fate], count: Int) {
  require a.heirs == b.heirs, a.lots == b.lots, a.is_plan(fates), 0 <= count <= a.heirs.size

  spec heirs = range_list(0, count)
  claim heirs.sum(heir => own_share(a, fates, heir)) - heirs.sum(heir => own_share(b, fates, heir))
    == a.heirs[..count].sum(heir => heir.parts) * (a.funds() - b.funds())

  if count > 0 { funds_change_shares(a, b, fates, count - 1) }
}

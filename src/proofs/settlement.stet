// Lemmas about the exact amounts, for the proofs of the search.
part of settlement

// An heir is only short if their lots are worth more to them than their limit.
pub proof fn headroom_is_at_least(estate: Estate, fates: [Fate], heir: Int) {
  require estate.is_plan(fates), 0 <= heir < estate.heirs.size
  claim headroom(estate, fates, heir)
    >= estate.whole() * estate.whole()
      * (estate.heirs[heir].cash_limit - value_received(estate.lots, fates, heir))

  surplus_is_not_negative(estate, fates)
  prove value_realized(estate.lots, fates, heir) >= 0
  prove own_share(estate, fates, heir) >= 0
  unfold headroom(estate, fates, heir)
}

proof fn surplus_is_not_negative(estate: Estate, fates: [Fate]) {
  require estate.is_plan(fates)
  claim total_surplus(estate, fates) >= 0

  total = estate.cash + value_yielded(estate.lots, fates)
  heirs = range_list(0, estate.heirs.size)
  prove every heir in heirs {
    value_realized(estate.lots, fates, heir) <= value_yielded(estate.lots, fates)
  }

  prove every heir in heirs {
    own_share(estate, fates, heir) <= total * estate.heirs[heir].parts
  }

  sum_le(heirs, heir => own_share(estate, fates, heir), heir => total * estate.heirs[heir].parts)
  sum_scaled(
    heirs,
    total,
    heir => estate.heirs[heir].parts,
    heir => total * estate.heirs[heir].parts,
  )
  prove heirs.sum(heir => estate.heirs[heir].parts) == estate.whole()
}

// Moving one lot changes an heir's headroom by just the change in that lot's cash. The search
// relies on this, to keep running totals.
pub proof fn moving_a_lot(estate: Estate, fates: [Fate], at: Size, fate: Fate, heir: Int) {
  require estate.is_plan(fates), at < fates.size, 0 <= heir < estate.heirs.size

  spec lot = estate.lots[at]

  require can_befall(estate, lot, fate)

  spec moved = fates.with_item_at(at, fate)
  claim estate.is_plan(moved)
  claim headroom(estate, moved, heir) - headroom(estate, fates, heir)
    == cash_from(estate, lot, fate, heir) - cash_from(estate, lot, fates[at], heir)

  prove estate.is_plan(moved)
  moving_changes_surplus(estate, fates, at, fate)
  moving_changes_values(estate, fates, at, fate, heir)
  unfold headroom(estate, moved, heir)
  unfold headroom(estate, fates, heir)
  unfold cash_from(estate, lot, fate, heir)
  unfold cash_from(estate, lot, fates[at], heir)
}

proof fn moving_changes_values(estate: Estate, fates: [Fate], at: Size, fate: Fate, heir: Int) {
  require estate.is_plan(fates), at < fates.size, 0 <= heir < estate.heirs.size

  spec lots = estate.lots
  spec lot = lots[at]

  require can_befall(estate, lot, fate)

  spec moved = fates.with_item_at(at, fate)
  claim value_yielded(lots, moved) - value_yielded(lots, fates)
    == price(lot, fate) - price(lot, fates[at])
  claim value_realized(lots, moved, heir) - value_realized(lots, fates, heir)
    == counted_value(lot, fate, heir) - counted_value(lot, fates[at], heir)
  claim value_received(lots, moved, heir) - value_received(lots, fates, heir)
    == paid_by(lot, fate, heir) - paid_by(lot, fates[at], heir)
}

proof fn moving_changes_surplus(estate: Estate, fates: [Fate], at: Size, fate: Fate) {
  require estate.is_plan(fates), at < fates.size

  spec lot = estate.lots[at]

  require can_befall(estate, lot, fate)

  spec moved = fates.with_item_at(at, fate)

  require estate.is_plan(moved)

  claim total_surplus(estate, moved) - total_surplus(estate, fates)
    == surplus_from(estate, lot, fate) - surplus_from(estate, lot, fates[at])

  moving_changes_values(estate, fates, at, fate, 0)
  moving_changes_shares(estate, fates, at, fate, estate.heirs.size)
}

proof fn moving_changes_shares(estate: Estate, fates: [Fate], at: Size, fate: Fate, count: Int) {
  require estate.is_plan(fates), at < fates.size, 0 <= count <= estate.heirs.size

  spec lot = estate.lots[at]
  spec moved = fates.with_item_at(at, fate)

  require can_befall(estate, lot, fate), estate.is_plan(moved)

  spec heirs = range_list(0, count)
  claim heirs.sum(heir => own_share(estate, moved, heir))
      - heirs.sum(heir => own_share(estate, fates, heir))
    == heirs.sum(heir => estate.heirs[heir].parts * counted_value(lot, fate, heir))
      - heirs.sum(heir => estate.heirs[heir].parts * counted_value(lot, fates[at], heir))

  if count > 0 {
    last = count - 1
    moving_changes_shares(estate, fates, at, fate, last)
    moving_changes_values(estate, fates, at, fate, last)
    prove own_share(estate, moved, last) - own_share(estate, fates, last)
      == estate.heirs[last].parts * counted_value(lot, fate, last)
        - estate.heirs[last].parts * counted_value(lot, fates[at], last)
  }
}

// Lemmas about the exact amounts, for the proofs of the search.
part of settlement

// An heir is only short if their lots are worth more to them than their limit.
pub proof fn headroom_is_at_least(estate: Estate, fates: [Fate], heir: Int) {
  require estate.is_plan(fates), 0 <= heir < estate.heirs.size
  claim headroom(estate, fates, heir)
    >= estate.whole() * estate.whole()
      * (estate.heirs[heir].cash_limit - value_received(estate.lots, fates, heir))

  surplus_is_not_negative(estate, fates)
  prove value_realized(estate.lots, fates, heir) >= 0
  prove own_share(estate, fates, heir) >= 0
  unfold headroom(estate, fates, heir)
}

proof fn surplus_is_not_negative(estate: Estate, fates: [Fate]) {
  require estate.is_plan(fates)
  claim total_surplus(estate, fates) >= 0

  total = estate.cash + value_yielded(estate.lots, fates)
  heirs = range_list(0, estate.heirs.size)
  prove every heir in heirs {
    value_realized(estate.lots, fates, heir) <= value_yielded(estate.lots, fates)
  }

  prove every heir in heirs {
    own_share(estate, fates, heir) <= total * estate.heirs[heir].parts
  }

  sum_le(heirs, heir => own_share(estate, fates, heir), heir => total * estate.heirs[heir].parts)
  sum_scaled(
    heirs,
    total,
    heir => estate.heirs[heir].parts,
    heir => total * estate.heirs[heir].parts,
  )
  prove heirs.sum(heir => estate.heirs[heir].parts) == estate.whole()
}

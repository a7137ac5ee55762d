// What `settle_up` needs of a plan, and lemmas that show it of one chosen with other cash limits.
part of division

// Whether these fates may go in a Division.
spec fn are_sound(estate: Estate, fates: [Fate]) -> Bool {
  estate.is_plan(fates)
    and (every heir, each in estate.heirs {
      each.parts > 0 or fates.all(fate => fate.recipient() != heir)
    })
    and (every at, lot in estate.lots { not move_rules.is_thrown_away(estate, lot, fates[at]) })
    and move_rules.reach_sale_prices(estate, fates)
}

// Whether these balances leave debts that the heirs can repay, and that the others will wait for.
spec fn can_be_scheduled(estate: Estate, cash: [Int]) -> Bool {
  cash.size == estate.heirs.size
    and total_debt(estate.heirs, cash) <= total_room(estate.heirs, cash)
    and every at, heir in estate.heirs { debt(heir, cash[at]) <= credit_of(heir, estate.terms) }
}

proof fn limits_change_no_first_choice(a: Estate, b: Estate, first: [Fate]) {
  require differ_only_in_limits(a, b), a.is_plan(first), knaster.are_first_choices(a, first)
  claim b.is_plan(first) and knaster.are_first_choices(b, first)
}

proof fn allowed_fates_are_sound(estate: Estate, judged: Estate, first: [Fate], fates: [Fate]) {
  require differ_only_in_limits(estate, judged), estate.is_plan(first), judged.is_plan(fates)
  require knaster.are_first_choices(estate, first), move_rules.are_allowed(judged, first, fates)
  require every at, lot in judged.lots { not move_rules.is_thrown_away(judged, lot, fates[at]) }
  claim are_sound(estate, fates)

  // `reach_sale_prices` is opaque, and this is where it comes from.
  move_rules.allowed_fates_reach_sale_prices(estate, judged, first, fates)
}

// Finds the lots to reassign or sell so that everyone can pay. Any plan that spares the lots of the
// heirs who aren't short from sale comes before any that doesn't, even if it gives up more value.
import ./estate { Estate, Fate }
import ./forced_sales
import ./knaster
import ./move_rules
import ./search
import ./settlement { nobody_is_short }

pub data Reassignment {
  fates: List<Fate>,
  is_best: Bool,  // false if a search stopped before it could rule out a better plan
}

// Says of each lot whether a plan sells it.
fn sales_in(plan: [Fate]) -> List<Bool> { plan.map(fate => fate is :sold) }

pub fn reassign(estate: Estate, first: [Fate]) -> Reassignment {
  proved require estate.is_plan(first), knaster.are_first_choices(estate, first)
  claim nobody_is_short(estate, result.fates)
  claim move_rules.are_allowed(estate, first, result.fates)
  claim move_rules.are_needed(estate, first, result.fates)
  claim move_rules.own_sales_come_first(estate, first, result.fates)
  claim result.is_best == every search.best_plan(_, _, _) returned found { found.is_complete }
  claim never panics except ["deep recursion"]
  claim terminates

  // This search always finds a plan, and it usually sells only the short heirs' lots anyway.
  forced = forced_sales.sell_until_affordable(estate, first)
  wide = search.best_plan(estate, first, may_sell: sales_in(forced))
  prove search.selling_all(first, sales_in(forced)) == forced
  fates = wide.fates else panic("everyone can pay after the forced sales")
  if forced_sales.spares_the_others(estate, first, fates) {
    return Reassignment { fates, is_best: wide.is_complete }
  }

  own_sales = forced_sales.sell_short_heirs_lots(estate, first)
  sparing = search.best_plan(estate, first, may_sell: sales_in(own_sales))
  prove search.selling_all(first, sales_in(own_sales)) == own_sales
  is_best = wide.is_complete and sparing.is_complete
  if sparing.fates is some(spared) {
    proof forced_sales.short_winners_run_short(estate, first)
    return Reassignment { fates: spared, is_best }
  }

  Reassignment { fates, is_best }
}

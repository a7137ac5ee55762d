// Quick ways to reach a good plan, one lot at a time.
import ./choices { Menu, Plan }

// How far the heirs would be over their limits in all, with this choice for one lot.
fn shortfall_with(plan: Plan, menu: Menu, lot: Size, pick: Size) -> i128 {
  proved require plan.fits(menu), menu.offers(lot, pick)
  claim (result == 0)
    == every heir in 0..plan.headroom.size { plan.room_with(menu, lot, pick, heir) >= 0 }

  before = menu.lots[lot][plan.picks[lot]].cash
  after = menu.lots[lot][pick].cash
  var shortfall = i128(0)
  for heir, room in plan.headroom { shortfall += max(before[heir] - after[heir] - room, 0) }
  shortfall
}

// The change to an open lot that reduces the shortfall at the lowest rate, if any does.
fn cheapest_relief(plan: Plan, menu: Menu, open: [Size]) -> (Size, Size)? {
  proved require plan.fits(menu), menu.has_lots(open)
  claim if result is some((lot, pick)) { menu.offers(lot, pick) and pick > plan.picks[lot] }

  var best: (Size, Size)? = none, best_rate = F64.infinity()
  shortfall = plan.shortfall()
  for lot in open {
    current = menu.lots[lot][plan.picks[lot]]
    for pick in plan.picks[lot] + 1..menu.lots[lot].size {
      relief = shortfall - shortfall_with(plan, menu, lot, pick)
      if relief <= 0 { continue }
      rate = F64(menu.lots[lot][pick].cost - current.cost) / F64(relief)
      if rate < best_rate {
        best = (lot, pick)
        best_rate = rate
      }
    }
  }

  best
}

// Moves open lots to costlier choices until everyone can pay, or until no one move helps.
pub fn relieve(edit plan: Plan, menu: Menu, open: [Size]) {
  proved require plan.fits(menu), menu.has_lots(open)
  claim plan.fits(menu)

  while not plan.is_affordable() and cheapest_relief(plan, menu, open) is some((lot, pick)) {
    plan.pick(menu, lot, pick)
  }
}

// Moves lots back to cheaper choices for as long as everyone can still pay.
pub fn take_back(edit plan: Plan, menu: Menu, open: [Size]) {
  proved require plan.fits(menu), plan.is_affordable(), menu.has_lots(open)
  claim plan.fits(menu) and plan.is_affordable()

  loop {
    cost_before = plan.cost
    for lot in open {
      for pick in 0..plan.picks[lot] {
        if shortfall_with(plan, menu, lot, pick) == 0 {
          plan.pick(menu, lot, pick)
          break
        }
      }
    }

    if plan.cost == cost_before { return }
  }
}

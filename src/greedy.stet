// Quick ways to reach a good plan, one lot at a time.
import ./choices { Choices, Plan }

// How far the heirs would be over their limits in all, with this choice for one lot.
fn shortfall_with(plan: Plan, lots: [Choices], lot: Size, pick: Size) -> i128 {
  before = lots[lot][plan.picks[lot]].cash
  after = lots[lot][pick].cash
  var shortfall = i128(0)
  for heir, room in plan.headroom { shortfall += max(before[heir] - after[heir] - room, 0) }
  shortfall
}

// The change to an open lot that reduces the shortfall at the lowest rate, if any does.
fn cheapest_relief(plan: Plan, lots: [Choices], open: [Size]) -> (Size, Size)? {
  var best: (Size, Size)? = none, best_rate = F64.infinity()
  shortfall = plan.shortfall()
  for lot in open {
    current = lots[lot][plan.picks[lot]]
    for pick in plan.picks[lot] + 1..lots[lot].size {
      relief = shortfall - shortfall_with(plan, lots, lot, pick)
      if relief <= 0 { continue }
      rate = F64(lots[lot][pick].cost - current.cost) / F64(relief)
      if rate < best_rate {
        best = (lot, pick)
        best_rate = rate
      }
    }
  }

  best
}

// Moves open lots to costlier choices until everyone can pay, or until no one move helps.
pub fn relieve(edit plan: Plan, lots: [Choices], open: [Size]) {
  while not plan.is_affordable() and cheapest_relief(plan, lots, open) is some((lot, pick)) {
    plan.pick(lots, lot, pick)
  }
}

// Moves lots back to cheaper choices for as long as everyone can still pay.
pub fn take_back(edit plan: Plan, lots: [Choices], open: [Size]) {
  loop {
    cost_before = plan.cost
    for lot in open {
      for pick in 0..plan.picks[lot] {
        if shortfall_with(plan, lots, lot, pick) == 0 {
          plan.pick(lots, lot, pick)
          break
        }
      }
    }

    if plan.cost == cost_before { return }
  }
}

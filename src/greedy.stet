// Quick ways to reach a good plan, one lot at a time.
import ./choices { Menu, Plan }
import ./settlement { max_exact, total_shortfall }

// Choosing each move from all the lots would take time in the square of their number.
pub const max_batch_size = 200

pub type BatchSize = Int where 1 <= it <= max_batch_size

// How far the heirs would be over their limits in all, with this choice for one lot.
fn shortfall_with(plan: Plan, menu: Menu, lot: Size, pick: Size) -> i128 {
  proved require plan.fits(menu), menu.offers(lot, pick)
  claim (result == 0) == plan.can_afford(menu, lot, pick)
  claim 0 <= result <= max_exact
  claim never panics

  before = menu.lots[lot][plan.picks[lot]].cash
  after = menu.lots[lot][pick].cash
  var shortfall = i128(0)
  spec moved = menu.fates(plan.picks).with_item_at(lot, menu.lots[lot][pick].fate)
  for heir, headroom in plan.headroom {
    invariant 0 <= shortfall <= max_exact and shortfall == total_shortfall(menu.estate, moved, heir)

    proof choices.headroom_with_is_true(plan, menu, lot, pick, heir)
    proof settlement.shortfall_is_bounded(menu.estate, moved, heir + 1)
    shortfall += max(before[heir] - after[heir] - headroom, 0)
  }

  shortfall
}

// The change to an open lot that reduces the shortfall at the lowest rate, if any does.
fn cheapest_relief(plan: Plan, menu: Menu, open: [Size]) -> (Size, Size)? {
  proved require plan.fits(menu), menu.has_lots(open)
  claim if result is some((lot, pick)) { menu.offers(lot, pick) and pick > plan.picks[lot] }
  claim never panics

  var best: (Size, Size)? = none, best_rate = F64.infinity()
  shortfall = plan.shortfall(menu)
  for lot in open {
    current = menu.lots[lot][plan.picks[lot]]
    for pick in plan.picks[lot] + 1..menu.lots[lot].size {
      relief = shortfall - shortfall_with(plan, menu, lot, pick)
      if relief <= 0 { continue }
      rate = F64(menu.lots[lot][pick].cost - current.cost) / F64(relief)
      if rate < best_rate {
        best = (lot, pick)
        best_rate = rate
      }
    }
  }

  best
}

// Deals the lots out like cards, so that each batch has large ones and small ones.
fn deal_into_batches(menu: Menu, open: [Size], batch_size: BatchSize) -> List<List<Size>> {
  proved require menu.has_lots(open)
  claim every batch in result { menu.has_lots(batch) }
  claim never panics

  var batches = List.filled(open.size.ceil_div(batch_size), List<Size>())
  for at, lot in open { batches[at % batches.size].push(lot) }
  batches
}

// Moves open lots to costlier choices until everyone can pay, or until no one move helps. The
// batches take turns to make their cheapest move, so smaller ones are quicker but less choosy.
pub fn relieve(edit plan: Plan, menu: Menu, open: [Size], batch_size: BatchSize = max_batch_size) {
  proved require plan.fits(menu), menu.has_lots(open)
  claim plan.fits(menu)
  claim never panics
  claim terminates

  batches = deal_into_batches(menu, open, batch_size)
  loop {
    decreases menu.lots.sum(options => options.size) - plan.picks.sum()

    spec before = plan.picks.sum()
    var has_moved = false
    for batch in batches {
      invariant plan.picks.sum() >= before + Int(has_moved)

      if plan.is_affordable() { return }
      (lot, pick) = cheapest_relief(plan, menu, batch) else continue
      plan.pick(menu, lot, pick)
      has_moved = true
    }

    if not has_moved { return }
  }
}

// Whether no one of the open lots could have a cheaper choice, with everyone still able to pay.
pub spec fn has_nothing_to_take_back(plan: Plan, menu: Menu, open: [Size]) -> Bool {
  require plan.fits(menu), menu.has_lots(open)

  every lot in open {
    every pick in 0..plan.picks[lot] { not plan.can_afford(menu, lot, pick) }
  }
}

// Moves a lot to the cheapest choice that everyone can pay for, and says whether it moved.
fn take_back_one(edit plan: Plan, menu: Menu, lot: Size) -> Bool {
  proved require plan.fits(menu), plan.is_affordable(), lot < menu.lots.size
  claim plan.fits(menu) and plan.is_affordable()
  claim if result {
    plan.picks.sum() < (old plan.picks).sum()
  } else {
    plan == old plan and every pick in 0..plan.picks[lot] { not plan.can_afford(menu, lot, pick) }
  }

  for pick in 0..plan.picks[lot] {
    if shortfall_with(plan, menu, lot, pick) == 0 {
      plan.pick(menu, lot, pick)
      return true
    }
  }

  false
}

// Moves lots back to cheaper choices for as long as everyone can still pay. Even a move between two
// choices of the same cost calls for another pass, since it frees someone's cash.
pub fn take_back(edit plan: Plan, menu: Menu, open: [Size]) {
  proved require plan.fits(menu), plan.is_affordable(), menu.has_lots(open)
  claim plan.fits(menu) and plan.is_affordable()
  claim has_nothing_to_take_back(plan, menu, open)
  claim never panics
  claim terminates

  loop {
    decreases plan.picks.sum()
    invariant plan.fits(menu) and plan.is_affordable()

    spec before = plan
    var has_moved = false
    for at, lot in open {
      invariant plan.fits(menu) and plan.is_affordable()
      invariant if has_moved {
        plan.picks.sum() < before.picks.sum()
      } else {
        plan == before and has_nothing_to_take_back(plan, menu, open[..at])
      }

      if take_back_one(edit plan, menu, lot) { has_moved = true }
    }

    if not has_moved { return }
  }
}

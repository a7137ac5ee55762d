// A branch-and-bound search through every way of dealing with some of the lots.
import ./choices { Menu, Plan }

// What some lots could do for one heir, at best.
data Relief {
  cash: i128 = 0,                       // the most that moving them all could raise
  cost_per_cash: F64 = F64.infinity(),  // the lowest rate at which any of them raises it
}

// Keeps rounding from lifting a lower bound above the true cost.
const bound_margin = 0.999999

type Search {
  menu: read Menu,
  open: [Size],                // the lots that may change, in the order that they're decided
  relief: List<List<Relief>>,  // by a position in `open`, for the lots from there on, and by heir
  plan: Plan,                  // Lots that are still undecided have their first choice.
  best: Plan,
  steps_left: Int,
}

fn relief_table(menu: Menu, open: [Size], heir_count: Size) -> List<List<Relief>> {
  var table = List.filled(open.size + 1, List.filled(heir_count, Relief {}))
  for at, lot in reverse open {
    for heir in 0..heir_count {
      var most = i128(0), cost_per_cash = table[at + 1][heir].cost_per_cash
      for choice in menu.lots[lot] {
        raised = choice.cash[heir]
        if raised <= 0 { continue }
        most = max(most, raised)
        cost_per_cash = min(cost_per_cash, F64(choice.cost) / F64(raised))
      }

      table[at][heir] = Relief { cash: table[at + 1][heir].cash + most, cost_per_cash }
    }
  }

  table
}

// Whether moving lots from this position on might still give an affordable plan that beats the
// best.
fn Search.is_promising(self, from: Size) -> Bool {
  budget = F64(@best.cost - @plan.cost)
  for heir, room in @plan.headroom {
    if room >= 0 { continue }
    relief = @relief[from][heir]
    if -room > relief.cash { return false }
    if F64(-room) * relief.cost_per_cash * bound_margin >= budget { return false }
  }

  true
}

// The search may go through any plan, but only keeps one that everyone can afford.
spec fn Search.is_sound(self) -> Bool {
  @menu.has_lots(@open) and @plan.fits(@menu) and @best.fits(@menu) and @best.is_affordable()
}

// Tries each lot from this position on as the next one to leave its first choice.
fn Search.explore(edit self, from: Size) {
  proved require @is_sound()
  claim @is_sound() and @menu == old @menu and @open == old @open

  if @plan.is_affordable() {
    if @plan.cost < @best.cost { @best = @plan }
    return
  }

  for at in from..@open.size {
    if @steps_left <= 0 or not @is_promising(at) { return }
    lot = @open[at]
    cost_so_far = @plan.cost
    for pick in 1..@menu.lots[lot].size {
      if cost_so_far + @menu.lots[lot][pick].cost >= @best.cost { break }
      @steps_left -= 1
      @plan.pick(@menu, lot, pick)
      @explore(at + 1)
    }

    @plan.pick(@menu, lot, 0)
  }
}

// Replaces `best` with the cheapest affordable plan that differs from it only in the `open` lots.
// Returns false if it ran out of steps, in which case there may be a cheaper one.
pub fn improve(edit best: Plan, menu: Menu, open: [Size], max_steps: Int) -> Bool {
  proved require best.fits(menu), best.is_affordable(), menu.has_lots(open)
  claim best.fits(menu) and best.is_affordable()

  var plan = best
  for lot in open { plan.pick(menu, lot, 0) }

  relief = relief_table(menu, open, best.headroom.size)
  var search = Search { menu, open, relief, plan, best, steps_left: max_steps }
  search.explore(0)
  best = search.best
  search.steps_left > 0
}

// A branch-and-bound search through every way of dealing with some of the lots.
import ./choices { Menu, Plan }
import ./estate { max_cents }
import ./settlement { max_exact_cent }

// What some lots could do for one heir, at best.
data Relief {
  cash: i128 = 0,                       // the most that moving them all could raise
  cost_per_cash: F64 = F64.infinity(),  // the lowest rate at which any of them raises it
}

// The lots to search are either an estate's, which are worth `max_cents` at most, or a small group.
// Nothing proves that a group's lots are all different, so each one is taken to be worth that much.
// The 20 only has to cover `search.group_size`, and keep the lots' relief within an i128.
const max_group_size = 20
pub const max_worth = max_group_size * max_cents

pub type GroupSize = Int where 1 <= it <= max_group_size

// Keeps rounding from lifting a lower bound above the true cost.
const bound_margin = 0.999999

type Search {
  menu: read Menu,
  open: [Size],                // the lots that may change, in the order that they're decided
  relief: List<List<Relief>>,  // by a position in `open`, for the lots from there on, and by heir
  plan: Plan,                  // Lots that are still undecided have their first choice.
  best: Plan,
  cost_to_beat: i128,
  steps_left: Size,
}

fn relief_table(menu: Menu, open: [Size], heir_count: Size) -> List<List<Relief>> {
  proved require menu.has_lots(open),
    menu.worth(open) <= max_worth,
    heir_count == menu.estate.heirs.size
  claim result.size == open.size + 1 and every row in result { row.size == heir_count }
  claim never panics

  var table = List.filled(open.size + 1, List.filled(heir_count, Relief {}))
  for at, lot in reverse open {
    invariant table.size == open.size + 1 and every row in table { row.size == heir_count }
    invariant every relief in table[at] {
      0 <= relief.cash <= 2 * max_exact_cent * menu.worth(open[at..])
    }

    spec limit = 2 * max_exact_cent * menu.estate.lots[lot].highest_figure()
    spec later = table[at + 1]
    prove menu.worth(open[at..])
      == menu.estate.lots[lot].highest_figure() + menu.worth(open[at + 1..])
    prove menu.worth(open[at..]) <= menu.worth(open)
    for heir in 0..heir_count {
      invariant table.size == open.size + 1 and every row in table { row.size == heir_count }
      invariant identical(table[at + 1], later)
      invariant every done in 0..heir { 0 <= table[at][done].cash <= later[done].cash + limit }

      var most = i128(0), cost_per_cash = table[at + 1][heir].cost_per_cash
      for choice in menu.lots[lot] {
        invariant 0 <= most <= limit

        raised = choice.cash[heir]
        if raised <= 0 { continue }
        most = max(most, raised)
        cost_per_cash = min(cost_per_cash, F64(choice.cost) / F64(raised))
      }

      table[at][heir] = Relief { cash: table[at + 1][heir].cash + most, cost_per_cash }
    }
  }

  table
}

// Whether some heir is further over their limit than moving all the `open` lots could make up for.
// Those lots are taken to have their first choices.
pub fn is_hopeless(plan: Plan, menu: Menu, open: [Size]) -> Bool {
  proved require plan.fits(menu), menu.has_lots(open), menu.worth(open) <= max_worth
  claim never panics

  table = relief_table(menu, open, plan.headroom.size)
  any heir, headroom in plan.headroom { -headroom > table[0][heir].cash }
}

// Whether moving lots from this position on might still give an affordable plan that beats the
// best.
fn Search.is_promising(self, from: Size) -> Bool {
  proved require @is_sound(), from <= @open.size
  claim never panics

  budget = F64(@cost_to_beat - @plan.cost)
  for heir, headroom in @plan.headroom {
    if headroom >= 0 { continue }
    relief = @relief[from][heir]
    if -headroom > relief.cash { return false }
    if F64(-headroom) * relief.cost_per_cash * bound_margin >= budget { return false }
  }

  true
}

spec fn Search.is_sound(self) -> Bool {
  @menu.has_lots(@open)
    and @plan.fits(@menu)
    and @best.fits(@menu)
    and @cost_to_beat == @best.cost_to_beat()
    and @relief.size == @open.size + 1
    and every row in @relief { row.size == @plan.headroom.size }
}

// Tries each lot from this position on as the next one to leave its first choice.
fn Search.explore(edit self, from: Size) {
  proved require @is_sound(), from <= @open.size
  claim @is_sound() and @menu == old @menu and @open == old @open
  claim @best.is_affordable() or @best == old @best
  claim Plan.pick.calls.size <= old @steps_left - @steps_left
  claim never panics except ["deep recursion"]
  claim terminates
  decreases @open.size - from

  if @plan.is_affordable() {
    if @plan.cost < @cost_to_beat {
      @best = @plan
      @cost_to_beat = @plan.cost
    }

    return
  }

  for at in from..@open.size {
    if @steps_left == 0 or not @is_promising(at) { return }

    // Looking at a lot takes a step, even if all its choices are too dear to try.
    @steps_left -= 1
    lot = @open[at]
    cost_so_far = @plan.cost
    for pick in 1..@menu.lots[lot].size {
      if @steps_left == 0 or cost_so_far + @menu.lots[lot][pick].cost >= @cost_to_beat { break }
      @steps_left -= 1
      @plan.pick(@menu, lot, pick)
      @explore(at + 1)
    }

    @plan.pick(@menu, lot, 0)
  }
}

// Replaces `best` with the cheapest affordable plan that differs from it only in the `open` lots,
// if there is one. Returns false if it ran out of steps, in which case it may have missed that
// plan.
pub fn improve(edit best: Plan, menu: Menu, open: [Size], max_steps: Size) -> Bool {
  proved require best.fits(menu), menu.has_lots(open), menu.worth(open) <= max_worth
  claim best.fits(menu) and (best.is_affordable() or best == old best)
  claim never panics except ["deep recursion"]
  claim terminates

  // Every iteration of the search's loops makes a pick, so this limits its work.
  claim if succeeds { Plan.pick.calls.size <= open.size + max_steps }

  var plan = best
  for lot in open { plan.pick(menu, lot, 0) }

  relief = relief_table(menu, open, best.headroom.size)
  cost_to_beat = best.cost_to_beat()
  var search = Search { menu, open, relief, plan, best, cost_to_beat, steps_left: max_steps }
  search.explore(0)
  best = search.best
  search.steps_left > 0
}

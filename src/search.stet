// Looks for the affordable plan that gives up the least value, then for the fewest sales, and then
// for the fewest reassignments. Quick passes find a good plan, and a full search tries to beat it.
import random
import ./choices { Menu, Plan }
import ./estate { Estate, Fate, max_cents }
import ./exhaustive { GroupSize }
import ./greedy { BatchSize, max_batch_size }
import ./knaster
import ./move_rules
import ./settlement { nobody_is_short }

// Work is limited by a count and not by time, so that an estate is divided the same way every time.
// A step of the search is one unit of work for each heir.
const full_search_work = 150_000_000
const group_search_work = 75_000
const group_size: GroupSize = 14
const group_rounds = 4000

// The search recurses once for each lot that it moves, and wouldn't finish with more than this.
pub const max_lots_to_search = 1000

// What one search came to. It's complete if it left no plan untried that could be better.
pub data Finding { fates: List<Fate>?, is_complete: Bool }

// Moves lots until everyone can pay, which can get stuck, and then undoes what moves it can.
fn make_affordable(edit plan: Plan, menu: Menu, movable: [Size]) {
  proved require plan.fits(menu), menu.has_lots(movable)
  claim plan.fits(menu) and (plan.is_affordable() or not (old plan).is_affordable())
  claim never panics
  claim terminates

  if not plan.is_affordable() { greedy.relieve(edit plan, menu, movable) }
  if plan.is_affordable() { greedy.take_back(edit plan, menu, movable) }
}

// The plan that differs from `start` by selling every lot that has a sale among its choices.
fn with_every_sale(start: Plan, menu: Menu) -> Plan {
  proved require start.fits(menu)
  claim result.fits(menu) and every lot, options in menu.lots {
    if options.any(choice => choice.fate is :sold) {
      options[result.picks[lot]].fate is :sold
    } else {
      result.picks[lot] == start.picks[lot]
    }
  }

  claim never panics

  var plan = start
  for lot, options in menu.lots {
    invariant plan.fits(menu) and every other, offered in menu.lots {
      if other < lot and offered.any(choice => choice.fate is :sold) {
        offered[plan.picks[other]].fate is :sold
      } else {
        plan.picks[other] == start.picks[other]
      }
    }

    if options.find_where(choice => choice.fate is :sold) is some(pick) {
      plan.pick(menu, lot, pick)
    }
  }

  plan
}

// The better of two quick plans, one made from `start` and one from `sold_up`.
fn quick_plan(start: Plan, take sold_up: Plan, menu: Menu, movable: [Size]) -> Plan {
  proved require start.fits(menu), sold_up.fits(menu), menu.has_lots(movable)
  claim result.fits(menu)
  claim if (old sold_up).is_affordable() { result.is_affordable() }
  claim never panics
  claim terminates

  var relieved = start
  make_affordable(edit relieved, menu, movable)
  make_affordable(edit sold_up, menu, movable)
  if relieved.cost_to_beat() <= sold_up.cost_to_beat() { relieved } else { sold_up }
}

// When the quick plans get stuck, it often takes an exchange of large lots for everyone to pay.
fn exchange_largest_lots(edit plan: Plan, menu: Menu, movable: [Size]) {
  proved require plan.fits(menu), menu.has_lots(movable), menu.worth(movable) <= max_cents
  claim plan.fits(menu)
  claim never panics except ["deep recursion"]
  claim terminates

  largest = movable.first_items(group_size)
  _ = exhaustive.improve(edit plan, menu, largest, group_search_work / plan.headroom.size)
}

// Searches a few lots at a time, which finds most of what a full search would.
fn improve_in_groups(edit best: Plan, menu: Menu, movable: [Size]) {
  proved require best.fits(menu), menu.has_lots(movable)
  claim best.fits(menu) and (best.is_affordable() or best == old best)
  claim never panics except ["deep recursion"]
  claim terminates

  var rng = random.new(1), positions = List.filled_by(movable.size, at => at)
  for _ in 0..group_rounds {
    invariant best.fits(menu) and (best.is_affordable() or best == old best)
    invariant every at in positions { 0 <= at < movable.size }

    rng.shuffle(edit positions)
    prove every at in positions { 0 <= at < movable.size }
    chosen = positions.first_items(group_size).sorted()
    prove every at in chosen { 0 <= at < movable.size }
    group = chosen.map(at => movable[at])
    prove menu.has_lots(group) and group.size <= group_size
    prove menu.worth(group) <= group.size * max_cents
    _ = exhaustive.improve(edit best, menu, group, group_search_work / best.headroom.size)
  }
}

// If the search gives up, this many of the largest lots get a second chance not to be sold, each
// with this many of the heirs who value it most.
const second_chance_lots = 3
const second_chance_heirs = 10

// With full batches, those tries could take minutes in a large estate. So above this many lots the
// batches shrink to fit this much work, but no further than leaves each one a choice of moves.
const max_lots_for_full_batches = 1000
const second_chance_work = 5_000_000
const min_batch_size = 5

// There's a try for each heir, and each lot in a batch has a choice for each heir.
fn second_chance_batch_size(lot_count: Size, heir_count: Size) -> BatchSize {
  proved require heir_count > 0

  if lot_count <= max_lots_for_full_batches { return max_batch_size }
  (second_chance_work / lot_count / heir_count / heir_count).clamp(min_batch_size, max_batch_size)
}

// Keeping a large lot from a sale can take more moves at once than a group has. So this starts
// afresh with the lot held by each heir in turn, and fits the other lots around it.
fn try_to_keep(edit best: Plan, start: Plan, menu: Menu, movable: [Size], lot: Size) {
  proved require best.fits(menu), start.fits(menu)
  proved require menu.has_lots(movable), menu.worth(movable) <= max_cents, lot < menu.lots.size
  claim best.fits(menu) and (best.is_affordable() or best == old best)
  claim never panics
  claim terminates

  others = movable.filter(other => other != lot)
  batch_size = second_chance_batch_size(movable.size, start.headroom.size)
  for pick, choice in menu.lots[lot].first_items(second_chance_heirs) {
    if choice.fate is :sold { continue }
    var trial = start
    trial.pick(menu, lot, pick)
    if exhaustive.is_hopeless(trial, menu, others) { continue }
    greedy.relieve(edit trial, menu, others, batch_size)
    if not trial.is_affordable() { continue }
    greedy.take_back(edit trial, menu, movable)
    if trial.cost < best.cost_to_beat() { best = trial }
  }
}

// Tries again to keep the largest lots, if they're sold or there's no affordable plan yet, and then
// to improve on any new plan.
fn reconsider_sales(edit best: Plan, start: Plan, menu: Menu, movable: [Size]) {
  proved require best.fits(menu), start.fits(menu)
  proved require menu.has_lots(movable), menu.worth(movable) <= max_cents
  claim best.fits(menu) and (best.is_affordable() or best == old best)
  claim never panics except ["deep recursion"]
  claim terminates

  cost_before = best.cost_to_beat()
  for lot in movable.first_items(second_chance_lots) {
    if menu.lots[lot][best.picks[lot]].fate is :sold or not best.is_affordable() {
      try_to_keep(edit best, start, menu, movable, lot)
    }
  }

  if best.cost_to_beat() < cost_before { improve_in_groups(edit best, menu, movable) }
}

// The lots that have more than one choice. The largest come first, since deciding them rules out
// the most.
fn movable_lots(estate: Estate, menu: Menu) -> List<Size> {
  proved require menu.estate == estate
  claim menu.has_lots(result)
    and every lot, choices in menu.lots { choices.size == 1 or result.has(lot) }

  claim menu.worth(result) <= max_cents
  claim never panics

  all = List.filled_by(menu.lots.size, lot => Size(lot))
  var movable = all.filter(lot => menu.lots[lot].size > 1)
  prove menu.worth(all) == estate.lots.sum(lot => lot.highest_figure())
  movable.sort_by(lot => -estate.lots[lot].highest_figure())
  movable
}

// The first choices, but with every lot sold that may be.
pub spec fn selling_all(first: [Fate], may_sell: [Bool]) -> List<Fate> {
  require may_sell.size == first.size

  range_list(0, first.size).map(at => if may_sell[at] { Fate.sold } else { first[at] })
}

// Looks for the best affordable plan that sells no lot unless `may_sell` allows it.
pub fn best_plan(estate: Estate, first: [Fate], may_sell: [Bool]) -> Finding {
  proved require estate.is_plan(first), knaster.are_first_choices(estate, first)
  proved require may_sell.size == first.size
  claim if nobody_is_short(estate, selling_all(first, may_sell)) { result.fates is not none }
  claim if result.fates is some(fates) {
    nobody_is_short(estate, fates)
      and move_rules.are_needed(estate, first, fates)
      and every at, lot in estate.lots {
        choices.is_possible(estate, lot, first[at], may_sell[at], fates[at])
      }
  }

  claim never panics except ["deep recursion"]
  claim terminates

  menu = Menu(estate, first, may_sell)
  movable = movable_lots(estate, menu)
  start = Plan(estate, menu)
  sold_up = with_every_sale(start, menu)
  prove menu.fates(sold_up.picks) == selling_all(first, may_sell)
  var best = quick_plan(start, sold_up, menu, movable)
  if not best.is_affordable() { exchange_largest_lots(edit best, menu, movable) }
  if movable.size > group_size { improve_in_groups(edit best, menu, movable) }

  is_complete = movable.size <= max_lots_to_search
    and exhaustive.improve(edit best, menu, movable, full_search_work / estate.heirs.size)

  if not is_complete { reconsider_sales(edit best, start, menu, movable) }
  if not best.is_affordable() { return Finding { fates: none, is_complete } }

  // However far the search got, this leaves no lot moved without need.
  greedy.take_back(edit best, menu, movable)
  proof every_move_is_needed(best, menu, first, movable)
  Finding { fates: best.fates(menu), is_complete }
}

proof fn every_move_is_needed(plan: Plan, menu: Menu, first: [Fate], movable: [Size]) {
  spec estate = menu.estate

  require plan.fits(menu), menu.has_lots(movable), estate.is_plan(first)
  require every lot, options in menu.lots { options.size == 1 or movable.has(lot) }
  require every at, options in menu.lots {
    choices.are_ranked(options, estate, estate.lots[at], first[at])
  }

  require greedy.has_nothing_to_take_back(plan, menu, movable)

  spec fates = menu.fates(plan.picks)
  claim move_rules.are_needed(estate, first, fates)

  prove every at, lot in estate.lots {
    every heir in 0..estate.heirs.size {
      if move_rules.is_better_with(estate, lot, first[at], fates[at], heir) {
        not nobody_is_short(estate, fates.with_item_at(at, :to_heir(heir)))
      }
    }
  } by {
    choices.no_earlier_choice_is_affordable(plan, menu, first[at], at, heir)
  }
}

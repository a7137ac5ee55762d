// Finds the lots to reassign or sell so that everyone can pay. It looks for the plan that gives up
// the least value, then for the fewest sales, and then for the fewest reassignments.
import ./choices { Choices, Plan, choices_for }
import ./estate { Estate, Fate }
import ./exhaustive
import ./forced_sales
import ./settlement

// Work is limited by steps and not by time, so that an estate is divided the same way every time.
const full_search_steps = 20_000_000

pub data Reassignment {
  fates: List<Fate>,
  is_best: Bool,  // false if the search stopped before it could rule out a better plan
}

pub fn reassign(estate: Estate, first: [Fate]) -> Reassignment {
  fallback = forced_sales.sell_until_affordable(estate, first)
  lots = List.filled_by(estate.lots.size, at => {
    choices_for(estate, estate.lots[at], first[at], may_sell: fallback[at] is :sold)
  })

  var best = Plan(lots.size, settlement.exact_headroom(estate, first))
  for lot, fate in fallback {
    pick = lots[lot].find_where(choice => choice.fate == fate) else panic("it may be sold")
    best.pick(lots, lot, pick)
  }

  var movable = List.filled_by(lots.size, lot => Size(lot)).filter(lot => lots[lot].size > 1)
  movable.sort_by(lot => -estate.lots[lot].highest_figure())
  is_best = exhaustive.improve(edit best, lots, movable, full_search_steps)
  Reassignment { fates: List.filled_by(lots.size, lot => lots[lot][best.picks[lot]].fate), is_best }
}

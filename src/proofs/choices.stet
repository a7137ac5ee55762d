// Lemmas about a lot's choices, and about plans that are made of them.
part of choices

// A better heir loses less value, or avoids a sale or a move. So that choice costs less, and sorts
// earlier.
proof fn sorting_ranks_choices(choices: Choices, estate: Estate, lot: Lot, first: Fate) {
  require can_befall(estate, lot, first),
    is_first_choice(estate.heirs, lot, first),
    are_true_to(choices, estate, lot)
  require every choice in choices {
    is_possible(estate, lot, first, true, choice.fate)
      and choice.cost == exact_cost(lot, first, choice.fate, estate.lots.size)
  }

  require every later in 0..choices.size {
    every earlier in 0..later { choices[earlier].cost <= choices[later].cost }
  }

  require every heir in 0..estate.heirs.size {
    if may_receive(estate, lot, first, heir) {
      any choice in choices { choice.fate == :to_heir(heir) }
    }
  }

  claim are_ranked(choices, estate, lot, first)
}

// A better heir for a lot is an earlier choice, so it's enough to have tried those.
pub proof fn no_earlier_choice_is_affordable(
  plan: Plan,
  menu: Menu,
  first: Fate,
  at: Size,
  heir: Size,
) {
  require plan.fits(menu), at < menu.lots.size

  spec estate = menu.estate
  spec fates = menu.fates(plan.picks)

  require can_befall(estate, estate.lots[at], first),
    are_ranked(menu.lots[at], estate, estate.lots[at], first)
  require every pick in 0..plan.picks[at] { not plan.can_afford(menu, at, pick) }
  require is_better_with(estate, estate.lots[at], first, fates[at], heir)

  claim not nobody_is_short(estate, fates.with_item_at(at, :to_heir(heir)))

  pick = menu.lots[at].find_where(choice => choice.fate == :to_heir(heir)) else 0
  prove pick < plan.picks[at] and menu.lots[at][pick].fate == :to_heir(heir)
  prove every other in 0..estate.heirs.size {
    plan.headroom_with(menu, at, pick, other)
      == settlement.headroom(estate, fates.with_item_at(at, :to_heir(heir)), other)
  } by {
    headroom_with_is_true(plan, menu, at, pick, other)
  }
}

pub proof fn headroom_with_is_true(plan: Plan, menu: Menu, lot: Size, pick: Size, heir: Int) {
  require plan.fits(menu), menu.offers(lot, pick), 0 <= heir < plan.headroom.size

  spec moved = menu.fates(plan.picks).with_item_at(lot, menu.lots[lot][pick].fate)
  claim menu.estate.is_plan(moved)
  claim plan.headroom_with(menu, lot, pick, heir) == settlement.headroom(menu.estate, moved, heir)

  prove are_true_to(menu.lots[lot], menu.estate, menu.estate.lots[lot])
  settlement.moving_a_lot(menu.estate, menu.fates(plan.picks), lot, menu.lots[lot][pick].fate, heir)
  unfold plan.has_true_totals(menu)
}

proof fn picking_changes_cost(plan: Plan, menu: Menu, lot: Size, pick: Size) {
  require plan.fits(menu), menu.offers(lot, pick)
  claim menu.cost(plan.picks.with_item_at(lot, pick))
    == plan.cost + menu.lots[lot][pick].cost - menu.lots[lot][plan.picks[lot]].cost

  unfold plan.has_true_totals(menu)
}

proof fn totals_are_bounded(menu: Menu, picks: [Size]) {
  require menu.offers_all(picks)
  claim 0 <= menu.cost(picks) <= max_cost
  claim every heir in 0..menu.estate.heirs.size {
    -max_exact <= settlement.headroom(menu.estate, menu.fates(picks), heir) <= 3 * max_exact
  } by {
    settlement.headroom_is_bounded(menu.estate, menu.fates(picks), heir)
  }

  cost_is_bounded(menu, picks, picks.size)
}

proof fn cost_is_bounded(menu: Menu, picks: [Size], count: Int) {
  require menu.offers_all(picks), 0 <= count <= picks.size
  claim 0
    <= range_list(0, count).sum(lot => menu.lots[lot][picks[lot]].cost)
    <= max_cost_per_cent * (menu.estate.lots[..count].sum(lot => lot.highest_figure()) + count)

  if count > 0 { cost_is_bounded(menu, picks, count - 1) }
}

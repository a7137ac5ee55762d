// What may be done with each lot when someone is short of cash, and what each choice costs.
part proofs/choices

import ./estate { Estate, Fate, Lot, max_cents, max_lots }
import ./knaster { are_first_choices, is_first_choice }
import ./move_rules { is_better_with, may_receive }
import ./settlement {
  can_befall, cash_from, exact_cash_from, max_exact, max_exact_cent, nobody_is_short, price,
}

// The most that a cent of a lot's value, or a move that loses none, can add to a plan's cost.
const max_cost_per_cent: i128 = (i128(max_lots) + 2) * (max_lots + 2)
const max_cost: i128 = max_cost_per_cent * (max_cents + max_lots)

// One possible fate of a lot, compared with its first choice.
pub data Choice {
  fate: Fate,
  cost: i128,        // See `cost_of`. It's 0 only for the first choice.
  cash: List<i128>,  // the exact change in each heir's cash
}

// A lot's first choice, and then its others from the cheapest.
pub type Choices = List<Choice>

// Costs add up so that a cent of value outweighs any number of sales, and a sale outweighs any
// number of reassignments. A sale above the highest valuation is no gain, or it would be made when
// nobody needed it.
fn cost_of(lot: Lot, first: Fate, fate: Fate, lot_count: Size) -> i128 {
  proved require first is not :to_heir(winner) or winner < lot.valuations.size
  proved require fate is not :to_heir(heir) or heir < lot.valuations.size
  proved require lot_count <= max_lots
  claim result == exact_cost(lot, first, fate, lot_count)
  claim 0 <= result <= max_cost_per_cent * (lot.highest_figure() + 1)
  claim never panics

  if fate == first { return 0 }
  value_lost = max(price(lot, first) - price(lot, fate), 0)
  sales = if fate is :sold { 1 } else { 0 }
  base = i128(lot_count) + 1
  (value_lost * base + sales) * base + 1
}

spec fn exact_cost(lot: Lot, first: Fate, fate: Fate, lot_count: Int) -> Int {
  if fate == first { return 0 }
  (max(price(lot, first) - price(lot, fate), 0) * (lot_count + 1) + Int(fate is :sold))
      * (lot_count + 1)
    + 1
}

// Nobody gets a lot for less than a sale would bring, unless its winner would have too.
fn may_pass_to(estate: Estate, lot: Lot, winner: Size, heir: Size) -> Bool {
  heir != winner
    and estate.heirs[heir].parts > 0
    and lot.valuations[heir] >= min(lot.sale_price, lot.valuations[winner])
}

// Whether each choice has the change in cash that it would really make.
spec fn are_true_to(choices: Choices, estate: Estate, lot: Lot) -> Bool {
  choices.size > 0 and can_befall(estate, lot, choices[0].fate) and every choice in choices {
    can_befall(estate, lot, choice.fate)
      and choice.cash.size == estate.heirs.size
      and every heir, change in choice.cash {
        change
          == cash_from(estate, lot, choice.fate, heir)
            - cash_from(estate, lot, choices[0].fate, heir)
      }
  }
}

// Whether the choices' figures are small enough for those of all the lots to be added up.
spec fn are_bounded(choices: Choices, lot: Lot) -> Bool {
  most = 2 * max_exact_cent * lot.highest_figure()
  every choice in choices {
    0 <= choice.cost <= max_cost_per_cent * (lot.highest_figure() + 1)
      and every change in choice.cash { -most <= change <= most }
  }
}

// The fates that a lot may have, starting with its first choice.
fn possible_fates(estate: Estate, lot: Lot, first: Fate, may_sell: Bool) -> List<Fate> {
  proved require can_befall(estate, lot, first), is_first_choice(estate.heirs, lot, first)
  claim result.size > 0 and result[0] == first
  claim every fate in result { is_possible(estate, lot, first, may_sell, fate) }
  claim if may_sell { result.has(:sold) }
  claim every heir in 0..estate.heirs.size {
    if may_receive(estate, lot, first, heir) { result.has(:to_heir(heir)) }
  }

  var fates: List<Fate> = [first]
  if first is :to_heir(winner) {
    for heir in 0..estate.heirs.size {
      if may_pass_to(estate, lot, winner, heir) { fates.push(:to_heir(heir)) }
    }

    if may_sell { fates.push(:sold) }
  }

  fates
}

pub spec fn is_possible(estate: Estate, lot: Lot, first: Fate, may_sell: Bool, fate: Fate) -> Bool {
  require can_befall(estate, lot, first)

  match fate {
    :to_heir(heir) => may_receive(estate, lot, first, heir)
    :kept_free(_) => false
    :sold => may_sell or first is :sold
  }
}

// Whether each choice comes after one for every heir that the lot would be better with.
pub spec fn are_ranked(choices: Choices, estate: Estate, lot: Lot, first: Fate) -> Bool {
  opaque

  require can_befall(estate, lot, first), are_true_to(choices, estate, lot)

  every pick, choice in choices {
    every heir in 0..estate.heirs.size {
      if is_better_with(estate, lot, first, choice.fate, heir) {
        any earlier in 0..pick { choices[earlier].fate == :to_heir(heir) }
      }
    }
  }
}

fn choices_for(estate: Estate, lot: Lot, first: Fate, may_sell: Bool) -> Choices {
  proved require can_befall(estate, lot, first), is_first_choice(estate.heirs, lot, first)
  claim every choice in result { is_possible(estate, lot, first, may_sell, choice.fate) }
  claim are_true_to(result, estate, lot) and result[0].fate == first
  claim are_ranked(result, estate, lot, first)
  claim are_bounded(result, lot) and result[0].cost == 0
  claim never panics
  claim if may_sell {
    any choice in result { choice.fate is :sold }
  }

  fates = possible_fates(estate, lot, first, may_sell)
  before = exact_cash_from(estate, lot, first)
  var choices = fates.map(fate => {
    after = exact_cash_from(estate, lot, fate)
    Choice {
      fate,
      cost: cost_of(lot, first, fate, estate.lots.size),
      cash: List.filled_by(after.size, heir => after[heir] - before[heir]),
    }
  })

  prove choices[0].cost == 0

  prove every choice in choices {
    choice.cost >= 0 and (choice.cost == 0) == (choice.fate == first)
  }

  choices.sort_by(choice => choice.cost)
  prove are_true_to(choices, estate, lot)
  proof sorting_ranks_choices(choices, estate, lot, first)
  choices
}

// The choices for each of an estate's lots.
pub type Menu { pub readonly lots: List<Choices>, pub readonly estate: ProofOnly<Estate> }
  claim @lots.size == @estate.lots.size
  claim every at, choices in @lots { are_true_to(choices, @estate, @estate.lots[at]) }
  claim every at, choices in @lots {
    are_bounded(choices, @estate.lots[at]) and choices[0].cost == 0
  }

// `may_sell` says of each lot whether a sale is among its choices.
pub fn Menu.new(estate: Estate, first: [Fate], may_sell: [Bool]) -> Menu {
  proved require estate.is_plan(first),
    are_first_choices(estate, first),
    may_sell.size == first.size
  claim result.estate == estate
  claim never panics
  claim every at, choices in result.lots { are_ranked(choices, estate, estate.lots[at], first[at]) }
  claim every at, choices in result.lots {
    every choice in choices {
      is_possible(estate, estate.lots[at], first[at], may_sell[at], choice.fate)
    }
  }

  claim every at, choices in result.lots { choices[0].fate == first[at] }
  claim every at, choices in result.lots {
    if may_sell[at] {
      any choice in choices { choice.fate is :sold }
    }
  }

  lots = List.filled_by(estate.lots.size, at => {
    choices_for(estate, estate.lots[at], first[at], may_sell[at])
  })

  Menu { lots, estate: proof_only(estate) }
}

pub spec fn Menu.offers(self, lot: Int, pick: Int) -> Bool {
  0 <= lot < @lots.size and 0 <= pick < @lots[lot].size
}

pub spec fn Menu.offers_all(self, picks: [Size]) -> Bool {
  picks.size == @lots.size and every lot, pick in picks { pick < @lots[lot].size }
}

pub spec fn Menu.has_lots(self, open: [Size]) -> Bool {
  every lot in open { lot < @lots.size }
}

// The most that these lots can count for.
pub spec fn Menu.worth(self, open: [Size]) -> Int {
  require @has_lots(open)

  open.sum(lot => @estate.lots[lot].highest_figure())
}

// The fates that these picks stand for.
pub spec fn Menu.fates(self, picks: [Size]) -> List<Fate> {
  opaque

  require @offers_all(picks)
  claim @estate.is_plan(result)
    and every lot, pick in picks { result[lot] == @lots[lot][pick].fate }

  range_list(0, picks.size).map(lot => @lots[lot][picks[lot]].fate)
}

spec fn Menu.cost(self, picks: [Size]) -> Int {
  require @offers_all(picks)

  range_list(0, picks.size).sum(lot => @lots[lot][picks[lot]].cost)
}

// A choice for each lot, with running totals.
pub type Plan {
  pub readonly picks: List<Size>,  // a position in each lot's choices
  pub readonly cost: i128,
  pub readonly headroom: List<i128>,  // how much more each heir could pay, exactly
}

// Whether a plan's running totals are what settling it afresh would give.
pub spec fn Plan.fits(self, menu: Menu) -> Bool {
  menu.offers_all(@picks)
    and @headroom.size == menu.estate.heirs.size
    and @has_true_totals(menu)
    and 0 <= @cost <= max_cost
    and every headroom in @headroom { -max_exact <= headroom <= 3 * max_exact }
}

spec fn Plan.has_true_totals(self, menu: Menu) -> Bool {
  opaque

  require menu.offers_all(@picks), @headroom.size == menu.estate.heirs.size

  @cost == menu.cost(@picks) and every heir, headroom in @headroom {
    headroom == settlement.headroom(menu.estate, menu.fates(@picks), heir)
  }
}

// The plan of first choices.
pub fn Plan.new(estate: Estate, menu: Menu) -> Plan {
  proved require menu.estate == estate
  claim result.fits(menu) and every pick in result.picks { pick == 0 }
  claim never panics

  first = menu.lots.map(choices => choices[0].fate)
  picks = List.filled(menu.lots.size, Size(0))
  prove first == menu.fates(picks)
  proof totals_are_bounded(menu, picks)
  Plan { picks, cost: 0, headroom: settlement.exact_headroom(estate, first) }
}

// An heir's headroom if one lot were given another choice.
pub spec fn Plan.headroom_with(self, menu: Menu, lot: Size, pick: Size, heir: Int) -> Int {
  require @fits(menu), menu.offers(lot, pick), 0 <= heir < @headroom.size

  @headroom[heir] + menu.lots[lot][pick].cash[heir] - menu.lots[lot][@picks[lot]].cash[heir]
}

pub spec fn Plan.can_afford(self, menu: Menu, lot: Size, pick: Size) -> Bool {
  require @fits(menu), menu.offers(lot, pick)

  every heir in 0..@headroom.size { @headroom_with(menu, lot, pick, heir) >= 0 }
}

pub fn Plan.pick(edit self, menu: Menu, lot: Size, pick: Size) {
  proved require @fits(menu), menu.offers(lot, pick)
  claim @fits(menu) and @picks == (old @picks).with_item_at(lot, pick)
  claim every heir, headroom in @headroom {
    headroom == (old self).headroom_with(menu, lot, pick, heir)
  }

  claim never panics

  spec was = self
  before = menu.lots[lot][@picks[lot]]
  after = menu.lots[lot][pick]
  @picks[lot] = pick
  @cost += after.cost - before.cost
  for heir, edit headroom in @headroom { headroom += after.cash[heir] - before.cash[heir] }

  proof picking_changes_cost(was, menu, lot, pick)
  proof totals_are_bounded(menu, @picks)
  prove menu.fates(@picks) == menu.fates(was.picks).with_item_at(lot, after.fate)
  prove every heir, headroom in @headroom {
    headroom == settlement.headroom(menu.estate, menu.fates(@picks), heir)
  } by {
    headroom_with_is_true(was, menu, lot, pick, heir)
  }
}

pub fn Plan.fates(self, menu: Menu) -> List<Fate> {
  proved require @fits(menu)
  claim result == menu.fates(@picks)
  claim never panics
  claim nobody_is_short(menu.estate, result) == @is_affordable()

  List.filled_by(@picks.size, lot => menu.lots[lot][@picks[lot]].fate)
}

// Whether nobody is over their limit, even by a fraction of a cent.
pub fn Plan.is_affordable(self) -> Bool { @headroom.all(headroom => headroom >= 0) }

// An affordable plan is better than this one if it costs less than this.
pub fn Plan.cost_to_beat(self) -> i128 {
  if @is_affordable() { @cost } else { max_cost + 1 }
}

// How far the heirs are over their limits in all, exactly.
pub fn Plan.shortfall(self, menu: Menu) -> i128 {
  proved require @fits(menu)
  claim 0 <= result <= max_exact
  claim never panics

  spec fates = menu.fates(@picks)
  var shortfall = i128(0)
  for heir, headroom in @headroom {
    invariant 0 <= shortfall <= max_exact
      and shortfall == settlement.total_shortfall(menu.estate, fates, heir)

    proof settlement.shortfall_is_bounded(menu.estate, fates, heir + 1)
    shortfall += max(-headroom, 0)
  }

  shortfall
}

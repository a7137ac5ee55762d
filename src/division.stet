// Decides who gets what and who pays what. The lots' fates are chosen with each heir's credit added
// to their cash limit, and chosen again without it if the others won't wait for all that's owed.
part proofs/division

import ./estate { Estate, Fate, Heir, Lot, credit_of, differ_only_in_limits }
import ./forced_sales { spares_the_others }
import ./instalments { Schedule, debt, schedule, total_debt, total_room }
import ./keepsakes { keep_free }
import ./knaster { is_first_choice }
import ./move_rules
import ./reassignment { Reassignment, reassign }
import ./settlement { sale_proceeds, settle, value_realized, value_received }

pub type Division {
  pub readonly estate: Estate,
  pub readonly fates: List<Fate>,  // what becomes of each lot
  pub readonly cash: List<Int>,  // each heir's whole balance in cents, negative if they pay
  pub readonly schedules: List<Schedule>,  // what of it moves now, and what in each year

  // This is false if a better plan wasn't ruled out, since a search gave up with credit or without.
  pub readonly is_best: Bool,

  // The same, but leaving out the search with credit if instalments then weren't used.
  pub readonly is_best_as_judged: Bool,

  // How many more cents the heirs would have had to wait for. If it's above 0, instalments weren't
  // used.
  pub readonly missing_room: Int,
}
  // Every lot goes to one heir or is sold.
  claim @estate.is_plan(@fates) and @cash.size == @estate.heirs.size

  // An heir with no share gets no lot and no cash, and pays nothing.
  claim every heir, each in @estate.heirs {
    if each.parts == 0 {
      @fates.all(fate => fate.recipient() != heir) and @cash[heir] == 0
    }
  }

  // Nothing is thrown away: sold for nothing, or kept from an heir who wanted it and given to one
  // who didn't.
  claim every at, lot in @estate.lots { not move_rules.is_thrown_away(@estate, lot, @fates[at]) }

  // A lot only yields less than its sale price if every heir with a share valued it below that.
  claim move_rules.reach_sale_prices(@estate, @fates)

  // No cent is made or lost.
  claim @cash.sum() == @estate.funds() + sale_proceeds(@estate.lots, @fates)

  // Each heir has a schedule, and they all have the same years.
  claim @schedules.size == @cash.size
  claim every own in @schedules { own.years.size == @schedules[0].years.size }

  // Nobody pays more than their cash limit now or their yearly limit in any year, or waits for more
  // than they agreed to.
  claim every heir, own in @schedules { -own.now <= @estate.heirs[heir].cash_limit }
  claim every heir, own in @schedules {
    every year in own.years {
      -(year.part + year.interest) <= @estate.heirs[heir].yearly_limit
    }
  }

  claim every heir, own in @schedules { own.later <= @estate.heirs[heir].wait_limit }

  // Interest aside, what moves now and later adds up to the balance.
  claim every heir, own in @schedules {
    own.now + own.later == @cash[heir] and own.later == own.years.sum(year => year.part)
  }

  // No cent is made or lost now, or in any year.
  claim @schedules.sum(own => own.now) == @estate.funds() + sale_proceeds(@estate.lots, @fates)
  claim every year in 0..@schedules[0].years.size {
    @schedules.sum(own => own.years[year].part) == 0
      and @schedules.sum(own => own.years[year].interest) == 0
  }

  // Without terms, or without room, the whole balance moves now.
  claim if @estate.terms is none or @missing_room > 0 {
    every heir, own in @schedules { own.now == @cash[heir] and own.years.is_empty() }
  }

  // Interest aside, nobody pays more than what they receive is worth to them.
  claim every heir, cash in @cash { -cash <= value_received(@estate.lots, @fates, heir) }

  // Everyone gets their share of what's realized, to within a cent.
  claim every heir, cash in @cash {
    (value_received(@estate.lots, @fates, heir) + cash + 1) * @estate.whole()
      > @estate.heirs[heir].parts * (@estate.funds() + value_realized(@estate.lots, @fates, heir))
  }

  // Each payment is within a cent of what Knaster's rule gives, which splits the surplus by shares.
  claim settlement.follows_the_rule(@estate, @fates, @cash)

// Whether instalments were given up, since the heirs wouldn't wait for all that would be owed.
internal fn Division.lacked_room(self) -> Bool { @missing_room > 0 }

// The estate, with the cash limits by which the lots' fates were decided.
pub fn Division.as_judged(self) -> Estate {
  if @lacked_room() { @estate } else { @estate.with_credit() }
}

// Whether a lot is sold that was won by an heir who isn't short, though some plan might spare such
// lots. None does if the searches that chose these fates finished. A lot that's kept free isn't
// sold, so this goes by the final fates, and not by what the search found.
internal fn Division.may_have_missed_a_sparing_plan(self) -> Bool {
  not @is_best_as_judged
    and not spares_the_others(@as_judged(), knaster.first_choices(@estate), @fates)
}

// Whether nobody's payment is over their limit, once it's rounded to a cent.
fn are_within_limits(cash: [Int], heirs: [Heir]) -> Bool {
  every at, heir in heirs { cash[at] >= -heir.cash_limit }
}

fn choose_fates(estate: Estate, first: [Fate]) -> Reassignment {
  proved require estate.is_plan(first), knaster.are_first_choices(estate, first)
  claim estate.is_plan(result.fates) and move_rules.are_allowed(estate, first, result.fates)
  claim move_rules.are_needed(estate, first, result.fates)
  claim move_rules.own_sales_come_first(estate, first, result.fates)
  claim result.is_best == every reassign(_, _) returned found { found.is_best }
  claim every at, lot in estate.lots {
    not move_rules.is_thrown_away(estate, lot, result.fates[at])
  }

  claim if settle(estate, result.fates) returns cash {
    every at, heir in estate.heirs { -cash[at] <= heir.cash_limit }
  }

  claim never panics except ["deep recursion"]
  claim if settle(estate, first) returns cash {
    if (every at, heir in estate.heirs { -cash[at] <= heir.cash_limit }) {
      result.fates == first
    } else {
      settlement.nobody_is_short(estate, result.fates)
    }
  }

  if are_within_limits(settle(estate, first), estate.heirs) {
    return Reassignment { fates: copy first, is_best: true }
  }

  chosen = reassign(estate, first)
  Reassignment { ..chosen, fates: keep_free(estate, first, chosen.fates) }
}

// Whether the heirs would wait for all that's owed, under the plan that's chosen with credit.
type CreditOutcome = fits(Reassignment) | lacks_room(missing_room: Int, was_best: Bool)

fn try_with_credit(estate: Estate, first: [Fate]) -> CreditOutcome {
  proved require estate.is_plan(first), knaster.are_first_choices(estate, first)

  spec judged = estate.with_credit()
  spec plan = choose_fates(judged, first)
  spec balances = settle(judged, plan.fates)
  spec lack = total_debt(estate.heirs, balances) - total_room(estate.heirs, balances)
  claim match result {
    :fits(chosen) => lack <= 0 and chosen == plan
    :lacks_room(missing_room, was_best) => missing_room == lack > 0 and was_best == plan.is_best
  }

  claim if result is :fits(chosen) { are_sound(estate, chosen.fates) }
  claim if result is :fits(chosen) and settle(judged, first) returns cash {
    chosen.fates == first or any at, heir in judged.heirs { -cash[at] > heir.cash_limit }
  }

  claim if result is :fits(chosen) and settle(estate, chosen.fates) returns cash {
    can_be_scheduled(estate, cash)
  }

  credited = estate.with_credit()
  proof limits_change_no_first_choice(estate, credited, first)
  chosen = choose_fates(credited, first)
  missing_room = instalments.missing_room(estate.heirs, settle(credited, chosen.fates))
  if missing_room > 0 { return :lacks_room(missing_room, chosen.is_best) }

  proof allowed_fates_are_sound(estate, credited, first, chosen.fates)
  proof settlement.limits_change_no_payment(estate, credited, chosen.fates)
  :fits(chosen)
}

// Works out the payments for the chosen fates.
fn settle_up(estate: Estate, take chosen: Reassignment) -> Division {
  proved require are_sound(estate, chosen.fates)
  proved require if settle(estate, chosen.fates) returns cash { can_be_scheduled(estate, cash) }
  claim result.estate == estate and result.fates == chosen.fates
  claim result.is_best == chosen.is_best and result.missing_room == 0

  cash = settle(estate, chosen.fates)
  Division {
    estate,
    fates: chosen.fates,
    cash,
    schedules: schedule(estate.terms, estate.heirs, cash),
    is_best: chosen.is_best,
    is_best_as_judged: chosen.is_best,
    missing_room: 0,
  }
}

pub fn divide(estate: Estate) -> Division {
  claim result.estate == estate and result.cash == settle(estate, result.fates)
  claim result.schedules == schedule(estate.terms, estate.heirs, result.cash)

  // Instalments are only given up if the plan that's chosen with credit has more debt than room.
  spec credit_plan = choose_fates(estate.with_credit(), knaster.first_choices(estate))
  spec balances = settle(estate.with_credit(), credit_plan.fates)
  claim result.missing_room
    == max(total_debt(estate.heirs, balances) - total_room(estate.heirs, balances), 0)

  // The plan is only called the best if no search gave up, with credit or without.
  claim result.is_best
    == (credit_plan.is_best
      and (result.missing_room == 0 or choose_fates(estate, knaster.first_choices(estate)).is_best))

  // In the claims below, a limit includes the heir's credit, unless instalments were given up.
  spec judged = if result.missing_room > 0 { estate } else { estate.with_credit() }

  // Lots go to their highest valuers, unless that would take someone over their limit.
  spec first_cash = settle(judged, knaster.first_choices(estate))
  claim if (every at, heir in judged.heirs { -first_cash[at] <= heir.cash_limit }) {
    every at, lot in estate.lots { is_first_choice(estate.heirs, lot, result.fates[at]) }
  }

  // Otherwise a lot may pass to another heir who values it enough, be sold if its winner is
  // short, or stay with them free of charge if it would fetch nothing.
  claim move_rules.are_allowed(judged, knaster.first_choices(estate), result.fates)

  // If selling the short heirs' own lots is enough, nobody else's is sold.
  claim move_rules.own_sales_come_first(judged, knaster.first_choices(estate), result.fates)

  // No lot is reassigned or sold that could have stayed with a better heir, the rest being as they
  // are.
  claim move_rules.are_needed(judged, knaster.first_choices(estate), result.fates)

  // The executor always gets an answer. Only the stack is left out, and the search goes at most
  // 1,000 calls deep.
  claim never panics except ["deep recursion"]
  claim terminates

  first = knaster.first_choices(estate)
  proof limits_change_no_first_choice(estate, estate.with_credit(), first)
  prove every at, lot in estate.lots { is_first_choice(estate.heirs, lot, first[at]) }
  match try_with_credit(estate, first) {
    :fits(chosen) => settle_up(estate, chosen)
    :lacks_room(missing_room, was_best) => {
      chosen = choose_fates(estate, first)
      proof allowed_fates_are_sound(estate, estate, first, chosen.fates)
      retry = settle_up(estate, chosen)
      Division { ..retry, is_best: was_best and retry.is_best, missing_room }
    }
  }
}

// When every lot goes to its highest valuer, what's realized is all that an heir thought the lots
// were worth. So a Division then gives them their full share by their own valuations.
pub proof fn first_choices_realize_every_valuation(estate: Estate, fates: [Fate], heir: Size) {
  require estate.is_plan(fates), heir < estate.heirs.size, estate.heirs[heir].parts > 0
  require every at, lot in estate.lots { is_first_choice(estate.heirs, lot, fates[at]) }
  claim value_realized(estate.lots, fates, heir)
    >= range_list(0, estate.lots.size).sum(at => estate.lots[at].valuations[heir])
}

// What an heir gets beyond their share of what's realized, in cents times all the parts.
pub spec fn Division.gain(self, heir: Size) -> Int {
  @estate.whole() * (value_received(@estate.lots, @fates, heir) + @cash[heir])
    - @estate.heirs[heir].parts * (@estate.funds() + value_realized(@estate.lots, @fates, heir))
}

// Nobody gains at another's expense. Apart from a cent of rounding each, any two heirs' gains are
// in the same ratio as their shares.
pub proof fn gains_are_in_proportion(division: Division, a: Size, b: Size) {
  spec heirs = division.estate.heirs

  require a < heirs.size, b < heirs.size

  spec cent = division.estate.whole()
  claim (division.gain(a) - cent) * heirs[b].parts <= (division.gain(b) + cent) * heirs[a].parts

  surplus = settlement.total_surplus(division.estate, division.fates)
  prove (division.gain(a) - cent) * cent < heirs[a].parts * surplus
  prove (division.gain(b) + cent) * cent > heirs[b].parts * surplus
}

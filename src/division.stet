// The library's way in: `divide` takes an estate, and says who gets what and who pays what.
import ./estate { Estate, Fate, Heir, Lot }
import ./instalments { Schedule, schedule }
import ./keepsakes { keep_free }
import ./knaster { is_first_choice }
import ./move_rules
import ./reassignment { Reassignment, reassign }
import ./settlement { sale_proceeds, settle, value_realized, value_received }

pub type Division {
  pub readonly estate: Estate,
  pub readonly fates: List<Fate>,  // what becomes of each lot
  pub readonly cash: List<Int>,  // each heir's whole balance in cents, negative if they pay
  pub readonly schedules: List<Schedule>,  // what of it moves now, and what in each year
  pub readonly is_best: Bool,  // false if a better plan wasn't ruled out

  // How much more the heirs would have had to wait for. If it's above 0, instalments weren't used.
  pub readonly missing_room: Int,
}
  // Every lot goes to one heir or is sold.
  claim @estate.is_plan(@fates) and @cash.size == @estate.heirs.size

  // An heir with no share gets no lot and no cash, and pays nothing.
  claim every heir, each in @estate.heirs {
    if each.parts == 0 {
      @fates.all(fate => fate.recipient() != heir) and @cash[heir] == 0
    }
  }

  // Nothing is thrown away: sold for nothing, or kept from an heir who wanted it and given to one
  // who didn't.
  claim every at, lot in @estate.lots { not move_rules.is_thrown_away(@estate, lot, @fates[at]) }

  // No cent is made or lost.
  claim @cash.sum() == @estate.cash + sale_proceeds(@estate.lots, @fates)

  // Nobody pays more than their cash limit now. Without terms, or without room, that's all they
  // pay.
  claim @schedules.size == @cash.size
  claim every heir, own in @schedules { -own.now <= @estate.heirs[heir].cash_limit }
  claim if @estate.terms is none or @missing_room > 0 {
    every heir, own in @schedules {
      own.now == @cash[heir] and own.later == 0 and own.years == []
    }
  }

  // Interest aside, nobody pays more than what they receive is worth to them.
  claim every heir, cash in @cash { -cash <= value_received(@estate.lots, @fates, heir) }

  // Everyone gets their share of what's realized, to within a cent.
  claim every heir, cash in @cash {
    (value_received(@estate.lots, @fates, heir) + cash + 1) * @estate.heirs.sum(each => each.parts)
      > @estate.heirs[heir].parts * (@estate.cash + value_realized(@estate.lots, @fates, heir))
  }

  // Each payment is within a cent of what Knaster's rule gives, which splits the surplus by shares.
  claim settlement.follows_the_rule(@estate, @fates, @cash)

// The estate, with the cash limits by which the lots' fates were decided.
pub fn Division.as_judged(self) -> Estate {
  if @missing_room > 0 { @estate } else { @estate.with_credit() }
}

fn is_affordable(heirs: [Heir], cash: [Int]) -> Bool {
  every at, heir in heirs { cash[at] >= -heir.cash_limit }
}

fn choose_fates(estate: Estate, first: [Fate]) -> Reassignment {
  proved require estate.is_plan(first), knaster.are_first_choices(estate, first)
  claim estate.is_plan(result.fates) and move_rules.are_allowed(estate, first, result.fates)
  claim move_rules.are_needed(estate, first, result.fates)
  claim move_rules.own_sales_come_first(estate, first, result.fates)
  claim every at, lot in estate.lots {
    not move_rules.is_thrown_away(estate, lot, result.fates[at])
  }

  claim never panics except ["deep recursion"]
  claim if is_affordable(estate.heirs, settle(estate, first)) {
    result.fates == first
  } else {
    settlement.nobody_is_short(estate, result.fates)
  }

  if is_affordable(estate.heirs, settle(estate, first)) {
    return Reassignment { fates: copy first, is_best: true }
  }

  chosen = reassign(estate, first)
  Reassignment { ..chosen, fates: keep_free(estate, first, chosen.fates) }
}

pub fn divide(estate: Estate) -> Division {
  claim result.estate == estate and result.cash == settle(estate, result.fates)

  // In the claims below, a limit includes the heir's credit, unless instalments weren't used.
  spec judged = result.as_judged()

  // Lots go to their highest valuers, unless that would take someone over their limit.
  spec first_cash = settle(estate, knaster.first_choices(estate))
  claim if (every at, heir in judged.heirs { -first_cash[at] <= heir.cash_limit }) {
    every at, lot in estate.lots { is_first_choice(estate.heirs, lot, result.fates[at]) }
  }

  // Otherwise a lot may pass to another heir who values it enough, be sold if its winner is
  // short, or stay with them free of charge if it would fetch nothing.
  claim move_rules.are_allowed(judged, knaster.first_choices(estate), result.fates)

  // If selling the short heirs' own lots is enough, nobody else's is sold.
  claim move_rules.own_sales_come_first(judged, knaster.first_choices(estate), result.fates)

  // No lot is reassigned or sold that could have stayed with a better heir, the rest being as they
  // are.
  claim move_rules.are_needed(judged, knaster.first_choices(estate), result.fates)

  // The executor always gets an answer. Only the stack is left out, and the search goes at most
  // 1,000 calls deep.
  claim never panics except ["deep recursion"]
  claim terminates

  first = knaster.first_choices(estate)
  on_credit = choose_fates(estate.with_credit(), first)
  missing_room = instalments.missing_room(estate.heirs, settle(estate, on_credit.fates))
  Reassignment { fates, is_best } = if missing_room > 0 {
    choose_fates(estate, first)
  } else {
    on_credit
  }

  prove every heir, each in estate.heirs { each.parts > 0 or not fates.has(:to_heir(heir)) }
  cash = settle(estate, fates)
  schedules = schedule(estate.terms, estate.heirs, cash)
  Division { estate, fates, cash, schedules, is_best, missing_room }
}

// When every lot goes to its highest valuer, what's realized is all that an heir thought the lots
// were worth. So a Division then gives them their full share by their own valuations.
pub proof fn first_choices_realize_every_valuation(estate: Estate, fates: [Fate], heir: Size) {
  require estate.is_plan(fates), heir < estate.heirs.size, estate.heirs[heir].parts > 0
  require every at, lot in estate.lots { is_first_choice(estate.heirs, lot, fates[at]) }
  claim value_realized(estate.lots, fates, heir)
    >= range_list(0, estate.lots.size).sum(at => estate.lots[at].valuations[heir])
}

// What an heir gets beyond their share of what's realized, in cents times all the parts.
pub spec fn Division.gain(self, heir: Size) -> Int {
  @estate.whole() * (value_received(@estate.lots, @fates, heir) + @cash[heir])
    - @estate.heirs[heir].parts * (@estate.cash + value_realized(@estate.lots, @fates, heir))
}

// Nobody gains at another's expense. Apart from a cent of rounding each, any two heirs' gains are
// in the same ratio as their shares.
pub proof fn gains_are_in_proportion(division: Division, a: Size, b: Size) {
  spec heirs = division.estate.heirs

  require a < heirs.size, b < heirs.size

  spec cent = division.estate.whole()
  claim (division.gain(a) - cent) * heirs[b].parts <= (division.gain(b) + cent) * heirs[a].parts

  surplus = settlement.total_surplus(division.estate, division.fates)
  prove (division.gain(a) - cent) * cent < heirs[a].parts * surplus
  prove (division.gain(b) + cent) * cent > heirs[b].parts * surplus
}

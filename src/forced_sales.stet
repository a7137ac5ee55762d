// Decides whose lots may be sold: the short heirs' if that's enough, and otherwise also those of
// the heirs whom such sales could leave short.
import ./estate { Estate, Fate }
import ./settlement { is_short, nobody_is_short, value_received }

// What's left of a plan after some rounds, each of which sells all that the short heirs won.
pub spec fn after_sales(estate: Estate, first: [Fate], rounds: Int) -> List<Fate> {
  require estate.is_plan(first)
  claim result.size == first.size
    and every at, fate in result { fate is :sold or fate == first[at] }

  if rounds <= 0 { return first }
  before = after_sales(estate, first, rounds - 1)
  before.map(fate => if fate is :to_heir(winner) and is_short(estate, before, winner) {
    Fate.sold
  } else {
    fate
  })
}

// Whether an heir is short of cash at first, or once what other short heirs won has been sold.
pub spec fn runs_short(estate: Estate, first: [Fate], heir: Size) -> Bool {
  require estate.is_plan(first), heir < estate.heirs.size

  any rounds in 0..first.size { is_short(estate, after_sales(estate, first, rounds), heir) }
}

// Sells all that each short heir holds.
pub fn sell_short_heirs_lots(estate: Estate, fates: [Fate]) -> List<Fate> {
  require estate.is_plan(fates)
  claim never panics
  claim result.size == fates.size and every at, fate in fates {
    result[at]
      == if fate is :to_heir(heir) and is_short(estate, fates, heir) { :sold } else { fate }
  }

  headrooms = settlement.exact_headroom(estate, fates)
  fates.map(fate => if fate is :to_heir(heir) and headrooms[heir] < 0 { Fate.sold } else { fate })
}

// Whether a plan sells nothing that was won by an heir who isn't short at first.
pub fn spares_the_others(estate: Estate, first: [Fate], fates: [Fate]) -> Bool {
  require estate.is_plan(first), fates.size == first.size

  own_sales = sell_short_heirs_lots(estate, first)
  every at, fate in fates { fate is not :sold or own_sales[at] is :sold }
}

// Returns a plan that everyone can afford, by selling all that was won by each heir who is short of
// cash. That takes compensation away from the others, who may then be short in their turn. It ends
// because an heir who receives nothing pays nothing.
pub fn sell_until_affordable(estate: Estate, first: [Fate]) -> List<Fate> {
  require estate.is_plan(first)
  claim never panics
  claim terminates
  claim nobody_is_short(estate, result)
  claim every at, fate in result {
    fate == first[at]
      or (fate is :sold and first[at] is :to_heir(winner) and runs_short(estate, first, winner))
  }

  var fates = copy first
  spec var rounds = 0
  loop {
    decreases fates.count(fate => fate is not :sold)
    invariant rounds >= 0 and fates == after_sales(estate, first, rounds)
    invariant rounds + fates.count(fate => fate is not :sold) <= first.size

    headrooms = settlement.exact_headroom(estate, fates)
    if headrooms.all(headroom => headroom >= 0) { return fates }

    spec before = fates
    spec short = headrooms.find_where(headroom => headroom < 0) else 0
    fates = sell_short_heirs_lots(estate, fates)

    // An heir who is short holds a lot, so each round sells at least one.
    proof a_lot_is_sold(estate, before, fates, short)
    spec rounds += 1
  }
}

proof fn a_lot_is_sold(estate: Estate, before: [Fate], after: [Fate], short: Size) {
  require estate.is_plan(before), short < estate.heirs.size, is_short(estate, before, short)
  require after.size == before.size
  require every at, fate in after {
    fate is :sold or (fate == before[at] and fate != :to_heir(short))
  }

  claim after.count(fate => fate is not :sold) < before.count(fate => fate is not :sold)

  settlement.headroom_is_at_least(estate, before, short)
  prove before.has(:to_heir(short))
}

pub proof fn short_winners_run_short(estate: Estate, first: [Fate]) {
  require estate.is_plan(first)
  claim every fate in first {
    if fate is :to_heir(winner) and is_short(estate, first, winner) {
      runs_short(estate, first, winner)
    }
  }

  prove after_sales(estate, first, 0) == first
}

// An heir who could pay the full price of all that they won never has any of it sold.
pub proof fn enough_cash_is_never_short(estate: Estate, first: [Fate], heir: Size) {
  require estate.is_plan(first), heir < estate.heirs.size
  require value_received(estate.lots, first, heir) <= estate.heirs[heir].cash_limit
  claim not runs_short(estate, first, heir)

  prove every rounds in 0..first.size {
    not is_short(estate, after_sales(estate, first, rounds), heir)
  } by {
    fates = after_sales(estate, first, rounds)
    settlement.headroom_is_at_least(estate, fates, heir)
    prove value_received(estate.lots, fates, heir) <= value_received(estate.lots, first, heir)
  }
}

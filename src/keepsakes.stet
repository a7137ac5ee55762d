// Leaves a lot with its winner, free of charge, if a plan would give it up for nothing. That's done
// once the plan is chosen, so it changes no other lot's fate.
import ./estate { Estate, Fate, Lot }
import ./knaster { are_first_choices }
import ./move_rules { are_allowed, are_needed, is_better_with, is_thrown_away }
import ./settlement { nobody_is_short, price, settle, yield_alike }

fn final_fate(lot: Lot, first: Fate, chosen: Fate) -> Fate {
  if first is :to_heir(winner) and lot.valuations[winner] > 0 and price(lot, chosen) == 0 {
    :kept_free(winner)
  } else {
    chosen
  }
}

pub fn keep_free(estate: Estate, first: [Fate], chosen: [Fate]) -> List<Fate> {
  proved require estate.is_plan(first),
    are_first_choices(estate, first),
    nobody_is_short(estate, chosen)
  proved require are_allowed(estate, first, chosen), are_needed(estate, first, chosen)
  claim nobody_is_short(estate, result) and are_allowed(estate, first, result)
  claim are_needed(estate, first, result)
  claim every at, lot in estate.lots { not is_thrown_away(estate, lot, result[at]) }
  claim never panics

  // It changes no payment, and only the fates of lots that would have been thrown away.
  claim settle(estate, result) == settle(estate, chosen)
  claim every at, lot in estate.lots {
    result[at] == chosen[at] or is_thrown_away(estate, lot, chosen[at])
  }

  fates = List.filled_by(chosen.size, at => final_fate(estate.lots[at], first[at], chosen[at]))

  // A lot that's now free yielded nothing before either.
  prove yield_alike(estate, fates, chosen)
  proof settlement.alike_plans_settle_alike(estate, fates, chosen)
  proof settlement.alike_plans_afford_alike(estate, fates, chosen)
  proof moves_stay_needed(estate, first, chosen, fates)
  prove every at, lot in estate.lots { not is_thrown_away(estate, lot, fates[at]) } by {
    worthless_lot_is_not_sold(estate, first, chosen, at)
  }

  fates
}

// Selling a lot that nobody wants, for nothing, would help nobody to pay.
proof fn worthless_lot_is_not_sold(estate: Estate, first: [Fate], chosen: [Fate], at: Size) {
  require estate.is_plan(first), are_first_choices(estate, first), nobody_is_short(estate, chosen)
  require are_needed(estate, first, chosen), at < chosen.size

  spec lot = estate.lots[at]
  claim if chosen[at] is :sold and lot.sale_price == 0 { price(lot, first[at]) > 0 }

  if chosen[at] is :sold and lot.sale_price == 0 and price(lot, first[at]) == 0 {
    settlement.alike_plans_afford_alike(estate, chosen, chosen.with_item_at(at, first[at]))
  }
}

// Anyone who is a better heir for a free lot was one for its chosen fate too, and couldn't have it.
proof fn moves_stay_needed(estate: Estate, first: [Fate], chosen: [Fate], fates: [Fate]) {
  require estate.is_plan(first),
    yield_alike(estate, fates, chosen),
    are_needed(estate, first, chosen)
  require every at, fate in fates { fate == chosen[at] or fate is :kept_free(_) }
  claim are_needed(estate, first, fates)

  prove every at, lot in estate.lots {
    every heir in 0..estate.heirs.size {
      if is_better_with(estate, lot, first[at], fates[at], heir) {
        not nobody_is_short(estate, fates.with_item_at(at, :to_heir(heir)))
      }
    }
  } by {
    settlement.alike_plans_afford_alike(
      estate,
      fates.with_item_at(at, :to_heir(heir)),
      chosen.with_item_at(at, :to_heir(heir)),
    )
  }
}

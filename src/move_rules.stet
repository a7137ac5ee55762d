// The rules for reassigning and selling, in the words that `divide`'s claims use. They're written
// apart from the search and call none of it. `first` is each lot's first choice.
import ./estate { Estate, Fate, Lot, differ_only_in_limits }
import ./forced_sales { after_sales, runs_short }
import ./knaster { are_first_choices }
import ./settlement { can_befall, is_short, nobody_is_short, price, value_realized }

// A lot only goes to an heir who has a share. They have to value it at no less than a sale would
// bring, unless they tied with its winner.
pub spec fn may_receive(estate: Estate, lot: Lot, first: Fate, heir: Size) -> Bool {
  require can_befall(estate, lot, first)

  :to_heir(winner) = first else return false
  heir < estate.heirs.size
    and estate.heirs[heir].parts > 0
    and (lot.valuations[heir] >= lot.sale_price or lot.valuations[heir] == lot.valuations[winner])
}

// Whether each lot goes to someone who may receive it, or is sold because nobody wants it or its
// winner runs short of cash. Only its winner keeps it free, and only if it would fetch nothing.
pub spec fn are_allowed(estate: Estate, first: [Fate], fates: [Fate]) -> Bool {
  require estate.is_plan(first), estate.is_plan(fates)

  every at, lot in estate.lots {
    match fates[at] {
      :to_heir(heir) => may_receive(estate, lot, first[at], heir)
      :kept_free(heir) =>
        first[at] == :to_heir(heir) and lot.valuations[heir] > 0 and lot.sale_price == 0
      :sold => first[at] is not :to_heir(winner) or runs_short(estate, first, winner)
    }
  }
}

// Whether only the short heirs' lots are sold, in an estate where selling all of those is enough.
pub spec fn own_sales_come_first(estate: Estate, first: [Fate], fates: [Fate]) -> Bool {
  require estate.is_plan(first), estate.is_plan(fates)

  not nobody_is_short(estate, after_sales(estate, first, 1)) or every at, fate in fates {
    fate is not :sold or first[at] is not :to_heir(winner) or is_short(estate, first, winner)
  }
}

// Whether a lot would be better with this heir: it's to be sold, or they won it, or they value it
// more than its recipient does. One that's kept free is better with anyone who wants it and pays.
pub spec fn is_better_with(estate: Estate, lot: Lot, first: Fate, fate: Fate, heir: Size) -> Bool {
  require can_befall(estate, lot, first), can_befall(estate, lot, fate)

  if not may_receive(estate, lot, first, heir) { return false }
  if fate is :kept_free(_) { return lot.valuations[heir] > 0 }
  :to_heir(recipient) = fate else return true
  recipient != heir
    and (first == :to_heir(heir) or lot.valuations[heir] > lot.valuations[recipient])
}

// Whether every move is needed: giving any one lot to a better heir would leave someone short.
pub spec fn are_needed(estate: Estate, first: [Fate], fates: [Fate]) -> Bool {
  require estate.is_plan(first), estate.is_plan(fates)

  every at, lot in estate.lots {
    every heir in 0..estate.heirs.size {
      if is_better_with(estate, lot, first[at], fates[at], heir) {
        not nobody_is_short(estate, fates.with_item_at(at, :to_heir(heir)))
      }
    }
  }
}

// Whether a lot is sold for nothing, or goes to someone who valued it at nothing though an heir
// with a share wanted it.
pub spec fn is_thrown_away(estate: Estate, lot: Lot, fate: Fate) -> Bool {
  require can_befall(estate, lot, fate)

  recipient = fate.recipient() else return lot.sale_price == 0
  lot.valuations[recipient] == 0
    and any other, heir in estate.heirs { heir.parts > 0 and lot.valuations[other] > 0 }
}

// Whether each lot yields at least its sale price, unless every heir with a share valued it lower.
pub spec fn reach_sale_prices(estate: Estate, fates: [Fate]) -> Bool {
  opaque

  require estate.is_plan(fates)

  every at, lot in estate.lots {
    price(lot, fates[at]) >= lot.sale_price or every other, heir in estate.heirs {
      heir.parts == 0 or lot.valuations[other] < lot.sale_price
    }
  }
}

pub proof fn allowed_fates_reach_sale_prices(
  estate: Estate,
  judged: Estate,
  first: [Fate],
  fates: [Fate],
) {
  require differ_only_in_limits(estate, judged), estate.is_plan(first), estate.is_plan(fates)
  require are_first_choices(estate, first), are_allowed(judged, first, fates)
  claim reach_sale_prices(estate, fates)
}

pub proof fn sale_prices_are_realized(estate: Estate, fates: [Fate], heir: Size) {
  require estate.is_plan(fates), reach_sale_prices(estate, fates)
  require heir < estate.heirs.size, estate.heirs[heir].parts > 0
  require every lot in estate.lots { lot.valuations[heir] >= lot.sale_price }
  claim value_realized(estate.lots, fates, heir) >= estate.lots.sum(lot => lot.sale_price)
}

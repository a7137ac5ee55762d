// Knaster's method for unequal shares, before anyone's cash limit is considered.
import ./estate { Estate, Fate, Heir, Lot }

// Whether this heir values the lot most, among those who have a share. A tie goes to the larger
// share, and then to the heir who is listed first.
pub spec fn is_winner(heirs: [Heir], lot: Lot, winner: Size) -> Bool {
  winner < heirs.size and heirs[winner].parts > 0 and every other, heir in heirs {
    heir.parts == 0
      or lot.valuations[other] < lot.valuations[winner]
      or (lot.valuations[other] == lot.valuations[winner]
        and (heir.parts < heirs[winner].parts
          or (heir.parts == heirs[winner].parts and other >= winner)))
  }
}

pub fn highest_valuer(heirs: [Heir], lot: Lot) -> Size {
  require lot.valuations.size == heirs.size
  claim is_winner(heirs, lot, result)

  var best = heirs.find_where(heir => heir.parts > 0) else panic("some heir has a share")
  for index, heir in heirs {
    invariant best < heirs.size and heirs[best].parts > 0
    invariant every other in 0..best { other < index or heirs[other].parts == 0 }
    invariant is_winner(heirs[..max(index, best + 1)], lot, best)

    bid = (lot.valuations[index], heir.parts)
    if heir.parts > 0 and bid > (lot.valuations[best], heirs[best].parts) { best = index }
  }

  best
}

// A lot goes to its highest valuer, unless nobody wants it and it would fetch something.
pub spec fn is_first_choice(heirs: [Heir], lot: Lot, fate: Fate) -> Bool {
  match fate {
    :to_heir(winner) =>
      is_winner(heirs, lot, winner) and (lot.valuations[winner] > 0 or lot.sale_price == 0)
    :kept_free(_) => false
    :sold => lot.sale_price > 0
      and every other, heir in heirs { heir.parts == 0 or lot.valuations[other] == 0 }
  }
}

pub spec fn are_first_choices(estate: Estate, fates: [Fate]) -> Bool {
  fates.size == estate.lots.size
    and every at, lot in estate.lots { is_first_choice(estate.heirs, lot, fates[at]) }
}

fn first_choice(heirs: [Heir], lot: Lot) -> Fate {
  claim is_first_choice(heirs, lot, result)

  winner = highest_valuer(heirs, lot)
  if lot.valuations[winner] == 0 and lot.sale_price > 0 { :sold } else { :to_heir(winner) }
}

// Returns what would become of each lot if every heir had cash enough.
pub fn first_choices(estate: Estate) -> List<Fate> {
  claim never panics
  claim are_first_choices(estate, result)

  estate.lots.map(lot => first_choice(estate.heirs, lot))
}

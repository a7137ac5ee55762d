// What there is to divide, and among whom. Heirs are known by their position in `Estate.heirs`.
import unicode

// These two limits come from the arithmetic: an exact amount is a count of cents times the square
// of the number of parts, and has to fit in an i128.
pub const max_cents = 100_000_000_000_000_000
pub const max_parts = 1_000_000_000

pub type Cents = Int where 0 <= it <= max_cents
pub type Parts = Int where 0 <= it <= max_parts

pub data Heir {
  name: Text,
  parts: Parts,       // Their share is this many of all the heirs' parts.
  cash_limit: Cents,  // the most that they can pay
}

// An item, or a set of items that must stay together.
pub data Lot {
  name: Text,
  contents: List<Text> = [],  // the items of a set, or empty for a single item
  sale_price: Cents,          // what a sale would bring in, after costs
  valuations: List<Cents>,    // one for each heir
}

// An item that the will leaves to an heir, on top of their share.
pub data Bequest {
  item: Text,
  heir: Size,
  taken_from: Text? = none,  // the set that it would otherwise have stayed with
}

pub data Estate { cash: Cents, heirs: List<Heir>, lots: List<Lot>, bequests: List<Bequest> = [] }
  where 1 <= heirs.sum(heir => heir.parts) <= max_parts,
    every lot in lots { lot.valuations.size == heirs.size },
    every bequest in bequests { bequest.heir < heirs.size },
    cash + lots.sum(lot => lot.highest_figure()) <= max_cents

// What becomes of a lot.
pub type Fate = to_heir(Size) | sold

// The most that this lot can count for, whatever becomes of it.
pub fn Lot.highest_figure(self) -> Cents { max(@sale_price, @valuations.max() else 0) }

pub fn Estate.total_parts(self) -> Parts { @heirs.sum(heir => heir.parts) }

// Whether this is a fate for each lot, and names only the estate's heirs.
pub fn Estate.is_plan(self, fates: [Fate]) -> Bool {
  fates.size == @lots.size and fates.all(fate => fate is not :to_heir(heir) or heir < @heirs.size)
}

// Names are the same if they differ only in case, or in the spaces around them.
pub fn find_heir(heirs: [Heir], name: Str) -> Size? {
  key = unicode.name_key(name)
  heirs.find_where(heir => unicode.name_key(heir.name) == key)
}

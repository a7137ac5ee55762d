// Estates for the tests. All amounts are in cents.
import random
import ./estate { Cents, Estate, Heir, Lot, Parts, max_cents }
import ./terms { BasisPoints, Rate, Terms, Years }

pub fn heir(parts: Parts, cash_limit: Cents = max_cents) -> Heir {
  Heir { name: "heir", parts, cash_limit }
}

pub fn borrower(parts: Parts, cash_limit: Cents, yearly_limit: Cents) -> Heir {
  Heir { ..heir(parts, cash_limit), yearly_limit }
}

pub fn lender(parts: Parts, wait_limit: Cents) -> Heir { Heir { ..heir(parts, 0), wait_limit } }

pub fn lot(valuations: [Cents], sale_price: Cents = 0) -> Lot {
  Lot { name: "lot", sale_price, valuations: copy valuations }
}

pub fn terms_of(years: Years, basis_points: BasisPoints) -> Terms {
  Terms { years, interest: Rate { basis_points } }
}

// Numbers the heirs and the lots, since no two can have the same name.
pub fn estate_of(heirs: [Heir], lots: [Lot], cash: Cents = 0) -> Estate {
  Estate {
    cash,
    heirs: List.filled_by(heirs.size, at => Heir { ..heirs[at], name: "heir{at}" }),
    lots: List.filled_by(lots.size, at => Lot { ..lots[at], name: "lot{at}" }),
  }
}

// Generated estates have few, small figures, so that ties and tight limits are common.
pub type Figure = Int where 0 <= it <= 12
pub type Weight = Int where 0 <= it <= 3
pub type HeirCount = Int where 1 <= it <= 4
pub data DrawnHeir { parts: Weight, cash_limit: Figure }
pub data DrawnLot { sale_price: Figure, valuations: [Figure; 4] }

pub data DrawnEstate {
  cash: Figure,
  heir_count: HeirCount,
  heirs: [DrawnHeir; 4],
  lots: List<DrawnLot>,
}

pub fn DrawnEstate.estate(self, max_lots: Size = 12) -> Estate {
  var heirs = @heirs[..@heir_count].map(drawn => heir(drawn.parts, drawn.cash_limit * 25))
  if heirs.all(heir => heir.parts == 0) { heirs[0].parts = 1 }
  lots = @lots.first_items(max_lots).map(drawn => {
    lot(drawn.valuations[..@heir_count].map(figure => Cents(figure * 101)), drawn.sale_price * 70)
  })

  estate_of(heirs, lots, @cash * 17)
}

// A cabin, a piano and some smaller things, among siblings who have little cash.
pub fn family(seed: u64, small_things: Size) -> Estate {
  var rng = random.new(seed)
  heirs = List.filled_by(2 + rng.below(5), _ => heir(1 + rng.below(3), rng.below(3_000_00)))
  dollars = [60_000, 9000] + List.filled_by(small_things, _ => 20 + rng.below(1500))
  lots = dollars.map(worth => lot(heirs.map(_ => Cents(worth * rng.below(160))), worth * 70))
  estate_of(heirs, lots, cash: rng.below(5_000_00))
}

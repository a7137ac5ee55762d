// Estates for the tests. All amounts are in cents.
import ./estate { Cents, Estate, Heir, Lot, Parts, max_cents }

pub fn heir(parts: Parts, cash_limit: Cents = max_cents) -> Heir {
  Heir { name: "heir", parts, cash_limit }
}

pub fn lot(valuations: [Cents], sale_price: Cents = 0) -> Lot {
  Lot { name: "lot", sale_price, valuations: copy valuations }
}

pub fn estate_of(heirs: [Heir], lots: [Lot], cash: Cents = 0) -> Estate {
  Estate { cash, heirs: copy heirs, lots: copy lots }
}

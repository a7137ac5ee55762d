// Estates for the tests. All amounts are in cents.
import random
import ./estate { Cents, Estate, Heir, Lot, MarkedLot, Parts, max_cents }
import ./instalments { Schedule }
import ./search { max_lots_to_search }
import ./terms { BasisPoints, Rate, Terms, Years }

pub fn heir(parts: Parts, cash_limit: Cents = max_cents) -> Heir {
  Heir { name: "heir", parts, cash_limit }
}

pub fn borrower(parts: Parts, cash_limit: Cents, yearly_limit: Cents) -> Heir {
  Heir { ..heir(parts, cash_limit), yearly_limit }
}

pub fn lender(parts: Parts, wait_limit: Cents) -> Heir { Heir { ..heir(parts, 0), wait_limit } }

pub fn lot(valuations: [Cents], sale_price: Cents = 0) -> Lot {
  Lot { name: "lot", sale_price, valuations: copy valuations }
}

// Enough copies of a lot that any search which may move them all gives up, and does so quickly.
pub fn too_many_to_search(copied: Lot) -> List<Lot> { List.filled(max_lots_to_search + 1, copied) }

pub fn terms_of(years: Years, basis_points: BasisPoints) -> Terms {
  Terms { years, interest: Rate { basis_points } }
}

// Numbers the heirs and the lots, since no two can have the same name.
pub fn estate_of(heirs: [Heir], lots: [Lot], cash: Cents = 0, terms: Terms? = none) -> Estate {
  Estate {
    cash,
    terms,
    heirs: List.filled_by(heirs.size, at => Heir { ..heirs[at], name: "heir{at}" }),
    lots: List.filled_by(lots.size, at => Lot { ..lots[at], name: "lot{at}" }),
  }
}

// The estate with a marked lot at each of these prices.
pub fn with_marked(estate: Estate, prices: [Cents]) -> Estate {
  marked =
    List.filled_by(prices.size, at => MarkedLot { name: "marked{at}", sale_price: prices[at] })
  Estate { ..estate, marked }
}

// The first heir wants the cabin, and can only keep it by paying the second over the years.
pub fn cabin_on_credit(
  cash_limit: Cents = 15_000_00,
  yearly_limit: Cents = 9000_00,
  wait_limit: Cents = 30_000_00,
) -> Estate {
  heirs = [borrower(1, cash_limit, yearly_limit), lender(1, wait_limit)]
  estate_of(heirs, [lot([100_000_00, 80_000_00], 70_000_00)], terms: terms_of(4, 500))
}

// The first heir keeps the cabin, and the other two wait for different amounts.
pub fn cabin_with_two_lenders() -> Estate {
  heirs = [borrower(2, 10_000_00, 20_000_00), lender(1, 99_000_00), lender(1, 15_000_00)]
  cabin = lot([120_000_00, 100_000_00, 80_000_00], 60_000_00)
  estate_of(heirs, [cabin], cash: 8000_00, terms: terms_of(3, 400))
}

pub fn without_terms(estate: Estate) -> Estate {
  heirs = estate.heirs.map(each => Heir { ..each, yearly_limit: 0, wait_limit: 0 })
  Estate { ..estate, heirs, terms: none }
}

// What an heir receives now, and then in each year.
pub fn amounts(own: Schedule) -> List<Int> { [own.now] + own.years.map(year => year.amount()) }

// Generated estates have few, small figures, so that ties and tight limits are common.
pub type Figure = Int where 0 <= it <= 12
pub type Weight = Int where 0 <= it <= 3
pub type HeirCount = Int where 1 <= it <= 4
pub data DrawnHeir { parts: Weight, cash_limit: Figure }
pub data DrawnLot { sale_price: Figure, valuations: [Figure; 4] }

pub data DrawnEstate {
  cash: Figure,
  heir_count: HeirCount,
  heirs: [DrawnHeir; 4],
  lots: List<DrawnLot>,
}

pub fn DrawnEstate.estate(self, max_lots: Size = 12) -> Estate {
  var heirs = @heirs[..@heir_count].map(drawn => heir(drawn.parts, drawn.cash_limit * 25))
  if heirs.all(heir => heir.parts == 0) { heirs[0].parts = 1 }
  lots = @lots.first_items(max_lots).map(drawn => {
    lot(drawn.valuations[..@heir_count].map(figure => Cents(figure * 101)), drawn.sale_price * 70)
  })

  estate_of(heirs, lots, @cash * 17)
}

pub data DrawnTerms { terms: Terms, yearly_limits: [Figure; 4], wait_limits: [Figure; 4] }

pub fn DrawnTerms.add_to(self, estate: Estate) -> Estate {
  heirs = List.filled_by(estate.heirs.size, at => Heir {
    ..estate.heirs[at],
    yearly_limit: @yearly_limits[at] * 13,
    wait_limit: @wait_limits[at] * 90,
  })

  Estate { ..estate, heirs, terms: @terms }
}

// A cabin, a piano and some smaller things, among siblings who have little cash.
pub fn family(seed: u64, small_things: Size) -> Estate {
  var rng = random.new(seed)
  heirs = List.filled_by(2 + rng.below(5), _ => heir(1 + rng.below(3), rng.below(3_000_00)))
  dollars = [60_000, 9000] + List.filled_by(small_things, _ => 20 + rng.below(1500))
  lots = dollars.map(worth => lot(heirs.map(_ => Cents(worth * rng.below(160))), worth * 70))
  estate_of(heirs, lots, cash: rng.below(5_000_00))
}

// Some of the characters that Unicode calls white space, and some that it calls default ignorable.
const spaces: List<Text> = [" ", "\t", "\u{a0}", "\u{2003}", "\u{202f}", "\u{3000}"]

const invisibles: List<Text> = [
  "\u{200b}",
  "\u{ad}",
  "\u{34f}",
  "\u{200d}",
  "\u{200e}",
  "\u{3164}",
  "\u{fe0f}",
  "\u{feff}",
  "\u{e0001}",
]

fn one_of(texts: [Text], drawn: u8) -> Text { texts[Int(drawn) % texts.size] }

// Text with nothing visible in it.
pub fn padding(drawn: [u8]) -> Text {
  drawn.map(each => one_of(invisibles + spaces, each)).join("")
}

// A way of typing or pasting a name, which leaves it the same name.
pub data Spelling { space: u8, around_words: List<u8>, between_letters: u8? }

pub fn Spelling.of(self, name: Str) -> Text {
  around = padding(@around_words)
  between = @between_letters.map(drawn => one_of(invisibles, drawn)) else ""
  words = name.words().map(word => word.char_list().map(letter => "{letter}").join(between))
  words.map(word => around + word + around).join(one_of(spaces, @space))
}

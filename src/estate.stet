// What there is to divide, and among whom. Heirs are known by their position in `Estate.heirs`.
import unicode
import ./terms { Terms }

// These limits come from the arithmetic. An exact amount is a count of cents times the square of
// the number of parts, a plan's cost is one times the square of the number of lots, and each has to
// fit in an i128.
pub const max_cents = 100_000_000_000_000_000
pub const max_parts = 1_000_000_000
pub const max_lots = 10_000_000_000

// An amount in cents, so 4,000.00 is 4_000_00.
pub type Cents = Int where 0 <= it <= max_cents
pub type Parts = Int where 0 <= it <= max_parts

pub data Heir {
  name: Text,
  parts: Parts,             // Their share is this many of all the heirs' parts.
  cash_limit: Cents,        // the most that they can pay now
  yearly_limit: Cents = 0,  // the most that they can pay each year, with interest
  wait_limit: Cents = 0,    // the most of their cash that they'll wait for
}

// An item, or a set of items that must stay together.
pub data Lot {
  name: Text,
  contents: List<Text> = [],  // the items of a set, or empty for a single item
  sale_price: Cents,          // what a sale would bring in, after costs
  valuations: List<Cents>,    // one for each heir
}

// An item that the will leaves to an heir, on top of their share.
pub data Bequest {
  item: Text,
  heir: Size,
  taken_from: Text? = none,  // the set that it would otherwise have stayed with
}

// An item or a set that the executor has marked to be sold. Nobody wins it, so it has no
// valuations.
pub data MarkedLot {
  name: Text,
  contents: List<Text> = [],  // the items of a set, or empty for a single item
  sale_price: Cents,
}

// Its amounts are cents, unlike an Inventory's.
pub data Estate {
  cash: Cents,
  heirs: List<Heir>,
  lots: List<Lot>,
  bequests: List<Bequest> = [],
  terms: Terms? = none,          // Without them, everything is paid now.
  marked: List<MarkedLot> = [],  // These aren't among `lots`.
}
  where 1 <= heirs.sum(heir => heir.parts) <= max_parts,
    lots.size <= max_lots,
    every lot in lots { lot.valuations.size == heirs.size },
    every bequest in bequests { bequest.heir < heirs.size },
    cash + marked.sum(lot => lot.sale_price) + lots.sum(lot => lot.highest_figure()) <= max_cents,
    first_repeat(heirs.map(heir => heir.name)) is none,
    first_repeat(item_names(lots, bequests, marked)) is none,
    terms is not none or every heir in heirs { heir.yearly_limit == 0 and heir.wait_limit == 0 }

// What becomes of a lot.
pub type Fate =
  | to_heir(Size)    // This heir gets it, at their valuation.
  | kept_free(Size)  // This heir won it, and keeps it free of charge. It counts as worth nothing.
  | sold

// The heir who gets the lot, whether or not they pay for it.
pub fn Fate.recipient(self) -> Size? {
  match self {
    :to_heir(heir) | :kept_free(heir) => heir
    :sold => none
  }
}

// The most that this lot can count for, whatever becomes of it.
pub fn Lot.highest_figure(self) -> Cents { max(@sale_price, @valuations.max() else 0) }

// All the heirs' parts. Claims say this, and the code says `total_parts`.
pub spec fn Estate.whole(self) -> Int { @heirs.sum(heir => heir.parts) }

pub fn Estate.total_parts(self) -> Parts { @heirs.sum(heir => heir.parts) }

// What the marked lots bring in.
pub fn Estate.marked_proceeds(self) -> Cents { @marked.sum(lot => lot.sale_price) }

// The cash that there is to split by shares, whatever becomes of `lots`.
pub spec fn Estate.funds(self) -> Int {
  claim result >= 0

  @cash + @marked.sum(lot => lot.sale_price)
}

// The estate's cash and what the marked lots bring in. It's the code's version of `funds`.
internal fn Estate.cash_to_split(self) -> Int {
  claim result == @funds()

  @cash + @marked_proceeds()
}

// The largest debt that an heir may take on.
pub spec fn credit_of(heir: Heir, terms: Terms?) -> Int {
  claim result >= 0

  if terms is some(agreed) { agreed.credit(heir.yearly_limit) } else { 0 }
}

// Whether two estates have the same things to divide, among the same shares.
pub spec fn differ_only_in_limits(a: Estate, b: Estate) -> Bool {
  a.funds() == b.funds()
    and a.lots == b.lots
    and a.heirs.size == b.heirs.size
    and a.whole() == b.whole()
    and every at, heir in a.heirs { heir.parts == b.heirs[at].parts }
}

// The estate with each heir's credit added to their cash limit. No balance is above `max_cents`, so
// a limit of that much is as good as any higher one.
pub fn Estate.with_credit(self) -> Estate {
  claim differ_only_in_limits(self, result)
  claim every at, heir in @heirs {
    result.heirs[at].cash_limit == min(heir.cash_limit + credit_of(heir, @terms), max_cents)
  }

  claim if @terms is none { result == self }
  claim never panics
  claim terminates

  agreed = @terms else return self
  heirs = @heirs.map(heir => Heir {
    ..heir,
    cash_limit: min(heir.cash_limit + agreed.credit(heir.yearly_limit), max_cents),
  })

  Estate { ..self, heirs }
}

// Whether this is a fate for each lot, and names only the estate's heirs.
pub fn Estate.is_plan(self, fates: [Fate]) -> Bool {
  fates.size == @lots.size
    and fates.all(fate => fate.recipient() is not some(heir) or heir < @heirs.size)
}

// Names are the same if they differ only in case, in invisible characters, in the spaces around
// them, or in the kind or number of spaces between their words.
pub fn name_key(name: Str) -> Text {
  var visible = ""
  for char in name.chars {
    if not unicode.is_default_ignorable(char) { visible.push_char(char) }
  }

  unicode.name_key(unicode.words(visible).join(" "))
}

pub spec fn is_same_name(a: Str, b: Str) -> Bool { name_key(a) == name_key(b) }

pub fn find_heir(heirs: [Heir], name: Str) -> Size? {
  claim if result is some(at) { at < heirs.size and is_same_name(heirs[at].name, name) }
  claim if result is none {
    every heir in heirs { not is_same_name(heir.name, name) }
  }

  key = name_key(name)
  heirs.find_where(heir => name_key(heir.name) == key)
}

// Returns the position of the first name that's the same as an earlier one.
pub fn first_repeat(names: [Text]) -> Size? {
  claim if result is some(at) { at < names.size }
  claim (result is none) == every at, name in names {
    every earlier in 0..at { name_key(names[earlier]) != name_key(name) }
  }

  var keys = Set<Text>()
  for at, name in names {
    if not keys.add(name_key(name)) { return at }
  }

  none
}

// The names of the items in a lot, marked or not.
spec fn items_of(name: Text, contents: List<Text>) -> List<Text> {
  if contents.is_empty() { [name] } else { contents }
}

pub spec fn Lot.items(self) -> List<Text> { items_of(@name, @contents) }
pub spec fn MarkedLot.items(self) -> List<Text> { items_of(@name, @contents) }

// The code's version of `items_of`, which is kept apart so that the claims can check it.
fn contents_or_name(name: Str, contents: [Text]) -> List<Text> {
  if contents.is_empty() { [name] } else { copy contents }
}

// The name of every item, whether it's in a lot, bequeathed or marked.
pub fn item_names(lots: [Lot], bequests: [Bequest], marked: [MarkedLot]) -> List<Text> {
  claim result
    == lots.flat_map(lot => lot.items())
      + bequests.map(bequest => bequest.item)
      + marked.flat_map(lot => lot.items())

  lots.flat_map(lot => contents_or_name(lot.name, lot.contents))
    + bequests.map(bequest => bequest.item)
    + marked.flat_map(lot => contents_or_name(lot.name, lot.contents))
}

// How many times an estate lists an item, in its lots, its bequests and its marked lots together.
pub spec fn Estate.times_listed(self, item: Text) -> Int {
  @lots.sum(lot => lot.items().count_of(item))
    + @bequests.count(bequest => bequest.item == item)
    + @marked.sum(lot => lot.items().count_of(item))
}

// No item can be promised to two heirs, or be both given and sold.
pub proof fn nothing_is_listed_twice(estate: Estate, item: Text) {
  claim estate.times_listed(item) <= 1

  names = item_names(estate.lots, estate.bequests, estate.marked)
  distinct_names_count_once(names, item)
  count_in_lots(estate.lots, lot => lot.items(), item)
  count_in_lots(estate.marked, lot => lot.items(), item)
}

proof fn distinct_names_count_once(names: [Text], item: Text) {
  require names.all_distinct(name => name)
  claim names.count_of(item) <= 1
}

proof fn count_in_lots<T: Exact>(lots: [T], items: fn(T) -> List<Text>, item: Text) {
  claim lots.flat_map(items).count_of(item) == lots.sum(lot => items(lot).count_of(item))
}

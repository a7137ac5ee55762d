// What the executor enters, and the checks that turn it into an Estate.
import json { Json }
import unicode
import ./estate { Bequest, Cents, Estate, Heir, Lot, find_heir, first_repeat, max_cents, max_parts }
import ./shares { Share }

pub type Money = Decimal(2)
pub type Amount = Money where 0 <= it.units <= max_cents, "must be from 0 to 1,000,000,000,000,000"

pub type Name = Text where not unicode.trim(it).is_empty(), "can't be blank"

pub data Item {
  name: Name,
  sale_price: Amount?,  // It's needed unless the item is bequeathed.
  set: Name?,           // Items that name the same set stay together.
  left_to: Name?,       // the heir to whom the will leaves it
}

pub data HeirEntry {
  name: Name,
  share: Share,
  cash_limit: Amount,
  valuations: Map<Text, Amount> = Map(),  // by the item's name
}

pub data Inventory { cash: Amount, items: List<Item>, heirs: List<HeirEntry> }

pub Inventory is Json

// Why an inventory was refused. No message gives a valuation, since those are private.
pub type Problem =
  | repeated_heir(heir: Text)
  | repeated_item(item: Text)
  | shares_not_whole(parts: Int, out_of: Int)
  | shares_too_fine
  | unknown_legatee(item: Text, heir: Text)
  | set_of_one(set: Text)
  | no_sale_price(item: Text)
  | no_valuation(heir: Text, item: Text)
  | repeated_valuation(heir: Text, item: Text)
  | unknown_item(heir: Text, item: Text)
  | too_valuable

pub Problem is Shown {
  fn text(self) -> Text {
    match self {
      :repeated_heir(heir) => "two heirs are named \"{heir}\""
      :repeated_item(item) => "two items are named \"{item}\""
      :shares_not_whole(parts, out_of) =>
        "the shares add up to {parts}/{out_of}, and not to the whole"
      :shares_too_fine => "the shares have no common denominator up to {max_parts.with_commas()}"
      :unknown_legatee(item, heir) => "\"{item}\" is left to \"{heir}\", who isn't among the heirs"
      :set_of_one(set) => "only one item is in the set \"{set}\"; check how the others spell it"
      :no_sale_price(item) => "\"{item}\" needs a sale_price, in case nobody can afford it"
      :no_valuation(heir, item) =>
        "\"{heir}\" hasn't valued \"{item}\"; write 0 if they don't want it"
      :repeated_valuation(heir, item) => "\"{heir}\" has valued \"{item}\" twice"
      :unknown_item(heir, item) => "\"{heir}\" has valued \"{item}\", which isn't among the items"
      :too_valuable => "the estate could come to more than {(max_cents / 100).with_commas()}"
    }
  }
}

fn read_heirs(entries: [HeirEntry]) -> List<Heir> {
  names = entries.map(entry => Text(entry.name))
  if first_repeat(names) is some(at) { fail Problem.repeated_heir(names[at]) }
  parts = shares.to_parts(entries.map(entry => entry.share)) catch e {
    match e {
      :not_whole(sum, out_of) => fail Problem.shares_not_whole(sum, out_of)
      :too_fine => fail Problem.shares_too_fine
    }
  }

  List.filled_by(entries.size, at => {
    Heir { name: entries[at].name, parts: parts[at], cash_limit: entries[at].cash_limit.units }
  })
}

// Returns the heir's valuation of each of the items that are to be divided. One that's missing
// isn't taken as 0, since an heir who forgot the cabin would lose most of their share of it.
fn read_valuations(entry: HeirEntry, item_keys: Set<Text>, divided: [Item]) -> List<Cents> {
  var by_key = Map<Text, Cents>()
  for item, amount in entry.valuations {
    key = unicode.name_key(item)
    if not item_keys.has(key) { fail Problem.unknown_item(entry.name, item) }
    if by_key.has(key) { fail Problem.repeated_valuation(entry.name, item) }
    by_key[key] = amount.units
  }

  // An heir with no share takes no part in the division.
  if entry.share.numerator == 0 { return divided.map(_ => Cents(0)) }
  divided.map(item => {
    by_key.get(unicode.name_key(item.name)) else fail Problem.no_valuation(entry.name, item.name)
  })
}

fn read_bequests(items: [Item], heirs: [Heir]) -> List<Bequest> {
  var bequests = List<Bequest>()
  for item in items {
    legatee = item.left_to else continue
    heir = find_heir(heirs, legatee) else fail Problem.unknown_legatee(item.name, legatee)
    bequests.push(Bequest { item: item.name, heir, taken_from: item.set.map(set => Text(set)) })
  }

  bequests
}

// Items with the same key make one lot.
type LotKey = set(Text) | single(Text)

fn lot_key(item: Item) -> LotKey {
  if item.set is some(set) { :set(unicode.name_key(set)) } else { :single(item.name) }
}

// A set of one is most likely a misspelling, which would split the set that was meant.
fn check_sets(items: [Item]) {
  for _, members in items.group_by(item => lot_key(item)) {
    if members is [only] and only.set is some(set) { fail Problem.set_of_one(set) }
  }
}

fn total(amounts: [Cents]) -> Cents {
  var sum: Cents = 0
  for amount in amounts { sum = Cents.of(sum + amount) else fail Problem.too_valuable }
  sum
}

// `valuations` has a row for each heir, and a column for each of the items.
fn read_lots(items: [Item], valuations: [List<Cents>]) -> List<Lot> {
  prices = items.map(item => {
    Cents((item.sale_price else fail Problem.no_sale_price(item.name)).units)
  })

  var lots = List<Lot>()
  for _, members in List.filled_by(items.size, at => at).group_by(at => lot_key(items[at])) {
    first = items[members[0]]
    lots.push(Lot {
      name: first.set else first.name,
      contents: if first.set is none { [] } else { members.map(at => Text(items[at].name)) },
      sale_price: total(members.map(at => prices[at])),
      valuations: valuations.map(row => total(members.map(at => row[at]))),
    })
  }

  lots
}

// Takes out the bequests first, and makes lots of what's left. Fails with a Problem.
pub fn Inventory.to_estate(self) -> Estate {
  heirs = read_heirs(@heirs)
  names = @items.map(item => Text(item.name))
  if first_repeat(names) is some(at) { fail Problem.repeated_item(names[at]) }
  check_sets(@items)

  bequests = read_bequests(@items, heirs)
  divided = @items.filter(item => item.left_to is none)
  item_keys = Set.of(names.map(name => unicode.name_key(name)))
  lots = read_lots(divided, @heirs.map(entry => read_valuations(entry, item_keys, divided)))

  cash: Cents = @cash.units
  _ = total(lots.map(lot => lot.highest_figure()) + [cash])
  Estate { cash, heirs, lots, bequests }
}

// Reads an Inventory from JSON. An unknown field is refused, since a misspelled "left_to" would
// lose a bequest. Fails with a json.Error or a Problem.
pub fn read_estate(source: [u8]) -> Estate { json.decode_strict<Inventory>(source).to_estate() }

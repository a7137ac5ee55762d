// Reads what each heir wrote that the items are worth to them.
part of inventory

// What an heir wrote for an item. An heir with no share takes no part in the division.
spec fn HeirEntry.valuation_of(self, item: Item) -> Int {
  if @share.numerator == 0 { return 0 }
  written = @valuations.entry_list()
  at = written.find_where(each => is_same_name(each.key, item.name)) else return 0
  written[at].value.units
}

// Whether these are just the figures that the heir gave, by the key of each item's name.
spec fn HeirEntry.gave(self, by_key: Map<Text, Cents>) -> Bool {
  (every item, amount in @valuations {
    by_key.get(name_key(item)) is some(cents) and cents == amount.units
  })
    and every key, _ in by_key {
      any item, _ in @valuations { name_key(item) == key }
    }
}

// An heir, with their valuations by the key of each item's name.
type Valuer { entry: read HeirEntry, by_key: Map<Text, Cents> }
  claim @entry.gave(@by_key)

fn read_valuer(entry: HeirEntry, item_keys: Set<Text>) -> Valuer {
  claim if succeeds { identical(result.entry, entry) }

  var by_key = Map<Text, Cents>()
  for item, amount in entry.valuations {
    key = name_key(item)
    if not item_keys.has(key) { fail Problem.unknown_item(entry.name, item) }
    if by_key.has(key) { fail Problem.repeated_valuation(entry.name, item) }
    by_key[key] = amount.units
  }

  Valuer { entry, by_key }
}

spec fn entries_of(valuers: [Valuer]) -> List<HeirEntry> { valuers.map(valuer => valuer.entry) }

// A valuation that's missing isn't taken as 0, since an heir who forgot the cabin would lose most
// of their share of it.
fn Valuer.valuation(self, item: Item) -> Cents {
  claim if succeeds { result == @entry.valuation_of(item) }

  if @entry.share.numerator == 0 { return 0 }
  @by_key.get(name_key(item.name)) else fail Problem.no_valuation(@entry.name, item.name)
}

// Whether an heir with a share gave this item a valuation above 0.
fn is_wanted(item: Item, valuers: [Valuer]) -> Bool {
  claim result == any valuer in valuers { valuer.entry.valuation_of(item) > 0 }

  key = name_key(item.name)
  for valuer in valuers {
    if valuer.entry.share.numerator > 0 and valuer.by_key.get(key) is some(cents) and cents > 0 {
      return true
    }
  }

  false
}

// What the executor enters, and the checks that turn it into an Estate.
part proofs/inventory

import json { Json }
import ./estate {
  Bequest, Cents, Estate, Heir, Lot, MarkedLot, find_heir, first_repeat, is_same_name, max_cents,
  max_parts, name_key,
}
import ./shares { Share }
import ./terms { Terms }

// Whole units with up to two decimals, such as 4000 or 12.50. `Money.units(cents)` takes cents.
pub type Money = Decimal(2)

// An amount in an Inventory, in whole units with up to two decimals, and not in cents.
pub type Amount = Money where 0 <= it.units <= max_cents, "must be from 0 to 1,000,000,000,000,000"

pub type Name = Text where not name_key(it).is_empty(), "can't be blank"

// One of the belongings, with its price in whole units with up to two decimals.
pub data Item {
  name: Name,
  sale_price: Amount?,  // It's needed unless the item is bequeathed.
  set: Name?,           // Items that name the same set stay together.
  left_to: Name?,       // the heir to whom the will leaves it
  sell: Bool = false,   // whether the executor has marked it to be sold
}

// An heir, with their limits and valuations in whole units with up to two decimals.
pub data HeirEntry {
  name: Name,
  share: Share,
  cash_limit: Amount,
  valuations: Map<Text, Amount> = Map(),  // by the item's name
  yearly_limit: Amount = 0,
  wait_limit: Amount = 0,
}

// Its amounts are whole units with up to two decimals, as in its JSON, and not cents.
pub data Inventory { cash: Amount, items: List<Item>, heirs: List<HeirEntry>, terms: Terms? = none }

pub Inventory is Json

// Why an inventory was refused. No message gives a valuation or a limit, since those are private.
pub type Problem =
  | repeated_heir(heir: Text)
  | repeated_item(item: Text)
  | shares_not_whole(parts: Int, out_of: Int)
  | shares_too_fine
  | unknown_legatee(item: Text, heir: Text)
  | outside_its_set(item: Text)
  | set_of_one(set: Text)
  | no_sale_price(item: Text)
  | no_valuation(heir: Text, item: Text)
  | repeated_valuation(heir: Text, item: Text)
  | unknown_item(heir: Text, item: Text)
  | too_valuable
  | no_terms(heir: Text, field: Text)
  | marked_without_price(item: Text)
  | marked_bequest(item: Text)
  | set_partly_marked(set: Text, unmarked: Text)
  | marked_for_nothing(item: Text)

pub Problem is Shown {
  fn text(self) -> Text {
    match self {
      :repeated_heir(heir) => "two heirs are named \"{heir}\""
      :repeated_item(item) => "two items are named \"{item}\""
      :shares_not_whole(parts, out_of) =>
        "the shares add up to {parts}/{out_of}, and not to the whole"
      :shares_too_fine => "the shares have no common denominator up to {max_parts.with_commas()}"
      :unknown_legatee(item, heir) => "\"{item}\" is left to \"{heir}\", who isn't among the heirs"
      :outside_its_set(item) => "\"{item}\" has the name of a set that it isn't in; put it in the set, or rename one of them"
      :set_of_one(set) => "only one item is in the set \"{set}\"; check how the others spell it"
      :no_sale_price(item) => "\"{item}\" needs a sale_price, in case nobody can afford it"
      :no_valuation(heir, item) =>
        "\"{heir}\" hasn't valued \"{item}\"; if they don't want it, write what it would sell for"
      :repeated_valuation(heir, item) => "\"{heir}\" has valued \"{item}\" twice"
      :unknown_item(heir, item) => "\"{heir}\" has valued \"{item}\", which isn't among the items"
      :too_valuable => "the estate could come to more than {(max_cents / 100).with_commas()}"
      :no_terms(heir, field) => "\"{heir}\" has a {field}, but the inventory has no terms"
      :marked_without_price(item) => "\"{item}\" needs a sale_price, since it's marked to be sold"
      :marked_bequest(item) => "\"{item}\" is bequeathed, so it can't be marked to be sold"
      :set_partly_marked(set, unmarked) => "only part of the set \"{set}\" is marked to be sold; mark \"{unmarked}\" too, or take what's marked out of the set"
      :marked_for_nothing(item) => "\"{item}\" is marked to be sold for nothing, but an heir wants it; unmark it, or check its sale_price"
    }
  }
}

// Whether these are the heirs that were entered, each with their own limits and their exact share.
spec fn are_heirs_of(heirs: [Heir], entries: [HeirEntry]) -> Bool {
  heirs.size == entries.size and every at, entry in entries {
    heirs[at].name == entry.name
      and heirs[at].cash_limit == entry.cash_limit.units
      and heirs[at].yearly_limit == entry.yearly_limit.units
      and heirs[at].wait_limit == entry.wait_limit.units
      and heirs[at].parts * entry.share.denominator
        == entry.share.numerator * heirs.sum(heir => heir.parts)
  }
}

fn read_heirs(entries: [HeirEntry]) -> List<Heir> {
  claim if succeeds { are_heirs_of(result, entries) }

  names = entries.map(entry => Text(entry.name))
  if first_repeat(names) is some(at) { fail Problem.repeated_heir(names[at]) }
  parts = shares.to_parts(entries.map(entry => entry.share)) catch e {
    match e {
      :not_whole(sum, out_of) => fail Problem.shares_not_whole(sum, out_of)
      :too_fine => fail Problem.shares_too_fine
    }
  }

  heirs = List.filled_by(entries.size, at => Heir {
    name: entries[at].name,
    parts: parts[at],
    cash_limit: entries[at].cash_limit.units,
    yearly_limit: entries[at].yearly_limit.units,
    wait_limit: entries[at].wait_limit.units,
  })

  heirs
}

// Without terms these limits would go unused, and a lot that the heir could keep might be sold.
fn check_no_instalments(heirs: [Heir]) {
  claim succeeds == every heir in heirs { heir.yearly_limit == 0 and heir.wait_limit == 0 }

  for heir in heirs {
    if heir.yearly_limit > 0 { fail Problem.no_terms(heir.name, "yearly_limit") }
    if heir.wait_limit > 0 { fail Problem.no_terms(heir.name, "wait_limit") }
  }
}

// What an heir wrote for an item. An heir with no share takes no part in the division.
spec fn HeirEntry.valuation_of(self, item: Item) -> Int {
  if @share.numerator == 0 { return 0 }
  written = @valuations.entry_list()
  at = written.find_where(each => is_same_name(each.key, item.name)) else return 0
  written[at].value.units
}

// Whether these are just the figures that the heir gave, by the key of each item's name.
spec fn HeirEntry.gave(self, by_key: Map<Text, Cents>) -> Bool {
  (every item, amount in @valuations {
    by_key.get(name_key(item)) is some(cents) and cents == amount.units
  })
    and every key, _ in by_key {
      any item, _ in @valuations { name_key(item) == key }
    }
}

// Returns the heir's valuations, by the key of each item's name.
fn read_valuations(entry: HeirEntry, item_keys: Set<Text>) -> Map<Text, Cents> {
  claim if succeeds { entry.gave(result) }

  var by_key = Map<Text, Cents>()
  for item, amount in entry.valuations {
    key = name_key(item)
    if not item_keys.has(key) { fail Problem.unknown_item(entry.name, item) }
    if by_key.has(key) { fail Problem.repeated_valuation(entry.name, item) }
    by_key[key] = amount.units
  }

  by_key
}

// A valuation that's missing isn't taken as 0, since an heir who forgot the cabin would lose most
// of their share of it.
fn valuation(entry: HeirEntry, by_key: Map<Text, Cents>, item: Item) -> Cents {
  proved require entry.gave(by_key)
  claim if succeeds { result == entry.valuation_of(item) }

  if entry.share.numerator == 0 { return 0 }
  by_key.get(name_key(item.name)) else fail Problem.no_valuation(entry.name, item.name)
}

// Whether an item that the will leaves to someone is among these bequests, and goes to that heir.
spec fn is_honored(item: Item, bequests: [Bequest], heirs: [Heir]) -> Bool {
  legatee = item.left_to else return true
  any bequest in bequests {
    bequest.item == item.name
      and bequest.heir < heirs.size
      and is_same_name(heirs[bequest.heir].name, legatee)
  }
}

fn read_bequests(items: [Item], heirs: [Heir]) -> List<Bequest> {
  claim if succeeds {
    every item in items { is_honored(item, result, heirs) }
  }

  claim if succeeds {
    every name: Text {
      result.count(bequest => bequest.item == name)
        == items.count(item => item.left_to is not none and item.name == name)
    }
  }

  claim if succeeds {
    every item in items { item.left_to is none or not item.sell }
  }

  var bequests = List<Bequest>()
  for item in items {
    legatee = item.left_to else continue
    if item.sell { fail Problem.marked_bequest(item.name) }
    heir = find_heir(heirs, legatee) else fail Problem.unknown_legatee(item.name, legatee)
    bequests.push(Bequest { item: item.name, heir, taken_from: item.set.map(set => Text(set)) })
  }

  bequests
}

// Items with the same key make one lot.
type LotKey = set(Text) | single(Text)

fn lot_key(item: Item) -> LotKey {
  if item.set is some(set) { :set(name_key(set)) } else { :single(item.name) }
}

// Whether each item that has a set's name is in that set.
spec fn namesakes_go_together(items: [Item]) -> Bool {
  every item in items {
    every member in items {
      if member.set is some(set) and is_same_name(item.name, set) { go_together(item, member) }
    }
  }
}

// An item with a set's name was most likely meant to be in it, and would be parted from it.
fn check_namesakes(items: [Item]) {
  claim succeeds == namesakes_go_together(items)

  lot_keys = Set.of(items.map(item => lot_key(item)))
  for item in items {
    namesake = LotKey.set(name_key(item.name))
    if lot_keys.has(namesake) and lot_key(item) != namesake {
      fail Problem.outside_its_set(item.name)
    }
  }
}

// A set of one is most likely a misspelling, which would split the set that was meant.
fn check_sets(items: [Item]) {
  for _, members in items.group_by(item => lot_key(item)) {
    if members is [only] and only.set is some(set) { fail Problem.set_of_one(set) }
  }
}

fn total(amounts: [Cents]) -> Cents {
  claim if succeeds { result == amounts.sum() }

  var sum: Cents = 0
  for amount in amounts { sum = Cents.of(sum + amount) else fail Problem.too_valuable }
  sum
}

fn sale_price(item: Item) -> Cents {
  if item.sell and item.sale_price is none { fail Problem.marked_without_price(item.name) }
  (item.sale_price else fail Problem.no_sale_price(item.name)).units
}

// Whether two items are in the same set, or are one and the same.
spec fn go_together(a: Item, b: Item) -> Bool {
  if a.set is some(set) {
    b.set is some(other) and is_same_name(set, other)
  } else {
    b.set is none and b.name == a.name
  }
}

spec fn total_price(items: [Item]) -> Int {
  items.sum(item => if item.sale_price is some(price) { price.units } else { 0 })
}

// Whether a lot has just these items, and their sale prices and each heir's valuations added up.
spec fn is_lot_of(lot: Lot, members: [Item], entries: [HeirEntry]) -> Bool {
  lot.items() == members.map(item => Text(item.name))
    and lot.sale_price == total_price(members)
    and lot.valuations.size == entries.size
    and every heir, entry in entries {
      lot.valuations[heir] == members.sum(item => entry.valuation_of(item))
    }
}

fn lot_valuation(entry: HeirEntry, by_key: Map<Text, Cents>, members: [Item]) -> Cents {
  proved require entry.gave(by_key)
  claim if succeeds { result == members.sum(item => entry.valuation_of(item)) }

  total(members.map(item => valuation(entry, by_key, item)))
}

fn read_lot(members: [Item], entries: [HeirEntry], valuations: [Map<Text, Cents>]) -> Lot {
  proved require members.size > 0, members[0].set is not none or members.size == 1
  proved require valuations.size == entries.size,
    every heir, entry in entries { entry.gave(valuations[heir]) }
  claim if succeeds { is_lot_of(result, members, entries) }

  first = members[0]
  Lot {
    name: first.set else first.name,
    contents: if first.set is none { [] } else { members.map(item => Text(item.name)) },
    sale_price: total(members.map(item => sale_price(item))),
    valuations: List.filled_by(entries.size, heir => {
      lot_valuation(entries[heir], valuations[heir], members)
    }),
  }
}

fn read_lots(items: [Item], entries: [HeirEntry], valuations: [Map<Text, Cents>]) -> List<Lot> {
  proved require items.all_distinct(item => item.name)
  proved require valuations.size == entries.size,
    every heir, entry in entries { entry.gave(valuations[heir]) }
  claim if succeeds {
    every item in items {
      any lot in result {
        is_lot_of(lot, items.filter(other => go_together(item, other)), entries)
      }
    }
  }

  claim if succeeds {
    every name: Text {
      result.sum(lot => lot.items().count_of(name)) == items.count(item => item.name == name)
    }
  }

  groups = items.group_by(item => lot_key(item))

  prove every key, members in groups { members[0].set is not none or members.size == 1 } by {
    single_is_alone(items, key)
  }

  member_lists = groups.values()

  lots = member_lists.map(members => read_lot(members, entries, valuations))
  prove every item in items {
    member_lists.has(items.filter(other => go_together(item, other)))
  } by {
    filter_same(items, other => go_together(item, other), other => lot_key(other) == lot_key(item))
  }

  prove every name: Text {
    lots.sum(lot => lot.items().count_of(name)) == items.count(item => item.name == name)
  } by {
    sum_by_groups(items, item => lot_key(item), groups, item => Int(item.name == name))
    lots_list_their_members(lots, member_lists, name)
  }

  lots
}

// Whether each item is sold with the rest of its set and nothing else, for their total price.
spec fn are_sold_as(items: [Item], marked: [MarkedLot]) -> Bool {
  every item in items {
    any lot in marked {
      members = items.filter(other => go_together(item, other))
      lot.items() == members.map(member => Text(member.name))
        and lot.sale_price == total_price(members)
    }
  }
}

// Marked items make lots as the others do, but without anyone's valuations.
fn read_marked(items: [Item]) -> List<MarkedLot> {
  proved require items.all_distinct(item => item.name)
  claim if succeeds { are_sold_as(items, result) }
  claim if succeeds {
    every name: Text {
      result.sum(lot => lot.items().count_of(name)) == items.count(item => item.name == name)
    }
  }

  lots = read_lots(items, [], [])
  lots.map(lot => MarkedLot { name: lot.name, contents: lot.contents, sale_price: lot.sale_price })
}

// Whether no marked item is in a set with an unmarked one.
spec fn are_apart(marked: [Item], unmarked: [Item]) -> Bool {
  every item in unmarked {
    item.set is none or every other in marked { not go_together(item, other) }
  }
}

// Selling part of a set would split it.
fn check_marked_sets(marked: [Item], unmarked: [Item]) {
  claim succeeds == are_apart(marked, unmarked)

  marked_keys = Set.of(marked.map(item => lot_key(item)))
  for item in unmarked {
    if item.set is some(set) and marked_keys.has(lot_key(item)) {
      fail Problem.set_partly_marked(set, item.name)
    }
  }
}

// Whether each marked item that an heir wants fetches something, or is in a set that does.
spec fn wanted_fetch_something(marked: [Item], entries: [HeirEntry]) -> Bool {
  every item in marked {
    (every entry in entries { entry.valuation_of(item) == 0 }) or any other in marked {
      go_together(item, other) and other.sale_price is some(price) and price.units > 0
    }
  }
}

// Whether an heir with a share gave this item a valuation above 0.
fn is_wanted(item: Item, entries: [HeirEntry], valuations: [Map<Text, Cents>]) -> Bool {
  proved require valuations.size == entries.size,
    every heir, entry in entries { entry.gave(valuations[heir]) }
  claim result == any entry in entries { entry.valuation_of(item) > 0 }

  key = name_key(item.name)
  for heir, entry in entries {
    if entry.share.numerator > 0 and valuations[heir].get(key) is some(cents) and cents > 0 {
      return true
    }
  }

  false
}

// A mark doesn't allow something that an heir wants to be thrown away.
fn check_marked_prices(marked: [Item], entries: [HeirEntry], valuations: [Map<Text, Cents>]) {
  proved require valuations.size == entries.size,
    every heir, entry in entries { entry.gave(valuations[heir]) }
  claim succeeds == wanted_fetch_something(marked, entries)

  priced = marked.filter(item => item.sale_price is some(price) and price.units > 0)
  priced_keys = Set.of(priced.map(item => lot_key(item)))
  for item in marked {
    if not priced_keys.has(lot_key(item)) and is_wanted(item, entries, valuations) {
      fail Problem.marked_for_nothing(item.name)
    }
  }
}

// Takes out the bequests first and then the marked items, and makes lots of what's left. The
// Inventory's whole units become the Estate's cents.
pub fn Inventory.to_estate(self) -> Estate fails Problem {
  // The cash, the terms, the shares and the limits are those that were entered.
  claim if succeeds {
    result.cash == @cash.units and result.terms == @terms and are_heirs_of(result.heirs, @heirs)
  }

  // Every item is in exactly one bequest, one marked lot or one other lot, and nothing else is.
  claim if succeeds {
    every name: Text {
      result.times_listed(name) == Int(@items.any(item => item.name == name))
    }
  }

  // A bequest goes to the heir that it names.
  claim if succeeds {
    every item in @items { is_honored(item, result.bequests, result.heirs) }
  }

  // A marked item is sold at its price, whatever anyone thought it worth.
  spec for_sale = @items.filter(item => item.left_to is none and item.sell)
  claim if succeeds { are_sold_as(for_sale, result.marked) }

  // Any other item makes one lot with the rest of its set, and with nothing else.
  spec others = @items.filter(item => item.left_to is none and not item.sell)
  claim if succeeds {
    every item in others {
      any lot in result.lots {
        is_lot_of(lot, others.filter(other => go_together(item, other)), @heirs)
      }
    }
  }

  // No mark sells a bequest, splits a set, or throws away something that an heir wants.
  claim if succeeds {
    every item in @items { item.left_to is none or not item.sell }
  }

  claim if succeeds {
    are_apart(for_sale, others) and wanted_fetch_something(for_sale, @heirs)
  }

  // An item that has a set's name is in that set.
  claim if succeeds { namesakes_go_together(@items) }

  // Only an inventory with terms has a yearly limit or a wait limit.
  claim if succeeds and @terms is none {
    every entry in @heirs { entry.yearly_limit == 0 and entry.wait_limit == 0 }
  }

  heirs = read_heirs(@heirs)
  if @terms is none { check_no_instalments(heirs) }
  names = @items.map(item => Text(item.name))
  if first_repeat(names) is some(at) { fail Problem.repeated_item(names[at]) }
  check_namesakes(@items)
  check_sets(@items)

  bequests = read_bequests(@items, heirs)
  item_keys = Set.of(names.map(name => name_key(name)))
  valuations = @heirs.map(entry => read_valuations(entry, item_keys))
  to_sell = @items.filter(item => item.left_to is none and item.sell)
  to_divide = @items.filter(item => item.left_to is none and not item.sell)
  check_marked_sets(to_sell, to_divide)
  marked = read_marked(to_sell)
  check_marked_prices(to_sell, @heirs, valuations)
  lots = read_lots(to_divide, @heirs, valuations)

  prove every name: Text {
    to_sell.count(item => item.name == name)
        + to_divide.count(item => item.name == name)
        + @items.count(item => item.left_to is not none and item.name == name)
      == Int(@items.any(item => item.name == name))
  } by {
    listed_once(@items, name)
  }

  cash: Cents = @cash.units
  _ = total(lots.map(lot => lot.highest_figure()) + marked.map(lot => lot.sale_price) + [cash])
  Estate { cash, heirs, lots, bequests, terms: @terms, marked }
}

// Reads an Inventory from JSON. An unknown field is refused, since a misspelled "left_to" would
// lose a bequest. Fails with a json.Error or a Problem.
pub fn read_estate(source: [u8]) -> Estate { json.decode_strict<Inventory>(source).to_estate() }

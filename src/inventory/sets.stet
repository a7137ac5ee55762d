// Says which items stay together, and refuses sets that look like mistakes.
part of inventory

// Whether two items are in the same set, or are one and the same.
spec fn go_together(a: Item, b: Item) -> Bool {
  if a.set is some(set) {
    b.set is some(other) and is_same_name(set, other)
  } else {
    b.set is none and b.name == a.name
  }
}

// Items with the same key make one lot.
type LotKey = set(Text) | single(Text)

fn lot_key(item: Item) -> LotKey {
  if item.set is some(set) { :set(name_key(set)) } else { :single(item.name) }
}

// Whether each item that has a set's name is in that set.
spec fn namesakes_go_together(items: [Item]) -> Bool {
  every item in items {
    every member in items {
      if member.set is some(set) and is_same_name(item.name, set) { go_together(item, member) }
    }
  }
}

// An item with a set's name was most likely meant to be in it, and would be parted from it.
fn check_namesakes(items: [Item]) {
  claim succeeds == namesakes_go_together(items)

  lot_keys = Set.of(items.map(item => lot_key(item)))
  for item in items {
    namesake = LotKey.set(name_key(item.name))
    if lot_keys.has(namesake) and lot_key(item) != namesake {
      fail Problem.outside_its_set(item.name)
    }
  }
}

// A set of one is most likely a misspelling, which would split the set that was meant.
fn check_sets(items: [Item]) {
  for _, members in items.group_by(item => lot_key(item)) {
    if members is [only] and only.set is some(set) { fail Problem.set_of_one(set) }
  }
}

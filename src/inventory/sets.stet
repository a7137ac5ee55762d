// Says which items stay together, and refuses sets that look like mistakes.
part of inventory

// Whether two items are in the same set, or are one and the same.
spec fn go_together(a: Item, b: Item) -> Bool {
  if a.set is some(set) {
    b.set is some(other) and is_same_name(set, other)
  } else {
    b.set is none and b.name == a.name
  }
}

// Items with the same key make one lot.
type LotKey = set(Text) | single(Text)

fn lot_key(item: Item) -> LotKey {
  if item.set is some(set) { :set(name_key(set)) } else { :single(item.name) }
}

// Whether these items could be all of one lot: some of a set, or a single item.
spec fn is_group(members: [Item]) -> Bool {
  members.size > 0 and (members[0].set is not none or members.size == 1)
}

// Returns the members of each lot that these items make, in the order that they first appear.
fn group_into_lots(items: [Item]) -> List<List<Item>> {
  proved require items.all_distinct(item => item.name)
  claim every members in result { is_group(members) }
  claim every item in items { result.has(items.filter(other => go_together(item, other))) }
  claim every name: Text {
    result.sum(members => members.sum(item => Int(item.name == name)))
      == items.count(item => item.name == name)
  }

  groups = items.group_by(item => lot_key(item))
  prove every key, members in groups { members[0].set is not none or members.size == 1 } by {
    single_is_alone(items, key)
  }

  member_lists = groups.values()
  prove every item in items {
    member_lists.has(items.filter(other => go_together(item, other)))
  } by {
    filter_same(items, other => go_together(item, other), other => lot_key(other) == lot_key(item))
  }

  prove every name: Text {
    member_lists.sum(members => members.sum(item => Int(item.name == name)))
      == items.count(item => item.name == name)
  } by {
    sum_by_groups(items, item => lot_key(item), groups, item => Int(item.name == name))
  }

  member_lists
}

// Whether each item that has a set's name is in that set.
spec fn namesakes_go_together(items: [Item]) -> Bool {
  every item in items {
    every member in items {
      if member.set is some(set) and is_same_name(item.name, set) { go_together(item, member) }
    }
  }
}

// An item with a set's name was most likely meant to be in it, and would be parted from it.
fn check_namesakes(items: [Item]) {
  claim succeeds == namesakes_go_together(items)

  lot_keys = Set.of(items.map(item => lot_key(item)))
  for item in items {
    namesake = LotKey.set(name_key(item.name))
    if lot_keys.has(namesake) and lot_key(item) != namesake {
      fail Problem.outside_its_set(item.name)
    }
  }
}

// A set of one is most likely a misspelling, which would split the set that was meant.
fn check_sets(items: [Item]) {
  for _, members in items.group_by(item => lot_key(item)) {
    if members is [only] and only.set is some(set) { fail Problem.set_of_one(set) }
  }
}

// Lemmas for the claims about reading an inventory.
part of inventory

proof fn listed_once(items: [Item], name: Text) {
  require items.all_distinct(item => item.name)
  claim items.filter(item => item.left_to is none and item.sell).count(item => item.name == name)
      + items
        .filter(item => item.left_to is none and not item.sell)
        .count(item => item.name == name)
      + items.count(item => item.left_to is not none and item.name == name)
    == Int(items.any(item => item.name == name))

  if items.size > 0 { listed_once(items[..items.size - 1], name) }
}

proof fn single_is_alone(items: [Item], key: LotKey) {
  require items.all_distinct(item => item.name), every item in items { lot_key(item) returns _ }

  spec members = items.filter(item => lot_key(item) == key)
  claim members.size <= 1 or members[0].set is not none
}

proof fn lots_list_their_members<T: Exact>(
  lots: [T],
  items_of: fn(T) -> List<Text>,
  groups: [List<Item>],
  name: Text,
) {
  require lots.size == groups.size,
    every at, members in groups { items_of(lots[at]) == members.map(item => Text(item.name)) }
  claim lots.sum(lot => items_of(lot).count_of(name))
    == groups.sum(members => members.sum(item => Int(item.name == name)))

  if lots.size > 0 {
    last = lots.size - 1
    lots_list_their_members(lots[..last], items_of, groups[..last], name)
    prove groups[last].map(item => Text(item.name)).count_of(name)
      == groups[last].sum(item => Int(item.name == name))
  }
}

// Reads the items that are marked to be sold, and refuses a mark that would do harm.
part of inventory

// Whether each item is sold with the rest of its set and nothing else, for their total price.
spec fn are_sold_as(items: [Item], marked: [MarkedLot]) -> Bool {
  every item in items {
    any lot in marked {
      members = items.filter(other => go_together(item, other))
      lot.items() == members.map(member => Text(member.name))
        and lot.sale_price == total_price(members)
    }
  }
}

fn read_marked_lot(members: [Item]) -> MarkedLot {
  proved require is_group(members)
  claim if succeeds {
    result.items() == members.map(item => Text(item.name))
      and result.sale_price == total_price(members)
  }

  MarkedLot {
    name: lot_name(members),
    contents: lot_contents(members),
    sale_price: lot_price(members),
  }
}

fn read_marked(items: [Item]) -> List<MarkedLot> {
  proved require items.all_distinct(item => item.name)
  claim if succeeds { are_sold_as(items, result) }
  claim if succeeds {
    every name: Text {
      result.sum(lot => lot.items().count_of(name)) == items.count(item => item.name == name)
    }
  }

  groups = group_into_lots(items)
  marked = groups.map(members => read_marked_lot(members))
  prove every name: Text {
    marked.sum(lot => lot.items().count_of(name)) == items.count(item => item.name == name)
  } by {
    lots_list_their_members(marked, lot => lot.items(), groups, name)
  }

  marked
}

// Whether no marked item is in a set with an unmarked one.
spec fn are_apart(marked: [Item], unmarked: [Item]) -> Bool {
  every item in unmarked {
    item.set is none or every other in marked { not go_together(item, other) }
  }
}

// Selling part of a set would split it.
fn check_marked_sets(marked: [Item], unmarked: [Item]) {
  claim succeeds == are_apart(marked, unmarked)

  marked_keys = Set.of(marked.map(item => lot_key(item)))
  for item in unmarked {
    if item.set is some(set) and marked_keys.has(lot_key(item)) {
      fail Problem.set_partly_marked(set, item.name)
    }
  }
}

// Whether each marked item that an heir wants fetches something, or is in a set that does.
spec fn wanted_fetch_something(marked: [Item], entries: [HeirEntry]) -> Bool {
  every item in marked {
    (every entry in entries { entry.valuation_of(item) == 0 }) or any other in marked {
      go_together(item, other) and other.sale_price is some(price) and price.units > 0
    }
  }
}

// A mark doesn't allow something that an heir wants to be thrown away.
fn check_marked_prices(marked: [Item], valuers: [Valuer]) {
  claim succeeds == wanted_fetch_something(marked, entries_of(valuers))

  priced = marked.filter(item => item.sale_price is some(price) and price.units > 0)
  priced_keys = Set.of(priced.map(item => lot_key(item)))
  for item in marked {
    if not priced_keys.has(lot_key(item)) and is_wanted(item, valuers) {
      fail Problem.marked_for_nothing(item.name)
    }
  }
}

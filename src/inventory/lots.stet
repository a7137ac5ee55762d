// Makes lots of the items, by adding up the figures of those that stay together.
part of inventory

fn total(amounts: [Cents]) -> Cents {
  claim if succeeds { result == amounts.sum() }

  var sum: Cents = 0
  for amount in amounts { sum = Cents.of(sum + amount) else fail Problem.too_valuable }
  sum
}

fn sale_price(item: Item) -> Cents {
  if item.sell and item.sale_price is none { fail Problem.marked_without_price(item.name) }
  (item.sale_price else fail Problem.no_sale_price(item.name)).units
}

spec fn total_price(items: [Item]) -> Int {
  items.sum(item => if item.sale_price is some(price) { price.units } else { 0 })
}

fn lot_name(members: [Item]) -> Text { members[0].set else members[0].name }

fn lot_contents(members: [Item]) -> List<Text> {
  if members[0].set is none { [] } else { members.map(item => Text(item.name)) }
}

fn lot_price(members: [Item]) -> Cents {
  claim if succeeds { result == total_price(members) }

  total(members.map(item => sale_price(item)))
}

// Whether a lot has just these items, and their sale prices and each heir's valuations added up.
spec fn is_lot_of(lot: Lot, members: [Item], entries: [HeirEntry]) -> Bool {
  lot.items() == members.map(item => Text(item.name))
    and lot.sale_price == total_price(members)
    and lot.valuations.size == entries.size
    and every heir, entry in entries {
      lot.valuations[heir] == members.sum(item => entry.valuation_of(item))
    }
}

fn lot_valuation(valuer: Valuer, members: [Item]) -> Cents {
  claim if succeeds {
    result == members.sum(item => valuer.entry.valuation_of(item))
  }

  total(members.map(item => valuer.valuation(item)))
}

fn read_lot(members: [Item], valuers: [Valuer]) -> Lot {
  proved require is_group(members)
  claim if succeeds { is_lot_of(result, members, entries_of(valuers)) }

  Lot {
    name: lot_name(members),
    contents: lot_contents(members),
    sale_price: lot_price(members),
    valuations: valuers.map(valuer => lot_valuation(valuer, members)),
  }
}

fn read_lots(items: [Item], valuers: [Valuer]) -> List<Lot> {
  proved require items.all_distinct(item => item.name)
  claim if succeeds {
    every item in items {
      any lot in result {
        is_lot_of(lot, items.filter(other => go_together(item, other)), entries_of(valuers))
      }
    }
  }

  claim if succeeds {
    every name: Text {
      result.sum(lot => lot.items().count_of(name)) == items.count(item => item.name == name)
    }
  }

  groups = group_into_lots(items)
  lots = groups.map(members => read_lot(members, valuers))
  prove every name: Text {
    lots.sum(lot => lot.items().count_of(name)) == items.count(item => item.name == name)
  } by {
    lots_list_their_members(lots, lot => lot.items(), groups, name)
  }

  lots
}

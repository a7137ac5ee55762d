// What the executor enters, and the checks that turn it into an Estate. Each part has one subject.
part inventory/bequests, inventory/heirs, inventory/lots, inventory/marks, inventory/problems
part inventory/sets, inventory/valuations, proofs/inventory

import json { Json }
import ./estate {
  Bequest, Cents, Estate, Heir, Lot, MarkedLot, find_heir, first_repeat, is_same_name, max_cents,
  max_parts, name_key,
}
import ./shares { Share }
import ./terms { Terms }

// Whole units with up to two decimals, such as 4000 or 12.50. `Money.units(cents)` takes cents.
pub type Money = Decimal(2)

// An amount in an Inventory, in whole units with up to two decimals, and not in cents.
pub type Amount = Money where 0 <= it.units <= max_cents, "must be from 0 to 1,000,000,000,000,000"

pub type Name = Text where not name_key(it).is_empty(), "can't be blank"

// One of the belongings, with its price in whole units with up to two decimals.
pub data Item {
  name: Name,
  sale_price: Amount?,  // It's needed unless the item is bequeathed.
  set: Name?,           // Items that name the same set stay together.
  left_to: Name?,       // the heir to whom the will leaves it
  sell: Bool = false,   // whether the executor has marked it to be sold
}

// An heir, with their limits and valuations in whole units with up to two decimals.
pub data HeirEntry {
  name: Name,
  share: Share,
  cash_limit: Amount,
  valuations: Map<Text, Amount> = Map(),  // by the item's name
  yearly_limit: Amount = 0,
  wait_limit: Amount = 0,
}

// Its amounts are whole units with up to two decimals, as in its JSON, and not cents.
pub data Inventory { cash: Amount, items: List<Item>, heirs: List<HeirEntry>, terms: Terms? = none }

pub Inventory is Json

// Refuses an estate that could come to more than the arithmetic allows.
fn check_total_worth(cash: Cents, lots: [Lot], marked: [MarkedLot]) {
  _ = total(lots.map(lot => lot.highest_figure()) + marked.map(lot => lot.sale_price) + [cash])
}

// Takes out the bequests first and then the marked items, and makes lots of what's left. The
// Inventory's whole units become the Estate's cents.
pub fn Inventory.to_estate(self) -> Estate fails Problem {
  // The cash, the terms, the shares and the limits are those that were entered.
  claim if succeeds {
    result.cash == @cash.units and result.terms == @terms and are_heirs_of(result.heirs, @heirs)
  }

  // Every item is in exactly one bequest, one marked lot or one other lot, and nothing else is.
  claim if succeeds {
    every name: Text {
      result.times_listed(name) == Int(@items.any(item => item.name == name))
    }
  }

  // A bequest goes to the heir that it names.
  claim if succeeds {
    every item in @items { is_honored(item, result.bequests, result.heirs) }
  }

  // A marked item is sold at its price, whatever anyone thought it worth.
  spec items_to_sell = @items.filter(item => item.left_to is none and item.sell)
  claim if succeeds { are_sold_as(items_to_sell, result.marked) }

  // Any other item makes one lot with the rest of its set, and with nothing else.
  spec items_to_divide = @items.filter(item => item.left_to is none and not item.sell)
  claim if succeeds {
    every item in items_to_divide {
      any lot in result.lots {
        is_lot_of(lot, items_to_divide.filter(other => go_together(item, other)), @heirs)
      }
    }
  }

  // No mark sells a bequest, splits a set, or throws away something that an heir wants.
  claim if succeeds {
    every item in @items { item.left_to is none or not item.sell }
  }

  claim if succeeds {
    are_apart(items_to_sell, items_to_divide) and wanted_fetch_something(items_to_sell, @heirs)
  }

  // An item that has a set's name is in that set.
  claim if succeeds { namesakes_go_together(@items) }

  // Only an inventory with terms has a yearly limit or a wait limit.
  claim if succeeds and @terms is none {
    every entry in @heirs { entry.yearly_limit == 0 and entry.wait_limit == 0 }
  }

  heirs = read_heirs(@heirs)
  if @terms is none { check_no_instalments(heirs) }
  names = @items.map(item => Text(item.name))
  if first_repeat(names) is some(at) { fail Problem.repeated_item(names[at]) }
  check_namesakes(@items)
  check_sets(@items)

  bequests = read_bequests(@items, heirs)
  item_keys = Set.of(names.map(name => name_key(name)))
  valuers = @heirs.map(entry => read_valuer(entry, item_keys))
  to_sell = @items.filter(item => item.left_to is none and item.sell)
  to_divide = @items.filter(item => item.left_to is none and not item.sell)
  check_marked_sets(to_sell, to_divide)
  marked = read_marked(to_sell)
  check_marked_prices(to_sell, valuers)
  lots = read_lots(to_divide, valuers)

  prove every name: Text {
    to_sell.count(item => item.name == name)
        + to_divide.count(item => item.name == name)
        + @items.count(item => item.left_to is not none and item.name == name)
      == Int(@items.any(item => item.name == name))
  } by {
    listed_once(@items, name)
  }

  cash: Cents = @cash.units
  check_total_worth(cash, lots, marked)
  Estate { cash, heirs, lots, bequests, terms: @terms, marked }
}

// Reads an Inventory from JSON. An unknown field is refused, since a misspelled "left_to" would
// lose a bequest. Fails with a json.Error or a Problem.
pub fn read_estate(source: [u8]) -> Estate { json.decode_strict<Inventory>(source).to_estate() }

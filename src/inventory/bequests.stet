// Reads the items that the will leaves to someone.
part of inventory

// Whether an item that the will leaves to someone is among these bequests, and goes to that heir.
spec fn is_honored(item: Item, bequests: [Bequest], heirs: [Heir]) -> Bool {
  legatee = item.left_to else return true
  any bequest in bequests {
    bequest.item == item.name
      and bequest.heir < heirs.size
      and is_same_name(heirs[bequest.heir].name, legatee)
  }
}

fn read_bequests(items: [Item], heirs: [Heir]) -> List<Bequest> {
  claim if succeeds {
    every item in items { is_honored(item, result, heirs) }
  }

  claim if succeeds {
    every name: Text {
      result.count(bequest => bequest.item == name)
        == items.count(item => item.left_to is not none and item.name == name)
    }
  }

  claim if succeeds {
    every item in items { item.left_to is none or not item.sell }
  }

  var bequests = List<Bequest>()
  for item in items {
    legatee = item.left_to else continue
    if item.sell { fail Problem.marked_bequest(item.name) }
    heir = find_heir(heirs, legatee) else fail Problem.unknown_legatee(item.name, legatee)
    bequests.push(Bequest { item: item.name, heir, taken_from: item.set.map(set => Text(set)) })
  }

  bequests
}

import sim
import tasks
import ./samples { Spelling }

fn heir_named(name: Str) -> Heir { Heir { name, parts: 1, cash_limit: 0 } }

fn single(name: Str) -> Lot { Lot { name, sale_price: 0, valuations: [2, 1] } }

fn set(name: Str, contents: [Text]) -> Lot { Lot { ..single(name), contents: copy contents } }

fn estate_with(lots: [Lot], left_to_ben: [Text], first_heir: Str = "Ann") -> Estate {
  Estate {
    cash: 0,
    heirs: [heir_named(first_heir), heir_named("Ben")],
    lots: copy lots,
    bequests: left_to_ben.map(item => Bequest { item, heir: 1 }),
  }
}

fn is_refused(lots: [Lot], left_to_ben: [Text], first_heir: Str = "Ann") -> Bool {
  sim.allow_panics(1)
  _ = tasks.isolated(() => estate_with(lots, left_to_ben, first_heir)) catch _ { return true }
  false
}

test "an item can't be both in a lot and bequeathed" {
  expect is_refused([single("Piano")], [each("Piano", " piano")])
  expect is_refused([set("Music room", ["Stool", "Piano"])], ["Piano"])
}

test "an item can't be in two lots, twice in one, or bequeathed twice" {
  expect is_refused([single("Piano"), single("Clock"), single("PIANO")], [])
  expect is_refused([single("Piano"), set("Music room", ["Stool", "Piano"])], [])
  expect is_refused([set("Music room", ["Piano", "Piano"])], [])
  expect is_refused([], ["Piano", "Piano"])
}

test "a set's own name isn't an item" {
  estate = estate_with([set("Piano", ["Stool", "Metronome"]), single("Clock")], ["Piano"])
  expect item_names(estate.lots, estate.bequests, estate.marked)
    == ["Stool", "Metronome", "Clock", "Piano"]
}

test "two heirs can't have the same name" { expect is_refused([], [], first_heir: "ben ") }

test "a yearly limit or a wait limit needs terms" {
  ann = heir_named("Ann")
  heir = each(Heir { ..ann, yearly_limit: 1 }, Heir { ..ann, wait_limit: 1 })
  sim.allow_panics(1)
  expect tasks.isolated(() => Estate { cash: 0, heirs: [heir], lots: [] }) fails _
}

test "a marked item can't also be in a lot, bequeathed or marked again" {
  estate = estate_with([single("Piano")], ["Ring"])
  car = MarkedLot { name: "Car", sale_price: 1 }
  name = each("piano", "ring", "car")
  again = each(MarkedLot { ..car, name }, MarkedLot { ..car, name: "Set", contents: ["Rug", name] })
  sim.allow_panics(1)
  expect tasks.isolated(() => Estate { ..estate, marked: [car, again] }) fails _
}

test "a marked lot's price counts toward the most that an estate can be worth" {
  marked: List<MarkedLot> = [MarkedLot { name: "Car", sale_price: max_cents }]
  estate = Estate { ..estate_with([], []), marked }
  sim.allow_panics(1)
  expect tasks.isolated(() => Estate { ..estate, cash: 1 }) fails _
}

test "an Estate can't have an item or an heir twice, however it's pasted" (spelling: Spelling) {
  expect is_refused([single("Wall clock")], [spelling.of("Wall clock")])
  expect is_refused([], [], first_heir: spelling.of("Ben"))
}

test "an invisible character doesn't part a letter from its accent, and accents still count" {
  heirs = [heir_named("Zoe"), heir_named("Zo\u{e9}")]
  expect find_heir(heirs, "ZOE\u{200b}\u{301}") == 1
  expect find_heir(heirs, "Z oe") is none
}

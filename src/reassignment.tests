import random
import ./estate { Cents, Heir, Lot }
import ./samples { DrawnEstate, estate_of, family, heir, lot }
import ./search { max_lots_to_search }

fn fates_of(estate: Estate) -> List<Fate> { reassign(estate, knaster.first_choices(estate)).fates }

test "a lot passes to the next valuer who can pay" {
  lots = [lot([900, 800, 700], 500)]
  expect fates_of(estate_of([heir(1, 0), heir(1), heir(1)], lots)) == [:to_heir(1)]
  expect fates_of(estate_of([heir(1, 0), heir(1, 0), heir(1)], lots)) == [:to_heir(2)]
  expect fates_of(estate_of([heir(1, 0), heir(1, 0), heir(1, 0)], lots)) == [:sold]
}

test "a lot is sold and not passed on for less than it would fetch" {
  expect fates_of(estate_of([heir(1, 0), heir(1)], [lot([900, 499], 500)])) == [:sold]
  expect fates_of(estate_of([heir(1, 0), heir(1)], [lot([900, 500], 500)])) == [:to_heir(1)]
}

test "an heir gives up a small thing to keep the cabin" {
  lots = [lot([10_000, 6000], 5000), lot([600, 550], 100), lot([600, 100], 100)]
  expect fates_of(estate_of([heir(1, 4200), heir(1, 0)], lots))
    == [:to_heir(0), :to_heir(1), :to_heir(0)]
}

test "two heirs swap to keep the cabin in the family" {
  lots = [lot([10_000, 9000], 2000), lot([900, 1000], 100)]
  expect fates_of(estate_of([heir(1, 0), heir(1, 4100)], lots)) == [:to_heir(1), :to_heir(0)]
}

// What follows is a slow model, which tries every plan, and the tests that use it.

// Which heirs would be over their limit. Amounts are in cents times the square of all the parts.
fn who_is_short(estate: Estate, fates: [Fate]) -> List<Bool> {
  whole = estate.heirs.sum(each => each.parts)
  var cash = estate.heirs.map(each => each.parts * whole * estate.cash)
  for at, each in estate.lots {
    :to_heir(recipient) = fates[at] else {
      for index, one in estate.heirs { cash[index] += one.parts * whole * each.sale_price }
      continue
    }

    paid = each.valuations[recipient]
    cash[recipient] -= paid * whole * whole
    var kitty = paid * whole
    for index, one in estate.heirs {
      cash[index] += one.parts * whole * min(each.valuations[index], paid)
      kitty -= one.parts * min(each.valuations[index], paid)
    }

    for index, one in estate.heirs { cash[index] += one.parts * kitty }
  }

  List.filled_by(cash.size, at => cash[at] < -estate.heirs[at].cash_limit * whole * whole)
}

fn who_may_be_sold_up(estate: Estate, first: [Fate]) -> List<Bool> {
  var stretched = estate.heirs.map(_ => false)
  for _ in estate.heirs {
    fates = first.map(fate => if fate is :to_heir(at) and stretched[at] { Fate.sold } else { fate })
    for at, is_short in who_is_short(estate, fates) { stretched[at] = stretched[at] or is_short }
  }

  stretched
}

fn allowed_fates(estate: Estate, each: Lot, first: Fate, stretched: [Bool]) -> List<Fate> {
  :to_heir(winner) = first else return [:sold]
  var fates = List<Fate>()
  if stretched[winner] { fates.push(:sold) }
  for at, value in each.valuations {
    is_enough = value >= each.sale_price or value == each.valuations[winner]
    if estate.heirs[at].parts > 0 and is_enough { fates.push(:to_heir(at)) }
  }

  fates
}

fn sells_only_for_the_short(estate: Estate, first: [Fate], fates: [Fate]) -> Bool {
  short = who_is_short(estate, first)
  every at, fate in fates {
    fate is not :sold or first[at] is not :to_heir(winner) or short[winner]
  }
}

fn every_allowed_plan(estate: Estate, first: [Fate]) -> List<List<Fate>> {
  stretched = who_may_be_sold_up(estate, first)
  var plans: List<List<Fate>> = [[]]
  for at, each in estate.lots {
    fates = allowed_fates(estate, each, first[at], stretched)
    plans = plans.flat_map(plan => fates.map(fate => plan + [fate]))
  }

  affordable = plans.filter(plan => not who_is_short(estate, plan).has(true))
  sparing = affordable.filter(plan => sells_only_for_the_short(estate, first, plan))
  if sparing.is_empty() { affordable } else { sparing }
}

// The value given up, the number of sales, and the number of lots that were moved.
fn harm(estate: Estate, first: [Fate], fates: [Fate]) -> (Int, Int, Int) {
  var lost = 0, sales = 0, moves = 0
  for at, each in estate.lots {
    :to_heir(winner) = first[at] else continue
    gets = if fates[at] is :to_heir(other) { each.valuations[other] } else { each.sale_price }
    lost += max(each.valuations[winner] - gets, 0)
    if fates[at] is :sold { sales += 1 }
    if fates[at] != first[at] { moves += 1 }
  }

  (lost, sales, moves)
}

fn expect_least_harm(estate: Estate) {
  first = knaster.first_choices(estate)
  plans = every_allowed_plan(estate, first)
  found = reassign(estate, first)
  expect found.is_best and plans.has(found.fates)
  expect harm(estate, first, found.fates) == plans.map(plan => harm(estate, first, plan)).min()
}

test "no allowed plan does less harm" (drawn: DrawnEstate) {
  expect_least_harm(drawn.estate(max_lots: 5))
}

// With so little cash, one heir's sale often leaves another short.
test "the lots of heirs who aren't short are spared whenever any plan spares them" {
  var rng = random.new(1)
  for _ in 0..3000 {
    heirs = List.filled_by(2 + rng.below(2), _ => heir(1 + rng.below(2), 50 * rng.below(2)))
    lots = List.filled_by(2 + rng.below(3), _ => {
      lot(heirs.map(_ => Cents(100 * rng.below(13))), 100 * rng.below(10))
    })

    expect_least_harm(estate_of(heirs, lots))
  }
}

// The search rules plans out by a bound in floats, which the model's small figures never strain.
test "the largest figures give the same harm, in proportion" (drawn: DrawnEstate) {
  scale = 5_000_000_000_000
  small = drawn.estate()
  large = Estate {
    cash: small.cash * scale,
    heirs: small.heirs.map(each => Heir {
      ..each,
      parts: each.parts * 80_000_000,
      cash_limit: each.cash_limit * scale,
    }),
    lots: small.lots.map(each => Lot {
      ..each,
      sale_price: each.sale_price * scale,
      valuations: each.valuations.map(cents => Cents(cents * scale)),
    }),
  }

  first = knaster.first_choices(small)
  (lost, sales, moves) = harm(small, first, fates_of(small))
  expect harm(large, first, fates_of(large)) == (lost * scale, sales, moves)
}

// Checks what should hold even where the search can't finish.
fn expect_nothing_moved_needlessly(estate: Estate, fates: [Fate]) {
  first = knaster.first_choices(estate)
  stretched = who_may_be_sold_up(estate, first)
  expect not who_is_short(estate, fates).has(true)
  for at, fate in fates {
    expect allowed_fates(estate, estate.lots[at], first[at], stretched).has(fate)
    if fate == first[at] { continue }
    var given_back = copy fates
    given_back[at] = first[at]
    expect who_is_short(estate, given_back).has(true)
  }
}

test "the search finishes for a cabin, a piano and forty smaller things" {
  set_time_limit(120s)
  for seed in 0..12 {
    estate = family(u64(seed), small_things: 40)
    found = reassign(estate, knaster.first_choices(estate))
    expect found.is_best
    expect_nothing_moved_needlessly(estate, found.fates)
  }
}

test "an estate that's too large to search is still divided with care" {
  set_time_limit(120s)
  estate = family(3, small_things: 1200)
  found = reassign(estate, knaster.first_choices(estate))
  expect not found.is_best
  expect_nothing_moved_needlessly(estate, found.fates)
}

test "an exchange of large lots spares an heir who isn't short, even with too many lots to search" {
  large = [
    lot([12_000, 0], 8000),
    lot([4000, 2000], 2000),
    lot([6000, 11_000], 4000),
    lot([8000, 8000], 2000),
    lot([7000, 1000], 1000),
  ]

  trifles = List.filled(each(0, max_lots_to_search), lot([0, 0]))
  expect fates_of(estate_of([heir(2, 500), heir(1, 0)], large + trifles))[..5]
    == [:to_heir(0), :to_heir(1), :sold, :to_heir(0), :to_heir(1)]
}

test "a second try with each large lot finds a plan that spares the heirs who aren't short" {
  set_time_limit(120s)
  var rng = random.new(1)
  cabin = lot([178_500, 253_500, 228_000], 10_500)
  piano = lot([153_000, 420_000, 447_000], 210_000)
  heirs = [heir(2, 37_000), heir(1, 0), heir(3, 11_500)]
  small_things = List.filled_by(300, _ => {
    worth = 20 + rng.below(1500)
    lot(heirs.map(_ => Cents(rng.below(2 * worth))), worth * 7 / 10)
  })

  estate = estate_of(heirs, [cabin, piano] + small_things)
  expect sells_only_for_the_short(estate, knaster.first_choices(estate), fates_of(estate))
}

import ./choices { choices_for }
import ./samples { estate_of, heir, lot }
import ./settlement

test "a search that runs out of steps says so, and keeps an affordable plan" {
  estate = estate_of([heir(1, 500), heir(1)], [lot([900, 700]), lot([900, 800]), lot([900, 850])])
  lots = estate.lots.map(each => choices_for(estate, each, :to_heir(0), may_sell: true))
  var plan = Plan(3, settlement.exact_headroom(estate, [:to_heir(0), :to_heir(0), :to_heir(0)]))
  for each in 0..3 { plan.pick(lots, each, 2) }

  expect not improve(edit plan, lots, [0, 1, 2], max_steps: 1) and plan.is_affordable()
  expect improve(edit plan, lots, [0, 1, 2], max_steps: 100) and plan.picks == [0, 0, 1]
}

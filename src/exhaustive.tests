import ./samples { estate_of, heir, lot }

test "a search that runs out of steps says so, and keeps an affordable plan" {
  estate = estate_of([heir(1, 500), heir(1)], [lot([900, 700]), lot([900, 800]), lot([900, 850])])
  menu = Menu(estate, [:to_heir(0), :to_heir(0), :to_heir(0)], fallback: [:sold, :sold, :sold])
  var plan = Plan(estate, menu)
  for each in 0..3 { plan.pick(menu, each, 2) }

  expect not improve(edit plan, menu, [0, 1, 2], max_steps: 1) and plan.is_affordable()
  expect improve(edit plan, menu, [0, 1, 2], max_steps: 100) and plan.picks == [0, 0, 1]
}

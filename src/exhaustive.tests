import ./samples { estate_of, heir, lot }

test "a search that runs out of steps says so, and keeps an affordable plan" {
  estate = estate_of([heir(1, 500), heir(1)], [lot([900, 700]), lot([900, 800]), lot([900, 850])])
  menu = Menu(estate, [:to_heir(0), :to_heir(0), :to_heir(0)], may_sell: [true, true, true])
  var plan = Plan(estate, menu)
  for each in 0..3 { plan.pick(menu, each, 2) }

  expect not improve(edit plan, menu, [0, 1, 2], max_steps: 1) and plan.is_affordable()
  expect improve(edit plan, menu, [0, 1, 2], max_steps: 100) and plan.picks == [0, 0, 1]
}

test "a search that has no affordable plan finds one, or shows that there's none" {
  limit = each(425, 424)
  estate = estate_of([heir(1, 0), heir(1, limit)], [lot([900, 850])])
  menu = Menu(estate, [:to_heir(0)], may_sell: [false])
  var plan = Plan(estate, menu)
  expect improve(edit plan, menu, [0], max_steps: 100)
  expect plan.is_affordable() == (limit == 425)
  expect plan.fates(menu) == [:to_heir(if limit == 425 { 1 } else { 0 })]
}

test "a plan is hopeless if giving up every open lot would leave an heir a cent short" {
  limit = each(400, 399)
  estate = estate_of([heir(1, limit), heir(1, 0)], [lot([900, 900]), lot([100, 100], 70)])
  menu = Menu(estate, [:to_heir(0), :to_heir(0)], may_sell: [true, true])
  expect is_hopeless(Plan(estate, menu), menu, [1]) == (limit == 399)
}

import ./estate { Fate }
import ./samples { estate_of, heir, lot }

test "a move that saves nothing can still make room to give a lot back" {
  // The last heir can afford one lot. They hold the second, which the middle heir values as much.
  lots = [lot([0, 290, 300]), lot([400, 300, 300])]
  estate = estate_of([heir(1, 0), heir(1), heir(1, 100)], lots)
  menu = Menu(estate, [:to_heir(2), :to_heir(0)], may_sell: [false, true])
  var plan = Plan(estate, menu)
  plan.pick(menu, 0, 1)
  plan.pick(menu, 1, 2)
  expect plan.is_affordable() and plan.fates(menu) == [:to_heir(1), :to_heir(2)]

  take_back(edit plan, menu, [0, 1])
  expect plan.fates(menu) == [:to_heir(2), :to_heir(1)]
}

test "every lot is in one batch, and no batch is too large" {
  batch_size = each(10, max_batch_size)
  count = each(0, 1, batch_size, batch_size + 1, 3 * batch_size)
  estate = estate_of([heir(1)], List.filled(count, lot([1])))
  first = List.filled(count, Fate.to_heir(0))
  open = List.filled_by(count, at => Size(at))
  menu = Menu(estate, first, may_sell: List.filled(count, false))
  batches = deal_into_batches(menu, open, batch_size)
  expect batches.flat_map(batch => batch).sorted() == open
  expect batches.all(batch => batch.size <= batch_size)
  expect (batches.size > 1) == (count > batch_size)
}

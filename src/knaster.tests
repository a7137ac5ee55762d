import ./samples { estate_of, heir, lot }

test "each lot goes to its highest valuer" {
  estate = estate_of([heir(1), heir(1), heir(5)], [lot([3, 9, 4]), lot([7, 0, 6], 100)])
  expect first_choices(estate) == [:to_heir(1), :to_heir(0)]
}

test "a tie goes to the larger share, and then to the heir listed first" {
  estate = estate_of([heir(1), heir(2), heir(2)], [lot([5, 5, 5]), lot([5, 4, 5]), lot([5, 4, 4])])
  expect first_choices(estate) == [:to_heir(1), :to_heir(2), :to_heir(0)]
}

test "an heir with no share wins nothing" {
  estate = estate_of([heir(0), heir(1)], [lot([9, 1]), lot([0, 0])])
  expect first_choices(estate) == [:to_heir(1), :to_heir(1)]
}

test "a lot that nobody wants is sold only if it would fetch something" {
  estate = estate_of([heir(1), heir(1)], [lot([0, 0], 1), lot([0, 0], 0)])
  expect first_choices(estate) == [:sold, :to_heir(0)]
}

import ./samples { terms_of }

fn payments(terms: Terms, debt: Cents) -> List<Int> {
  List.filled_by(terms.years, year => terms.payment(debt, year))
}

test "a rate is a percentage with at most two decimals" {
  expect Rate.read("0%") == Rate { basis_points: 0 }
  expect Rate.read(each("3.5%", "3.500%", " 3.5 % ")) == Rate { basis_points: 350 }
  expect Rate.read("20%") == Rate { basis_points: 2000 }
  expect Rate.read(each("20.01%", "4.125%", "-1%", "4", "%", "4%%", "1/25")) is none
}

test "a rate is printed as it's written" {
  written = each("0%", "0.01%", "3.5%", "10%", "19.99%")
  expect Rate.read(written).map(rate => "{rate}") == written
}

test "the odd cents go one each to the earliest years" {
  expect payments(terms_of(4, 0), 1002) == [251, 251, 250, 250]
  expect payments(terms_of(4, 0), 1) == [1, 0, 0, 0]
}

test "interest is on what's owed at the year's start, rounded down" {
  expect payments(terms_of(4, 500), 30_000_00) == [9000_00, 8625_00, 8250_00, 7875_00]
  expect payments(terms_of(3, 400), 38_500_00) == [14_373_34, 13_859_99, 13_346_66]
  expect payments(terms_of(1, 2000), max_cents) == [max_cents + max_cents / 5]
}

test "a cent less each year is a cent less of credit" {
  expect terms_of(4, 500).credit(9000_00) == 30_000_00
  expect terms_of(4, 500).credit(8999_99) == 29_999_99
}

test "credit runs from nothing to the most that an estate can be worth" {
  expect terms_of(30, 0).credit(0) == 0
  expect terms_of(30, 0).credit(max_cents) == max_cents
}

test "credit is the largest debt whose every payment is within the limit" (
  terms: Terms,
  limit: u32,
) {
  credit = terms.credit(limit)
  expect payments(terms, credit).all(payment => payment <= limit)
  for more in 1..=60 {
    expect payments(terms, credit + more).any(payment => payment > limit)
  }
}

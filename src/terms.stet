// The terms on which an heir may pay over the years, and what they make of a debt.
import decimal
import ./estate { Cents, max_cents }

pub const max_years = 30

pub type Years = Int where 1 <= it <= max_years, "must be a whole number from 1 to 30"

// Hundredths of a percent, so 350 is 3.5%.
pub type BasisPoints = Int where 0 <= it <= 2000

// A year's interest, which is written as a percentage.
pub data Rate { basis_points: BasisPoints }

pub Rate is Shown {
  fn text(self) -> Text { "{decimal.text(@basis_points, 2).without_trailing_zeros()}%" }
}

pub Rate is FromText {
  misfit = "must be from \"0%\" to \"20%\", with a percent sign and at most two decimals"
  fn read(text: Str) -> Rate? {
    percent = try text.trim().strip_suffix("%")
    Rate { basis_points: try BasisPoints.of(try decimal.read(percent.trim(), 2)) }
  }
}

pub data Terms { years: Years, interest: Rate }

// The part of a debt that's repaid in a year. The first year is 0.
pub fn Terms.part(self, debt: Cents, year: Size) -> Cents {
  debt / @years + Int(year < debt % @years)
}

// What's left of a debt at the start of a year.
pub fn Terms.still_owed(self, debt: Cents, year: Size) -> Cents {
  require year <= @years

  debt - year * (debt / @years) - min(year, debt % @years)
}

// The interest that comes with a year's part.
pub fn Terms.interest_due(self, debt: Cents, year: Size) -> Cents {
  require year < @years

  Cents(i128(@still_owed(debt, year)) * @interest.basis_points / 10_000)
}

pub fn Terms.payment(self, debt: Cents, year: Size) -> Int {
  require year < @years

  @part(debt, year) + @interest_due(debt, year)
}

// The largest debt whose every payment is within a yearly limit. No estate is worth more than
// `max_cents`, so no larger debt is considered.
pub fn Terms.credit(self, yearly_limit: Cents) -> Cents {
  claim every debt: Cents {
    (debt <= result) == every year in 0..@years { @payment(debt, year) <= yearly_limit }
  }

  claim never panics
  claim terminates

  // The first payment is the largest, and it grows with the debt.
  var affordable = 0, too_large = max_cents + 1
  while too_large - affordable > 1 {
    decreases too_large - affordable

    debt = (affordable + too_large) / 2
    if @payment(debt, 0) <= yearly_limit { affordable = debt } else { too_large = debt }
  }

  affordable
}

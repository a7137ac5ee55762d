// The terms on which an heir may pay over the years, and what they make of a debt.
import decimal
import ./estate { Cents, max_cents }

pub const max_years = 30

pub type Years = Int where 1 <= it <= max_years, "must be a whole number from 1 to 30"

// Hundredths of a percent, so 350 is 3.5%.
pub type BasisPoints = Int where 0 <= it <= 2000

// A year's interest, which is written as a percentage.
pub data Rate { basis_points: BasisPoints }

pub Rate is Shown {
  fn text(self) -> Text { "{decimal.text(@basis_points, 2).without_trailing_zeros()}%" }
}

pub Rate is FromText {
  misfit = "must be from \"0%\" to \"20%\", with a percent sign and at most two decimals"
  fn read(text: Str) -> Rate? {
    percent = try text.trim().strip_suffix("%")
    Rate { basis_points: try BasisPoints.of(try decimal.read(percent.trim(), 2)) }
  }
}

pub data Terms { years: Years, interest: Rate }

// The part of a debt that's repaid in a year. The first year is 0.
pub fn Terms.part(self, debt: Cents, year: Size) -> Cents {
  claim never panics

  debt / @years + Int(year < debt % @years)
}

// What's left of a debt at the start of a year.
pub fn Terms.still_owed(self, debt: Cents, year: Size) -> Cents {
  require year <= @years
  claim never panics
  claim result <= debt

  debt - year * (debt / @years) - min(year, debt % @years)
}

// The interest that comes with a year's part.
pub fn Terms.interest_due(self, debt: Cents, year: Size) -> Cents {
  require year < @years
  claim never panics
  claim result <= @still_owed(debt, year)

  // It's rounded down to a cent.
  claim 0 <= @still_owed(debt, year) * @interest.basis_points - result * 10_000 < 10_000

  Cents(i128(@still_owed(debt, year)) * @interest.basis_points / 10_000)
}

pub fn Terms.payment(self, debt: Cents, year: Size) -> Int {
  require year < @years
  claim never panics

  @part(debt, year) + @interest_due(debt, year)
}

// The largest debt whose every payment is within a yearly limit. No estate is worth more than
// `max_cents`, so no larger debt is considered.
pub fn Terms.credit(self, yearly_limit: Cents) -> Cents {
  claim every debt: Cents {
    (debt <= result) == every year in 0..@years { @payment(debt, year) <= yearly_limit }
  }

  claim never panics
  claim terminates

  // The first payment is the largest, and it grows with the debt.
  var affordable = 0, too_large = max_cents + 1
  while too_large - affordable > 1 {
    decreases too_large - affordable

    // The limit covers the first payment on `affordable`, and not on `too_large`.
    invariant @payment(affordable, 0) <= yearly_limit
    invariant too_large > max_cents or @payment(too_large, 0) > yearly_limit

    debt = (affordable + too_large) / 2
    if @payment(debt, 0) <= yearly_limit { affordable = debt } else { too_large = debt }
  }

  // The search only tried the first year, but no later year or smaller debt costs more.
  prove every debt: Cents {
    if debt <= affordable {
      every year in 0..@years { @payment(debt, year) <= yearly_limit }
    }
  }

  affordable
}

// The parts repay the whole debt. They differ by at most a cent, and the larger ones come first.
pub proof fn parts_repay_the_debt(terms: Terms, debt: Cents, year: Size) {
  require year < terms.years
  claim terms.still_owed(debt, 0) == debt and terms.still_owed(debt, terms.years) == 0
  claim terms.still_owed(debt, year + 1) == terms.still_owed(debt, year) - terms.part(debt, year)
  claim every earlier in 0..year { 0 <= terms.part(debt, earlier) - terms.part(debt, year) <= 1 }
}

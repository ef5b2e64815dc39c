// Amounts of money and yearly rates, both exact.

pub type Money = Decimal(2)
pub type Amount = Money where it >= 0

pub type Percent = Decimal(10)

// A yearly rate can be above 100%, as double declining balance is for a life under two years.
pub type Rate = Percent where it >= 0

// The nearest whole number to a fraction that isn't negative, with a half going up.
pub spec fn rounded(numerator: Int, denominator: Int) -> Int {
  if denominator > 0 { (2 * numerator + denominator) / (2 * denominator) } else { 0 }
}

// Returns a fraction of an amount, to the nearest cent. This is a schedule's only rounding.
pub fn share(amount: Amount, part: Int, whole: Int) -> Amount {
  require 0 <= part <= whole and whole > 0
  claim result.units == rounded(amount.units * part, whole)
  claim result <= amount
  claim if part == whole { result == amount }

  amount.mul_div(part, whole, :half_up) else never
}

expect share(100, 1, 3) == 33.33
expect share(100, 2, 3) == 66.67
expect share(0.05, 1, 2) == 0.03
expect share(92233720368547758.07, 12, 12) == 92233720368547758.07

// How finely a year report gives its amounts.
pub type Precision = cents | whole

// What an amount in cents comes to at this precision.
pub spec fn Precision.nearest(self, cents: Int) -> Int {
  if self is :cents { cents } else { 100 * rounded(cents, 100) }
}

// Returns the nearest amount at this precision, with a half going up.
pub fn Precision.round(self, amount: Amount) -> Money {
  claim result.units == @nearest(amount.units)

  match self {
    :cents => amount
    :whole => amount.round(0, :half_up) else never  // The largest amount ends in .07, so it fits.
  }
}

test "whole units are the nearest, and a half goes up" {
  amounts: List<Amount> = [100.49, 100.50, 101.50, 0.30, 92233720368547758.07]
  expect amounts.map(amount => Precision.whole.round(amount))
    == [100, 101, 102, 0, 92233720368547758]
}

// Rounding to significant digits.

import big { Integer }
import ./fraction { Fraction }

pub type Digits = Int where 1 <= it <= 100

// Returns the nearest decimal that has that many significant digits.
pub fn to_digits(x: Fraction, digits: Digits) -> Fraction {
  // However small a rate or a frequency is, it keeps its sign, and only 0 becomes 0.
  claim (result.top() > 0) == (x.top() > 0) and (result.top() < 0) == (x.top() < 0)
  claim terminates

  if x.is_zero() { return x }

  // The point is moved, first left and then right, until `above / below` has that many digits
  // before it. `unit` is then the value of the last of them.
  var above = x.numerator.abs(), below = copy x.denominator, unit = Fraction(1)
  least = Integer.from_int(10).pow(digits - 1)
  while above.compare(below) > 0 {
    invariant below.value() > 0, unit.top() != 0
    decreases above.value() - below.value()

    below = below.mul_int(10)
    unit = unit.mul(Fraction(10))
  }

  while above.compare(below.mul(least)) < 0 {
    invariant above.value() > 0, unit.top() != 0
    decreases below.value() * least.value() - above.value()

    above = above.mul_int(10)
    unit = unit.mul(Fraction(1, 10))
  }

  count = above.div_rounded(below, :half_even) else never
  size = unit.mul(Fraction.from_integer(count)).abs()
  if x.is_negative() { size.neg() } else { size }
}

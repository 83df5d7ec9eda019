// Rounding to significant digits.

part proofs/rounding

import big { Integer }
import ./bits { bit_length }
import ./fraction { Fraction }
import ./scientific { Scientific }

// A count of significant digits that a user may ask for.
pub type Digits = Int where 1 <= it <= 100

// A count that a number can be rounded to. No text in memory has this many digits.
pub type Precision = Int where 1 <= it <= 1 << 50

// Returns the nearest decimal that has that many significant digits.
pub fn to_digits(x: Fraction, digits: Precision) -> Fraction {
  // However small a rate or a frequency is, it keeps its sign, and only 0 becomes 0.
  claim (result.top() > 0) == (x.top() > 0) and (result.top() < 0) == (x.top() < 0)
  claim terminates

  to_scientific(x, digits).to_fraction()
}

// Whether the decimal is x, rounded to the nearest at that significant digit, with a tie to even.
pub spec fn is_nearest(decimal: Scientific, x: Fraction, digits: Int) -> Bool {
  (count, exponent) = (decimal.significand.value(), decimal.exponent.value())

  // x is `above / below` units of the last digit.
  above = x.top() * big.power(10, -exponent)
  below = x.bottom() * big.power(10, exponent)
  miss = max(above - count * below, count * below - above)
  big.power(10, digits - 1) * below <= max(above, -above) < big.power(10, digits) * below
    and (2 * miss < below or (2 * miss == below and count % 2 == 0))
}

// Rounds to that many significant digits. Unless `rounding` says otherwise, that's to the nearest,
// and a tie to the even digit.
pub fn to_scientific(x: Fraction, digits: Precision, rounding: Round = :half_even) -> Scientific {
  claim if rounding == :half_even and x.top() != 0 { is_nearest(result, x, digits) }
  claim (result.significand.value() > 0) == (x.top() > 0)
  claim (result.significand.value() < 0) == (x.top() < 0)
  claim terminates

  if x.is_zero() { return Scientific { significand: x.numerator } }

  // The point is moved until `above / below` has that many digits before it. The first move is a
  // guess that saves time, since a bit is worth about 146/485 of a digit.
  guess = (bit_length(x.numerator) - bit_length(x.denominator)) * 146 / 485 - digits + 1
  ten = Integer.from_int(10)
  var above = x.numerator.abs().mul(ten.pow(max(-guess, 0)))
  var below = x.denominator.mul(ten.pow(max(guess, 0)))
  var exponent = Integer.from_int(guess)

  least = ten.pow(digits - 1)
  while above.compare(below.mul(least).mul_int(10)) >= 0 {
    invariant below.value() > 0, is_moved(x, exponent.value(), above.value(), below.value())
    decreases above.value() - below.value()

    below = below.mul_int(10)
    exponent = exponent.add_int(1)
  }

  while above.compare(below.mul(least)) < 0 {
    invariant above.value() > 0, is_moved(x, exponent.value(), above.value(), below.value())
    invariant above.value() < 10 * least.value() * below.value()
    decreases below.value() * least.value() - above.value()

    above = above.mul_int(10)
    exponent = exponent.sub_int(1)
  }

  spec size = above.value()
  signed = if x.is_negative() { above.neg() } else { above }
  decimal = Scientific { significand: signed.div_rounded(below, rounding) else never, exponent }
  prove if rounding == :half_even { is_nearest(decimal, x, digits) } by {
    quotient_is_nearest(decimal, x, digits, size, below.value())
  }

  decimal
}

// Rounds a decimal to that many significant digits, whatever its exponent.
pub fn shortened(x: Scientific, digits: Precision) -> Scientific {
  short = to_scientific(Fraction.from_integer(x.significand), digits)
  Scientific { significand: short.significand, exponent: short.exponent.add(x.exponent) }
}

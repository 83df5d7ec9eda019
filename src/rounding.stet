// Rounding to significant digits.

import big { Integer }
import ./fraction { Fraction }
import ./scientific { Scientific }
import ./wide { bit_length }

pub type Digits = Int where 1 <= it <= 100

// Returns the nearest decimal that has that many significant digits.
pub fn to_digits(x: Fraction, digits: Digits) -> Fraction {
  // However small a rate or a frequency is, it keeps its sign, and only 0 becomes 0.
  claim (result.top() > 0) == (x.top() > 0) and (result.top() < 0) == (x.top() < 0)
  claim terminates

  to_scientific(x, digits).to_fraction()
}

// Rounds to that many significant digits. Unless `rounding` says otherwise, that's to the nearest,
// and a tie to the even digit.
pub fn to_scientific(x: Fraction, digits: Digits, rounding: Round = :half_even) -> Scientific {
  if x.is_zero() { return Scientific { significand: x.numerator } }

  // The point is moved until `above / below` has that many digits before it. The first move is a
  // guess that saves time, since a bit is worth about 146/485 of a digit.
  guess = (bit_length(x.numerator) - bit_length(x.denominator)) * 146 / 485 - digits + 1
  ten = Integer.from_int(10)
  var above = x.numerator.abs().mul(ten.pow(max(-guess, 0)))
  var below = x.denominator.mul(ten.pow(max(guess, 0)))
  var exponent = Integer.from_int(guess)

  least = ten.pow(digits - 1)
  while above.compare(below.mul(least).mul_int(10)) >= 0 {
    below = below.mul_int(10)
    exponent = exponent.add_int(1)
  }

  while above.compare(below.mul(least)) < 0 {
    above = above.mul_int(10)
    exponent = exponent.sub_int(1)
  }

  signed = if x.is_negative() { above.neg() } else { above }
  Scientific { significand: signed.div_rounded(below, rounding) else never, exponent }
}

// Rounds a decimal to that many significant digits, whatever its exponent.
pub fn shortened(x: Scientific, digits: Digits) -> Scientific {
  short = to_scientific(Fraction.from_integer(x.significand), digits)
  Scientific { significand: short.significand, exponent: short.exponent.add(x.exponent) }
}

// Complex numbers in binary floating point, with any number of bits.

import big { Integer }
import ./complex { Complex }
import ./fraction { Fraction }

// No Integer has more bits than this.
pub type Bits = Int where 1 <= it <= 1 << 54

// A shift in either direction.
type Places = Int where -(1 << 56) <= it <= 1 << 56

// Stands for (real + i imaginary) 2^shift. The shift has no limit, so nothing overflows or
// underflows before the final rounding.
pub data Wide { real: Integer, imaginary: Integer, shift: Integer }

// Returns an n for which 2^(n - 3) < |z| < 2^n. The number can't be 0.
pub fn size_in_bits(z: Complex) -> Int {
  proved require not z.is_zero()
  claim -(1 << 54) <= result <= (1 << 54) + 2

  if z.imaginary.is_zero() { return size_of_part(z.real) }
  if z.real.is_zero() { return size_of_part(z.imaginary) }
  max(size_of_part(z.real), size_of_part(z.imaginary))
}

fn size_of_part(x: Fraction) -> Int { bit_length(x.numerator) - bit_length(x.denominator) + 2 }

pub fn one(places: Places) -> Wide { fixed_point(Complex { real: "1" }, places) }

// Returns `z` with that many binary places after the point, which may be fewer than none.
pub fn fixed_point(z: Complex, places: Places) -> Wide {
  Wide {
    real: fixed_part(z.real, places),
    imaginary: fixed_part(z.imaginary, places),
    shift: Integer.from_int(-places),
  }
}

fn fixed_part(x: Fraction, places: Places) -> Integer {
  quotient(times_power_of_two(x.numerator, places), x.denominator)
}

pub fn Wide.width(self) -> Int { max(bit_length(@real), bit_length(@imaginary)) }

pub fn Wide.mul(self, other: Wide) -> Wide {
  Wide {
    real: @real.mul(other.real).sub(@imaginary.mul(other.imaginary)),
    imaginary: @real.mul(other.imaginary).add(@imaginary.mul(other.real)),
    shift: @shift.add(other.shift),
  }
}

pub fn Wide.divided(take self, n: Int) -> Wide {
  proved require n > 0

  divisor = Integer.from_int(n)
  Wide { real: quotient(@real, divisor), imaginary: quotient(@imaginary, divisor), shift: @shift }
}

// Returns the same number with more binary places, or rounded down to fewer.
pub fn Wide.shifted(self, places: Places) -> Wide {
  Wide {
    real: times_power_of_two(@real, places),
    imaginary: times_power_of_two(@imaginary, places),
    shift: @shift.sub_int(places),
  }
}

pub fn Wide.with_width(self, width: Size) -> Wide { @shifted(width - @width()) }

pub fn bit_length(n: Integer) -> Int { n.magnitude.bit_length() }

fn times_power_of_two(n: Integer, power: Places) -> Integer {
  if power >= 0 { n.shl(power) } else { n.shr(-power) }
}

fn quotient(n: Integer, divisor: Integer) -> Integer {
  proved require divisor.value() > 0

  (n.div_rem_truncated(divisor) else never).quotient
}

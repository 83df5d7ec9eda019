// Complex numbers in binary floating point, with any number of bits.

import big { Integer }
import ./bits { Bits, Places, bit_length, to_places }
import ./complex { Complex }
import ./fraction { Fraction, signed_power }

// Stands for (real + i imaginary) 2^shift. The shift has no limit, so nothing overflows or
// underflows before the final rounding.
pub data Wide { real: Integer, imaginary: Integer, shift: Integer }

// Returns an n for which 2^(n - 3) < |z| < 2^n. The number can't be 0.
internal fn size_in_bits(z: Complex) -> Int {
  proved require not z.is_zero()
  claim -(1 << 54) <= result <= (1 << 54) + 2

  if z.imaginary.is_zero() { return size_of_part(z.real) }
  if z.real.is_zero() { return size_of_part(z.imaginary) }
  max(size_of_part(z.real), size_of_part(z.imaginary))
}

fn size_of_part(x: Fraction) -> Int { bit_length(x.numerator) - bit_length(x.denominator) + 2 }

pub fn Wide.from_integer(take n: Integer) -> Wide {
  Wide { real: n, imaginary: Integer.from_int(0), shift: Integer.from_int(0) }
}

pub fn Wide.zero() -> Wide { Wide.from_integer(Integer.from_int(0)) }

pub fn one(places: Places) -> Wide { fixed_point(Complex { real: "1" }, places) }

// Returns `z` with that many binary places after the point, which may be fewer than none.
pub fn fixed_point(z: Complex, places: Places) -> Wide {
  Wide {
    real: fixed_part(z.real, places),
    imaginary: fixed_part(z.imaginary, places),
    shift: Integer.from_int(-places),
  }
}

fn fixed_part(x: Fraction, places: Places) -> Integer {
  quotient(times_power_of_two(x.numerator, places), x.denominator)
}

pub fn Wide.width(self) -> Int { max(bit_length(@real), bit_length(@imaginary)) }

pub fn Wide.is_zero(self) -> Bool { @width() == 0 }

// Returns the logarithm of |z| to base 2, which is minus infinity for 0.
pub fn Wide.log_size(self) -> F64 {
  short = @with_width(53)
  F64(to_places(short.real)).hypot(F64(to_places(short.imaginary))).log2()
    + F64(to_places(short.shift))
}

pub fn Wide.to_complex(self) -> Complex {
  digits = Complex {
    real: Fraction.from_integer(@real),
    imaginary: Fraction.from_integer(@imaginary),
  }

  digits.scale(signed_power(2, to_places(@shift)))
}

// Sums and products are exact, so they grow until they're trimmed.
pub fn Wide.add(self, other: Wide) -> Wide {
  if other.is_zero() { return self }
  if @is_zero() { return other }

  gap = to_places(@shift.sub(other.shift))
  (a, b) = (@shifted(max(gap, 0)), other.shifted(max(-gap, 0)))
  Wide { real: a.real.add(b.real), imaginary: a.imaginary.add(b.imaginary), shift: a.shift }
}

pub fn Wide.sub(self, other: Wide) -> Wide {
  @add(Wide { real: other.real.neg(), imaginary: other.imaginary.neg(), shift: other.shift })
}

pub fn Wide.mul(self, other: Wide) -> Wide {
  Wide {
    real: @real.mul(other.real).sub(@imaginary.mul(other.imaginary)),
    imaginary: @real.mul(other.imaginary).add(@imaginary.mul(other.real)),
    shift: @shift.add(other.shift),
  }
}

// Returns the quotient to about that many bits, or none if `divisor` is 0.
pub fn Wide.div(self, divisor: Wide, bits: Bits) -> Wide? {
  below = divisor.with_width(bits)
  conjugate = Wide { ..below, imaginary: below.imaginary.neg() }
  (above, norm) = (@mul(conjugate).with_width(2 * bits), below.mul(conjugate).with_width(bits))
  Wide {
    real: (try above.real.div_rem_truncated(norm.real)).quotient,
    imaginary: (try above.imaginary.div_rem_truncated(norm.real)).quotient,
    shift: above.shift.sub(norm.shift),
  }
}

internal fn Wide.divided(take self, n: Int) -> Wide {
  proved require n > 0

  divisor = Integer.from_int(n)
  Wide { real: quotient(@real, divisor), imaginary: quotient(@imaginary, divisor), shift: @shift }
}

// Returns the same number with more binary places, or rounded down to fewer.
pub fn Wide.shifted(self, places: Places) -> Wide {
  Wide {
    real: times_power_of_two(@real, places),
    imaginary: times_power_of_two(@imaginary, places),
    shift: @shift.sub_int(places),
  }
}

pub fn Wide.with_width(self, width: Size) -> Wide { @shifted(width - @width()) }

// Rounds down to that many bits, if it has more.
pub fn Wide.trimmed(take self, bits: Bits) -> Wide {
  if @width() > bits { @with_width(bits) } else { self }
}

fn times_power_of_two(n: Integer, power: Places) -> Integer {
  if power >= 0 { n.shl(power) } else { n.shr(-power) }
}

fn quotient(n: Integer, divisor: Integer) -> Integer {
  proved require divisor.value() > 0

  (n.div_rem_truncated(divisor) else never).quotient
}

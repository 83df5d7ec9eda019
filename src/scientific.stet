// Decimals of any size, and how they're written.

import big { Integer }
import ./bits { Bits, bit_length, to_places }
import ./fraction { Fraction, signed_power }

// Stands for significand 10^exponent. The exponent has no limit, since a coefficient such as
// e^(-10^30) has more zeros after its point than would fit in memory.
pub data Scientific { significand: Integer, exponent: Integer = Integer.from_int(0) }

// A size that's at least 0.0001 and under 1,000,000 is written plainly, and any other as in 4.7e-6.
// There are no trailing zeros after the point.
pub Scientific is Shown {
  fn text(self) -> Text {
    if @significand.is_zero() { return "0" }

    sign = if @significand.negative { "-" } else { "" }
    digits = "{@significand.magnitude}"
    leading = @exponent.add_int(digits.size - 1)
    if leading.to_int() is some(place) and -4 <= place < 6 {
      return "{sign}{with_point(digits, place + 1)}"
    }

    "{sign}{with_point(digits, 1)}e{leading}"
  }
}

type PlainPlaces = Int where -3 <= it <= 6

// Puts a point after that many of the digits, with zeros to fill any gap.
fn with_point(digits: Str, before: PlainPlaces) -> Text {
  if before <= 0 {
    return "0.{"0".repeat(-before)}{digits}".without_trailing_zeros()
  }

  if before >= digits.size { return digits.pad_end(before, '0') }
  "{digits.first_bytes(before)}.{digits.last_bytes(digits.size - before)}".without_trailing_zeros()
}

// `==` won't do, since a number has many forms. To two digits, 9.99 is 100e-1, and 10.1 is 10e0.
pub fn Scientific.same_value(self, other: Scientific) -> Bool {
  if @exponent == other.exponent { return @significand == other.significand }
  if @exponent.compare(other.exponent) < 0 { @pads(other) } else { other.pads(self) }
}

// Whether this is the same number as `short`, written with more zeros at the end.
fn Scientific.pads(self, short: Scientific) -> Bool {
  if short.significand.is_zero() { return @significand.is_zero() }
  gap = short.exponent.sub(@exponent).to_int() else return false
  zeros = Size.of(gap) else return false

  // Each zero adds from 3.3 to 3.4 bits, which rules out most pairs without a power of ten.
  added = bit_length(@significand) - bit_length(short.significand)
  33 * zeros / 10 <= added <= 34 * zeros / 10 + 1
    and @significand == short.significand.mul(Integer.from_int(10).pow(zeros))
}

pub fn Scientific.to_fraction(self) -> Fraction {
  Fraction.from_integer(@significand).mul(signed_power(10, to_places(@exponent)))
}

pub fn Scientific.mul(self, other: Scientific) -> Scientific {
  Scientific {
    significand: @significand.mul(other.significand),
    exponent: @exponent.add(other.exponent),
  }
}

// Returns 2^n to about that many bits. Every step rounds the same way, so `:down` gives a lower
// bound and `:up` an upper one.
pub fn power_of_two(n: Integer, bits: Bits, rounding: Round) -> Scientific {
  base = if n.negative {
    Scientific { significand: Integer.from_int(5), exponent: Integer.from_int(-1) }
  } else {
    Scientific { significand: Integer.from_int(2) }
  }

  // Each squaring doubles the relative error, and so costs a bit.
  squarings = bit_length(n)
  var power = Scientific { significand: Integer.from_int(1) }
  for bit in reverse 0..squarings {
    power = power.mul(power)
    if n.magnitude.has_bit(bit) { power = power.mul(base) }
    power = power.trimmed(bits + squarings, rounding)
  }

  power
}

// Drops digits until about that many bits are left. Three digits are worth just under ten bits.
fn Scientific.trimmed(take self, bits: Size, rounding: Round) -> Scientific {
  dropped = (bit_length(@significand) - bits) * 3 / 10
  if dropped <= 0 { return self }
  Scientific {
    significand: @significand.div_rounded(Integer.from_int(10).pow(dropped), rounding) else never,
    exponent: @exponent.add_int(dropped),
  }
}

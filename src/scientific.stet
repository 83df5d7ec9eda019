// Decimals of any size, and how they're written.

import big { Integer }
import ./fraction { Fraction }
import ./wide { to_places }

// Stands for significand 10^exponent. The exponent has no limit, since a coefficient such as
// e^(-10^30) has more zeros after its point than would fit in memory.
pub data Scientific { significand: Integer, exponent: Integer = Integer.from_int(0) }

// A size that's at least 0.0001 and under 1,000,000 is written plainly, and any other as in 4.7e-6.
// There are no trailing zeros after the point, so equal numbers have the same text.
pub Scientific is Shown {
  fn text(self) -> Text {
    if @significand.is_zero() { return "0" }

    sign = if @significand.negative { "-" } else { "" }
    digits = "{@significand.magnitude}"
    leading = @exponent.add_int(digits.size - 1)
    if leading.to_int() is some(place) and -4 <= place < 6 {
      return "{sign}{with_point(digits, place + 1)}"
    }

    "{sign}{with_point(digits, 1)}e{leading}"
  }
}

type PlainPlaces = Int where -3 <= it <= 6

// Puts a point after that many of the digits, with zeros to fill any gap.
fn with_point(digits: Str, before: PlainPlaces) -> Text {
  if before <= 0 {
    return "0.{"0".repeat(-before)}{digits}".without_trailing_zeros()
  }

  if before >= digits.size { return digits.pad_end(before, '0') }
  "{digits.first_bytes(before)}.{digits.last_bytes(digits.size - before)}".without_trailing_zeros()
}

pub fn Scientific.to_fraction(self) -> Fraction {
  places = to_places(@exponent)
  base = if places < 0 { Fraction(1, 10) } else { Fraction(10) }
  Fraction.from_integer(@significand).mul(base.pow(places.abs()))
}

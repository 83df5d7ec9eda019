// Turns an exact constant into a float or a decimal. Near resonance, huge pieces cancel almost
// entirely, and floats would keep none of what's left. So the sum is taken with more and more bits,
// until its error is too small to matter.

import big { Integer }
import ./bits { Bits, bit_length }
import ./complex { Complex }
import ./constant { Piece }
import ./fraction { Fraction }
import ./rounding { Precision }
import ./scientific { Scientific, power_of_two }
import ./wide { Wide, fixed_point, one, size_in_bits }

// How many bits of a sum have to be right before it's rounded to a float's 53.
const trusted_bits = 64

// The series for e^x is only used where |x| < 2^-series_bits, so each term adds that many bits.
const series_bits = 8

// These absorb the errors of rounding, of which there are a few for each term of a series.
const spare_bits = 32

// Stands for a number that's between `total - error` and `total + error`, times 2^shift.
type Estimate { total: Integer, error: Integer, shift: Integer }

fn Estimate.sure_bits(self) -> Int { bit_length(@total) - bit_length(@error) }

// Returns the sum of a Constant's pieces. There has to be at least one, so that the sum isn't 0,
// which no number of bits would settle.
internal fn sum_to_float(pieces: [Piece]) -> F64 {
  require not pieces.is_empty()
  proved require every piece in pieces { not piece.weight.is_zero() }

  sum = settled(pieces)
  to_float(sum.total, sum.shift)
}

fn settled(pieces: [Piece]) -> Estimate {
  require not pieces.is_empty()
  proved require every piece in pieces { not piece.weight.is_zero() }

  var bits: Bits = 96
  loop {
    decreases (1 << 54) - bits

    sum = estimate(pieces, bits)
    if sum.sure_bits() > trusted_bits { return sum }
    bits = doubled(bits)
  }
}

// Returns the sum of an irrational Constant's pieces, rounded to that many significant digits. It
// can't be a tie, so with enough bits, both ends of its estimate round the same way.
internal fn sum_to_scientific(pieces: [Piece], digits: Precision) -> Scientific {
  proved require pieces.any(piece => not piece.exponent.is_zero())
  proved require every piece in pieces { not piece.weight.is_zero() }

  var bits: Bits = 4 * digits + 32
  loop {
    decreases (1 << 54) - bits

    sum = estimate(pieces, bits)
    if sum.sure_bits() > 0 {
      (inner, outer) = sum.rounded_ends(digits, bits)
      if inner.same_value(outer) { return inner }
      if side_of_tie(pieces, inner, outer, digits) is some(side) { return side }
    }

    bits = doubled(bits)
  }
}

// No number of bits that fits in memory would tell 1/8 + e^(-10^30) from the tie at 1/8. So if the
// sum holds a fraction that's exactly halfway from `inner` to `outer`, the sign of the other pieces
// chooses between them. Otherwise this returns none.
fn side_of_tie(
  pieces: [Piece],
  inner: Scientific,
  outer: Scientific,
  digits: Precision,
) -> Scientific? {
  proved require pieces.any(piece => not piece.exponent.is_zero())
  proved require every piece in pieces { not piece.weight.is_zero() }

  fraction = (try pieces.first_where(piece => piece.exponent.is_zero())).weight.real
  is_halfway = rounding.to_scientific(fraction, digits, :half_down).same_value(inner)
    and rounding.to_scientific(fraction, digits, :half_up).same_value(outer)
  if not is_halfway { return none }

  rest = settled(pieces.filter(piece => not piece.exponent.is_zero()))
  if rest.total.negative == fraction.is_negative() { outer } else { inner }
}

fn doubled(bits: Bits) -> Bits {
  Bits.of(bits * 2) else panic("a sum settles before memory runs out")
}

fn estimate(pieces: [Piece], bits: Bits) -> Estimate {
  require not pieces.is_empty()
  proved require every piece in pieces { not piece.weight.is_zero() }

  values = pieces.map(piece => value_of(piece, bits))
  var shift = copy values[0].shift
  for at, value in values {
    invariant every i in 0..at { values[i].shift.value() <= shift.value() }

    if value.shift.compare(shift) > 0 { shift = value.shift }
  }

  var total = Integer.from_int(0)
  for value in values {
    // A piece that's further below the largest is too small to reach its last place.
    if shift.sub(value.shift).to_int() is some(gap) and gap <= bits {
      total = total.add(value.real.shr(gap))
    }
  }

  // Each piece is off by less than 4 in the last place of the largest.
  Estimate { total, error: Integer.from_int(4 * pieces.size), shift }
}

// Rounds the end that's nearer to 0, and the one that's further. The sign has to be sure.
fn Estimate.rounded_ends(self, digits: Precision, bits: Bits) -> (Scientific, Scientific) {
  outward = @error.mul_int(@total.sign())
  inner = Scientific { significand: @total.sub(outward) }.mul(power_of_two(@shift, bits, :down))
  outer = Scientific { significand: @total.add(outward) }.mul(power_of_two(@shift, bits, :up))
  (rounding.shortened(inner, digits), rounding.shortened(outer, digits))
}

// Returns `weight * e^exponent` to `bits` bits, off by less than 2 in the last place.
fn value_of(piece: Piece, bits: Bits) -> Wide {
  proved require not piece.weight.is_zero()

  width = bits + spare_bits
  weight = fixed_point(piece.weight, width - size_in_bits(piece.weight))
  weight.mul(exponential(piece.exponent, width)).with_width(bits)
}

// Returns e^z as (e^(z / 2^n))^(2^n), which needs no value of pi however large the angle is.
fn exponential(z: Complex, bits: Size) -> Wide {
  require bits <= 1 << 55

  if z.is_zero() { return one(0) }

  // Each squaring doubles the relative error, and so costs a bit.
  squarings = max(size_in_bits(z) + series_bits, 0)
  width = bits + squarings
  x = Wide { ..fixed_point(z, bits), shift: Integer.from_int(-width) }

  var term = one(width), sum = one(width)
  for n in 1..=width / series_bits + 1 {
    term = term.mul(x).shifted(-width).divided(n)
    if term.width() == 0 { break }
    sum.real = sum.real.add(term.real)
    sum.imaginary = sum.imaginary.add(term.imaginary)
  }

  for _ in 0..squarings { sum = sum.mul(sum).with_width(width) }
  sum
}

// Returns `digits * 2^shift`, which is an infinity or a zero if it's beyond the range of floats.
fn to_float(digits: Integer, shift: Integer) -> F64 {
  length = bit_length(digits)
  mantissa = digits.divide_to_float(Integer.from_int(1).shl(length)) else panic("it's at most 1")
  if shift.add_int(length).to_int() is some(exponent) { return mantissa.ldexp(exponent) }
  mantissa * if shift.negative { 0.0 } else { F64.infinity() }
}

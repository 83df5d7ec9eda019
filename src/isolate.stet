// Puts a small square around each root of a polynomial. A search in floating point guesses where
// they are, and exact arithmetic then checks the guesses, so a poor one can only cost time.

import big { Integer }
import ./bits { Bits, all_bits, bit_length }
import ./complex { Complex }
import ./fraction { Fraction }
import ./polynomial { Polynomial }
import ./wide { Wide, fixed_point }

// It includes both ends.
pub data Interval { low: Fraction, high: Fraction }

pub data Square { real: Interval, imaginary: Interval }

// Returns a square for each root, which holds that root and no other. More bits give smaller
// squares. Returns none if the bits are too few to tell the roots apart, as they always are if one
// is repeated.
pub fn isolate(polynomial: Polynomial, bits: Bits) -> List<Square>? {
  coefficients = polynomial.coefficients.map(n => Wide.from_integer(n))
  checked(coefficients, guess_roots(coefficients, bits))
}

// Takes a guess for each root. Every square holds at least one, so if none overlap, each holds
// exactly one.
fn checked(polynomial: [Wide], guesses: [Wide]) -> List<Square>? {
  var squares = List<Square>()
  for guess in guesses {
    square = try square_around(polynomial, guess)
    if squares.any(other => other.overlaps(square)) { return none }
    squares.push(square)
  }

  squares
}

// A polynomial p of degree n has a root within n |p(z) / p'(z)| of any z.
fn square_around(polynomial: [Wide], z: Wide) -> Square? {
  [value, slope, ..] = expanded(polynomial, z, 2, all_bits) else return none
  if value.is_zero() { return square_between(z, z) }
  if slope.is_zero() { return none }

  // A number of width w is at least 2^(w - 1), and less than 2^(w + 1).
  margin = bit_length(Integer.from_int(polynomial.size - 1)) + 2
  shift = value.shift.sub(slope.shift).add_int(value.width() - slope.width() + margin)
  to_corner = Wide { real: Integer.from_int(1), imaginary: Integer.from_int(1), shift }
  square_between(z.sub(to_corner), z.add(to_corner))
}

fn square_between(lower_left: Wide, upper_right: Wide) -> Square {
  (low, high) = (lower_left.to_complex(), upper_right.to_complex())
  Square {
    real: Interval { low: low.real, high: high.real },
    imaginary: Interval { low: low.imaginary, high: high.imaginary },
  }
}

pub fn Square.side(self) -> Fraction { @real.high.sub(@real.low) }

fn Square.overlaps(self, other: Square) -> Bool {
  @real.overlaps(other.real) and @imaginary.overlaps(other.imaginary)
}

fn Interval.overlaps(self, other: Interval) -> Bool {
  @low.compare(other.high) <= 0 and other.low.compare(@high) <= 0
}

// Returns the polynomial in powers of the distance from z. Only the first `count` coefficients are
// worked out, and the rest are the quotient by that power of the distance.
fn expanded(polynomial: [Wide], z: Wide, count: Size, bits: Bits) -> List<Wide> {
  claim result.size == polynomial.size

  var terms = copy polynomial
  for done in 0..count {
    for power in reverse done + 1..polynomial.size {
      terms[power - 1] = terms[power - 1].add(terms[power].mul(z)).trimmed(bits)
    }
  }

  terms
}

// Finds one root at a time, and divides it out. Each search begins at 0, since dividing out the
// small roots first loses the fewest bits.
fn guess_roots(polynomial: [Wide], bits: Bits) -> List<Wide> {
  var rest = polynomial.map(coefficient => coefficient.trimmed(bits)), roots = List<Wide>()
  while rest.size > 1 {
    decreases rest.size

    root = descend(rest, bits)
    rest = expanded(rest, root, 1, bits)
    _ = rest.remove(0)
    roots.push(root)
  }

  roots
}

// Goes downhill on |p|, whose only minimums are its roots, until rounding hides what's left.
fn descend(polynomial: [Wide], bits: Bits) -> Wide {
  proved require polynomial.size > 1

  var z = Wide.zero(), here = copy polynomial
  for _ in 0..bits {
    invariant here.size == polynomial.size

    height = here[0].log_size()
    if height <= log_error(polynomial, z, bits) { break }

    var next = z.add(leap(here, bits)).trimmed(bits)
    here = expanded(polynomial, next, 3, bits)
    if here[0].log_size() > height - 1.0 {
      next = z.add(look_around(expanded(polynomial, z, polynomial.size, bits))).trimmed(bits)
      here = expanded(polynomial, next, 3, bits)
    }

    z = next
  }

  z
}

// Estimates the logarithm of the error in p(z), from its largest term.
fn log_error(polynomial: [Wide], z: Wide, bits: Bits) -> F64 {
  distance = z.log_size()
  var largest = -F64.infinity()
  for coefficient in reverse polynomial {
    largest = max(largest + distance, coefficient.log_size())
  }

  largest - F64(bits) + 2.0 * F64(polynomial.size).log2() + 4.0
}

// Returns Schröder's step from 0, which is -p p' / (p'² - p p''), or no step if that divides by 0.
// It doubles the right digits even near a cluster of roots, where Newton's gains a bit or less.
fn leap(polynomial: [Wide], bits: Bits) -> Wide {
  proved require polynomial.size > 1

  (value, slope) = (polynomial[0], polynomial[1])
  bend = if polynomial.size > 2 { polynomial[2].add(polynomial[2]) } else { Wide.zero() }
  value.mul(slope).trimmed(bits).div(value.mul(bend).sub(slope.mul(slope)), bits) else Wide.zero()
}

// Enough to tell which of two points is lower.
const rough_bits = 64

// Returns a step from 0 for when a leap doesn't halve |p|, as happens midway between roots. It's
// the lowest point on a spiral, which winds in past the distance where some term first rivals p(0).
fn look_around(polynomial: [Wide]) -> Wide {
  proved require polynomial.size > 1

  rough = polynomial.map(coefficient => coefficient.trimmed(rough_bits))
  var reach = F64.infinity()
  for power in 1..rough.size {
    reach = min(reach, (rough[0].log_size() - rough[power].log_size()) / F64(power))
  }

  // Its angle is no fraction of a circle, so that no symmetry of the roots can defeat it.
  turn =
    Complex { real: "-3/5", imaginary: "4/5" }.scale(Fraction(2 * rough.size - 1, 2 * rough.size))
  inward = fixed_point(turn, rough_bits)

  // There's no reach if p(0) is 0.
  shift = (reach + 1.0).ceil().to_int() else return Wide.zero()
  var point = Wide { ..inward, shift: inward.shift.add_int(shift) }
  var best = copy point, lowest = F64.infinity()
  for _ in 0..8 * rough.size {
    height = expanded(rough, point, 1, rough_bits)[0].log_size()
    if height < lowest {
      best = point
      lowest = height
    }

    point = point.mul(inward).trimmed(rough_bits)
  }

  best
}

// The rates and frequencies of a polynomial's roots. Each is found exactly if it's a fraction, and
// is otherwise rounded. No tolerance decides which.

import ./algebra/gaussian { Gaussian }
import ./bits { Bits, all_bits, bit_length }
import ./complex { Complex }
import ./fraction { Fraction }
import ./isolate { Interval, Square }
import ./order { Ranked, is_in_order }
import ./polynomial { Polynomial }
import ./refusal { Refusal }
import ./rounding { Digits, to_digits }

// The root `rate + i frequency`, which occurs `count` times. If the frequency isn't 0, so does its
// conjugate.
pub data Root { rate: Fraction = "0", frequency: Fraction = "0", count: Size = 1 }

internal fn Root.pole(self) -> Complex { Complex { real: @rate, imaginary: @frequency } }

pub spec fn Root.value(self) -> Gaussian {
  Gaussian { real: @rate.value(), imaginary: @frequency.value() }
}

pub Root is Ranked {
  spec fn precedes(self, other: Root) -> Bool { @value().precedes(other.value()) }
  fn comes_before(self, other: Root) -> Bool { @pole().comes_before(other.pole()) }
}

// Returns the polynomial that has just those roots, and their conjugates.
pub fn multiply_out(roots: [Root]) -> Polynomial {
  claim not result.is_zero()

  var product = Polynomial([Fraction.from_int(1)])
  for root in roots {
    factor = root.factor()
    for _ in 0..root.count { product = product.mul(factor) }
  }

  product
}

// Returns s - rate, or (s - rate)² + frequency² for a conjugate pair.
fn Root.factor(self) -> Polynomial {
  claim not result.is_zero()

  (one, decay) = (Fraction.from_int(1), @rate.neg())
  if @frequency.is_zero() { return Polynomial([decay, one]) }
  Polynomial([@rate.pow(2).add(@frequency.pow(2)), decay.add(decay), one])
}

// Returns the roots whose frequencies aren't negative. Those that match once they're rounded are
// one repeated root.
internal fn find_roots(p: Polynomial, digits: Digits?) -> List<Root> {
  proved require not p.is_zero()
  claim succeeds or (digits is none and fails Refusal.needs_rounding)
  claim if succeeds { is_in_order(result) }

  var poles = List<Complex>()
  for at, factor in p.by_multiplicity() {
    for pole in simple_roots(factor, digits) { poles.grow_by(at + 1, pole) }
  }

  order.sorted(poles.group_by(pole => pole).map((pole, alike) => {
    Root { rate: pole.real, frequency: pole.imaginary, count: alike.size }
  }))
}

// None of p's roots may be repeated.
fn simple_roots(p: Polynomial, digits: Digits?) -> List<Complex> {
  claim succeeds or (digits is none and fails Refusal.needs_rounding)

  if p.is_constant() { return [] }

  // A root times the last coefficient is an algebraic integer, so twice its real part is one too,
  // and so is twice its imaginary part. An algebraic integer that's a fraction is a whole number.
  // So every rate or frequency that's a fraction can be written over this denominator.
  denominator = Fraction.from_integer(p.coefficients[p.coefficients.size - 1].mul_int(2))

  var wanted = bit_length(denominator.numerator) + 4 * (digits else 0) + 64
  while wanted <= all_bits {
    decreases 2 * all_bits - wanted

    if try_roots(p, denominator, digits, wanted) is some(roots) { return roots }
    wanted *= 2
  }

  panic("roots settle before memory runs out")
}

// Returns none if it needs more bits.
fn try_roots(p: Polynomial, denominator: Fraction, digits: Digits?, bits: Bits) -> List<Complex>? {
  claim succeeds or (digits is none and fails Refusal.needs_rounding)

  squares = (try isolate.isolate(p, bits)).filter(square => not square.imaginary.high.is_negative())

  // No side may be long enough for two fractions over that denominator.
  if squares.any(square => square.side().mul(denominator).compare("1") >= 0) { return none }

  var roots = List<Complex>()
  for square in squares { roots.push(try root_in(square, p, denominator, digits)) }
  roots
}

// Returns none if the square is too large to show how its root rounds.
fn root_in(square: Square, p: Polynomial, denominator: Fraction, digits: Digits?) -> Complex? {
  claim succeeds or (digits is none and fails Refusal.needs_rounding)

  rate = fraction_in(square.real, denominator)
  frequency = fraction_in(square.imaginary, denominator)

  // This is only a shortcut, for when both are fractions.
  if rate is some(real)
      and frequency is some(imaginary)
      and p.at(Complex { real, imaginary }).is_zero() {
    return Complex { real, imaginary }
  }

  Complex {
    real: if rate is some(real) and crosses(p.at_rate(real), square.imaginary) {
      real
    } else {
      try rounded(square.real, digits)
    },
    imaginary: if frequency is some(imaginary) and crosses(p.at_frequency(imaginary), square.real) {
      imaginary
    } else {
      try rounded(square.imaginary, digits)
    },
  }
}

// Returns the interval's highest fraction over that denominator.
fn fraction_in(interval: Interval, denominator: Fraction) -> Fraction? {
  scaled = interval.high.mul(denominator)
  numerator = (scaled.numerator.div_rem_floor(scaled.denominator) else never).quotient
  highest = try Fraction.from_integer(numerator).div(denominator)
  if highest.compare(interval.low) >= 0 { highest } else { none }
}

// Whether p has a root in an interval where it can have at most one, which isn't repeated.
fn crosses(p: Polynomial, interval: Interval) -> Bool {
  sign = p.sign_at(interval.low)
  sign == 0 or sign != p.sign_at(interval.high)
}

// Rounds an irrational number, given an interval that it's in. It can't be a tie, so the two ends
// of a short enough interval agree.
fn rounded(interval: Interval, digits: Digits?) -> Fraction? {
  count = digits else fail Refusal.needs_rounding
  low = to_digits(interval.low, count)
  if low == to_digits(interval.high, count) { low } else { none }
}

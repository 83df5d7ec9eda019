// Exact arithmetic on polynomials. Each is scaled to the smallest whole numbers, which are far
// faster than fractions, and so stands for all of its multiples. `new` drops the scale of an
// equation's side, and `with_lowest` gives it a scale again.

import big { Integer, Nat }
import ./complex { Complex }
import ./factors
import ./fraction { Fraction }

// The constant is first. The coefficients have no common factor, and the last is positive.
pub type Polynomial { pub readonly coefficients: List<Integer> }

pub fn Polynomial.new(coefficients: [Fraction]) -> Polynomial {
  claim if coefficients.any(a => not a.is_zero()) { not result.is_zero() }

  var multiple = Fraction(1)
  for coefficient in coefficients {
    invariant not multiple.is_zero()

    multiple = multiple.mul(Fraction.from_integer(coefficient.mul(multiple).denominator))
  }

  smallest(coefficients.map(coefficient => coefficient.mul(multiple).numerator))
}

fn smallest(coefficients: [Integer]) -> Polynomial {
  claim if coefficients.any(n => not n.is_zero()) { not result.is_zero() }

  last = coefficients.find_last_where(n => not n.is_zero())
    else return Polynomial { coefficients: [] }

  var common = Nat.zero()
  for n in coefficients { common = factors.greatest(common, n.magnitude) }
  divisor = Integer.from_sign_and_magnitude(coefficients[last].negative, common)
  Polynomial {
    coefficients: coefficients[..=last].map(n => {
      (n.div_rem_truncated(divisor)
        else panic("a divisor of the last coefficient isn't 0")).quotient
    }),
  }
}

// Returns the coefficients, scaled so that the first that isn't zero is `lowest`.
pub fn Polynomial.with_lowest(self, lowest: Fraction) -> List<Fraction> {
  claim lowest.is_zero() or result.size == 0 or result.any(a => not a.is_zero())

  whole = @coefficients.map(n => Fraction.from_integer(n))
  first = whole.first_where(a => not a.is_zero()) else return []
  factor = lowest.mul(first.inverse())
  whole.map(a => a.mul(factor))
}

pub fn Polynomial.is_zero(self) -> Bool { @coefficients.is_empty() }

pub fn Polynomial.is_constant(self) -> Bool { @coefficients.size < 2 }

pub fn Polynomial.at(self, z: Complex) -> Complex {
  var value = Complex {}
  for n in reverse @coefficients {
    value = value.mul(z).add(Complex { real: Fraction.from_integer(n) })
  }

  value
}

// Returns -1, 0 or 1.
pub fn Polynomial.sign_at(self, x: Fraction) -> Int {
  var value = Integer.from_int(0), scale = Integer.from_int(1)
  for coefficient in reverse @coefficients {
    value = value.mul(x.numerator).add(coefficient.mul(scale))
    scale = scale.mul(x.denominator)
  }

  value.sign()
}

// Returns a polynomial whose real roots are the frequencies of this one's roots that have that
// rate.
pub fn Polynomial.at_rate(self, rate: Fraction) -> Polynomial {
  @along(Complex { real: rate }, Complex { imaginary: "1" })
}

// Returns a polynomial whose real roots are the rates of this one's roots that have that frequency.
pub fn Polynomial.at_frequency(self, frequency: Fraction) -> Polynomial {
  @along(Complex { imaginary: frequency }, Complex { real: "1" })
}

// For a real x, p(origin + direction x) is 0 where its real and imaginary parts both are.
fn Polynomial.along(self, origin: Complex, direction: Complex) -> Polynomial {
  var terms = @coefficients.map(n => Complex { real: Fraction.from_integer(n) })
  if not origin.is_zero() {
    for first in 1..@coefficients.size {
      for power in reverse first..@coefficients.size {
        terms[power - 1] = terms[power - 1].add(terms[power].mul(origin))
      }
    }
  }

  var turn = Complex { real: "1" }
  for edit term in terms {
    term = term.mul(turn)
    turn = turn.mul(direction)
  }

  Polynomial(terms.map(term => term.real))
    .common_factor(Polynomial(terms.map(term => term.imaginary)))
}

// Returns a polynomial for the roots that occur once, another for those that occur twice, and so
// on. None of those has a repeated root itself.
pub fn Polynomial.by_multiplicity(self) -> List<Polynomial> {
  var repeats = @common_factor(@derivative()), parts = List<Polynomial>()
  var distinct = @without(repeats)
  for _ in @coefficients {
    if distinct.is_constant() { break }
    again = distinct.common_factor(repeats)
    parts.push(distinct.without(again))
    repeats = repeats.without(again)
    distinct = again
  }

  parts
}

// Returns the greatest common divisor. Euclid's algorithm would make huge coefficients, so this
// takes the divisor of the two values at a large power of 2, and reads coefficients from its
// digits.
//
// Char, Geddes and Gonnet showed that if the base is more than 1 above twice either's largest
// coefficient, a guess that divides both is the greatest. A large enough base always gives one.
pub fn Polynomial.common_factor(self, other: Polynomial) -> Polynomial {
  if @is_zero() { return other }
  if other.is_zero() { return self }

  var bits = 32
  for n in other.coefficients { bits = max(bits, n.magnitude.bit_length() + 32) }
  while bits <= 1 << 55 {
    decreases (1 << 56) - bits

    guess = from_digits(factors.greatest(@size_at_power(bits), other.size_at_power(bits)), bits)
    if @div(guess) is not none and other.div(guess) is not none { return guess }
    bits *= 2
  }

  panic("a common factor is found before memory runs out")
}

// Returns the value at 2^bits, without its sign.
fn Polynomial.size_at_power(self, bits: Size) -> Nat {
  var value = Integer.from_int(0)
  for coefficient in reverse @coefficients { value = value.shl(bits).add(coefficient) }
  value.magnitude
}

// The digits are in base 2^bits, and each is as near to 0 as it can be, on either side.
fn from_digits(take number: Nat, bits: Size) -> Polynomial {
  proved require bits > 0

  count = number.bit_length() / bits + 2
  half = Integer.from_int(1).shl(bits - 1)
  var rest = number.to_integer(), digits = List<Integer>()
  for _ in 0..count {
    higher = rest.add(half).shr(bits)
    digits.push(rest.sub(higher.shl(bits)))
    rest = higher
  }

  smallest(digits)
}

fn Polynomial.derivative(self) -> Polynomial {
  var slopes = List<Integer>()
  for power in 1..@coefficients.size { slopes.push(@coefficients[power].mul_int(power)) }
  smallest(slopes)
}

// By Gauss's lemma, the product's coefficients have no common factor either.
pub fn Polynomial.mul(self, other: Polynomial) -> Polynomial {
  claim result.is_zero() == (@is_zero() or other.is_zero())

  if @is_zero() { return self }
  if other.is_zero() { return other }

  var total = List.filled(@coefficients.size + other.coefficients.size - 1, Integer.from_int(0))
  for i, a in @coefficients {
    for j, b in other.coefficients { total[i + j] = total[i + j].add(a.mul(b)) }
  }

  Polynomial { coefficients: total }
}

// Divides by a factor that it's known to have.
internal fn Polynomial.without(self, factor: Polynomial) -> Polynomial {
  @div(factor) else panic("a common factor leaves no remainder")
}

// Returns none if there's a remainder. Otherwise, by Gauss's lemma, the quotient is in whole
// numbers.
fn Polynomial.div(self, divisor: Polynomial) -> Polynomial? {
  if divisor.is_zero() { return none }
  degree = divisor.coefficients.size - 1
  var rest = copy @coefficients, quotient = List<Integer>()
  for top in reverse degree..@coefficients.size {
    times = (try rest[top].div_rem_truncated(divisor.coefficients[degree])).quotient
    for power, n in divisor.coefficients {
      at = top - degree + power
      rest[at] = rest[at].sub(n.mul(times))
    }

    quotient.push(times)
  }

  if rest.any(n => not n.is_zero()) { return none }
  smallest(quotient.reversed())
}

// The convolution of two terms, taken as complex exponentials.

import ./complex { Complex }
import ./fraction { Fraction }
import ./term { Amplitude, Shape, Term }

// Whether the rates have exactly the same value, and so do the frequencies.
pub spec fn resonates(a: Shape, b: Shape) -> Bool {
  a.rate.value() == b.rate.value() and a.frequency.value() == b.frequency.value()
}

// Returns terms that add up to the convolution. For real terms, pass each of one's `halves`.
pub fn convolve(a: Term, b: Term) -> List<Term> {
  // A higher power of time appears at resonance, and only there.
  claim if resonates(a.shape, b.shape) {
    result.size == 1 and result[0].shape.power == a.shape.power + b.shape.power + 1
  } else {
    every term in result { term.shape.power <= max(a.shape.power, b.shape.power) }
  }

  (m, n) = (a.shape.power, b.shape.power)
  start = a.shape.start.add(b.shape.start)
  amplitude = a.amplitude.mul(b.amplitude)
  inverse = inverse_gap(a.shape, b.shape) else {
    shape = Shape { ..a.shape, power: m + n + 1, start }
    return [Term { shape, amplitude: amplitude.scale(resonant_weight(m, n)) }]
  }

  at_first = terms_at_pole(Shape { ..a.shape, start }, amplitude, n, inverse)
  at_second = terms_at_pole(Shape { ..b.shape, start }, amplitude, m, inverse.scale("-1"))
  at_first + at_second
}

// Returns 1 / (p - q) for the two poles, or none if they're the same.
fn inverse_gap(a: Shape, b: Shape) -> Complex? {
  claim (result is none) == resonates(a, b)

  a.pole().sub(b.pole()).inverse()
}

// Returns m! n! / (m + n + 1)!, which is t^m convolved with t^n at t = 1.
fn resonant_weight(m: Size, n: Size) -> Fraction {
  var weight = Fraction(1, m + n + 1)
  for k in 1..=min(m, n) { weight = weight.mul(Fraction(k, max(m, n) + k)) }
  weight
}

// Convolving t^m e^(pt) with t^n e^(qt) gives e^(pt) times a polynomial, and e^(qt) times another.
// This returns the first of those, where `own` has m and p, and `inverse` is 1 / (p - q). Its
// weights come from the partial fractions of m! n! / ((s - p)^(m + 1) (s - q)^(n + 1)).
fn terms_at_pole(own: Shape, amplitude: Amplitude, n: Size, inverse: Complex) -> List<Term> {
  claim every term in result { term.shape.power <= own.power }

  var weight = copy inverse
  for k in 1..=n { weight = weight.mul(inverse).scale(Fraction(k)) }

  var terms = List<Term>()
  for power in reverse 0..=own.power {
    terms.push(Term { shape: Shape { ..own, power }, amplitude: amplitude.mul_complex(weight) })

    k = own.power - power + 1
    weight = weight.mul(inverse).scale(Fraction(-power, k).mul(Fraction(n + k)))
  }

  terms
}

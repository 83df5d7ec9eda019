// The convolution of two terms, taken as complex exponentials.

part proofs/convolution

import ./algebra/exponentials { Mode, product }
import ./algebra/gaussian { Gaussian, mean }
import ./algebra/kernel
import ./algebra/sums { sum_of }
import ./complex { Complex }
import ./fraction { Fraction }
import ./term {
  Amplitude, Curve, Form, Shape, Term, as_power, coefficient_of, complex_coefficient_of,
  real_parts_add_up,
}

// Whether the rates have exactly the same value, and so do the frequencies.
pub spec fn resonates(a: Shape, b: Shape) -> Bool {
  a.rate.value() == b.rate.value() and a.frequency.value() == b.frequency.value()
}

// A term's value as a complex exponential, before its real part is taken.
pub spec data Wave { form: Form, modes: List<Mode> }

pub spec fn wave(term: Term) -> Wave {
  Wave { form: term.shape.form(), modes: term.amplitude.modes() }
}

// A curve's coefficient in the convolution of two waves.
pub spec fn of_waves(a: Wave, b: Wave, curve: Curve) -> Gaussian {
  opaque
  product(a.modes, b.modes, curve.exponent).mul(kernel.weight(a.form, b.form, curve.form))
}

pub spec fn Wave.conjugate(self) -> Wave {
  Wave { form: @form.conjugate(), modes: exponentials.conjugate(@modes) }
}

// Its coefficient for two real terms, each of which is the mean of a wave and its conjugate.
pub spec fn of_terms(a: Term, b: Term, curve: Curve) -> Gaussian {
  opaque
  (x, y) = (wave(a), wave(b))
  mean(
    mean(of_waves(x, y, curve), of_waves(x, y.conjugate(), curve)),
    mean(of_waves(x.conjugate(), y, curve), of_waves(x.conjugate(), y.conjugate(), curve)),
  )
}

pub spec fn of_sum_and_term(terms: [Term], driver: Term, curve: Curve) -> Gaussian {
  sum_of(terms, term => of_terms(term, driver, curve))
}

// Its coefficient for two sums, in which every pair of terms counts once.
pub spec fn of_sums(terms: [Term], drivers: [Term], curve: Curve) -> Gaussian {
  sum_of(drivers, driver => of_sum_and_term(terms, driver, curve))
}

// Returns terms that add up to the convolution of two real terms, given the second one's `halves`.
pub fn convolve_halves(term: Term, halves: [Term]) -> List<Term> {
  claim every driver: Term {
    if driver.has_halves(halves) {
      every curve: Curve {
        coefficient_of(result, curve) == of_terms(term, driver, curve)
      }
    }
  } by {
    halves_give_real_part(term, driver, halves, result)
  }

  var response = List<Term>()
  for done, half in halves {
    invariant every curve: Curve {
      complex_coefficient_of(response, curve) == of_halves(term, halves[..done], curve)
    }

    more = convolve(term, half)
    proof responses_add(response, more)
    response.append(more)
  }

  response
}

// Returns terms that add up to the convolution of the two waves.
fn convolve(a: Term, b: Term) -> List<Term> {
  claim every curve: Curve {
    complex_coefficient_of(result, curve) == of_waves(wave(a), wave(b), curve)
  }

  // A higher power of time appears at resonance, and only there.
  claim if resonates(a.shape, b.shape) {
    result.size == 1 and result[0].shape.power == a.shape.power + b.shape.power + 1
  } else {
    every term in result { term.shape.power <= max(a.shape.power, b.shape.power) }
  }

  (m, n) = (a.shape.power, b.shape.power)
  start = a.shape.start.add(b.shape.start)
  amplitude = a.amplitude.mul(b.amplitude)
  inverse = inverse_gap(a.shape, b.shape) else {
    shape = Shape { ..a.shape, power: as_power(m + n + 1), start }
    growing = Term { shape, amplitude: amplitude.scale(resonant_weight(m, n)) }
    proof resonance_is_whole(a, b, growing)
    return [growing]
  }

  at_first = terms_at_pole(Shape { ..a.shape, start }, amplitude, n, inverse)
  at_second = terms_at_pole(Shape { ..b.shape, start }, amplitude, m, inverse.scale("-1"))
  proof gaussian.opposite_gaps(a.shape.form().pole, b.shape.form().pole)
  proof both_poles_are_whole(a, b, amplitude, at_first, at_second)
  at_first + at_second
}

// Returns 1 / (p - q) for the two poles, or none if they're the same.
fn inverse_gap(a: Shape, b: Shape) -> Complex? {
  claim (result is none) == resonates(a, b)
  claim if result is some(inverse) {
    inverse.value() == a.form().pole.sub(b.form().pole).inverse()
  }

  a.pole().sub(b.pole()).inverse()
}

// Returns m! n! / (m + n + 1)!, which is t^m convolved with t^n at t = 1.
fn resonant_weight(m: Size, n: Size) -> Fraction {
  claim result.value() == kernel.at_resonance(m, n)

  (low, high) = (min(m, n), max(m, n))
  proof kernel.resonance_commutes(m, n)
  proof kernel.first_at_resonance(high)
  var weight = Fraction(1, high + 1)
  for k in 0..low {
    invariant weight.value() == kernel.at_resonance(high, k)

    proof kernel.next_at_resonance(high, k)
    weight = weight.mul(Fraction(k + 1, high + k + 2))
  }

  weight
}

// Convolving t^m e^(pt) with t^n e^(qt) gives e^(pt) times a polynomial, and e^(qt) times another.
// This returns the first of those, where `own` has m and p, and `inverse` is 1 / (p - q). Its
// weights come from the partial fractions of m! n! / ((s - p)^(m + 1) (s - q)^(n + 1)).
fn terms_at_pole(own: Shape, amplitude: Amplitude, n: Size, inverse: Complex) -> List<Term> {
  claim every term in result { term.shape.power <= own.power }
  claim result.size == own.power + 1
  claim are_at_pole(result, own.form(), amplitude, n, inverse.value())

  proof kernel.first_at_pole(own.power, inverse.value())
  var weight = copy inverse
  for k in 0..n {
    invariant weight.value() == kernel.at_pole(own.power, k, 0, inverse.value())

    proof kernel.higher_at_pole(own.power, k, inverse.value())
    weight = weight.mul(inverse).scale(Fraction(k + 1))
  }

  var terms = List<Term>()
  for k in 0..=own.power {
    invariant weight.value() == kernel.at_pole(own.power, n, k, inverse.value())
    invariant terms.size == k and are_at_pole(terms, own.form(), amplitude, n, inverse.value())

    power = own.power - k
    terms.push(Term { shape: Shape { ..own, power }, amplitude: amplitude.mul_complex(weight) })
    proof if power > 0 { kernel.next_at_pole(own.power, n, k, inverse.value()) }
    weight = weight.mul(inverse).scale(Fraction(-power, k + 1).mul(Fraction(n + k + 1)))
  }

  terms
}

// Why a convolution of whole signals has a higher power of t at resonance, and nowhere else.

import ../algebra/exponentials { product }
import ../algebra/gaussian { Gaussian, mean }
import ../algebra/kernel { can_give }
import ../algebra/rational
import ../algebra/sums
import ../convolution { Wave, of_sum_and_term, of_sums, of_terms, of_waves, wave }
import ../signal { Signal }
import ../term { Curve, Form, Term, is_standard }
import ./commuting

pub spec fn has_source(a: Signal, b: Signal, term: Term) -> Bool {
  any x in a.terms {
    any y in b.terms { can_give(x.shape.form(), y.shape.form(), term.shape.form()) }
  }
}

pub proof fn term_has_source(a: Signal, b: Signal, response: Signal, term: Term) {
  require response.is_convolution(a, b), response.terms.has(term)
  claim has_source(a, b, term)

  curve = Curve { form: term.shape.form(), exponent: term.amplitude.some_exponent() }
  response.term_stands_alone(term, curve.exponent)
  sums.all_zero(b.terms, driver => of_sum_and_term(a.terms, driver, curve))
  y = b.terms.first_where(item => of_sum_and_term(a.terms, item, curve) != Gaussian.zero())
    else never
  sum_gives_no_other(a, y, curve)
}

proof fn sum_gives_no_other(a: Signal, y: Term, curve: Curve) {
  require y.shape.frequency.top() >= 0, curve.form.pole.imaginary.top >= 0
  require of_sum_and_term(a.terms, y, curve) != Gaussian.zero()
  claim any x in a.terms { can_give(x.shape.form(), y.shape.form(), curve.form) }

  prove every x in a.terms {
    can_give(x.shape.form(), y.shape.form(), curve.form) or of_terms(x, y, curve) == Gaussian.zero()
  } by {
    pair_gives_no_other(x, y, curve)
  }

  sums.all_zero(a.terms, x => of_terms(x, y, curve))
}

proof fn pair_gives_no_other(a: Term, b: Term, curve: Curve) {
  require a.shape.frequency.top() >= 0,
    b.shape.frequency.top() >= 0,
    curve.form.pole.imaginary.top >= 0
  claim can_give(a.shape.form(), b.shape.form(), curve.form)
    or of_terms(a, b, curve) == Gaussian.zero()

  (x, y) = (wave(a), wave(b))

  // None of the four pairs of waves gives any other curve.
  waves_give_no_other(x, y, curve)
  waves_give_no_other(x, y.conjugate(), curve)
  waves_give_no_other(x.conjugate(), y, curve)
  waves_give_no_other(x.conjugate(), y.conjugate(), curve)
}

proof fn waves_give_no_other(x: Wave, y: Wave, curve: Curve) {
  claim can_give(x.form, y.form, curve.form) or of_waves(x, y, curve) == Gaussian.zero()
}

pub spec fn has_grown(response: Signal, x: Term, y: Term) -> Bool {
  any term in response.terms {
    term.shape.form().pole == x.shape.form().pole
      and term.shape.power > x.shape.power + y.shape.power
  }
}

// What two terms give may cancel with another pair's, but not if each is its signal's strongest.
pub proof fn match_grows(a: Signal, b: Signal, response: Signal, in_a: Term, in_b: Term) {
  require response.is_convolution(a, b), a.terms.has(in_a), b.terms.has(in_b)
  require in_a.shape.form().pole == in_b.shape.form().pole
  claim has_grown(response, in_a, in_b)

  (x, y) = (strongest(a.terms, in_a), strongest(b.terms, in_b))
  (at_x, at_y) = (x.amplitude.some_exponent(), y.amplitude.some_exponent())
  exponent = exponentials.lasting_exponent(wave(x).modes, wave(y).modes, at_x, at_y)
  curve = Curve { form: grown(x.shape.form(), y.shape.form()), exponent }
  pair_grows(x, y, curve)
  pair_stands_alone(a, b, x, y, curve)
  coefficient_has_term(response, curve)
}

spec fn grown(a: Form, b: Form) -> Form {
  Form { pole: a.pole, power: a.power + b.power + 1, start: a.start.add(b.start) }
}

// Of two forms with the same pole, the stronger has the higher power, or else the earlier start.
spec fn is_stronger(a: Form, b: Form) -> Bool {
  a.pole == b.pole and (a.power > b.power or (a.power == b.power and a.start.is_below(b.start)))
}

spec fn is_strongest(terms: [Term], term: Term) -> Bool {
  every other in terms { not is_stronger(other.shape.form(), term.shape.form()) }
}

spec fn strongest(terms: [Term], known: Term) -> Term {
  claim result == known
    or (terms.has(result) and is_stronger(result.shape.form(), known.shape.form()))
  claim is_strongest(terms, result)

  last = terms.last() else return known
  best = strongest(terms[..terms.size - 1], known)
  if is_stronger(last.shape.form(), best.shape.form()) { last } else { best }
}

proof fn coefficient_has_term(signal: Signal, curve: Curve) {
  require signal.coefficient(curve) != Gaussian.zero(), curve.form.pole.imaginary.top >= 0
  claim any term in signal.terms { term.shape.form() == curve.form }

  sums.all_zero(signal.terms, term => term.coefficient(curve))
}

proof fn pair_stands_alone(a: Signal, b: Signal, x: Term, y: Term, curve: Curve) {
  require a.terms.has(x), b.terms.has(y), is_strongest(a.terms, x), is_strongest(b.terms, y)
  require x.shape.form().pole == y.shape.form().pole,
    curve.form == grown(x.shape.form(), y.shape.form())
  claim of_sums(a.terms, b.terms, curve) == of_terms(x, y, curve)

  prove every driver in b.terms {
    of_sum_and_term(a.terms, driver, curve)
      == of_terms(x, driver, curve).only_if(driver.shape.form() == y.shape.form())
  } by {
    prove every term in a.terms {
      of_terms(term, driver, curve) == Gaussian.zero()
        or (term.shape.form() == x.shape.form() and driver.shape.form() == y.shape.form())
    } by {
      pair_gives_no_other(term, driver, curve)
      only_strongest_give(x.shape.form(), y.shape.form(), term.shape.form(), driver.shape.form())
    }

    sums.only_one(a.terms, a.terms.find(x) else never, term => of_terms(term, driver, curve))
  }

  sums.only_one(
    b.terms,
    b.terms.find(y) else never,
    driver => of_sum_and_term(a.terms, driver, curve),
  )
}

proof fn only_strongest_give(x: Form, y: Form, a: Form, b: Form) {
  require x.pole == y.pole, x.power >= 0, y.power >= 0, not is_stronger(a, x), not is_stronger(b, y)
  claim if can_give(a, b, grown(x, y)) { a == x and b == y }

  rational.add_keeps_order(y.start, b.start, a.start)
}

proof fn pair_grows(a: Term, b: Term, curve: Curve) {
  require is_standard(a.shape, a.amplitude), is_standard(b.shape, b.amplitude)
  require a.shape.form().pole == b.shape.form().pole,
    curve.form == grown(a.shape.form(), b.shape.form())
  require product(wave(a).modes, wave(b).modes, curve.exponent) != Gaussian.zero()
  claim of_terms(a, b, curve) != Gaussian.zero()

  (x, y, zero) = (wave(a), wave(b), Gaussian.zero())
  prove of_waves(x, y, curve) != zero by {
    kernel.resonance_is_not_zero(a.shape.power, b.shape.power)
  }

  // With no frequency, all four pairs of waves are the same. Otherwise just that one resonates.
  unfold of_terms(a, b, curve)
  if a.shape.frequency.is_zero() {
    is_own_conjugate(a, y, curve)
    is_own_conjugate(b, x, curve)
    is_own_conjugate(b, x.conjugate(), curve)
  } else {
    waves_give_no_other(x, y.conjugate(), curve)
    waves_give_no_other(x.conjugate(), y, curve)
    waves_give_no_other(x.conjugate(), y.conjugate(), curve)
    gaussian.mean_is_halves(of_waves(x, y, curve), zero)
    gaussian.mean_is_halves(mean(of_waves(x, y, curve), zero), zero)
  }
}

proof fn is_own_conjugate(term: Term, other: Wave, curve: Curve) {
  spec own = wave(term)

  require term.shape.frequency.is_zero(), term.amplitude.sine.is_zero()

  claim of_waves(other, own.conjugate(), curve) == of_waves(other, own, curve)
  claim of_waves(own.conjugate(), other, curve) == of_waves(own, other, curve)

  prove every z: Gaussian {
    term.amplitude.conjugate_coefficient(z) == term.amplitude.coefficient(z)
  } by {
    term.amplitude.conjugate_flips_sine(z)
  }

  exponentials.product_scales(
    other.modes,
    own.conjugate().modes,
    own.modes,
    Gaussian.one(),
    curve.exponent,
  )
  commuting.waves_commute(own, other, curve)
}

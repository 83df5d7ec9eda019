// Why a convolution of whole signals has a higher power of t at resonance, and nowhere else.

import ../algebra/gaussian { Gaussian }
import ../algebra/kernel { can_give }
import ../algebra/sums
import ../convolution { Wave, of_sum_and_term, of_terms, of_waves, wave }
import ../signal { Signal }
import ../term { Curve, Term }

pub spec fn has_source(a: Signal, b: Signal, term: Term) -> Bool {
  any x in a.terms {
    any y in b.terms { can_give(x.shape.form(), y.shape.form(), term.shape.form()) }
  }
}

pub proof fn term_has_source(a: Signal, b: Signal, response: Signal, term: Term) {
  require response.is_convolution(a, b), response.terms.has(term)
  claim has_source(a, b, term)

  curve = Curve { form: term.shape.form(), exponent: term.amplitude.some_exponent() }
  response.term_stands_alone(term, curve.exponent)
  sums.all_zero(b.terms, driver => of_sum_and_term(a.terms, driver, curve))
  y = b.terms.first_where(item => of_sum_and_term(a.terms, item, curve) != Gaussian.zero())
    else never
  sum_gives_no_other(a, y, curve)
}

proof fn sum_gives_no_other(a: Signal, y: Term, curve: Curve) {
  require y.shape.frequency.top() >= 0, curve.form.pole.imaginary.top >= 0
  require of_sum_and_term(a.terms, y, curve) != Gaussian.zero()
  claim any x in a.terms { can_give(x.shape.form(), y.shape.form(), curve.form) }

  prove every x in a.terms {
    can_give(x.shape.form(), y.shape.form(), curve.form) or of_terms(x, y, curve) == Gaussian.zero()
  } by {
    pair_gives_no_other(x, y, curve)
  }

  sums.all_zero(a.terms, x => of_terms(x, y, curve))
}

proof fn pair_gives_no_other(a: Term, b: Term, curve: Curve) {
  require a.shape.frequency.top() >= 0,
    b.shape.frequency.top() >= 0,
    curve.form.pole.imaginary.top >= 0
  claim can_give(a.shape.form(), b.shape.form(), curve.form)
    or of_terms(a, b, curve) == Gaussian.zero()

  (x, y) = (wave(a), wave(b))
  unfold of_terms(a, b, curve)
  waves_give_no_other(x, y, curve)
  waves_give_no_other(x, y.conjugate(), curve)
  waves_give_no_other(x.conjugate(), y, curve)
  waves_give_no_other(x.conjugate(), y.conjugate(), curve)
}

proof fn waves_give_no_other(x: Wave, y: Wave, curve: Curve) {
  claim can_give(x.form, y.form, curve.form) or of_waves(x, y, curve) == Gaussian.zero()

  unfold of_waves(x, y, curve)
  unfold kernel.weight(x.form, y.form, curve.form)
}

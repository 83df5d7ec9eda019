// Why a signal has only one form, and why it can be scaled or convolved a term at a time.

part of signal

// No other term has a coefficient of a curve with this one's form.
pub proof fn Signal.term_stands_alone(self, term: Term, z: Gaussian) {
  spec curve = Curve { form: term.shape.form(), exponent: z }

  require @terms.has(term)

  claim term.amplitude.coefficient(z) == curve.form.undivided(@coefficient(curve))

  sums.only_one(@terms, @terms.find(term) else never, item => item.coefficient(curve))
  term.coefficient_gives_amplitude(z)
}

proof fn has_same_term(a: Signal, b: Signal, term: Term) {
  require a.terms.has(term), every curve: Curve { a.coefficient(curve) == b.coefficient(curve) }
  claim b.terms.has(term)

  if b.terms.first_where(item => item.shape.form() == term.shape.form()) is some(found) {
    prove every z: Gaussian {
      term.amplitude.coefficient(z) == found.amplitude.coefficient(z)
    } by {
      b.term_stands_alone(found, z)
    }

    term.amplitude.equals_by_coefficients(found.amplitude)
  } else {
    curve = Curve { form: term.shape.form(), exponent: term.amplitude.some_exponent() }
    a.term_stands_alone(term, curve.exponent)
    sums.all_zero(b.terms, item => item.coefficient(curve))
  }
}

pub proof fn Signal.equals_by_coefficients(self, other: Signal) {
  require every curve: Curve { @coefficient(curve) == other.coefficient(curve) }
  claim self == other

  prove every term in @terms { other.terms.has(term) } by { has_same_term(self, other, term) }
  prove every term in other.terms { @terms.has(term) } by { has_same_term(other, self, term) }

  same_members_sorted(@terms, other.terms, (a, b) => a.precedes(b))
}

proof fn terms_scale(terms: [Term], scaled: [Term], factor: Rational) {
  require scaled.size == terms.size
  require every i, term in terms { scaled[i].is_multiple(term, factor) }
  claim every curve: Curve {
    coefficient_of(scaled, curve) == coefficient_of(terms, curve).scale(factor)
  } by {
    prove every i, term in terms {
      scaled[i].coefficient(curve) == term.coefficient(curve).scale(factor)
    } by {
      scaled[i].multiple_scales(term, factor, curve)
    }

    sums.scaled(
      terms,
      term => term.coefficient(curve),
      scaled,
      term => term.coefficient(curve),
      Gaussian.from_real(factor),
    )
  }
}

spec fn has_gained_response(total: Total, earlier: Total, terms: [Term], driver: Term) -> Bool {
  every curve: Curve {
    total.coefficient(curve)
      == earlier.coefficient(curve).add(convolution.of_sum_and_term(terms, driver, curve))
  }
}

proof fn gains_one_more_response(total: Total, terms: [Term], driver: Term, done: Int) {
  require 0 <= done < terms.size
  claim every curve: Curve {
    before = total.coefficient(curve).add(convolution.of_sum_and_term(terms[..done], driver, curve))
    after =
      total.coefficient(curve).add(convolution.of_sum_and_term(terms[..done + 1], driver, curve))
    after == before.add(convolution.of_terms(terms[done], driver, curve))
  }
}

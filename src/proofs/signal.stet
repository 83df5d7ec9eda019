// Why merging terms keeps their sum, and why a signal has only one form.

part of signal

// The coefficient of the term that this entry will become.
spec fn entry_coefficient(entry: MapEntry<Shape, AmplitudeTotal>, curve: Curve) -> Gaussian {
  opaque
  mean(complex_coefficient(entry, curve), complex_coefficient(entry, curve.conjugate()).conjugate())
}

spec fn complex_coefficient(entry: MapEntry<Shape, AmplitudeTotal>, curve: Curve) -> Gaussian {
  entry.value.coefficient(curve.exponent).only_if(entry.key.form() == curve.form)
}

proof fn like_terms_add(before: AmplitudeTotal, added: Term, after: AmplitudeTotal, curve: Curve) {
  spec entry = MapEntry { key: added.shape, value: before }

  require every z: Gaussian {
    after.coefficient(z) == before.coefficient(z).add(added.amplitude.coefficient(z))
  }

  claim entry_coefficient(MapEntry { ..entry, value: after }, curve)
    == entry_coefficient(entry, curve).add(added.coefficient(curve))

  mirror = curve.conjugate()
  (x, y) = (complex_coefficient(entry, mirror), added.complex_coefficient(mirror))
  gaussian.conjugate_distributes(x, y)
  gaussian.means_add(
    complex_coefficient(entry, curve),
    x.conjugate(),
    added.complex_coefficient(curve),
    y.conjugate(),
  )
}

spec fn are_finished(terms: [Term], entries: [MapEntry<Shape, AmplitudeTotal>]) -> Bool {
  terms.size == entries.size and every i, term in terms {
    term.shape == entries[i].key
      and is_standard(term.shape, term.amplitude)
      and term.amplitude.is_zero() == entries[i].value.is_zero()
      and every z: Gaussian {
        term.amplitude.coefficient(z) == entries[i].value.coefficient(z)
      }
  }
}

proof fn finishing_keeps_sum(
  terms: [Term],
  entries: [MapEntry<Shape, AmplitudeTotal>],
  curve: Curve,
) {
  require are_finished(terms, entries)
  claim coefficient_of(terms, curve) == sum_of(entries, entry => entry_coefficient(entry, curve))
}

proof fn gains_one_more(total: Total, terms: [Term], done: Int) {
  require 0 <= done < terms.size
  claim every curve: Curve {
    before = total.coefficient(curve).add(coefficient_of(terms[..done], curve))
    after = total.coefficient(curve).add(coefficient_of(terms[..done + 1], curve))
    after == before.add(terms[done].coefficient(curve))
  } by {
    sums.one_more(total.coefficient(curve), terms, done, term => term.coefficient(curve))
  }
}

// No other term has a coefficient of a curve with this one's form.
pub proof fn Signal.term_stands_alone(self, term: Term, z: Gaussian) {
  spec curve = Curve { form: term.shape.form(), exponent: z }

  require @terms.has(term)

  claim term.amplitude.coefficient(z) == curve.form.undivided(@coefficient(curve))

  sums.only_one(@terms, @terms.find(term) else never, item => item.coefficient(curve))
  term.coefficient_gives_amplitude(z)
}

proof fn has_same_term(a: Signal, b: Signal, term: Term) {
  require a.terms.has(term), every curve: Curve { a.coefficient(curve) == b.coefficient(curve) }
  claim b.terms.has(term)

  if b.terms.first_where(item => item.shape.form() == term.shape.form()) is some(found) {
    prove every z: Gaussian {
      term.amplitude.coefficient(z) == found.amplitude.coefficient(z)
    } by {
      b.term_stands_alone(found, z)
    }

    term.amplitude.equals_by_coefficients(found.amplitude)
  } else {
    curve = Curve { form: term.shape.form(), exponent: term.amplitude.some_exponent() }
    a.term_stands_alone(term, curve.exponent)
    sums.all_zero(b.terms, item => item.coefficient(curve))
  }
}

pub proof fn Signal.equals_by_coefficients(self, other: Signal) {
  require every curve: Curve { @coefficient(curve) == other.coefficient(curve) }
  claim self == other

  prove every term in @terms { other.terms.has(term) } by { has_same_term(self, other, term) }
  prove every term in other.terms { @terms.has(term) } by { has_same_term(other, self, term) }

  same_members_sorted(@terms, other.terms, (a, b) => a.precedes(b))
}

proof fn terms_scale(terms: [Term], scaled: [Term], factor: Rational) {
  require scaled.size == terms.size
  require every i, term in terms { scaled[i].is_multiple(term, factor) }
  claim every curve: Curve {
    coefficient_of(scaled, curve) == coefficient_of(terms, curve).scale(factor)
  } by {
    prove every i, term in terms {
      scaled[i].coefficient(curve) == term.coefficient(curve).scale(factor)
    } by {
      scaled[i].multiple_scales(term, factor, curve)
    }

    sums.scaled(
      terms,
      term => term.coefficient(curve),
      scaled,
      term => term.coefficient(curve),
      Gaussian.from_real(factor),
    )
  }
}

spec fn Total.has_gained_response(self, earlier: Total, terms: [Term], driver: Term) -> Bool {
  every curve: Curve {
    @coefficient(curve)
      == earlier.coefficient(curve).add(convolution.of_sum_and_term(terms, driver, curve))
  }
}

proof fn gains_one_more_response(total: Total, terms: [Term], driver: Term, done: Int) {
  require 0 <= done < terms.size
  claim every curve: Curve {
    before = total.coefficient(curve).add(convolution.of_sum_and_term(terms[..done], driver, curve))
    after =
      total.coefficient(curve).add(convolution.of_sum_and_term(terms[..done + 1], driver, curve))
    after == before.add(convolution.of_terms(terms[done], driver, curve))
  }
}

// Why merging terms keeps their sum.

part of total

// The coefficient of the term that this entry will become.
spec fn entry_coefficient(entry: MapEntry<Shape, AmplitudeTotal>, curve: Curve) -> Gaussian {
  opaque
  mean(complex_coefficient(entry, curve), complex_coefficient(entry, curve.conjugate()).conjugate())
}

spec fn complex_coefficient(entry: MapEntry<Shape, AmplitudeTotal>, curve: Curve) -> Gaussian {
  entry.value.coefficient(curve.exponent).only_if(entry.key.form() == curve.form)
}

proof fn like_terms_add(before: AmplitudeTotal, added: Term, after: AmplitudeTotal, curve: Curve) {
  spec entry = MapEntry { key: added.shape, value: before }

  require every z: Gaussian {
    after.coefficient(z) == before.coefficient(z).add(added.amplitude.coefficient(z))
  }

  claim entry_coefficient(MapEntry { ..entry, value: after }, curve)
    == entry_coefficient(entry, curve).add(added.coefficient(curve))

  mirror = curve.conjugate()
  (x, y) = (complex_coefficient(entry, mirror), added.complex_coefficient(mirror))
  gaussian.conjugate_distributes(x, y)
  gaussian.means_add(
    complex_coefficient(entry, curve),
    x.conjugate(),
    added.complex_coefficient(curve),
    y.conjugate(),
  )
}

spec fn are_finished(terms: [Term], entries: [MapEntry<Shape, AmplitudeTotal>]) -> Bool {
  terms.size == entries.size and every i, term in terms {
    term.shape == entries[i].key
      and is_standard(term.shape, term.amplitude)
      and term.amplitude.is_zero() == entries[i].value.is_zero()
      and every z: Gaussian {
        term.amplitude.coefficient(z) == entries[i].value.coefficient(z)
      }
  }
}

proof fn finishing_keeps_sum(
  terms: [Term],
  entries: [MapEntry<Shape, AmplitudeTotal>],
  curve: Curve,
) {
  require are_finished(terms, entries)
  claim coefficient_of(terms, curve) == sum_of(entries, entry => entry_coefficient(entry, curve))
}

proof fn gains_one_more(total: Total, terms: [Term], done: Int) {
  require 0 <= done < terms.size
  claim every curve: Curve {
    before = total.coefficient(curve).add(coefficient_of(terms[..done], curve))
    after = total.coefficient(curve).add(coefficient_of(terms[..done + 1], curve))
    after == before.add(terms[done].coefficient(curve))
  } by {
    sums.one_more(total.coefficient(curve), terms, done, term => term.coefficient(curve))
  }
}

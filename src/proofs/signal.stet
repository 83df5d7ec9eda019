// Why merging terms keeps their sum, and why a signal has only one form.

part of signal

spec fn entry_coefficient(entry: MapEntry<Shape, Amplitude>, curve: Curve) -> Gaussian {
  Term { shape: entry.key, amplitude: entry.value }.coefficient(curve)
}

proof fn gains_one_more(total: Total, terms: [Term], done: Int) {
  require 0 <= done < terms.size
  claim every curve: Curve {
    before = total.coefficient(curve).add(coefficient_of(terms[..done], curve))
    after = total.coefficient(curve).add(coefficient_of(terms[..done + 1], curve))
    after == before.add(terms[done].coefficient(curve))
  } by {
    sums.one_more(total.coefficient(curve), terms, done, term => term.coefficient(curve))
  }
}

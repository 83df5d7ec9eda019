// Merges terms as they're added, and puts them in a signal's order at the end.

part proofs/total

import ./algebra/gaussian { Gaussian, mean }
import ./algebra/sums { sum_of }
import ./fraction { Fraction }
import ./order { is_in_order }
import ./term { AmplitudeTotal, Curve, Shape, Term, coefficient_of, is_standard }

// A sum that's still being added to.
internal type Total {
  internal readonly amplitudes: Map<Shape, AmplitudeTotal> = Map(),
  nonzero: Size = 0,
}
  claim every shape, amplitude in @amplitudes {
    shape.frequency.top() > 0 or (shape.frequency.top() == 0 and amplitude.has_no_sine())
  }
  claim @nonzero == @amplitudes.values().count(amplitude => not amplitude.is_zero())

internal spec fn Total.coefficient(self, curve: Curve) -> Gaussian {
  opaque
  sum_of(@amplitudes.entry_list(), entry => entry_coefficient(entry, curve))
}

internal spec fn Total.has_gained(self, earlier: Total, terms: [Term]) -> Bool {
  every curve: Curve {
    @coefficient(curve) == earlier.coefficient(curve).add(coefficient_of(terms, curve))
  }
}

spec fn is_from(term: Term, shape: Shape) -> Bool {
  shape.start == term.shape.start and shape.rate == term.shape.rate
}

internal fn Total.new() -> Total {
  claim every curve: Curve { result.coefficient(curve) == Gaussian.zero() }

  Total {}
}

// A split asks this at every start, so it mustn't take time for each term.
internal fn Total.is_zero(self) -> Bool { @nonzero == 0 }

internal fn Total.add(edit self, take term: Term) {
  claim every curve: Curve {
    @coefficient(curve) == (old self).coefficient(curve).add(term.coefficient(curve))
  }

  claim every shape, _ in @amplitudes { (old @amplitudes).has(shape) or is_from(term, shape) }

  standard = term.standard()
  spec added = standard
  Term { shape, amplitude } = standard
  edit sum = @amplitudes.get_or_insert(shape, AmplitudeTotal())
  spec before = sum
  was_zero = sum.is_zero()
  sum.add(amplitude)
  @nonzero += Int(was_zero) - Int(sum.is_zero())
  spec after = sum
  prove every curve: Curve {
    @coefficient(curve) == (old self).coefficient(curve).add(added.coefficient(curve))
  } by {
    like_terms_add(before, added, after, curve)
    sums.updated(
      (old @amplitudes).entry_list(),
      shape,
      after,
      added.coefficient(curve),
      entry => entry_coefficient(entry, curve),
    )
  }
}

internal fn Total.add_all(edit self, take terms: List<Term>) {
  claim @has_gained(old self, terms)
  claim every shape, _ in @amplitudes {
    (old @amplitudes).has(shape) or terms.any(term => is_from(term, shape))
  }

  for done, term in take terms {
    @add(term)
    proof gains_one_more(old self, old terms, done)
  }
}

internal spec fn have_begun(terms: [Term], time: Fraction) -> Bool {
  every term in terms { not time.value().is_below(term.shape.start.value()) }
}

internal spec fn is_restarted(terms: [Term], start: Fraction, shape: Shape) -> Bool {
  shape.start == start and terms.any(term => term.shape.rate == shape.rate)
}

// Adds what the terms are from `start` on, written from that start. `watch` is shown the terms that
// each one becomes, which are too many to keep.
internal fn Total.add_restarted(
  edit self,
  terms: [Term],
  start: Fraction,
  watch: fn([Term]) = ignore,
) {
  proved require have_begun(terms, start)
  claim every shape, _ in @amplitudes {
    (old @amplitudes).has(shape) or is_restarted(terms, start, shape)
  }

  for term in terms {
    expansion = term.restarted(start)
    watch(expansion)
    @add_all(expansion)
  }
}

internal fn ignore(_terms: [Term]) {}

// Returns the terms of the signal that it adds up to.
internal fn Total.finish(take self) -> List<Term> {
  claim result.all_distinct(term => term.shape.form())
  claim every term in result {
    not term.amplitude.is_zero() and is_standard(term.shape, term.amplitude)
  }

  claim is_in_order(result)
  claim every curve: Curve { coefficient_of(result, curve) == @coefficient(curve) }
  claim every term in result { @amplitudes.has(term.shape) }
  claim result.is_empty() == @is_zero()

  spec entries = @amplitudes.entry_list()
  var terms = List<Term>()
  for done, (shape, amplitude) in take @amplitudes.into_list() {
    invariant are_finished(terms, entries[..done])

    terms.push(Term { shape, amplitude: amplitude.finish() })
  }

  spec all = terms
  prove all.all_distinct(term => term.shape.form())  // This saves a long search.
  prove (old self).is_zero() == all.all(term => term.amplitude.is_zero())
  terms.retain(term => not term.amplitude.is_zero())
  spec unsorted = terms
  sorted = order.sorted(terms)
  prove every curve: Curve {
    coefficient_of(sorted, curve) == sum_of(entries, entry => entry_coefficient(entry, curve))
  } by {
    finishing_keeps_sum(all, entries, curve)
    sums.filtered(all, term => not term.amplitude.is_zero(), term => term.coefficient(curve))
    sums.reordered(sorted, unsorted, term => term.coefficient(curve))
  }

  sorted
}

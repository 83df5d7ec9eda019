// Finds what persists of a signal, by the rule that `Signal.split` gives.

import ./order { is_in_order }
import ./term { Term }
import ./total { Total, is_restarted }

internal fn persisting_sum(terms: [Term]) -> Total {
  proved require is_in_order(terms)
  claim every shape, _ in result.amplitudes { not shape.rate.is_negative() }

  var total = Total()
  lasting = terms.filter(term => not term.shape.rate.is_negative())
  proof order.filter_keeps_order(terms, term => not term.shape.rate.is_negative())
  for _pole, alike in lasting.group_by(term => term.shape.pole()) {
    invariant every shape, _ in total.amplitudes { not shape.rate.is_negative() }

    prove identical(alike, lasting.filter(term => term.shape.pole() == _pole))
    proof order.filter_keeps_order(lasting, term => term.shape.pole() == _pole)
    total.add_all(persisting_part(alike))
  }

  total
}

// Returns what persists of terms that have one rate and frequency.
fn persisting_part(alike: [Term]) -> List<Term> {
  proved require alike.size > 0, is_in_order(alike)
  claim every term in result { alike.any(source => source.shape.rate == term.shape.rate) }

  last = alike[alike.size - 1].shape.start
  opening = alike.find_where(term => term.shape.start != alike[0].shape.start) else alike.size

  // The terms so far add up to the long-run formula when all the later ones cancel. Those are
  // summed from the back, and all written from the last start, so that one total serves throughout.
  var later = Total(), needed = alike.size
  for at in reverse opening..alike.size {
    invariant every shape, _ in later.amplitudes { is_restarted(alike, last, shape) }

    later.add_all(alike[at].restarted(last))
    if later.is_zero() and alike[at - 1].shape.start != alike[at].shape.start { needed = at }
  }

  if needed < alike.size {
    var early = Total()
    early.add_restarted(alike[..needed], alike[needed - 1].shape.start)
    return early.finish()
  }

  // Only the last start qualifies, and the total lacks just the terms of the first.
  later.add_restarted(alike[..opening], last)
  later.finish()
}

import ./samples { Sample, signal_of }
import ./signal { Signal }

test "a total knows whether it's zero after each term" (f: Sample, g: Sample) {
  (a, b) = (signal_of(f), signal_of(f).mul(signal_of(g)))
  terms = [a, a.neg(), b, a, b.neg(), a.neg()].flat_map(signal => signal.terms)
  var total = Total()
  for at, term in terms {
    total.add(term)
    expect total.is_zero() == (Signal(terms[..at]) == Signal([term]).neg())
  }

  expect total.is_zero()
}

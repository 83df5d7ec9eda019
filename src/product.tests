import ./awkward { Awkward, AwkwardTerm, Number, Short, awkward_signal }
import ./samples { Quarters, Sample, Switched, is_close, model_at, signal_of }
import ./signal { Signal, step_at }

test "a product's value is the product of the values" (f: Sample, g: Sample, time: Quarters) {
  (a, b) = (signal_of(f), signal_of(g))
  (exact_time, t) = (Fraction(time, 4), F64(time) / 4.0)
  product = a.mul(b)
  expect is_close(product.at(exact_time), model_at(f, t) * model_at(g, t))
  expect product.exact_at(exact_time) == a.exact_at(exact_time).mul(b.exact_at(exact_time))
}

test "a product has one form, however it's built" (f: Sample, g: Sample, h: Sample) {
  (a, b, c) = (signal_of(f), signal_of(g), signal_of(h))
  expect a.mul(b) == b.mul(a)
  expect a.mul(b).mul(c) == a.mul(b.mul(c))
  expect a.mul(b.add(c)) == a.mul(b).add(a.mul(c))
}

test "a product is the same a term at a time" (f: Switched, g: AwkwardTerm) {
  // What has begun is worth merging at some of the gate's starts, and not at others.
  signal = each(f.signal(), f.signal().add(awkward_signal([g])))
  gate = Signal.sum(List.filled_by(5, n => step_at(Fraction(2 * n - 2, 3)).scale(Fraction(n + 1))))
  product = Signal.sum(gate.terms.map(term => signal.mul(Signal([term]))))
  expect signal.mul(gate) == product and gate.mul(signal) == product
}

test "awkward products are exact" (f: Awkward, g: Short, h: AwkwardTerm, time: Number) {
  (a, b, c, t) = (awkward_signal(f), awkward_signal(g), awkward_signal([h]), time.as_time())
  product = a.mul(b)
  expect product.exact_at(t) == a.exact_at(t).mul(b.exact_at(t))
  expect product == b.mul(a)
  expect a.mul(b.add(c)) == product.add(a.mul(c))
  expect product.derivative() == a.derivative().mul(b).add(a.mul(b.derivative()))
}

import ./awkward { Awkward, AwkwardTerm, Number, Short, awkward_signal }
import ./samples { Halves, Quarters, Sample, TermSample, exact, is_close, model_at, signal_of }

test "sums, multiples and delays agree with the model" (
  f: Sample,
  g: Sample,
  n: Halves,
  time: Quarters,
) {
  (a, b) = (signal_of(f), signal_of(g))
  (exact_time, t) = (Fraction(time, 4), F64(time) / 4.0)
  expect is_close(a.at(exact_time), model_at(f, t))
  expect is_close(a.add(b).at(exact_time), model_at(f, t) + model_at(g, t))
  expect is_close(a.sub(b).at(exact_time), model_at(f, t) - model_at(g, t))
  expect is_close(a.scale(exact(n)).at(exact_time), model_at(f, t) * F64(n) / 2.0)
  expect is_close(a.delay(exact(n)).at(exact_time), model_at(f, t - F64(n) / 2.0))
  expect is_close(a.mul_constant(Constant.sin("1")).at(exact_time), model_at(f, t) * (1.0).sin())
}

test "a sum has one form, however it's built" (f: Sample, g: Sample, h: Sample) {
  (a, b, c) = (signal_of(f), signal_of(g), signal_of(h))
  expect a.add(b).add(c) == Signal.sum([c, b, a])
  expect a.add(b).sub(b) == a
  expect Signal(a.terms.reversed()) == a
}

test "a total knows whether it's zero after each term" (f: Sample, g: Sample) {
  (a, b) = (signal_of(f), signal_of(f).mul(signal_of(g)))
  terms = [a, a.neg(), b, a, b.neg(), a.neg()].flat_map(signal => signal.terms)
  var total = Total()
  for at, term in terms {
    total.add(term)
    expect total.is_zero() == (Signal(terms[..at]) == Signal([term]).neg())
  }

  expect total.is_zero()
}

test "a product's value is the product of the values" (f: Sample, g: Sample, time: Quarters) {
  (a, b) = (signal_of(f), signal_of(g))
  (exact_time, t) = (Fraction(time, 4), F64(time) / 4.0)
  product = a.mul(b)
  expect is_close(product.at(exact_time), model_at(f, t) * model_at(g, t))
  expect product.exact_at(exact_time) == a.exact_at(exact_time).mul(b.exact_at(exact_time))
}

test "a product has one form, however it's built" (f: Sample, g: Sample, h: Sample) {
  (a, b, c) = (signal_of(f), signal_of(g), signal_of(h))
  expect a.mul(b) == b.mul(a)
  expect a.mul(b).mul(c) == a.mul(b.mul(c))
  expect a.mul(b.add(c)) == a.mul(b).add(a.mul(c))
}

test "a derivative is the slope just after each time" (f: Sample, time: Quarters) {
  (signal, t, tiny) = (signal_of(f), Fraction(time, 4), Fraction(1, 10).pow(20))
  rise = signal.exact_at(t.add(tiny)).sub(signal.exact_at(t))
  expect is_close(signal.derivative().at(t), rise.to_float() * 1e20)
}

test "derivatives and integrals undo each other" (f: Sample, g: Sample) {
  signal = each(signal_of(f), signal_of(f).mul(signal_of(g)))
  expect signal.integral().derivative() == signal
  expect signal.integral().jumps().is_zero()
  expect signal.derivative().integral().add(signal.jumps()) == signal
}

test "derivatives follow the product rule" (f: Sample, g: Sample) {
  (a, b) = (signal_of(f), signal_of(g))
  expect a.mul(b).derivative() == a.derivative().mul(b).add(a.mul(b.derivative()))
}

test "a split loses nothing, and puts each term on the right side" (f: Sample, g: Sample) {
  signal = each(signal_of(f), signal_of(f).mul(signal_of(g)))
  Split { fading, persisting } = signal.split()
  expect fading.add(persisting) == signal
  expect fading.at("1000000") == 0.0
  expect persisting.terms.all(term => not term.shape.rate.is_negative())
  expect persisting.is_zero() == (signal.at("1000000") == 0.0)
  expect fading.split().persisting.is_zero() and persisting.split().fading.is_zero()
}

test "what happens for a while doesn't change what persists" (f: Sample, g: Sample) {
  step = signal_of([TermSample { rate: 0, frequency: 0, power: 0, start: 0, cosine: 2, sine: 0 }])
  burst = signal_of(g).sub(signal_of(g).mul(step.delay("2")))
  before = signal_of(f).split().persisting
  after = signal_of(f).add(burst).split().persisting
  expect burst.split().persisting.is_zero()
  expect after.mul(step.delay("2")) == before.mul(step.delay("2"))
}

// The model: a term's value as its definition gives it, with no merging and no complex numbers.
fn defined_value(term: Term, time: Fraction) -> Constant {
  Term { shape, amplitude } = term
  x = time.sub(shape.start)
  if x.is_negative() { return Constant.zero() }
  angle = shape.frequency.mul(x)
  wave = amplitude.cosine.mul(Constant.cos(angle)).add(amplitude.sine.mul(Constant.sin(angle)))
  wave.mul(Constant.exp(shape.rate.mul(x))).scale(x.pow(shape.power))
}

test "awkward sums and delays have exactly their terms' values" (
  f: Awkward,
  g: Awkward,
  time: Number,
  delay: Number,
) {
  (a, b, t) = (awkward_signal(f), awkward_signal(g), time.as_time())
  expect a.exact_at(t) == Constant.sum(f.map(term => defined_value(term.exact(), t)))
  expect a.sub(b).exact_at(t) == a.exact_at(t).sub(b.exact_at(t))
  expect a.delay(delay.as_time()).exact_at(t) == a.exact_at(t.sub(delay.as_time()))
  expect a.add(b) == b.add(a) and a.add(b).sub(b) == a
}

test "awkward products are exact" (f: Awkward, g: Short, h: AwkwardTerm, time: Number) {
  (a, b, c, t) = (awkward_signal(f), awkward_signal(g), awkward_signal([h]), time.as_time())
  product = a.mul(b)
  expect product.exact_at(t) == a.exact_at(t).mul(b.exact_at(t))
  expect product == b.mul(a)
  expect a.mul(b.add(c)) == product.add(a.mul(c))
  expect product.derivative() == a.derivative().mul(b).add(a.mul(b.derivative()))
}

test "awkward derivatives and integrals undo each other" (f: Awkward) {
  signal = awkward_signal(f)
  integral = signal.integral()
  expect integral.derivative() == signal and integral.jumps().is_zero()
  expect signal.derivative().integral().add(signal.jumps()) == signal
}

test "an awkward split leaves only decay in what fades" (f: Awkward, g: Short) {
  // Every sample has started by the time of this step, which switches g off.
  late =
    Signal([Term { shape: Shape { start: "40" }, amplitude: Amplitude { cosine: Constant("1") } }])
  burst = awkward_signal(g).sub(awkward_signal(g).mul(late))
  signal = awkward_signal(f).add(burst)
  Split { fading, persisting } = signal.split()
  expect fading.add(persisting) == signal
  expect fading.mul(late).terms.all(term => term.shape.rate.is_negative())
  expect persisting.terms.all(term => not term.shape.rate.is_negative())
  expect persisting.is_zero() == signal.mul(late).terms.all(term => term.shape.rate.is_negative())
}

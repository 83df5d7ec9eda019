import ./awkward { Awkward, Number, awkward_signal }
import ./samples { Halves, Quarters, Sample, defined_value, exact, is_close, model_at, signal_of }

test "sums, multiples and delays agree with the model" (
  f: Sample,
  g: Sample,
  n: Halves,
  time: Quarters,
) {
  (a, b) = (signal_of(f), signal_of(g))
  (exact_time, t) = (Fraction(time, 4), F64(time) / 4.0)
  expect is_close(a.at(exact_time), model_at(f, t))
  expect is_close(a.add(b).at(exact_time), model_at(f, t) + model_at(g, t))
  expect is_close(a.sub(b).at(exact_time), model_at(f, t) - model_at(g, t))
  expect is_close(a.scale(exact(n)).at(exact_time), model_at(f, t) * F64(n) / 2.0)
  expect is_close(a.delay(exact(n)).at(exact_time), model_at(f, t - F64(n) / 2.0))
  expect is_close(a.mul_constant(Constant.sin("1")).at(exact_time), model_at(f, t) * (1.0).sin())
}

test "a sum has one form, however it's built" (f: Sample, g: Sample, h: Sample) {
  (a, b, c) = (signal_of(f), signal_of(g), signal_of(h))
  expect a.add(b).add(c) == Signal.sum([c, b, a])
  expect a.add(b).sub(b) == a
  expect Signal(a.terms.reversed()) == a
}

test "a derivative is the slope just after each time" (f: Sample, time: Quarters) {
  (signal, t, tiny) = (signal_of(f), Fraction(time, 4), Fraction(1, 10).pow(20))
  rise = signal.exact_at(t.add(tiny)).sub(signal.exact_at(t))
  expect is_close(signal.derivative().at(t), rise.to_float() * 1e20)
}

test "the value just before a time is the limit of earlier ones" (f: Sample, time: Quarters) {
  (signal, t, tiny) = (signal_of(f), Fraction(time, 4), Fraction(1, 10).pow(20))
  expect is_close(signal.exact_before(t).to_float(), signal.at(t.sub(tiny)))

  jump = signal.jumps().exact_at(t).sub(signal.jumps().exact_at(t.sub(tiny)))
  expect signal.exact_before(t).add(jump) == signal.exact_at(t)
}

test "derivatives and integrals undo each other" (f: Sample, g: Sample) {
  signal = each(signal_of(f), signal_of(f).mul(signal_of(g)))
  expect signal.integral().derivative() == signal
  expect signal.integral().jumps().is_zero()
  expect signal.derivative().integral().add(signal.jumps()) == signal
}

test "derivatives follow the product rule" (f: Sample, g: Sample) {
  (a, b) = (signal_of(f), signal_of(g))
  expect a.mul(b).derivative() == a.derivative().mul(b).add(a.mul(b.derivative()))
}

test "awkward sums and delays have exactly their terms' values" (
  f: Awkward,
  g: Awkward,
  time: Number,
  delay: Number,
) {
  (a, b, t) = (awkward_signal(f), awkward_signal(g), time.as_time())
  expect a.exact_at(t) == Constant.sum(f.map(term => defined_value(term.exact(), t)))
  expect a.sub(b).exact_at(t) == a.exact_at(t).sub(b.exact_at(t))
  expect a.delay(delay.as_time()).exact_at(t) == a.exact_at(t.sub(delay.as_time()))
  expect a.add(b) == b.add(a) and a.add(b).sub(b) == a
}

test "awkward derivatives and integrals undo each other" (f: Awkward) {
  signal = awkward_signal(f)
  integral = signal.integral()
  expect integral.derivative() == signal and integral.jumps().is_zero()
  expect signal.derivative().integral().add(signal.jumps()) == signal
}

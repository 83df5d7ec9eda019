import ./samples { Halves, Quarters, Sample, exact, is_close, model_at, signal_of }

// Integrates from -1, before which no sample starts. Every jump is at a multiple of 1/4, so within
// each 64th the curve is smooth, and Gauss's rule of three points is nearly exact.
fn area(until_quarters: Int, curve: fn(F64) -> F64) -> F64 {
  offset = (0.6).sqrt() / 128.0
  var total = 0.0
  for cell in -64..16 * until_quarters {
    x = (F64(cell) + 0.5) / 64.0
    total += (5.0 * curve(x - offset) + 8.0 * curve(x) + 5.0 * curve(x + offset)) / (18.0 * 64.0)
  }

  total
}

test "a convolution agrees with numerical integration" (f: Sample, g: Sample, time: Quarters) {
  t = F64(time) / 4.0
  modeled = area(time + 4, x => model_at(f, x) * model_at(g, t - x))
  expect is_close(signal_of(f).convolve(signal_of(g)).at(Fraction(time, 4)), modeled)
}

test "an integral agrees with numerical integration" (f: Sample, time: Quarters) {
  expect is_close(signal_of(f).integral().at(Fraction(time, 4)), area(time, x => model_at(f, x)))
}

test "convolution gives the same formula in either order" (f: Sample, g: Sample, h: Sample) {
  // A product has coefficients that aren't fractions.
  a = each(signal_of(f), signal_of(f).mul(signal_of(h)))
  b = signal_of(g)
  (forward, backward) = (a.convolve(b), b.convolve(a))
  expect forward == backward and "{forward}" == "{backward}"
}

test "a convolution has one form, however it's built" (f: Sample, g: Sample, h: Sample, n: Halves) {
  (a, b, c) = (signal_of(f), signal_of(g), signal_of(h))
  expect a.convolve(b).convolve(c) == a.convolve(b.convolve(c))
  expect a.convolve(b.add(c)) == a.convolve(b).add(a.convolve(c))
  expect a.delay(exact(n)).convolve(b) == a.convolve(b).delay(exact(n))
}

import ./awkward { Awkward, AwkwardTerm, MissedPlace, Number, Short, awkward_signal }
import ./constant { Constant }
import ./signal { Signal }
import ./samples { Halves, Quarters, Sample, exact, is_close, model_at, signal_of }

// Integrates from -1, before which no sample starts. Every jump is at a multiple of 1/4, so within
// each 64th the curve is smooth, and Gauss's rule of three points is nearly exact.
fn area(until_quarters: Int, curve: fn(F64) -> F64) -> F64 {
  offset = (0.6).sqrt() / 128.0
  var total = 0.0
  for cell in -64..16 * until_quarters {
    x = (F64(cell) + 0.5) / 64.0
    total += (5.0 * curve(x - offset) + 8.0 * curve(x) + 5.0 * curve(x + offset)) / (18.0 * 64.0)
  }

  total
}

test "a convolution agrees with numerical integration" (f: Sample, g: Sample, time: Quarters) {
  t = F64(time) / 4.0
  modeled = area(time + 4, x => model_at(f, x) * model_at(g, t - x))
  expect is_close(signal_of(f).convolve(signal_of(g)).at(Fraction(time, 4)), modeled)
}

test "an integral agrees with numerical integration" (f: Sample, time: Quarters) {
  expect is_close(signal_of(f).integral().at(Fraction(time, 4)), area(time, x => model_at(f, x)))
}

test "convolution gives the same formula in either order" (f: Sample, g: Sample, h: Sample) {
  // A product has coefficients that aren't fractions.
  a = each(signal_of(f), signal_of(f).mul(signal_of(h)))
  b = signal_of(g)
  (forward, backward) = (a.convolve(b), b.convolve(a))
  expect forward == backward and "{forward}" == "{backward}"
}

test "a convolution has one form, however it's built" (f: Sample, g: Sample, h: Sample, n: Halves) {
  (a, b, c) = (signal_of(f), signal_of(g), signal_of(h))
  expect a.convolve(b).convolve(c) == a.convolve(b.convolve(c))
  expect a.convolve(b.add(c)) == a.convolve(b).add(a.convolve(c))
  expect a.delay(exact(n)).convolve(b) == a.convolve(b).delay(exact(n))
}

// The Laplace transform, which turns a convolution into a product. No sample has a rate of s.
fn transform(signal: Signal, s: Fraction) -> Constant {
  Constant.sum(signal.terms.map(term => {
    Term { shape, amplitude } = term
    (x, y) = (s.sub(shape.rate), shape.frequency)

    // t^n e^(rt) times cos(yt) and sin(yt) become the two parts of n! / (x - iy)^(n + 1).
    var real = Fraction(1), imaginary = Fraction(0)
    for k in 0..=shape.power {
      factor = Fraction(max(k, 1)).div(x.mul(x).add(y.mul(y))) else panic("s isn't a rate")
      next_real = real.mul(x).sub(imaginary.mul(y)).mul(factor)
      imaginary = real.mul(y).add(imaginary.mul(x)).mul(factor)
      real = next_real
    }

    undelayed = amplitude.cosine.scale(real).add(amplitude.sine.scale(imaginary))
    undelayed.mul(Constant.exp(s.mul(shape.start).neg()))
  }))
}

test "an awkward convolution multiplies Laplace transforms, in either order" (
  f: Awkward,
  g: AwkwardTerm,
) {
  // The second term, if there is one, resonates with f.
  echo =
    f.first_items(1).map(term => AwkwardTerm { ..g, rate: term.rate, frequency: term.frequency })
  (a, b) = (awkward_signal(f), awkward_signal(echo + [g]))
  response = a.convolve(b)
  expect transform(response, "41") == transform(a, "41").mul(transform(b, "41"))
  expect response == b.convolve(a)
}

test "awkward terms resonate when they match, and not when they just miss" (
  f: AwkwardTerm,
  g: AwkwardTerm,
  place: MissedPlace,
) {
  (own, miss) = (f.exact().shape, Fraction(-1, 10).pow(place + 40))
  tuned = Shape { ..g.exact().shape, rate: own.rate, frequency: own.frequency }
  amplitude = Amplitude { cosine: Constant.exp("1/3"), sine: g.exact().amplitude.sine }
  system = Signal([Term { shape: own, amplitude }])
  for shape in [tuned, Shape { ..tuned, frequency: own.frequency.neg() }] {
    response = system.convolve(Signal([Term { shape, amplitude }]))
    expect response.terms.map(term => Int(term.shape.power)).max() == f.power + g.power + 1
  }

  off_rate = Shape { ..tuned, rate: own.rate.add(miss) }
  for shape in [off_rate, Shape { ..tuned, frequency: own.frequency.add(miss) }] {
    response = system.convolve(Signal([Term { shape, amplitude }]))
    expect not response.is_zero()
    expect response.terms.all(term => term.shape.power <= max(f.power, g.power))
  }
}

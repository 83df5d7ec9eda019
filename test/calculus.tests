// Derivatives, integrals, convolution and resonance.

import signals { Fraction, Signal, cosine, exponential, polynomial, power, pulse, sine, step }

test "derivatives follow the usual rules" {
  expect polynomial(["7", "1", "3"]).derivative() == polynomial(["1", "6"])
  expect cosine("3").derivative() == sine("3").scale("-3")
  expect power(1).delay("2").derivative() == step().delay("2")

  ringing = exponential("-1").mul(sine("2"))
  expect "{ringing.derivative()}" == "(2 e^(-t) cos(2t) - e^(-t) sin(2t)) u(t)"
}

test "jumps are kept apart from the slope" {
  expect pulse("2").derivative().is_zero() and pulse("2").jumps() == pulse("2")
  expect sine("1").jumps().is_zero() and step().sub(cosine("1")).jumps().is_zero()
  expect "{exponential("-1").mul(pulse("2")).jumps()}" == "u(t) - e^(-2) u(t - 2)"
}

test "integrals begin at 0 and keep their area" {
  expect "{power(2).integral()}" == "(1/3) t^3 u(t)"
  expect "{sine("2").integral()}" == "(1/2 - (1/2) cos(2t)) u(t)"
  expect "{power(1).mul(exponential("-1")).integral()}" == "(1 - t e^(-t) - e^(-t)) u(t)"
  expect "{exponential("-1").mul(pulse("3")).integral().exact_at("100")}" == "1 - e^(-3)"
  expect Signal.zero().integral().is_zero() and step().convolve(Signal.zero()).is_zero()
}

test "a capacitor charges, and drains once the pulse ends" {
  circuit = exponential("-1/2").scale("1/2")
  voltage = circuit.convolve(pulse("2").scale("5"))
  expect "{voltage}" == "(5 - 5 e^(-t/2)) u(t) - (5 - 5 e^(-(t - 2)/2)) u(t - 2)"
  expect "{voltage.exact_at("4")}" == "5 e^(-1) - 5 e^(-2)"
}

test "a response solves its differential equation" {
  // A damped spring, y'' + 2y' + 5y = x, is pushed at its own rate and frequency for a while.
  spring = exponential("-1").mul(sine("2")).scale("1/2")
  x = exponential("-1").mul(cosine("2")).add(power(1)).mul(pulse("3/2").delay("1/3"))
  y = spring.convolve(x)
  speed = y.derivative()
  expect Signal.sum([speed.derivative(), speed.scale("2"), y.scale("5")]) == x
  expect y.jumps().is_zero() and speed.jumps().is_zero()
}

test "resonance makes a term grow" {
  expect "{sine("2").convolve(cosine("2"))}" == "(1/2) t sin(2t) u(t)"
  expect "{sine("1").convolve(sine("1"))}" == "-((1/2) t cos(t) - (1/2) sin(t)) u(t)"
  expect "{exponential("-1/3").convolve(exponential("-2/6"))}" == "t e^(-t/3) u(t)"
  expect "{power(2).delay("1").convolve(power(3).delay("1/2"))}" == "(1/60) (t - 3/2)^6 u(t - 3/2)"

  ringing = exponential("-1").mul(cosine("3"))
  expect "{ringing.convolve(ringing)}" == "((1/2) t e^(-t) cos(3t) + (1/6) e^(-t) sin(3t)) u(t)"
}

test "a near miss doesn't resonate, but its values are those of resonance" {
  miss = Fraction(1, 10).pow(each(30, 400))
  driver = each(cosine(miss.add("2")), cosine("2").mul(exponential(miss)))
  response = sine("2").convolve(driver)
  expect response.terms.map(term => term.shape.power) == [0, 0]
  expect response.at("10") == sine("2").convolve(cosine("2")).at("10")
}

test "a rate alone or a frequency alone isn't enough to resonate" {
  ringing = exponential("-1").mul(sine("3"))
  response = ringing.convolve(each(exponential("-1"), sine("3"), exponential("1").mul(sine("3"))))
  expect response.terms.map(term => term.shape.power) == [0, 0]
}

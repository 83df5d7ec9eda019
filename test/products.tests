// Products, and switching a signal on or off.

import signals { Constant, Fraction, cosine, exponential, power, pulse, sine, step }

test "products follow the identities of waves" {
  (cos, sin) = (cosine("3"), sine("3"))
  expect cos.mul(cos).add(sin.mul(sin)) == step()
  expect "{cosine("2").mul(sin)}" == "((1/2) sin(t) + (1/2) sin(5t)) u(t)"
  expect "{power(1).mul(exponential("-1")).mul(sin)}" == "t e^(-t) sin(3t) u(t)"
  expect exponential("1/3").mul(exponential("-1/3")) == step()
}

test "a product begins at the later start, with exact coefficients" {
  later = step().delay("2")
  expect "{power(2).mul(later)}" == "((t - 2)^2 + 4 (t - 2) + 4) u(t - 2)"
  expect "{exponential("-1").mul(later)}" == "e^(-2) e^(-(t - 2)) u(t - 2)"
  expect "{sine("1").mul(later)}" == "(sin(2) cos(t - 2) + cos(2) sin(t - 2)) u(t - 2)"
  expect pulse("2").mul(pulse("2").delay("1")) == pulse("1").delay("1")
  expect pulse("2").mul(later).is_zero()
}

test "a pulse cuts a piece out of a parabola, which jumps at both ends" {
  piece = power(2).mul(pulse("1").delay("1"))
  expect "{piece}" == "((t - 1)^2 + 2 (t - 1) + 1) u(t - 1) - ((t - 2)^2 + 4 (t - 2) + 4) u(t - 2)"
  expect "{piece.jumps()}" == "u(t - 1) - 4 u(t - 2)"
}

test "switching on a high power keeps its values" (n: u8) {
  switched = power(n).mul(step().delay("2/3"))
  expect switched.exact_at("7/5") == Constant(Fraction(7, 5).pow(n))
}

test "a signal that's switched off is exactly zero, however fast it was growing" {
  burst = exponential("50").mul(sine("7")).mul(pulse("1/3"))
  expect burst.exact_at("1000").is_zero()
  expect burst.mul(step().delay("1")).is_zero()
}

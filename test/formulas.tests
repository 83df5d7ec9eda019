// How exact formulas are written.

import signals { Constant, Signal, cosine, exponential, polynomial, power, pulse, sine, step }

test "formulas read as they would on paper" {
  expect "{Signal.zero()}" == "0"
  expect "{step().neg()}" == "-u(t)"
  expect "{pulse("3/2").delay("-1")}" == "u(t + 1) - u(t - 1/2)"
  expect "{polynomial(["1/3", "-1", "5/2"])}" == "((5/2) t^2 - t + 1/3) u(t)"
  expect "{exponential("1").add(exponential("-1/2"))}" == "(e^t + e^(-t/2)) u(t)"
  expect "{cosine("1").sub(sine("3/2").scale("2"))}" == "(cos(t) - 2 sin(3t/2)) u(t)"
  expect "{power(2).add(exponential("-3")).neg().delay("2")}"
    == "-((t - 2)^2 + e^(-3(t - 2))) u(t - 2)"
  expect "{sine("1").mul_constant(Constant.exp("-2")).delay("1")}" == "e^(-2) sin(t - 1) u(t - 1)"
  expect "{power(1).mul_constant(Constant.exp("1").sub(Constant("1")))}" == "(e - 1) t u(t)"
}

test "constants read as they would on paper" {
  expect "{Constant.zero()}" == "0" and "{Constant("-3/4")}" == "-3/4"
  expect "{Constant.exp("2").mul(Constant.sin("-1/2"))}" == "-e^2 sin(1/2)"
  expect "{Constant.cos("1").mul(Constant.cos("1"))}" == "1/2 + (1/2) cos(2)"
}

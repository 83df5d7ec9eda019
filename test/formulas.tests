// How exact formulas are written.

import signals {
  Constant, Fraction, Signal, cosine, exponential, polynomial, power, pulse, sine, step,
}

test "formulas read as they would on paper" {
  expect "{Signal.zero()}" == "0"
  expect "{step().neg()}" == "-u(t)"
  expect "{pulse("3/2").delay("-1")}" == "u(t + 1) - u(t - 1/2)"
  expect "{polynomial(["1/3", "-1", "5/2"])}" == "((5/2) t^2 - t + 1/3) u(t)"
  expect "{exponential("1").add(exponential("-1/2"))}" == "(e^t + e^(-t/2)) u(t)"
  expect "{cosine("1").sub(sine("3/2").scale("2"))}" == "(cos(t) - 2 sin(3t/2)) u(t)"
  expect "{power(2).add(exponential("-3")).neg().delay("2")}"
    == "-((t - 2)^2 + e^(-3(t - 2))) u(t - 2)"
  expect "{sine("1").mul_constant(Constant.exp("-2")).delay("1")}" == "e^(-2) sin(t - 1) u(t - 1)"
  expect "{power(1).mul_constant(Constant.exp("1").sub(Constant("1")))}" == "(e - 1) t u(t)"
}

test "a number that only begins or ends with 1 isn't left out" {
  signal = exponential("-11/10").mul(cosine("21/11")).scale("11").delay("1/11")
  expect "{signal}" == "11 e^(-11(t - 1/11)/10) cos(21(t - 1/11)/11) u(t - 1/11)"
  expect signal.in_decimals(3) == "11 e^(-1.1(t - 0.0909)) cos(1.91(t - 0.0909)) u(t - 0.0909)"
}

test "a numerator of 1 is left out of a rate or a frequency, but not out of a coefficient" {
  signal = exponential("-1/3").mul(sine("1/3")).scale("-1/3").delay("-1/3")
  expect "{signal}" == "-(1/3) e^(-(t + 1/3)/3) sin((t + 1/3)/3) u(t + 1/3)"
  expect signal.in_decimals(2) == "-0.33 e^(-0.33(t + 0.33)) sin(0.33(t + 0.33)) u(t + 0.33)"
}

test "a coefficient's e^1 is written as e, but its cos(1) keeps the 1" {
  signal = exponential("1").mul(cosine("1")).mul(step().delay("1"))
  expect "{signal}" == "(e cos(1) e^(t - 1) cos(t - 1) - e sin(1) e^(t - 1) sin(t - 1)) u(t - 1)"
  expect signal.in_decimals(3) == "(1.47 e^(t - 1) cos(t - 1) - 2.29 e^(t - 1) sin(t - 1)) u(t - 1)"
}

test "constants read as they would on paper" {
  expect "{Constant.zero()}" == "0" and "{Constant("-3/4")}" == "-3/4"
  expect "{Constant.exp("2").mul(Constant.sin("-1/2"))}" == "-e^2 sin(1/2)"
  expect "{Constant.cos("1").mul(Constant.cos("1"))}" == "1/2 + (1/2) cos(2)"
}

test "a power of e needs no parentheses if it's a single digit" {
  powers: List<Fraction> = ["9", "10", "-1", "-9", "1/2"]
  expect powers.map(x => "{Constant.exp(x)}") == ["e^9", "e^(10)", "e^(-1)", "e^(-9)", "e^(1/2)"]
}

// The digits that a formula in decimals gains where its starts, rates or frequencies are close.

import signals { Signal, System, cosine, exponential, pulse, sine, step }

test "terms and starts that are close stay apart in decimals" {
  expect pulse("1e-9").delay("1").in_decimals(3) == "u(t - 1) - u(t - 1.000000001)"
  expect exponential("-2").sub(exponential("-2.001")).in_decimals(3)
    == "(e^(-2t) - e^(-2.001t)) u(t)"
}

test "in decimals, a short pulse doesn't vanish" {
  expect pulse("0.001").delay("1000").in_decimals(4) == "u(t - 1000) - u(t - 1000.001)"
  expect System(["1", "0.001"], ["1"])
      .response(pulse("0.0005").scale("5").delay("10"))
      .in_decimals(4)
    == "(5 - 5 e^(-1000(t - 10))) u(t - 10) - (5 - 5 e^(-1000(t - 10.0005))) u(t - 10.0005)"
}

test "close rates or frequencies get more digits, and so does the rest of their formula" {
  expect exponential("-1.0004").convolve(exponential("-1.0006")).in_decimals(4)
    == "(5000 e^(-1.0004t) - 5000 e^(-1.0006t)) u(t)"
  expect sine("2").convolve(cosine("2.00001")).in_decimals(4)
    == "(49999.875 cos(2t) - 49999.875 cos(2.00001t)) u(t)"
  expect System(["1", "0.009401", "0.0000220947"], ["1"]).response(step()).in_decimals(4)
    == "(1 - 4701 e^(-212.7207t) + 4700 e^(-212.766t)) u(t)"
}

test "the first digit is added at a ratio of just 10" {
  expect exponential("-9").add(exponential("-10")).scale("1/3").in_decimals(3)
    == "(0.3333 e^(-9t) + 0.3333 e^(-10t)) u(t)"
  expect exponential("-8").add(exponential("-9")).scale("1/3").in_decimals(3)
    == "(0.333 e^(-8t) + 0.333 e^(-9t)) u(t)"
}

test "starts before 0 are compared by their sizes" {
  expect pulse("1").scale("1/3").delay("-100").in_decimals(2)
    == "0.3333 u(t + 100) - 0.3333 u(t + 99)"
}

test "rates of opposite signs add no digit" {
  expect exponential("0.001").add(exponential("-0.001")).scale("1/3").in_decimals(2)
    == "(0.33 e^(0.001t) + 0.33 e^(-0.001t)) u(t)"
}

test "close rates add digits even at different starts" {
  expect exponential("-1").add(exponential("-1.01").delay("5")).scale("1/3").in_decimals(2)
    == "0.3333 e^(-t) u(t) + 0.3333 e^(-1.01(t - 5)) u(t - 5)"
}

test "a pair that would still look alike gets one more digit" {
  expect pulse("0.4").delay("1").in_decimals(1) == "u(t - 1) - u(t - 1.4)"

  // 9 and 10.1 have the largest ratio, and differ at one digit, but 10.1 and 14 don't.
  expect Signal.sum([cosine("9"), cosine("10.1"), cosine("14")]).scale("1/3").in_decimals(1)
    == "(0.33 cos(9t) + 0.33 cos(10t) + 0.33 cos(14t)) u(t)"
}

test "the digits that are added may go past 100" {
  short = pulse("1e-120").delay("1")
  expect short.in_decimals(3) == "u(t - 1) - u(t - 1.{"0".repeat(119)}1)"
  expect short.scale("1/3").in_decimals(100).starts_with("0.{"3".repeat(220)} u(t - 1) - ")
}

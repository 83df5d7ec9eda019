// How a formula is rounded and written in decimals.

import signals { Constant, Fraction, Signal, System, cosine, exponential, power, sine, step }
import ./helpers/readme

test "mains through a lag can be read in decimals" {
  response = System(["1", "0.0047"], ["1"]).response(sine("314.159265").scale("325"))
  expect response.in_decimals(4)
    == "-(150.9 cos(314.2t) - 102.2 sin(314.2t) - 150.9 e^(-212.8t)) u(t)"
}

test "README's circuit can be read in decimals" {
  expect readme.charging().in_decimals(6)
    == "(5 - 5 e^(-5000t) cos(13702.8t) - 1.82444 e^(-5000t) sin(13702.8t)) u(t)"
}

test "a coefficient becomes one decimal, and the signal stays exact" {
  gap = Constant("16").add(Constant.exp("-1/2").scale("70"))
  coffee = step().scale("4").add(exponential("-1/5").mul_constant(gap)).delay("5")
  expect coffee.in_decimals(4) == "(4 + 58.46 e^(-0.2(t - 5))) u(t - 5)"
  expect "{coffee}" == "(4 + (16 + 70 e^(-1/2)) e^(-(t - 5)/5)) u(t - 5)"
  expect coffee.exact_at("5") == gap.add(Constant("4"))
}

test "in decimals, a tie goes to the even digit" {
  expect power(1).mul(sine("2")).scale("1/8").delay("-1/3").in_decimals(2)
    == "0.12 (t + 0.33) sin(2(t + 0.33)) u(t + 0.33)"
  expect step().scale("3/8").in_decimals(2) == "0.38 u(t)"
  expect exponential("-1/8").mul(cosine("3/8")).delay("5/8").in_decimals(2)
    == "e^(-0.12(t - 0.62)) cos(0.38(t - 0.62)) u(t - 0.62)"
}

test "a large or small decimal has an exponent, and a power of t doesn't" {
  expect power(12).mul(exponential("-25000000")).scale("0.0000047").in_decimals(3)
    == "4.7e-6 t^12 e^(-2.5e7t) u(t)"
  expect step().scale("0.0001").in_decimals(3) == "0.0001 u(t)"
  expect step().scale("999999.5").in_decimals(6) == "1e6 u(t)"
  expect step().scale("999999.5").in_decimals(7) == "999999.5 u(t)"
  expect power(1_234_567).delay("1/44100").in_decimals(1) == "(t - 2e-5)^1234567 u(t - 2e-5)"
}

test "a factor that shows as 1 is left out" {
  expect exponential("-1").scale("0.99996").in_decimals(4) == "e^(-t) u(t)"
  expect exponential("-1").scale("0.99996").in_decimals(5) == "0.99996 e^(-t) u(t)"

  near = each(Fraction(1), Fraction(99_996, 100_000), Fraction(10_004, 10_000))
  signal = Signal.sum([exponential(near), step(), sine(near).neg(), exponential(near.neg())])
  expect signal.scale(near).in_decimals(4) == "(e^t + 1 - sin(t) + e^(-t)) u(t)"
  expect signal.scale(near.neg()).delay(near).in_decimals(4)
    == "-(e^(t - 1) + 1 - sin(t - 1) + e^(-(t - 1))) u(t - 1)"
}

test "a decimal may have more digits than a float, or be beyond its range" {
  expect exponential("-1").mul(step().delay("1")).in_decimals(30)
    == "0.367879441171442321595523770161 e^(-(t - 1)) u(t - 1)"
  expect exponential("-1").mul(step().delay("1000")).in_decimals(4)
    == "5.076e-435 e^(-(t - 1000)) u(t - 1000)"
}

test "decimals take from 1 to 100 digits, even for the zero signal" {
  for digits in 1..=100 { expect Signal.zero().in_decimals(digits) == "0" }
  expect each(Signal.zero(), step()).in_decimals(each(0, 101, -1)) fails :digits_out_of_range
}

test "a coefficient in decimals has the sign of its value" {
  ramp = power(1).mul_constant(Constant.exp("1").sub(Constant("3")))
  expect "{ramp.add(step())}" == "((e - 3) t + 1) u(t)"
  expect ramp.add(step()).in_decimals(4) == "-(0.2817 t - 1) u(t)"
  expect ramp.neg().delay("1").add(step()).in_decimals(4) == "u(t) + 0.2817 (t - 1) u(t - 1)"
}

// The basic signals, their values, and how their terms merge.

import signals { Constant, Fraction, cosine, exponential, polynomial, power, pulse, sine, step }

test "each kind of signal has its values" {
  expect step().at("-0.001") == 0.0 and step().at("0") == 1.0 and step().at("1000") == 1.0
  expect power(3).at("-2") == 0.0 and power(3).at("3/2") == 3.375
  expect polynomial(["1", "0", "-1/2"]).at("4") == -7.0
  expect exponential("-1/2").exact_at("3") == Constant.exp("-3/2")
  expect cosine("2").exact_at("3") == Constant.cos("6")
  expect sine("2").exact_at("3") == Constant.sin("6")
  expect sine("2").delay("-1").exact_at("-1/2") == Constant.sin("1")
}

test "a pulse includes its start and not its end" {
  times: List<Fraction> = ["-2", "-1", "0", "1.999", "2"]
  expect times.map(time => pulse("2").at(time)) == [0.0, 0.0, 1.0, 1.0, 0.0]
  expect times.map(time => pulse("-1").at(time)) == [0.0, -1.0, 0.0, 0.0, 0.0]
  expect pulse("0").is_zero()
}

test "just before a time, a pulse includes its end and not its start" {
  times: List<Fraction> = ["-1", "0", "1e-40", "1", "1.001"]
  expect times.map(time => "{pulse("1").exact_before(time)}") == ["0", "0", "1", "1", "0"]
  expect exponential("-1").mul(pulse("2")).exact_before("2") == Constant.exp("-2")
}

test "like terms merge, however their numbers were written" {
  expect exponential("-0.5").add(exponential("-2/4")) == exponential("-1/2").scale("2")
  expect cosine("3").add(sine("3")).add(cosine("-3")).terms.size == 1
  expect step().delay("0.1").delay("0.2") == step().delay("0.3")
  expect cosine("0") == step() and exponential("0") == step() and polynomial(["1"]) == step()
}

test "zero terms vanish" {
  expect sine("3").add(sine("-3")).is_zero()
  expect sine("0").is_zero() and step().scale("0").is_zero()
  expect polynomial([]).is_zero() and polynomial(["0", "0", "1"]) == power(2)
}

test "terms that differ in any one way stay apart" {
  tiny = Fraction(1, 10).pow(40)
  other = each(exponential(tiny), cosine(tiny), power(1), step().delay(tiny))
  expect step().sub(other).terms.size == 2
}

test "a power of t can reach its limit" {
  (highest, below) = (power(1 << 56), power((1 << 56) - 1))
  expect below.mul(power(1)) == highest
  expect below.integral() == highest.scale(Fraction(1, 1 << 56))
  expect highest.derivative().integral() == highest and highest.at("1") == 1.0
  expect step().add(highest.delay("1")).split().persisting == highest.add(step()).delay("1")
  expect highest.add(below).add(pulse("1").delay("1")).split().persisting == highest.add(below)
}

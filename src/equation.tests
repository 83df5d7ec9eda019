import ../signals { cosine, pulse, step }
import ../test/helpers/readme
import ../test/helpers/sides
import ./awkward { Number }
import ./samples { Halves, TermSample, exact, signal_of }

test "trailing zeros are dropped" {
  lags = System(["2", "3", "1"], ["2"])
  expect "{lags.left} {lags.right}" == "[2, 3, 1] [2]" and lags.order() == 2
  expect lags.roots == [Root { rate: "-1" }, Root { rate: "-2" }]

  gain = System(["2", "0"], ["6", "0", "0"])
  expect "{gain.left} {gain.right}" == "[2] [6]" and gain.order() == 0 and gain.roots.is_empty()
  expect System(["2"], ["0", "0"]).right.is_empty()
}

test "each refusal says why" {
  expect System([], []) fails :left_side_is_zero
  expect System(["0", "0"], ["1"]) fails :left_side_is_zero
  expect System(["1"], ["0", "1"]) fails :right_order_is_higher
  expect System(["1", "0"], ["0", "1"]) fails :right_order_is_higher
  expect System(
    ["1", "1"],
    ["1"],
    digits: each(Int.min_value(), -1, 0, 101),
  ) fails :digits_out_of_range
  expect System(["2", "0", "1"], ["1"], digits: each(1, 100)) succeeds
  expect "{Refusal.left_side_is_zero}" == "the left side is all zero"
}

test "irrational roots are refused, even if the right side would cancel them" {
  expect System(["2", "0", "1"], ["2", "0", "1"]) fails :needs_rounding
  expect System(["2", "0", "1"], []) fails :needs_rounding
}

test "a real circuit has to be rounded" {
  expect System(readme.circuit_side(), ["1"]) fails :needs_rounding
  circuit = readme.circuit()
  expect circuit.roots == [Root { rate: "-5000", frequency: "13702.8" }]
  expect "{circuit.left} {circuit.right}" == "[1, 62500/1329792049, 25/5319168196] [1]"
}

test "only what isn't a fraction is rounded" {
  expect System(["3", "2", "3"], ["1"], digits: 1).roots
    == [Root { rate: "-1/3", frequency: "0.9" }]
  expect System(["1", "6", "5", "1"], ["1"], digits: 4).roots
    == [Root { rate: "-0.1981" }, Root { rate: "-1.555" }, Root { rate: "-3.247" }]
  expect System(["1", "0", "3", "0", "1"], ["1"], digits: 4).roots
    == [Root { frequency: "0.618" }, Root { frequency: "1.618" }]
}

test "rounding keeps the lowest coefficient that isn't zero" {
  expect "{System(["0", "2", "0", "1"], ["1"], digits: 2).left}" == "[0, 2, 0, 50/49]"
}

test "roots that match are one repeated root" {
  expect System(["0.9998", "2", "1"], ["1"], digits: 1).roots == [Root { rate: "-1", count: 2 }]
  expect System(["25", "20", "14", "4", "1"], ["1"]).roots
    == [Root { rate: "-1", frequency: "2", count: 2 }]
}

test "twelve close rates stay apart, even where rounding is allowed" {
  rates = List.filled_by(12, n => Fraction(-100_000_001 - n, 100_000_000))
  left = sides.with_rates(rates)
  system = System(left, ["1"], digits: each(none, some(3)))
  expect system.roots == rates.map(rate => Root { rate }) and system.left == left
}

type Poles = List<(Number, Number)> where it.size <= 3

test "a left side that needs no rounding is kept" (poles: Poles) {
  factors =
    poles.map(((rate, frequency)) => sides.factor_of(rate.as_rate(), frequency.as_frequency()))
  left = sides.product(factors).map(a => a.mul("-4.7"))
  expect System(left, ["1"], digits: each(none, some(1))).left == left
}

type Side = List<Halves> where it.size <= 6

test "a rounded system is exact, and its left side has hardly moved" (lower: Side) {
  left = lower.map(a => exact(a)) + [Fraction(3, 2)]
  system = System(left, ["1"], digits: 30)
  expect System(system.left, system.right) == system and system.left.size == left.size
  for k, a in left { expect system.left[k].sub(a).abs().compare("1e-26") < 0 }
}

test "rounding never changes whether a root decays, holds or grows, or whether it rings" (
  lower: Side,
) {
  left = lower.map(a => exact(a)) + [Fraction(3, 2)]
  expect kinds(System(left, [], digits: 1)) == kinds(System(left, [], digits: 30))
}

fn kinds(system: System) -> List<(Int, Int)> {
  system.roots
    .flat_map(root => {
      List.filled(root.count, (root.rate.compare("0"), root.frequency.compare("0")))
    })
    .sorted()
}

test "a lag stays a lag when both sides share a factor that grows" {
  (left, right): (List<Fraction>, List<Fraction>) = (["-2", "-2", "1", "1"], ["-2", "0", "1"])
  lag = System(left, right, digits: 6)
  expect "{lag.response(step())}" == "(1 - e^(-t)) u(t)"
  expect "{lag.right}" == "[-2, 0, 20000000000/19999899241]"
  expect System(left, right) fails :needs_rounding
}

test "a notch that sits exactly on a resonance stops it, but starting values set it off" {
  notch = System(["2", "2", "1", "1"], ["2", "0", "1"], digits: 3)
  expect "{notch.response(step())}" == "(1 - e^(-t)) u(t)"
  expect notch.response(step()).split().persisting == step() and notch.order() == 3

  values = [Constant("1"), Constant("0"), Constant("-1.9881")]
  expect notch.response_from("0", values, Signal.zero()) == cosine("1.41")
}

test "a right side that shares a factor keeps its lowest coefficient that isn't zero" {
  notch = System(["2", "2", "1", "1"], ["0", "6", "0", "3"], digits: 3)
  expect "{notch.right}" == "[0, 6, 0, 20000/6627]"
  expect "{notch.response(step())}" == "3 e^(-t) u(t)"
}

test "the shared factor may be the whole left side" {
  gain = System(["2", "0", "1"], ["6", "0", "3"], digits: 3)
  expect "{gain.left} {gain.right}" == "[2, 0, 20000/19881] [6, 0, 20000/6627]"
  expect "{gain.response(pulse("1"))}" == "3 u(t) - 3 u(t - 1)"
  expect gain.impulse_response() fails :no_impulse_response
  expect "{gain.response_from("0", [Constant("1"), Constant("0")], Signal.zero())}"
    == "cos(141t/100) u(t)"
}

test "a right side that only nearly shares a factor stays as given" {
  expect System(["2", "2", "1", "1"], ["2.000001", "0", "1"], digits: 3).right
    == ["2.000001", "0", "1"]
  expect System(["2", "2", "1", "1"], ["0"], digits: 3).right.is_empty()
}

test "a repeated factor cancels only as often as it's shared" {
  ringing = step().sub(cosine("1.41")).scale("1/2")
  expect System(["4", "0", "4", "0", "1"], ["2", "0", "1"], digits: 3).response(step()) == ringing
  expect System(["2", "0", "1"], ["1"], digits: 3).response(step()) == ringing
}

// No two of these have a root in common, though two have roots that match once they're rounded.
type Factor = origin | lag | spring | nearly_that_spring | runaway | damper | three_lags
type Factors = List<Factor> where it.size <= 3

// The lowest coefficient that isn't zero is 1.
fn Factor.side(self) -> List<Fraction> {
  match self {
    :origin => ["0", "1"]
    :lag => ["1", "3"]
    :spring => ["1", "0", "1/2"]
    :nearly_that_spring => ["1", "0", "0.5000001"]
    :runaway => ["1", "0", "-1/2"]
    :damper => ["1", "2/3", "1"]
    :three_lags => ["1", "6", "5", "1"]
  }
}

fn side_of(factors: [Factor], lowest: Fraction) -> List<Fraction> {
  sides.product(factors.map(factor => factor.side())).map(a => a.mul(lowest))
}

type FewDigits = Int where 1 <= it <= 12

test "from rest, a system responds as it does with its shared factor divided out" (
  shared: Factors,
  poles: Factors,
  others: Factors,
  digits: FewDigits,
  f: TermSample,
) {
  var zeros = others.filter(factor => not poles.has(factor))
  while side_of(zeros, "1").size > side_of(poles, "1").size { _ = zeros.pop() }

  left = side_of(shared + poles, "-3/2")
  whole = System(left, side_of(shared + zeros, "5/7"), digits)
  reduced = System(side_of(poles, "-3/2"), side_of(zeros, "5/7"), digits)
  input = step().add(signal_of([f]))
  expect whole.response(input) == reduced.response(input)

  // Only the shared factor is rounded on the right, and the left side doesn't depend on the right.
  rounded = System(side_of(shared, "1"), [], digits).left
  expect whole.right == sides.product([side_of(zeros, "5/7"), rounded])
  alone = System(left, [], digits)
  expect whole.left == alone.left and whole.roots == alone.roots
}

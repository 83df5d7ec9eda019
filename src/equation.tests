import ./awkward { Number }
import ./samples { Halves, exact }
import ./sides

test "trailing zeros are dropped" {
  lags = System(["2", "3", "1"], ["2"])
  expect "{lags.left} {lags.right}" == "[2, 3, 1] [2]" and lags.order() == 2
  expect lags.roots == [Root { rate: "-1" }, Root { rate: "-2" }]

  gain = System(["2", "0"], ["6", "0", "0"])
  expect "{gain.left} {gain.right}" == "[2] [6]" and gain.order() == 0 and gain.roots.is_empty()
  expect System(["2"], ["0", "0"]).right.is_empty()
}

test "each refusal says why" {
  expect System([], []) fails :left_side_is_zero
  expect System(["0", "0"], ["1"]) fails :left_side_is_zero
  expect System(["1"], ["0", "1"]) fails :right_order_is_higher
  expect System(["1", "0"], ["0", "1"]) fails :right_order_is_higher
  expect System(
    ["1", "1"],
    ["1"],
    digits: each(Int.min_value(), -1, 0, 101),
  ) fails :digits_out_of_range
  expect System(["2", "0", "1"], ["1"], digits: each(1, 100)) succeeds
  expect "{Refusal.left_side_is_zero}" == "the left side is all zero"
}

test "irrational roots are refused, even if the right side would cancel them" {
  expect System(["2", "0", "1"], ["2", "0", "1"]) fails :needs_rounding
  expect System(["2", "0", "1"], []) fails :needs_rounding
}

test "a real circuit has to be rounded" {
  expect System(["1", "4.7e-5", "4.7e-9"], ["1"]) fails :needs_rounding
  circuit = System(["1", "4.7e-5", "4.7e-9"], ["1"], digits: 6)
  expect circuit.roots == [Root { rate: "-5000", frequency: "13702.8" }]
  expect "{circuit.left} {circuit.right}" == "[1, 62500/1329792049, 25/5319168196] [1]"
}

test "only what isn't a fraction is rounded" {
  expect System(["3", "2", "3"], ["1"], digits: 1).roots
    == [Root { rate: "-1/3", frequency: "0.9" }]
  expect System(["1", "6", "5", "1"], ["1"], digits: 4).roots
    == [Root { rate: "-0.1981" }, Root { rate: "-1.555" }, Root { rate: "-3.247" }]
  expect System(["1", "0", "3", "0", "1"], ["1"], digits: 4).roots
    == [Root { frequency: "0.618" }, Root { frequency: "1.618" }]
}

test "rounding keeps the lowest coefficient that isn't zero" {
  expect "{System(["0", "2", "0", "1"], ["1"], digits: 2).left}" == "[0, 2, 0, 50/49]"
}

test "roots that match are one repeated root" {
  expect System(["0.9998", "2", "1"], ["1"], digits: 1).roots == [Root { rate: "-1", count: 2 }]
  expect System(["25", "20", "14", "4", "1"], ["1"]).roots
    == [Root { rate: "-1", frequency: "2", count: 2 }]
}

test "twelve close rates stay apart, even where rounding is allowed" {
  rates = List.filled_by(12, n => Fraction(-100_000_001 - n, 100_000_000))
  left = sides.product(rates.map(rate => sides.factor_of(rate, "0")))
  system = System(left, ["1"], digits: each(none, some(3)))
  expect system.roots == rates.map(rate => Root { rate }) and system.left == left
}

type Poles = List<(Number, Number)> where it.size <= 3

test "a left side that needs no rounding is kept" (poles: Poles) {
  factors =
    poles.map(((rate, frequency)) => sides.factor_of(rate.as_rate(), frequency.as_frequency()))
  left = sides.product(factors).map(a => a.mul("-4.7"))
  expect System(left, ["1"], digits: each(none, some(1))).left == left
}

type Side = List<Halves> where it.size <= 6

test "a rounded system is exact, and its left side has hardly moved" (lower: Side) {
  left = lower.map(a => exact(a)) + [Fraction(3, 2)]
  system = System(left, ["1"], digits: 30)
  expect System(system.left, system.right) == system and system.left.size == left.size
  for k, a in left { expect system.left[k].sub(a).abs().compare("1e-26") < 0 }
}

test "rounding never changes whether a root decays, holds or grows, or whether it rings" (
  lower: Side,
) {
  left = lower.map(a => exact(a)) + [Fraction(3, 2)]
  expect kinds(System(left, [], digits: 1)) == kinds(System(left, [], digits: 30))
}

fn kinds(system: System) -> List<(Int, Int)> {
  system.roots
    .flat_map(root => {
      List.filled(root.count, (root.rate.compare("0"), root.frequency.compare("0")))
    })
    .sorted()
}

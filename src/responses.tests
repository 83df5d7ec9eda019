import ../signals { cosine, pulse, step }
import ../test/helpers/readme
import ../test/helpers/sides
import ./awkward { Number, Short, awkward_signal }
import ./samples {
  ConstantSample, Few, Halves, Quarters, Sample, TermSample, constant_of, exact, signal_of,
}

test "two lags respond to an impulse and to a step" {
  lags = System(["2", "3", "1"], ["2"])
  expect "{lags.impulse_response()}" == "(2 e^(-t) - 2 e^(-2t)) u(t)"
  expect "{lags.response(step())}" == "(1 - 2 e^(-t) + e^(-2t)) u(t)"
}

test "a free mass coasts on after a push" {
  mass = System(["0", "0", "1"], ["1"])
  expect mass.roots == [Root { rate: "0", frequency: "0", count: 2 }]

  position = mass.response(pulse("2"))
  expect "{position}" == "(1/2) t^2 u(t) - (1/2) (t - 2)^2 u(t - 2)"
  expect "{position.split().persisting}" == "(2 (t - 2) + 2) u(t - 2)"
  expect "{position.split().fading}"
    == "(1/2) t^2 u(t) - ((1/2) (t - 2)^2 + 2 (t - 2) + 2) u(t - 2)"
}

test "order 0 is a plain gain" (f: Sample) {
  gain = System(["2", "0"], ["6", "0", "0"])
  expect gain.response(signal_of(f)) == signal_of(f).scale("3")
  expect gain.impulse_response() fails :no_impulse_response
}

test "a right side of zero ignores its input" {
  deaf = each(System(["2"], ["0"]), System(["2", "1"], []))
  expect deaf.impulse_response().is_zero() and deaf.response(step()).is_zero()
}

test "a spring resonates with exactly its frequency, once that's rounded" {
  expect "{System(["4", "0", "1"], ["1"]).response(cosine("2"))}" == "(1/4) t sin(2t) u(t)"

  near = System(["4.000001", "0", "1"], ["1"], digits: 3)
  expect near.roots == [Root { frequency: "2" }]
  expect "{near.response(cosine("2"))}" == "(1000000/4000001) t sin(2t) u(t)"

  finer = System(["4.000001", "0", "1"], ["1"], digits: 8)
  expect finer.response(cosine("2")).terms.map(term => term.shape.power) == [0, 0]
}

test "the input's jumps can pass straight through" {
  filter = System(["1", "1"], ["0", "1"])
  expect filter.impulse_response() fails :no_impulse_response
  expect "{filter.response(pulse("1"))}" == "e^(-t) u(t) - e^(-(t - 1)) u(t - 1)"
}

test "a rounded circuit overshoots, and settles at exactly its supply" {
  voltage = readme.charging()
  expect voltage.at("2e-4") == 6.431450072010893
  expect "{voltage.split().persisting}" == "5 u(t)"
}

type Positive = Int where 1 <= it <= 50
type Dampers = List<(Positive, Positive)> where it.size <= 3

test "if all roots decay, a step's response settles at exactly b0/a0" (dampers: Dampers, b: Side) {
  left =
    sides.product(dampers.map(((spring, drag)) => [Fraction(spring, 3), Fraction(drag, 7), "1"]))
  right = [Fraction(5, 3)] + b.first_items(left.size - 1).map(n => exact(n))
  response = System(left, right, digits: each(1, 6)).response(step())
  expect response.split().persisting.scale(left[0]) == step().scale("5/3")
}

// Its roots are drawn as a Sample's rates and frequencies are, so they often repeat and resonate.
data SystemSample { poles: List<(Few, Few)>, right: Side, is_rounded: Bool } where poles.size <= 3

fn system_of(sample: SystemSample) -> System {
  var factors =
    sample.poles.map(((rate, frequency)) => sides.factor_of(exact(rate), exact(frequency)))
  factors.push(if sample.is_rounded { ["3", "2", "3"] } else { ["-3/2"] })
  left = sides.product(factors)
  System(left, sample.right.first_items(left.size).map(b => exact(b)), digits: 2)
}

// One side of an equation of order n, integrated n times, so that no jump has to be differentiated.
fn integrated(side: [Fraction], f: Signal, order: Size) -> Signal {
  var total = Signal.zero()
  for k in 0..=order {
    total = total.integral().add(f.scale(side.get(k) else Fraction(0)))
  }

  total
}

fn System.is_solved_by(self, x: Signal, y: Signal) -> Bool {
  integrated(@left, y, @order()) == integrated(@right, x, @order())
}

test "a response from rest satisfies the equation, jumps included" (
  sample: SystemSample,
  f: Sample,
) {
  (system, x) = (system_of(sample), signal_of(f))
  y = system.response(x)
  expect system.is_solved_by(x, y)
  if system.right.size < system.left.size { expect y == x.convolve(system.impulse_response()) }
}

test "a response to an awkward input satisfies the rounded equation" (a: Side, b: Side, f: Short) {
  left = a.map(n => exact(n)) + [Fraction(3, 2)]
  system = System(left, b.first_items(left.size).map(n => exact(n)), digits: 3)
  x = awkward_signal(f)
  expect system.is_solved_by(x, system.response(x))
}

test "a spring rings from its starting values" {
  spring = System(["4", "0", "1"], ["1"])
  expect "{spring.response_from("-1", [Constant("1"), Constant("6")], Signal.zero())}"
    == "(cos(2(t + 1)) + 3 sin(2(t + 1))) u(t + 1)"

  values = List.filled(each(0, 1, 3), Constant("1"))
  expect spring.response_from("-1", values, Signal.zero()) fails :wrong_number_of_values
}

test "an unstable system can be balanced, but only exactly" {
  unstable = System(["-1", "1"], ["-2"])
  expect "{unstable.response_from("0", [Constant("2")], step())}" == "2 u(t)"

  runaway = unstable.response_from("0", [Constant("2.001")], step())
  expect "{runaway}" == "((1/1000) e^t + 2) u(t)" and runaway.split().persisting == runaway
}

test "a gain takes no starting values" {
  gain = System(["2"], ["6"])
  expect "{gain.response_from("2", [], step())}" == "3 u(t - 2)"
  expect gain.response_from("2", [Constant("1")], step()) fails :wrong_number_of_values
}

test "a jump at the very start counts, and an earlier one doesn't" {
  filter = System(["1", "1"], ["0", "1"])
  expect "{filter.response_from("0", [Constant("3")], step())}" == "4 e^(-t) u(t)"
  expect "{filter.response_from("2", [Constant("3")], step())}" == "3 e^(-(t - 2)) u(t - 2)"
}

test "coffee cools in a room, and then in a fridge" {
  room = System(["1", "10"], ["1"]).response_from("0", [Constant("90")], step().scale("20"))
  expect "{room}" == "(20 + 70 e^(-t/10)) u(t)"
  fridge = System(["1", "5"], ["1"]).response_from("5", [room.exact_before("5")], step().scale("4"))
  expect "{fridge}" == "(4 + (16 + 70 e^(-1/2)) e^(-(t - 5)/5)) u(t - 5)"
}

test "started again from its own values, a response goes on the same" (
  sample: SystemSample,
  f: Sample,
  values: [ConstantSample; 8],
  first: Quarters,
) {
  (system, x, start) = (system_of(sample), signal_of(f), Fraction(first, 4))
  from_values =
    system.response_from(start, values[..system.order()].map(value => constant_of(value)), x)
  y = each(system.response(x), from_values)

  // One of these is a whole number of halves, where the input may jump.
  later = start.add(Fraction(each(1, 2), 4))
  expect system.response_from(later, values_before(y, later, system.order()), x)
    == y.mul(step().delay(later))
}

// Returns f from `time` on, and for one unit before that, the polynomial that arrives at `values`.
fn with_past(f: Signal, time: Fraction, values: [Constant]) -> Signal {
  var past = Signal.zero(), power = pulse("1")
  for k, value in values {
    past = past.add(power.mul_constant(value))
    power = power.mul(signals.polynomial([Fraction(-1, k + 1), Fraction(1, k + 1)]))
  }

  f.add(past.delay(time.sub("1")))
}

test "a response from a time satisfies the equation, jumps and starting values included" (
  sample: SystemSample,
  f: Sample,
  starts: [ConstantSample; 8],
  halves: Halves,
) {
  (system, x, time) = (system_of(sample), signal_of(f), exact(halves))
  (order, from_then_on) = (system.order(), step().delay(time))
  values = starts[..order].map(value => constant_of(value))
  y = system.response_from(time, values, x)
  expect y.terms.all(term => term.shape.start.compare(time) >= 0)

  // The sides differ by this gap's nth derivative. That holds no impulse at the start if no lower
  // derivative jumps there.
  var gap = integrated(system.left, with_past(y, time, values), order)
    .sub(integrated(system.right, x, order))
  for _ in 0..order {
    expect gap.jumps().terms.all(jump => jump.shape.start.compare(time) < 0)
    gap = gap.derivative()
  }

  expect gap.mul(from_then_on).is_zero()
}

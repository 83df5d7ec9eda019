import big { Nat }
import ../test/helpers/sides { factor_of, pair, product }
import ./awkward { Number }
import ./samples { Halves }

fn roots_of(side: [Fraction], digits: Digits?) -> List<Root> {
  find_roots(Polynomial(side), digits)
}

fn listed(coefficients: [Fraction], digits: Digits? = none) -> Text {
  roots_of(coefficients, digits)
    .map(root => "{root.rate} {root.frequency} x{root.count}")
    .join(", ")
}

// The model: √n to that many digits, for an n from 2 to 99, from a whole square root.
fn square_root(n: u64, digits: Digits) -> Fraction {
  doubled = Nat.from_u64(100).pow(digits - 1).mul(Nat.from_u64(4 * n)).sqrt()
  Fraction.from_integer(doubled.to_integer().add_int(1).shr(1)).mul(Fraction(1, 10).pow(digits - 1))
}

fn are_roots(found: [Root], expected: [(Fraction, Fraction)]) -> Bool {
  found.size == Set.of(expected).size and expected.all(((rate, frequency)) => {
    found.has(Root { rate, frequency, count: expected.count(other => other == (rate, frequency)) })
  })
}

type Poles = List<(Number, Number)> where it.size <= 5

test "roots that are fractions are found exactly, even where they could be rounded" (poles: Poles) {
  expected = poles.map(((rate, frequency)) => (rate.as_rate(), frequency.as_frequency().abs()))
  left = product(expected.map(((rate, frequency)) => factor_of(rate, frequency)))
  expect are_roots(roots_of(left, each(none, some(2))), expected)
}

type Surd = u64 where it is 2 | 3 | 5 | 99
type Pairs = List<(Halves, Surd)> where it.size <= 4

test "a rate stays exact while its frequency is rounded" (pairs: Pairs, digits: Digits) {
  left = product(pairs.map(((thirds, n)) => pair(Fraction(thirds, 3), Fraction(Int(n)))))
  expected = pairs.map(((thirds, n)) => (Fraction(thirds, 3), square_root(n, digits)))
  expect are_roots(roots_of(left, digits), expected)
}

test "a frequency stays exact while its rate is rounded" (n: Surd, number: Number, digits: Digits) {
  (frequency, rate) = (number.as_frequency().abs(), square_root(n, digits))

  // Its roots are ±√n ± i frequency.
  (a, b) = (Fraction(Int(n)), frequency.pow(2))
  count = if frequency.is_zero() { 2 } else { 1 }
  expect roots_of([a.add(b).pow(2), "0", b.sub(a).mul("2"), "0", "1"], digits)
    == [Root { rate, frequency, count }, Root { rate: rate.neg(), frequency, count }]
}

test "one irrational part is enough to need rounding" (poles: Poles, n: Surd) {
  exact = poles.map(((rate, frequency)) => factor_of(rate.as_rate(), frequency.as_frequency()))
  left = product(exact + [pair("-1/3", Fraction(each(1, -1) * Int(n)))])
  expect roots_of(left, none) fails :needs_rounding
}

test "a number that only just misses a fraction is rounded" {
  expect listed(pair("-1/3", "-2e-200"), 2) == "-33/100 0 x2"
  expect listed(pair("0", Fraction(1, 9).add("1e-200")), 2) == "0 33/100 x1"
  expect roots_of(pair("0", Fraction(4).add("1e-200")), none) fails :needs_rounding
}

test "a rate isn't exact just because its neighbor's is" {
  // The first factor's roots are ±√2 10^-30 ± i/3.
  (a, b) = (Fraction(2).mul("1e-60"), Fraction(1, 9))
  left = product([[a.add(b).pow(2), "0", b.sub(a).mul("2"), "0", "1"], pair("0", a.add(b))])
  expect roots_of(left, 2) == [
    Root { rate: "1.4e-30", frequency: "1/3" },
    Root { frequency: "0.33" },
    Root { rate: "-1.4e-30", frequency: "1/3" },
  ]
}

test "a frequency isn't exact just because another root has the fraction that it nearly is" {
  large = Fraction(10).pow(each(60, 100, 150))
  whole = large.mul("3").add("1")
  left = product([pair("0", whole.pow(2).add("1")), pair(large.neg(), whole.pow(2))])
  expect roots_of(left, 2)
    == [Root { frequency: large.mul("3") }, Root { rate: large.neg(), frequency: whole }]
}

test "a near tie is settled even if it takes more bits than isolating the root did" {
  large = Fraction(10).pow(each(60, 100, 150))
  tie = large.mul("2.5").pow(2)
  expect roots_of(pair("0", tie.add("1")), 1) == [Root { frequency: large.mul("3") }]
  expect roots_of(pair("0", tie.sub("1")), 1) == [Root { frequency: large.mul("2") }]
}

test "a number that only just misses a tie goes to the nearer side" {
  expect listed(pair("0", Fraction(25, 4).add("1e-300")), 1) == "0 3 x1"
  expect listed(pair("0", Fraction(25, 4).sub("1e-300")), 1) == "0 2 x1"
  expect listed(pair("0", "25/4"), 1) == "0 5/2 x1"
}

test "the slightest decay, growth or ringing survives rounding" {
  // To first order, (s + 1)(s² + 1) + nudge has roots at nudge/4 ± i.
  nudge = Fraction(each(4, -4)).mul("1e-300")
  expect roots_of([nudge.add("1"), "1", "1", "1"], 1)
    == [Root { rate: nudge.mul("1/4"), frequency: "1" }, Root { rate: "-1" }]
  expect roots_of(pair("-1", "2e-600"), 1) == [Root { rate: "-1", frequency: "1e-300" }]
}

test "a rounded root joins an exact one that it matches" {
  expect listed(product([["1", "1"], ["0.9998", "2", "1"], ["1", "1"]]), 1) == "-1 0 x4"
}

test "roots may be far apart in size" {
  expect roots_of(["1", "1e1000", "1"], 3) == [Root { rate: "-1e-1000" }, Root { rate: "-1e1000" }]
}

test "roots are listed by falling rate, and then by rising frequency" {
  left =
    product([pair("-1", "9"), ["0", "1"], pair("-1", "4"), ["1", "1"], ["-2", "1"], ["0", "1"]])
  expect listed(left) == "2 0 x1, 0 0 x2, -1 0 x1, -1 2 x1, -1 3 x1"
}

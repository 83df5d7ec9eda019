import ./awkward { Awkward, AwkwardTerm, Number, awkward_signal }
import ./constant { Constant }
import ./rounding { Digits }
import ./samples { ConstantSample, Quarters, Sample, TermSample, constant_of, is_close, signal_of }
import ./signal { Signal, step_at }
import ./term { Amplitude, Shape }

// What a formula's text says, by the usual rules of notation.
type Formula =
  | number(Text)
  | time
  | e
  | negative(Formula)
  | sum(Formula, Formula)
  | product(Formula, Formula)
  | quotient(Formula, Formula)
  | power(Formula, Formula)
  | cos(Formula)
  | sin(Formula)
  | step(Formula)

// Spaces are ignored, so the reader has to be told whether 2e-1 is a decimal or 2 e - 1.
type Reader { text: Text, has_decimals: Bool, at: Int = 0 }

fn parse(text: Str, has_decimals: Bool = false) -> Formula {
  var reader = Reader { text: text.replace(" ", ""), has_decimals }
  formula = reader.sum()
  expect reader.at == reader.text.size
  formula
}

fn Reader.skip(edit self, word: Str) -> Bool {
  if not @text.bytes[@at..].starts_with(word) { return false }
  @at += word.size
  true
}

fn Reader.sum(edit self) -> Formula {
  var left = if @skip("-") { Formula.negative(@product()) } else { @product() }
  loop {
    if @skip("+") {
      left = :sum(left, @product())
    } else if @skip("-") {
      left = :sum(left, :negative(@product()))
    } else {
      return left
    }
  }
}

fn Reader.product(edit self) -> Formula {
  var left = @power()
  while @text.get(@at) is some(next) and next is not '+' | '-' | ')' {
    left = if @skip("/") { :quotient(left, @power()) } else { :product(left, @power()) }
  }

  left
}

fn Reader.power(edit self) -> Formula {
  base = @atom()
  if @skip("^") { :power(base, @atom()) } else { base }
}

fn Reader.atom(edit self) -> Formula {
  if @skip("t") { return :time }
  if @skip("e") { return :e }
  if @skip("cos") { return :cos(@atom()) }
  if @skip("sin") { return :sin(@atom()) }
  if @skip("u") { return :step(@atom()) }
  if @skip("(") {
    inner = @sum()
    expect @skip(")")
    return inner
  }

  start = @at
  @skip_digits()
  if @has_decimals {
    if @skip(".") { @skip_digits() }
    if not @text.bytes[@at..].starts_with("e^") and (@skip("e-") or @skip("e")) { @skip_digits() }
  }

  :number(@text.bytes[start..@at].utf8_lossy())
}

fn Reader.skip_digits(edit self) {
  while @text.get(@at) is some(next) and next.is_digit() { @at += 1 }
}

// Works the formula out in floats, with none of the package's code.
fn Formula.at(self, t: F64) -> F64 {
  match self {
    :number(digits) => digits.to_float() else panic("expected a number")
    :time => t
    :e => (1.0).exp()
    :negative(x) => -x.at(t)
    :sum(x, y) => x.at(t) + y.at(t)
    :product(x, y) => x.at(t) * y.at(t)
    :quotient(x, y) => x.at(t) / y.at(t)
    :power(x, y) => x.at(t).pow(y.at(t))
    :cos(x) => x.at(t).cos()
    :sin(x) => x.at(t).sin()
    :step(x) => if x.at(t) >= 0.0 { 1.0 } else { 0.0 }
  }
}

// Works it out exactly, so that a wrong digit shows however little it's worth.
fn Formula.exact_at(self, t: Fraction) -> Constant {
  match self {
    :number(digits) => Constant(Fraction.parse(digits) else panic("expected a number"))
    :time => Constant(t)
    :e => Constant.exp("1")
    :negative(x) => x.exact_at(t).neg()
    :sum(x, y) => x.exact_at(t).add(y.exact_at(t))
    :product(x, y) => x.exact_at(t).mul(y.exact_at(t))
    :quotient(x, y) => x.exact_at(t).scale(Fraction(1).div(y.fraction_at(t)) else panic("over 0"))
    :power(:e, y) => Constant.exp(y.fraction_at(t))
    :power(x, y) => Constant(x.fraction_at(t).pow(y.at(0.0).to_int() else panic("not a power")))
    :cos(x) => Constant.cos(x.fraction_at(t))
    :sin(x) => Constant.sin(x.fraction_at(t))
    :step(x) => if x.fraction_at(t).is_negative() { Constant.zero() } else { Constant("1") }
  }
}

fn Formula.fraction_at(self, t: Fraction) -> Fraction {
  @exact_at(t).to_fraction() else panic("expected a fraction")
}

test "a formula has its signal's values" (f: Sample, factor: ConstantSample, time: Quarters) {
  constant = constant_of(factor)
  signal = each(signal_of(f), signal_of(f).mul_constant(constant))
  expect is_close(constant.to_float(), parse("{constant}").at(0.0))
  expect is_close(signal.at(Fraction(time, 4)), parse("{signal}").at(F64(time) / 4.0))
}

test "an awkward formula has exactly its signal's values" (
  f: Awkward,
  g: AwkwardTerm,
  time: Number,
) {
  signal = each(awkward_signal(f), awkward_signal(f).mul(awkward_signal([g])))
  formula = parse("{signal}")

  // Every term has started by the second of these times.
  for t in [time.as_time(), Fraction(281, 7)] { expect formula.exact_at(t) == signal.exact_at(t) }
}

fn rounded(term: Term, digits: Precision) -> Term {
  Term { shape, amplitude } = term
  Term {
    shape: Shape {
      rate: rounding.to_digits(shape.rate, digits),
      frequency: rounding.to_digits(shape.frequency, digits),
      power: shape.power,
      start: rounding.to_digits(shape.start, digits),
    },
    amplitude: Amplitude {
      cosine: Constant(amplitude.cosine.to_scientific(digits).to_fraction()),
      sine: Constant(amplitude.sine.to_scientific(digits).to_fraction()),
    },
  }
}

// The starts, the rates and the frequencies.
fn numbers_of(signal: Signal) -> [List<Fraction>; 3] {
  shapes = signal.terms.map(term => term.shape)
  [
    shapes.map(shape => shape.start),
    shapes.map(shape => shape.rate),
    shapes.map(shape => shape.frequency),
  ]
}

// The model: README.md's rule for the count of digits, tried on every pair.
fn modeled_count(signal: Signal, asked: Digits) -> Precision {
  var pairs = List<(Fraction, Fraction)>()
  for numbers in numbers_of(signal) {
    for a in numbers { pairs += numbers.filter(b => b != a).map(b => (a, b)) }
  }

  var count: Precision = asked, next = Fraction(10)
  while pairs.any(((a, b)) => a.abs().compare(a.sub(b).abs().mul(next)) >= 0) {
    count += 1
    next = next.mul("10")
  }

  count + Int(pairs.any(((a, b)) => rounding.to_digits(a, count) == rounding.to_digits(b, count)))
}

// Few digits can't tell these apart, and they lie on both sides of 0, 1 and 10.
type Tenths = Int where -160 <= it <= 160
type Crowded = List<(Tenths, Tenths, Tenths)> where it.size <= 4

fn crowded_signal(f: Crowded) -> Signal {
  Signal(f.map(((start, rate, frequency)) => Term {
    shape: Shape {
      rate: Fraction(rate, 10),
      frequency: Fraction(frequency, 10),
      start: Fraction(start, 10),
    },
    amplitude: Amplitude { cosine: Constant("1/3") },
  }))
}

test "a formula in decimals means its signal with each number rounded" (
  f: Awkward,
  g: Crowded,
  time: Number,
  digits: Digits,
) {
  // Switching it on late gives it irrational coefficients.
  signal = each(awkward_signal(f), awkward_signal(f).mul(step_at("1/7")), crowded_signal(g))
  asked = each(digits, 1, 2)
  formula = parse(signal.in_decimals(asked), has_decimals: true)
  count = modeled_count(signal, asked)
  expected = Signal(signal.terms.map(term => rounded(term, count)))
  for t in [time.as_time(), Fraction(281, 7)] { expect formula.exact_at(t) == expected.exact_at(t) }
}

// Adds the starts, the rates and the frequencies that a reader would see.
fn Formula.find_numbers(self, edit found: [List<Fraction>; 3]) {
  match self {
    :step(x) => found[0].push(x.fraction_at("0").neg())
    :power(:e, x) => found[1].push(x.fraction_at("1").sub(x.fraction_at("0")))
    :cos(x) | :sin(x) => found[2].push(x.fraction_at("1").sub(x.fraction_at("0")))
    :negative(x) => x.find_numbers(edit found)
    :sum(x, y) | :product(x, y) => {
      x.find_numbers(edit found)
      y.find_numbers(edit found)
    }
    :number(_) | :time | :e | :quotient(_, _) | :power(_, _) => {}
  }
}

// A rate or a frequency of 0 isn't written, so 0 is left out of the count.
fn count_different(numbers: [Fraction]) -> Int {
  Set.of(numbers).count(number => not number.is_zero())
}

test "in decimals, starts, rates or frequencies that differ never look alike" (
  f: Awkward,
  g: Crowded,
  digits: Digits,
) {
  signal = each(awkward_signal(f), crowded_signal(g))
  var seen: [List<Fraction>; 3] = [[], [], []]
  parse(signal.in_decimals(each(digits, 1, 2)), has_decimals: true).find_numbers(edit seen)
  for kind, numbers in numbers_of(signal) {
    expect count_different(seen[kind]) == count_different(numbers)
  }
}

type Whole = List<TermSample> where it.size <= 6

test "whole numbers are laid out the same in decimals" (f: Whole) {
  signal = Signal(f.map(term => Term {
    shape: Shape {
      rate: Fraction(term.rate),
      frequency: Fraction(term.frequency),
      power: term.power,
      start: Fraction(term.start),
    },
    amplitude: Amplitude {
      cosine: Constant(Fraction(term.cosine)),
      sine: Constant(Fraction(term.sine)),
    },
  }))

  expect signal.in_decimals(2) == "{signal}"
}

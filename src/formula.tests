import ./awkward { Awkward, AwkwardTerm, Number, awkward_signal }
import ./constant { Constant }
import ./rounding { Digits }
import ./samples { ConstantSample, Quarters, Sample, TermSample, constant_of, is_close, signal_of }
import ./signal { Signal }
import ./term { Amplitude, Shape }

// What a formula's text says, by the usual rules of notation.
type Formula =
  | number(Text)
  | time
  | e
  | negative(Formula)
  | sum(Formula, Formula)
  | product(Formula, Formula)
  | quotient(Formula, Formula)
  | power(Formula, Formula)
  | cos(Formula)
  | sin(Formula)
  | step(Formula)

// Spaces are ignored, so the reader has to be told whether 2e-1 is a decimal or 2 e - 1.
type Reader { text: Text, has_decimals: Bool, at: Int = 0 }

fn parse(text: Str, has_decimals: Bool = false) -> Formula {
  var reader = Reader { text: text.replace(" ", ""), has_decimals }
  formula = reader.sum()
  expect reader.at == reader.text.size
  formula
}

fn Reader.skip(edit self, word: Str) -> Bool {
  if not @text.bytes[@at..].starts_with(word) { return false }
  @at += word.size
  true
}

fn Reader.sum(edit self) -> Formula {
  var left = if @skip("-") { Formula.negative(@product()) } else { @product() }
  loop {
    if @skip("+") {
      left = :sum(left, @product())
    } else if @skip("-") {
      left = :sum(left, :negative(@product()))
    } else {
      return left
    }
  }
}

fn Reader.product(edit self) -> Formula {
  var left = @power()
  while @text.get(@at) is some(next) and next is not '+' | '-' | ')' {
    left = if @skip("/") { :quotient(left, @power()) } else { :product(left, @power()) }
  }

  left
}

fn Reader.power(edit self) -> Formula {
  base = @atom()
  if @skip("^") { :power(base, @atom()) } else { base }
}

fn Reader.atom(edit self) -> Formula {
  if @skip("t") { return :time }
  if @skip("e") { return :e }
  if @skip("cos") { return :cos(@atom()) }
  if @skip("sin") { return :sin(@atom()) }
  if @skip("u") { return :step(@atom()) }
  if @skip("(") {
    inner = @sum()
    expect @skip(")")
    return inner
  }

  start = @at
  @skip_digits()
  if @has_decimals {
    if @skip(".") { @skip_digits() }
    if not @text.bytes[@at..].starts_with("e^") and (@skip("e-") or @skip("e")) { @skip_digits() }
  }

  :number(@text.bytes[start..@at].utf8_lossy())
}

fn Reader.skip_digits(edit self) {
  while @text.get(@at) is some(next) and next.is_digit() { @at += 1 }
}

// Works the formula out in floats, with none of the package's code.
fn Formula.at(self, t: F64) -> F64 {
  match self {
    :number(digits) => digits.to_float() else panic("expected a number")
    :time => t
    :e => (1.0).exp()
    :negative(x) => -x.at(t)
    :sum(x, y) => x.at(t) + y.at(t)
    :product(x, y) => x.at(t) * y.at(t)
    :quotient(x, y) => x.at(t) / y.at(t)
    :power(x, y) => x.at(t).pow(y.at(t))
    :cos(x) => x.at(t).cos()
    :sin(x) => x.at(t).sin()
    :step(x) => if x.at(t) >= 0.0 { 1.0 } else { 0.0 }
  }
}

// Works it out exactly, so that a wrong digit shows however little it's worth.
fn Formula.exact_at(self, t: Fraction) -> Constant {
  match self {
    :number(digits) => Constant(Fraction.parse(digits) else panic("expected a number"))
    :time => Constant(t)
    :e => Constant.exp("1")
    :negative(x) => x.exact_at(t).neg()
    :sum(x, y) => x.exact_at(t).add(y.exact_at(t))
    :product(x, y) => x.exact_at(t).mul(y.exact_at(t))
    :quotient(x, y) => x.exact_at(t).scale(Fraction(1).div(y.fraction_at(t)) else panic("over 0"))
    :power(:e, y) => Constant.exp(y.fraction_at(t))
    :power(x, y) => Constant(x.fraction_at(t).pow(y.at(0.0).to_int() else panic("not a power")))
    :cos(x) => Constant.cos(x.fraction_at(t))
    :sin(x) => Constant.sin(x.fraction_at(t))
    :step(x) => if x.fraction_at(t).is_negative() { Constant.zero() } else { Constant("1") }
  }
}

fn Formula.fraction_at(self, t: Fraction) -> Fraction {
  @exact_at(t).to_fraction() else panic("expected a fraction")
}

test "a formula has its signal's values" (f: Sample, factor: ConstantSample, time: Quarters) {
  constant = constant_of(factor)
  signal = each(signal_of(f), signal_of(f).mul_constant(constant))
  expect is_close(constant.to_float(), parse("{constant}").at(0.0))
  expect is_close(signal.at(Fraction(time, 4)), parse("{signal}").at(F64(time) / 4.0))
}

test "an awkward formula has exactly its signal's values" (
  f: Awkward,
  g: AwkwardTerm,
  time: Number,
) {
  signal = each(awkward_signal(f), awkward_signal(f).mul(awkward_signal([g])))
  formula = parse("{signal}")

  // Every term has started by the second of these times.
  for t in [time.as_time(), Fraction(281, 7)] { expect formula.exact_at(t) == signal.exact_at(t) }
}

fn rounded(term: Term, digits: Precision) -> Term {
  Term { shape, amplitude } = term
  Term {
    shape: Shape {
      rate: rounding.to_digits(shape.rate, digits),
      frequency: rounding.to_digits(shape.frequency, digits),
      power: shape.power,
      start: rounding.to_digits(shape.start, digits),
    },
    amplitude: Amplitude {
      cosine: Constant(amplitude.cosine.to_scientific(digits).to_fraction()),
      sine: Constant(amplitude.sine.to_scientific(digits).to_fraction()),
    },
  }
}

test "a formula in decimals means its signal with each number rounded" (
  f: Awkward,
  time: Number,
  digits: Digits,
) {
  // Switching it on late gives it irrational coefficients.
  switch =
    Signal([Term { shape: Shape { start: "1/7" }, amplitude: Amplitude { cosine: Constant("1") } }])
  signal = each(awkward_signal(f), awkward_signal(f).mul(switch))
  count = each(digits, 2)
  formula = parse(signal.in_decimals(count), has_decimals: true)
  expected = Signal(signal.terms.map(term => rounded(term, count)))
  for t in [time.as_time(), Fraction(281, 7)] { expect formula.exact_at(t) == expected.exact_at(t) }
}

type Whole = List<TermSample> where it.size <= 6

test "whole numbers are laid out the same in decimals" (f: Whole) {
  signal = Signal(f.map(term => Term {
    shape: Shape {
      rate: Fraction(term.rate),
      frequency: Fraction(term.frequency),
      power: term.power,
      start: Fraction(term.start),
    },
    amplitude: Amplitude {
      cosine: Constant(Fraction(term.cosine)),
      sine: Constant(Fraction(term.sine)),
    },
  }))

  expect signal.in_decimals(2) == "{signal}"
}

import ./awkward { Awkward, AwkwardTerm, Number, awkward_signal }
import ./constant { Constant }
import ./samples { ConstantSample, Quarters, Sample, constant_of, is_close, signal_of }

// What a formula's text says, by the usual rules of notation.
type Formula =
  | number(Text)
  | time
  | e
  | negative(Formula)
  | sum(Formula, Formula)
  | product(Formula, Formula)
  | quotient(Formula, Formula)
  | power(Formula, Formula)
  | cos(Formula)
  | sin(Formula)
  | step(Formula)

type Reader { text: Text, at: Int = 0 }

fn parse(text: Str) -> Formula {
  var reader = Reader { text: text.replace(" ", "") }
  formula = reader.sum()
  expect reader.at == reader.text.size
  formula
}

fn Reader.skip(edit self, word: Str) -> Bool {
  if not @text.bytes[@at..].starts_with(word) { return false }
  @at += word.size
  true
}

fn Reader.sum(edit self) -> Formula {
  var left = if @skip("-") { Formula.negative(@product()) } else { @product() }
  loop {
    if @skip("+") {
      left = :sum(left, @product())
    } else if @skip("-") {
      left = :sum(left, :negative(@product()))
    } else {
      return left
    }
  }
}

fn Reader.product(edit self) -> Formula {
  var left = @power()
  while @text.get(@at) is some(next) and next is not '+' | '-' | ')' {
    left = if @skip("/") { :quotient(left, @power()) } else { :product(left, @power()) }
  }

  left
}

fn Reader.power(edit self) -> Formula {
  base = @atom()
  if @skip("^") { :power(base, @atom()) } else { base }
}

fn Reader.atom(edit self) -> Formula {
  if @skip("t") { return :time }
  if @skip("e") { return :e }
  if @skip("cos") { return :cos(@atom()) }
  if @skip("sin") { return :sin(@atom()) }
  if @skip("u") { return :step(@atom()) }
  if @skip("(") {
    inner = @sum()
    expect @skip(")")
    return inner
  }

  start = @at
  while @text.get(@at) is some(next) and next.is_digit() { @at += 1 }
  :number(@text.bytes[start..@at].utf8_lossy())
}

// Works the formula out in floats, with none of the package's code.
fn Formula.at(self, t: F64) -> F64 {
  match self {
    :number(digits) => digits.to_float() else panic("expected a number")
    :time => t
    :e => (1.0).exp()
    :negative(x) => -x.at(t)
    :sum(x, y) => x.at(t) + y.at(t)
    :product(x, y) => x.at(t) * y.at(t)
    :quotient(x, y) => x.at(t) / y.at(t)
    :power(x, y) => x.at(t).pow(y.at(t))
    :cos(x) => x.at(t).cos()
    :sin(x) => x.at(t).sin()
    :step(x) => if x.at(t) >= 0.0 { 1.0 } else { 0.0 }
  }
}

// Works it out exactly, so that a wrong digit shows however little it's worth.
fn Formula.exact_at(self, t: Fraction) -> Constant {
  match self {
    :number(digits) => Constant(Fraction.parse(digits) else panic("expected a number"))
    :time => Constant(t)
    :e => Constant.exp("1")
    :negative(x) => x.exact_at(t).neg()
    :sum(x, y) => x.exact_at(t).add(y.exact_at(t))
    :product(x, y) => x.exact_at(t).mul(y.exact_at(t))
    :quotient(x, y) => x.exact_at(t).scale(Fraction(1).div(y.fraction_at(t)) else panic("over 0"))
    :power(:e, y) => Constant.exp(y.fraction_at(t))
    :power(x, y) => Constant(x.fraction_at(t).pow(y.at(0.0).to_int() else panic("not a power")))
    :cos(x) => Constant.cos(x.fraction_at(t))
    :sin(x) => Constant.sin(x.fraction_at(t))
    :step(x) => if x.fraction_at(t).is_negative() { Constant.zero() } else { Constant("1") }
  }
}

fn Formula.fraction_at(self, t: Fraction) -> Fraction {
  @exact_at(t).to_fraction() else panic("expected a fraction")
}

test "a formula has its signal's values" (f: Sample, factor: ConstantSample, time: Quarters) {
  constant = constant_of(factor)
  signal = each(signal_of(f), signal_of(f).mul_constant(constant))
  expect is_close(constant.to_float(), parse("{constant}").at(0.0))
  expect is_close(signal.at(Fraction(time, 4)), parse("{signal}").at(F64(time) / 4.0))
}

test "an awkward formula has exactly its signal's values" (
  f: Awkward,
  g: AwkwardTerm,
  time: Number,
) {
  signal = each(awkward_signal(f), awkward_signal(f).mul(awkward_signal([g])))
  formula = parse("{signal}")

  // Every term has started by the second of these times.
  for t in [time.as_time(), Fraction(281, 7)] { expect formula.exact_at(t) == signal.exact_at(t) }
}

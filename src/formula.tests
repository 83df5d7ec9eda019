import ./samples { ConstantSample, Quarters, Sample, constant_of, is_close, signal_of }

// Works out a formula from its text alone, by the usual rules of notation.
type Reader { text: Text, t: F64, at: Int = 0 }

fn evaluate(text: Str, t: F64) -> F64 {
  var reader = Reader { text: text.replace(" ", ""), t }
  value = reader.sum()
  expect reader.at == reader.text.size
  value
}

fn Reader.skip(edit self, word: Str) -> Bool {
  if not @text.bytes[@at..].starts_with(word) { return false }
  @at += word.size
  true
}

fn Reader.sum(edit self) -> F64 {
  var value = if @skip("-") { -@product() } else { @product() }
  loop {
    if @skip("+") {
      value += @product()
    } else if @skip("-") {
      value -= @product()
    } else {
      return value
    }
  }
}

fn Reader.product(edit self) -> F64 {
  var value = @power()
  while @text.get(@at) is some(next) and next is not '+' | '-' | ')' {
    if @skip("/") { value /= @power() } else { value *= @power() }
  }

  value
}

fn Reader.power(edit self) -> F64 {
  base = @atom()
  if @skip("^") { base.pow(@atom()) } else { base }
}

fn Reader.atom(edit self) -> F64 {
  if @skip("t") { return @t }
  if @skip("e") { return (1.0).exp() }
  if @skip("cos") { return @atom().cos() }
  if @skip("sin") { return @atom().sin() }
  if @skip("u") {
    return if @atom() >= 0.0 { 1.0 } else { 0.0 }
  }

  if @skip("(") {
    value = @sum()
    expect @skip(")")
    return value
  }

  start = @at
  while @text.get(@at) is some(next) and next.is_digit() { @at += 1 }
  @text.bytes[start..@at].to_float() else panic("expected a number at {start} in {@text}")
}

test "a formula has its signal's values" (f: Sample, factor: ConstantSample, time: Quarters) {
  constant = constant_of(factor)
  signal = each(signal_of(f), signal_of(f).mul_constant(constant))
  expect is_close(constant.to_float(), evaluate("{constant}", 0.0))
  expect is_close(signal.at(Fraction(time, 4)), evaluate("{signal}", F64(time) / 4.0))
}

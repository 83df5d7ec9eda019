import math
import ./awkward { Number }
import ./constant { Constant }
import ./rounding { Digits }
import ./samples { ConstantSample, constant_of }

// The expected floats were rounded from 1,500 digits of Python's decimal arithmetic.
test "values are the nearest floats" {
  expect Constant.exp("1").to_float() == 2.718281828459045
  expect Constant.exp("-1/3").to_float() == 0.7165313105737893
  expect Constant.cos("1").to_float() == 0.5403023058681398
  expect Constant.sin("355").to_float() == -3.014435335948845e-5
  expect Constant.sin(Fraction(10).pow(22)).to_float() == -0.8522008497671888
  expect Constant.cos(Fraction(10).pow(300)).to_float() == -0.16821444437424507
  expect Constant.exp("709").to_float() == 8.218407461554972e307
  expect Constant.exp("-740").to_float() == 4.2e-322
  expect Constant.exp("-5000").scale(Fraction(10).pow(2171)).to_float() == 0.33696941483089177
}

test "what's left after a cancellation has all its digits" {
  almost_e = Constant("2.718281828459045235360287471352662497757")
  expect Constant.exp("1").sub(almost_e).to_float() == 2.4709369995957497e-40

  almost_pi: Fraction = "3.14159265358979323846264338327950288419716939937510"
  expect Constant.sin(almost_pi).to_float() == 5.820974944592308e-51

  tiny = Fraction(1, 10).pow(100)
  expect Constant.exp(tiny).sub(Constant("1")).to_float() == 1e-100
  expect Constant("1").sub(Constant.cos(tiny)).to_float() == 5e-201
}

test "a number beyond the range of floats keeps its sign" {
  size = each(Fraction(800), Fraction(10).pow(18), Fraction(10).pow(30))
  (huge, tiny) = (Constant.exp(size), Constant.exp(size.neg()))
  expect huge.to_float() == F64.infinity()
  expect huge.sub(Constant.exp(size.add("1"))).to_float() == -F64.infinity()
  expect tiny.to_float() == 0.0
  expect tiny.sub(Constant("3")).to_float() == -3.0
}

test "values agree with float arithmetic" (sample: ConstantSample) {
  expected = sample.map(piece => {
    angle = F64(piece.angle) / 2.0
    wave = if piece.is_sine { angle.sin() } else { angle.cos() }
    F64(piece.weight) / 2.0 * (F64(piece.growth) / 2.0).exp() * wave
  })

  expect constant_of(sample).to_float().is_near(math.sum(expected), 1e-13)
}

test "e^x is within a float of std's" (x: F64) {
  exact = Fraction.from_float(x) else return
  expected = x.exp()
  found = Constant.exp(exact).to_float()
  expect expected.nextafter(0.0) <= found <= expected.nextafter(F64.infinity())
}

// The model works to this many binary places, which leaves over 500 good bits in every sample.
const places = 1600

// Adds up the terms x^n / n! of a Taylor series, each times its sign in a cycle of four.
fn series(x: Fraction, signs: [Int; 4]) -> Fraction {
  unit = Integer.from_int(1).shl(places)
  var term = copy unit, sum = Integer.from_int(0), n = 0
  while not term.is_zero() {
    sum = sum.add(term.mul_int(signs[n % 4]))
    n += 1
    division = term.mul(x.numerator).div_rem_truncated(x.denominator.mul_int(n))
    term = (division else panic("n isn't 0")).quotient
  }

  Fraction.from_integer(sum).mul(Fraction(1, 2).pow(places))
}

data AwkwardPiece { size: Number, growth: Number, angle: Number, is_sine: Bool }
type AwkwardPieces = List<AwkwardPiece> where it.size <= 3

fn AwkwardPiece.exact(self) -> Constant {
  angle = @angle.as_frequency()
  wave = if @is_sine { Constant.sin(angle) } else { Constant.cos(angle) }
  Constant.exp(@growth.as_rate()).mul(wave).scale(@size.as_size())
}

fn AwkwardPiece.modeled(self) -> Fraction {
  wave = series(@angle.as_frequency(), if @is_sine { [0, 1, 0, -1] } else { [1, 0, -1, 0] })
  series(@growth.as_rate(), [1, 1, 1, 1]).mul(wave).mul(@size.as_size())
}

test "a float is right to its last digit, even once the first digits cancel" (
  sample: AwkwardPieces,
) {
  var constant = Constant.zero(), modeled = Fraction(0)
  for piece in sample {
    constant = constant.add(piece.exact())
    modeled = modeled.add(piece.modeled())
  }

  // Each round takes away the float that was found, so 53 more bits cancel in the next.
  for _ in 0..4 {
    (found, expected) = (constant.to_float(), modeled.to_float())
    expect expected.nextafter(-F64.infinity()) <= found <= expected.nextafter(F64.infinity())

    rounded = Fraction.from_float(found) else panic("no sample is too large for a float")
    constant = constant.sub(Constant(rounded))
    modeled = modeled.sub(rounded)
  }
}

test "a small piece counts, however many bits of the large ones cancel" {
  (e, cosine) = (series("1", [1, 1, 1, 1]), series("1", [1, 0, -1, 0]))
  for cancelled in 0..200 {
    left = Fraction(1, 2).pow(cancelled)
    small = left.mul(Fraction(1, 2).pow(45))
    found = Constant.exp("1").sub(Constant(e.sub(left))).add(Constant.cos("1").scale(small))
    expect found.to_float() == left.add(cosine.mul(small)).to_float()
  }
}

// sum_to_float relies on this to know when its digits are sure. A float has too few to show it.
test "each piece is off by less than 2 in its last place" (sample: AwkwardPiece) {
  modeled = sample.modeled()
  for piece in sample.exact().pieces {
    value = value_of(piece, each(96, 192, 384))
    shift = value.shift.to_int() else panic("no sample is that large or small")
    units_in_one = if shift < 0 { Fraction(2).pow(-shift) } else { Fraction(1, 2).pow(shift) }
    error = Fraction.from_integer(value.real).sub(modeled.mul(units_in_one))
    expect error.to_float().abs() < 2.0
  }
}

fn real_piece(weight: Fraction) -> Piece {
  Piece { weight: Complex { real: weight }, exponent: Complex {} }
}

// In the first round, each small piece is just under the last place of the 1, and is lost whole.
// The sum still has more than `trusted_bits` bits, so it's only the Estimate's `error`, which grows
// with the count of pieces, that calls for another round.
test "the errors of many pieces don't add up to a wrong digit" {
  (left, small) = (Fraction(1, 2).pow(31), Fraction(1, 2).pow(95).mul("0.99"))
  large = [real_piece("1"), real_piece(left.sub("1"))]
  found = sum_to_float(List.filled(10_000, real_piece(small)) + large)
  expect found == left.add(small.mul("10000")).to_float()
}

fn shown(constant: Constant, digits: Precision) -> Text { "{constant.to_scientific(digits)}" }

// The expected decimals were rounded from 1,500 digits of mpmath's arithmetic.
test "decimals are right to their last digit" {
  expect shown(Constant.exp("1"), 1) == "3"
  expect shown(Constant.exp("1"), 100)
    == "2.71828182845904523536028747135266249775724709369995"
      + "9574966967627724076630353547594571382178525166427"
  expect shown(Constant.sin("355"), 20) == "-3.0144353359488449214e-5"
  expect shown(Constant.cos("1e300"), 10) == "-0.1682144444"
  expect shown(Constant("1").sub(Constant.cos("1e-100")), 100) == "5e-201"

  almost_e = Constant("2.718281828459045235360287471352662497757")
  expect shown(Constant.exp("1").sub(almost_e), 25) == "2.470936999595749669676277e-40"
}

test "a decimal's exponent has no limit" {
  (huge, tiny) = (Constant.exp("1e30"), Constant.exp("-1e30"))
  expect shown(huge, 10) == "4.027933523e434294481903251827651128918916"
  expect shown(tiny.mul(Constant.sin("4")), 10) == "-1.878885267e-434294481903251827651128918917"
  expect shown(huge.sub(huge.mul(Constant.exp("1e-50"))), 5)
    == "-4.0279e434294481903251827651128918866"
  expect shown(Constant("1").sub(tiny), 100) == "1" and shown(Constant("1").add(tiny), 100) == "1"
}

test "a decimal is the model's value, rounded" (sample: AwkwardPiece, digits: Digits) {
  // The second piece keeps the sum irrational, whatever the sample is.
  constant = sample.exact().add(Constant.exp("1/7"))
  modeled = sample.modeled().add(series("1/7", [1, 1, 1, 1]))
  expect constant.to_scientific(digits).to_fraction() == rounding.to_digits(modeled, digits)
}

test "a decimal may have more than 100 digits" (sample: AwkwardPiece) {
  constant = sample.exact().add(Constant.exp("1/7"))
  modeled = sample.modeled().add(series("1/7", [1, 1, 1, 1]))
  expect constant.to_scientific(140).to_fraction() == rounding.to_digits(modeled, 140)
}

type Nearness = Int where 4 <= it <= 150

test "a near tie rounds to its own side" (sample: AwkwardPiece, nearness: Nearness) {
  // This is irrational if the sample is, and far smaller than the miss.
  residue = sample.exact().sub(Constant(sample.modeled()))
  miss = Fraction(1, 10).pow(nearness)
  (tie, below, above) = each(("0.125", "0.12", "0.13"), ("-9.95", "-10", "-9.9"))
  near = residue.add(Constant(Fraction.parse(tie) else panic("each tie is a fraction")))
  expect shown(near.sub(Constant(miss)), 2) == below and shown(near.add(Constant(miss)), 2) == above
}

test "a piece breaks a tie, however small it is" {
  tiny = Constant.exp(each(Fraction(-100), Fraction(-25_000_000), Fraction(10).pow(30).neg()))
  nudge = each(tiny, tiny.mul(Constant.sin("1")), tiny.sub(tiny.mul(Constant.cos("1e-40"))))
  (tie, below, above) = each(
    ("0.125", "0.12", "0.13"),
    ("0.375", "0.37", "0.38"),
    ("-0.125", "-0.13", "-0.12"),
    ("-0.375", "-0.38", "-0.37"),
    ("995000", "990000", "1e6"),
  )

  exact = Constant(Fraction.parse(tie) else panic("each tie is a fraction"))
  expect shown(exact.sub(nudge), 2) == below and shown(exact.add(nudge), 2) == above
}

test "a fraction only breaks the tie that it's on" {
  // The other piece moves each of these to just short of the next tie, at 0.135.
  lift = Constant.cos("1e-40").scale("0.01")
  expect shown(Constant("0.125").add(lift), 2) == "0.13"
  expect shown(Constant("0.145").sub(lift), 2) == "0.14"

  // These fractions are near a tie but not on it, and the other piece is too small to matter.
  tiny = Constant.exp("-1e30")
  expect shown(Constant("0.125").add(Constant("1e-300")).sub(tiny), 2) == "0.13"
  expect shown(Constant("0.125").sub(Constant("1e-300")).add(tiny), 2) == "0.12"
}

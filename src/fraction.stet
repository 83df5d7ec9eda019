// Exact fractions of any size.

part proofs/fraction

import big { Integer }
import type_parts
import ./algebra/rational { Rational, is_lowest, ratio, ratios_are_equal }
import ./bits
import ./factors { Cancelled, cancel }

// A fraction in lowest terms, so `==` compares values. Where one is expected, a literal such as
// "3", "-1/2" or "0.25" will do, and is checked when the program is built.
pub type Fraction { pub readonly numerator: Integer, pub readonly denominator: Integer }
  claim @denominator.value() > 0
  claim is_lowest(@numerator.value(), @denominator.value())

Fraction is Equal

pub fn Fraction.from_int(n: Int) -> Fraction {
  claim result.value() == ratio(n, 1)

  Fraction.from_integer(Integer.from_int(n))
}

pub fn Fraction.from_integer(take n: Integer) -> Fraction {
  claim result.value() == ratio((old n).value(), 1)

  Fraction { numerator: n, denominator: Integer.from_int(1) }
}

// Returns `numerator / denominator`. To divide by a number that may be 0, use `div`.
pub fn Fraction.new(numerator: Int, denominator: Int = 1) -> Fraction {
  require denominator != 0
  claim result.value() == ratio(numerator, denominator)

  reduced(Integer.from_int(numerator), Integer.from_int(denominator))
}

// Returns a float's exact value, or none for an infinity or a NaN. The float 0.1 isn't exactly a
// tenth, so write a rate or a frequency that has to resonate as "0.1".
pub fn Fraction.from_float(x: F64) -> Fraction? {
  (mantissa, exponent) = x.frexp()
  digits = try Integer.from_float(mantissa.ldexp(53))
  shift = exponent - 53
  reduced(digits.shl(max(shift, 0)), Integer.from_int(1).shl(max(-shift, 0)))
}

type Exponent = Int where -1000 <= it <= 1000

// Reads a whole number, a ratio or a decimal, such as "3", "-1/2" or "0.25". All but a ratio may
// have an exponent from -1000 to 1000, as in "4.7e-6" or "1E+3". Returns none for anything else,
// including a ratio whose denominator is 0.
pub fn Fraction.parse(text: Str) -> Fraction? {
  if text.cut('/') is (above, some(below)) {
    denominator = try big.Nat.parse_decimal(below, below.size)
    if denominator.is_zero() { return none }
    return reduced(try Integer.parse_decimal(above, above.size), denominator.to_integer())
  }

  (mantissa, after_mark) = text.cut(if text.has('E') { 'E' } else { 'e' })
  written = after_mark else return parse_decimal(text)
  exponent = try Exponent.of(try written.to_int())
  (try parse_decimal(mantissa)).mul(signed_power(10, exponent))
}

fn parse_decimal(text: Str) -> Fraction? {
  (whole, after_point) = text.cut('.')
  places = after_point else ""
  if not places.bytes.all(byte => byte.is_digit()) { return none }
  digits = try Integer.parse_decimal(whole + places, text.size)
  reduced(digits, Integer.from_int(10).pow(places.size))
}

pub Fraction is FromLiteral<()> {
  fn plan(pieces: [Str], _known: [type_parts.Nothing?]) -> Text fails Refused {
    text = pieces.join("")
    if Fraction.parse(text) is none {
      fail Refused {
        message: "a fraction is written like 3, -1/2, 0.25 or 4.7e-6, with exponents up to ±1000",
      }
    }

    text
  }

  fn fill(plan: Text, ..holes: ()) -> Fraction {
    Fraction.parse(plan) else panic("the literal was checked when the program was built")
  }
}

Fraction is Shown {
  fn text(self) -> Text {
    if @is_whole() { "{@numerator}" } else { "{@numerator}/{@denominator}" }
  }
}

pub spec fn Fraction.value(self) -> Rational {
  opaque

  claim result.top == @top() and result.bottom == @bottom()
  claim (result == Rational.zero()) == (@top() == 0)

  proof rational.zero_has_no_top(ratio(@top(), @bottom()))
  proof rational.lowest_is_kept(@top(), @bottom())

  ratio(@top(), @bottom())
}

pub spec fn Fraction.top(self) -> Int { @numerator.value() }
pub spec fn Fraction.bottom(self) -> Int { @denominator.value() }

internal spec fn Fraction.length(self) -> Int {
  max(big.bit_size(max(@top(), -@top())), big.bit_size(@bottom()))
}

// Fractions are `==` exactly when their values are equal, so 1/2 and 2/4 can't be told apart.
pub proof fn Fraction.equals_by_value(self, other: Fraction) {
  about @value(), other.value()
  claim (self == other) == (@value() == other.value())

  @numerator.equals_by_value(other.numerator)
  @denominator.equals_by_value(other.denominator)
}

pub fn Fraction.is_zero(self) -> Bool {
  claim result == (@top() == 0)

  @numerator.is_zero()
}

pub fn Fraction.is_negative(self) -> Bool {
  claim result == (@top() < 0)

  @numerator.compare(Integer.from_int(0)) < 0
}

pub fn Fraction.is_whole(self) -> Bool { @denominator.magnitude.to_u64() == 1 }

// Returns how many bits the longer of the numerator and the denominator takes.
internal fn Fraction.bit_length(self) -> Int {
  claim result == @length() and 0 <= result <= 1 << 54

  max(@numerator.magnitude.bit_length(), @denominator.magnitude.bit_length())
}

// Returns -1, 0 or 1, as this fraction is less than, equal to or greater than `other`.
pub fn Fraction.compare(self, other: Fraction) -> Int {
  spec x = @value()
  spec y = other.value()

  claim result == if x.is_below(y) { -1 } else if y.is_below(x) { 1 } else { 0 }

  if @denominator == other.denominator { return @numerator.compare(other.numerator) }
  @numerator.mul(other.denominator).compare(other.numerator.mul(@denominator))
}

pub fn Fraction.neg(self) -> Fraction {
  claim result.value() == @value().neg()

  proof factors.signs_keep_gcd(@top(), @bottom())
  Fraction { numerator: @numerator.neg(), denominator: @denominator }
}

pub fn Fraction.abs(self) -> Fraction {
  claim result.top() == max(@top(), -@top()) and result.bottom() == @bottom()

  proof factors.signs_keep_gcd(@top(), @bottom())
  Fraction { numerator: @numerator.abs(), denominator: @denominator }
}

pub fn Fraction.add(self, other: Fraction) -> Fraction {
  claim result.value() == @value().add(other.value())

  if other.is_zero() { return self }
  if @is_zero() { return other }

  // Only a factor that the denominators share can cancel, and that's often far shorter than the
  // sum.
  below = cancel(@denominator, other.denominator)
  sum = cancel(@numerator.mul(below.second).add(other.numerator.mul(below.first)), below.divisor)
  proof sum_is_exact(@value(), other.value(), below, sum)
  Fraction { numerator: sum.first, denominator: below.first.mul(below.second).mul(sum.second) }
}

pub fn Fraction.sub(self, other: Fraction) -> Fraction {
  claim result.value() == @value().sub(other.value())
  claim (result.top() == 0) == (@value() == other.value())

  proof rational.sub_undoes_add(@value(), other.value())
  @add(other.neg())
}

pub fn Fraction.mul(self, other: Fraction) -> Fraction {
  claim result.value() == @value().mul(other.value())

  if @is_zero() { return self }
  if other.is_zero() { return other }

  // Cancelling before multiplying keeps the numbers short.
  (left, right) = (cancel(@numerator, other.denominator), cancel(other.numerator, @denominator))
  proof product_is_exact(@value(), other.value(), left, right)
  Fraction { numerator: left.first.mul(right.first), denominator: left.second.mul(right.second) }
}

// Returns the quotient, or none if `divisor` is 0.
pub fn Fraction.div(self, divisor: Fraction) -> Fraction? {
  claim (result is none) == (divisor.top() == 0)
  claim if result is some(quotient) { quotient.value() == @value().mul(divisor.value().inverse()) }

  if divisor.is_zero() { return none }
  @mul(divisor.inverse())
}

internal fn Fraction.inverse(self) -> Fraction {
  proved require @top() != 0
  claim result.value() == @value().inverse()

  proof inverse_is_exact(@value())
  Fraction {
    numerator: Integer.from_sign_and_magnitude(@numerator.negative, @denominator.magnitude),
    denominator: @numerator.abs(),
  }
}

// Anything to the power 0 is 1.
pub fn Fraction.pow(self, power: Size) -> Fraction {
  claim result.top() == big.power(@top(), power) and result.bottom() == big.power(@bottom(), power)

  // Powers of numbers that have no common factor have none either.
  proof factors.power_is_coprime(@top(), @bottom(), power)
  proof factors.power_is_coprime(big.power(@bottom(), power), @top(), power)
  Fraction { numerator: @numerator.pow(power), denominator: @denominator.pow(power) }
}

// Returns base^exponent, for an exponent of either sign.
internal fn signed_power(base: Int, exponent: bits.Places) -> Fraction {
  proved require base > 0

  if exponent < 0 {
    Fraction(1, base).pow(-exponent)
  } else {
    Fraction.from_int(base).pow(exponent)
  }
}

// Returns the nearest float, which is an infinity if the fraction is too large for any other.
pub fn Fraction.to_float(self) -> F64 {
  @numerator.divide_to_float(@denominator) else F64.infinity().copysign(F64(@numerator.sign()))
}

fn reduced(above: Integer, below: Integer) -> Fraction {
  proved require below.value() != 0
  claim result.value() == ratio(above.value(), below.value())

  lowest = if below.negative { cancel(above.neg(), below.neg()) } else { cancel(above, below) }
  proof ratios_are_equal(lowest.first.value(), lowest.second.value(), above.value(), below.value())
  Fraction { numerator: lowest.first, denominator: lowest.second }
}

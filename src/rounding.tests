test "digits are counted from the first that isn't 0" {
  expect to_digits("0", 3) == "0"
  expect to_digits("2/3", 1) == "0.7"
  expect to_digits("-2/3", 4) == "-0.6667"
  expect to_digits("1", 1) == "1"
  expect to_digits("1000", 2) == "1000"
  expect to_digits("13702.77", 2) == "14000"
  expect to_digits("0.0949", 1) == "0.09"
  expect to_digits("0.0951", 1) == "0.1"
  expect to_digits("0.149", 1) == "0.1"
  expect to_digits("9.996", 3) == "10"
  expect to_digits("-1.26e-1000", 2) == "-1.3e-1000"
  expect to_digits("1.24e1000", 2) == "1.2e1000"
}

test "a third has as many threes as are asked for" (digits: Digits) {
  expect to_digits("1/3", digits) == Fraction.parse("0.{"3".repeat(digits)}")
}

type FourDigits = Int where 1001 <= it <= 9999
type Thousandths = Int where -499 <= it <= 499

test "a decimal is nearest to all that's within half a unit of it" (
  digits: FourDigits,
  miss: Thousandths,
  exponent: i8,
) {
  unit = Fraction.parse("{each(1, -1)}e{exponent}") else panic("the exponent is in range")
  expect to_digits(Fraction(digits * 1000 + miss, 1000).mul(unit), 4) == Fraction(digits).mul(unit)
}

test "digits are counted from the first that isn't 0" {
  expect to_digits("0", 3) == "0"
  expect to_digits("2/3", 1) == "0.7"
  expect to_digits("-2/3", 4) == "-0.6667"
  expect to_digits("1", 1) == "1"
  expect to_digits("1000", 2) == "1000"
  expect to_digits("13702.77", 2) == "14000"
  expect to_digits("0.0949", 1) == "0.09"
  expect to_digits("0.0951", 1) == "0.1"
  expect to_digits("0.149", 1) == "0.1"
  expect to_digits("9.996", 3) == "10"
  expect to_digits("-1.26e-1000", 2) == "-1.3e-1000"
  expect to_digits("1.24e1000", 2) == "1.2e1000"
}

test "a third has as many threes as are asked for" (digits: Digits) {
  expect to_digits("1/3", digits) == Fraction.parse("0.{"3".repeat(digits)}")
}

test "a count of digits may be far more than a user can ask for" {
  expect "{to_scientific("2/3", 5000)}" == "0.{"6".repeat(4999)}7"
}

type FourDigits = Int where 1001 <= it <= 9999
type Thousandths = Int where -499 <= it <= 499

test "a decimal is nearest to all that's within half a unit of it" (
  digits: FourDigits,
  miss: Thousandths,
  exponent: i8,
) {
  unit = Fraction.parse("{each(1, -1)}e{exponent}") else panic("the exponent is in range")
  expect to_digits(Fraction(digits * 1000 + miss, 1000).mul(unit), 4) == Fraction(digits).mul(unit)
}

test "a tie goes to the even digit" {
  expect "{to_scientific("1/8", 2)}" == "0.12" and "{to_scientific("3/8", 2)}" == "0.38"
  expect "{to_scientific("-1/8", 2)}" == "-0.12" and "{to_scientific("-3/8", 2)}" == "-0.38"
  expect "{to_scientific("2.5e1000", 1)}" == "2e1000"
  expect "{to_scientific("9.5e-1000", 1)}" == "1e-999"
}

test "it's the rounded size that decides how a number is written" {
  expect "{to_scientific("0.00009995", 3)}" == "0.0001"
  expect "{to_scientific("0.00009995", 4)}" == "9.995e-5"
  expect "{to_scientific("-999999.5", 6)}" == "-1e6"
  expect "{to_scientific("-999999.5", 7)}" == "-999999.5"
}

test "a number just below a power of ten keeps all its digits" (digits: Digits, exponent: i8) {
  nines = Fraction.parse("{"9".repeat(digits)}e{exponent}") else panic("the exponent is in range")
  expect to_digits(nines, digits) == nines
}

test "a fraction may have a hundred thousand digits" {
  huge = Integer.from_int(10).pow(100_000)
  expect "{to_scientific(Fraction.from_integer(huge.sub_int(1)), 100)}" == "1e100000"
  expect "{to_scientific(Fraction(1, 10).pow(100_000).mul("-2/3"), 3)}" == "-6.67e-100001"
}

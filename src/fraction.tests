fn parsed(text: Str) -> Text { Fraction.parse(text).map(found => "{found}") else "refused" }

test parsed {
  "3"       => "3"
  "+3"      => "3"
  "-0"      => "0"
  "-6/4"    => "-3/2"
  "0/7"     => "0"
  "0.25"    => "1/4"
  "-.5"     => "-1/2"
  "-1.250"  => "-5/4"
  "2."      => "2"
  ""        => "refused"
  "."       => "refused"
  "-"       => "refused"
  ".-5"     => "refused"
  "1/0"     => "refused"
  "1/-2"    => "refused"
  "1/2/3"   => "refused"
  "1.5/2"   => "refused"
  "1.2.3"   => "refused"
  " 1"      => "refused"
  "1e3"     => "1000"
  "1E+3"    => "1000"
  "4.7e-6"  => "47/10000000"
  "-.5e1"   => "-5"
  "2.e-0"   => "2"
  "1e0003"  => "1000"
  "0e1000"  => "0"
  "1e1001"  => "refused"
  "0e1001"  => "refused"
  "1e-1001" => "refused"
  "1e"      => "refused"
  "1e+"     => "refused"
  "e3"      => "refused"
  ".e3"     => "refused"
  "1/2e3"   => "refused"
  "1e3/2"   => "refused"
  "1e1.5"   => "refused"
  "1e2e3"   => "refused"
  "1e2E3"   => "refused"
  "1e+-3"   => "refused"
  "1e 3"    => "refused"
  "1e1_0"   => "refused"
}

test "an exponent can reach its limits" {
  expect Fraction.parse("10e1000") == Fraction(10).pow(1001)
  expect Fraction.parse("0.1e-1000") == Fraction(1, 10).pow(1001)
  expect Fraction.parse(each("1e18446744073709551617", "1e-9223372036854775808")) is none
}

type Places = Int where 5 <= it <= 30

test "each digit of a decimal keeps its place" (whole: u16, digits: u16, places: Places) {
  text = "{whole}.{Int(digits).zero_pad(places)}"
  expected = Fraction(whole).add(Fraction(digits).mul(Fraction(1, 10).pow(places)))
  expect Fraction.parse(text) == expected and Fraction.parse("-{text}") == expected.neg()
}

test "a fraction may have more than the 5,000 digits that big reads by default" {
  zeros = "0".repeat(6000)
  expect Fraction.parse("1{zeros}/3{zeros}") == Fraction(1, 3)
  expect Fraction.parse("1{zeros}") == Fraction(10).pow(6000)
  expect Fraction.parse("0.{zeros}1") == Fraction(1, 10).pow(6001)
}

test "a literal is a fraction" {
  tenth: Fraction = "0.1"
  expect tenth == Fraction(1, 10) and tenth.add("1/5") == "3/10"
  expect tenth == "1e-1" and tenth.mul("1E+3") == "100"
}

test "fractions outgrow an Int" {
  expect "{Fraction(Int.min_value(), -1)}" == "9223372036854775808"
  expect "{Fraction(-2, 3).pow(65)}" == "-36893488147419103232/10301051460877537453973547267843"
}

test "an exponent may have either sign" {
  expect signed_power(2, 3) == "8" and signed_power(2, 0) == "1" and signed_power(2, -3) == "1/8"
}

test "equal values are equal fractions" (above: Int, below: Int, factor: Int, power: u8) {
  if below == 0 or factor == 0 { return }
  common = Integer.from_int(factor).pow(power)
  expanded = reduced(common.mul_int(above), common.mul_int(below))
  expect expanded == Fraction(above, below)
  expect Fraction.parse("{expanded}") == expanded
}

test "arithmetic agrees with Ints" (a: i16, b: i16, c: i16, d: i16) {
  if b == 0 or d == 0 { return }
  (x, y) = (Fraction(a, b), Fraction(c, d))
  expect x.add(y) == Fraction(Int(a) * d + Int(c) * b, Int(b) * d)
  expect x.sub(y) == Fraction(Int(a) * d - Int(c) * b, Int(b) * d)
  expect x.mul(y) == Fraction(Int(a) * c, Int(b) * d)
  expect x.div(y) == if c == 0 { none } else { some(Fraction(Int(a) * d, Int(b) * c)) }
  expect x.compare(y) == (Int(a) * d - Int(c) * b).sign() * (Int(b) * d).sign()
  expect x.pow(3) == x.mul(x).mul(x)
}

test "a float converts exactly" (x: F64) {
  expect Fraction.from_float(x).map(exact => exact.to_float())
    == if x.is_finite() { some(x) } else { none }
}

test "floats at the ends of their range" {
  expect Fraction.from_float(0.1) == Fraction(3602879701896397, 36028797018963968)
  expect Fraction.from_float(5e-324) == Fraction(1, 2).pow(1074)
  expect Fraction.from_float(each(F64.nan(), F64.infinity(), -F64.infinity())) is none
  expect Fraction(-10).pow(401).to_float() == -F64.infinity()
  expect Fraction(1, 10).pow(400).to_float() == 0.0
}

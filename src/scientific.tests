fn decimal(significand: Int, exponent: Int) -> Scientific {
  Scientific { significand: Integer.from_int(significand), exponent: Integer.from_int(exponent) }
}

fn written(significand: Int, exponent: Int) -> Text { "{decimal(significand, exponent)}" }

test "a size from 0.0001 to under 1,000,000 is written plainly" {
  expect written(0, 9) == "0"
  expect written(1, -4) == "0.0001" and written(-1234, -7) == "-0.0001234"
  expect written(25, -2) == "0.25" and written(25, -1) == "2.5" and written(25, 0) == "25"
  expect written(12, 4) == "120000" and written(-9_999_999, -1) == "-999999.9"
}

test "any other size has one digit before the point, and an exponent" {
  expect written(9999, -8) == "9.999e-5" and written(-47, -7) == "-4.7e-6"
  expect written(1, 6) == "1e6" and written(25, 6) == "2.5e7"
  expect written(1_234_567, 0) == "1.234567e6"
  expect written(123, Int.max_value()) == "1.23e9223372036854775809"
}

test "zeros are dropped after the point, and nowhere else" {
  expect written(1000, -3) == "1" and written(1000, -1) == "100" and written(1000, 0) == "1000"
  expect written(10_500, -4) == "1.05" and written(10_500, -7) == "0.00105"
  expect written(1000, 7) == "1e10" and written(1050, -103) == "1.05e-100"
}

test "the text means the number, and equal numbers have the same text" (
  significand: i32,
  exponent: i8,
) {
  power = Integer.from_int(each(Int(exponent), Int(exponent) / 10))
  number = Scientific { significand: Integer.from_int(significand), exponent: power }
  expect Fraction.parse("{number}") == number.to_fraction()

  longer = Scientific { significand: number.significand.mul_int(10), exponent: power.sub_int(1) }
  expect "{longer}" == "{number}"
}

test "any count of zeros leaves a decimal's value the same" (significand: i32, zeros: u8) {
  short = decimal(significand, zeros)
  long = short.significand.mul(Integer.from_int(10).pow(zeros))
  expect short.same_value(Scientific { significand: long })
  expect not short.same_value(Scientific { significand: long.add_int(each(1, -1)) })
}

test "decimals have the same value just when their fractions are equal" {
  significands = [0, 1, -1, 2, 5, 8, 10, -10, 16, 20, 100, 101, 160, 1000]
  decimals = significands.flat_map(n => List.filled_by(5, k => decimal(n, k - 2)))
  for a in decimals {
    for b in decimals {
      expect a.same_value(b) == (a.to_fraction() == b.to_fraction())
    }
  }
}

test "decimals can be compared however far apart their exponents are" {
  (low, high) = (each(0, Int.min_value()), Int.max_value())
  expect not decimal(1000, low).same_value(decimal(1, high))
  expect not decimal(1, high).same_value(decimal(1000, low))
  expect decimal(0, low).same_value(decimal(0, high))
}

type FewBits = Int where 8 <= it <= 200

test "a power of two is between its bounds, and they're close" (n: i16, bits: FewBits) {
  power = Int(n) / 16
  exact = if power < 0 { Fraction(1, 2).pow(-power) } else { Fraction(2).pow(power) }
  low = power_of_two(Integer.from_int(power), bits, :down).to_fraction()
  high = power_of_two(Integer.from_int(power), bits, :up).to_fraction()
  expect low.compare(exact) <= 0 and exact.compare(high) <= 0
  expect high.sub(low).compare(exact.mul(Fraction(1, 2).pow(bits - 3))) < 0
}

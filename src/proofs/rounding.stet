// Why moving the point and dividing gives the nearest decimal.

part of rounding

// Whether `above / below` is the size of x, in units of 10^exponent.
spec fn is_moved(x: Fraction, exponent: Int, above: Int, below: Int) -> Bool {
  above * x.bottom() * big.power(10, exponent)
    == below * max(x.top(), -x.top()) * big.power(10, -exponent)
}

proof fn quotient_is_nearest(
  decimal: Scientific,
  x: Fraction,
  digits: Int,
  above: Int,
  below: Int,
) {
  spec count = decimal.significand.value()
  spec exponent = decimal.exponent.value()

  require digits > 0, above > 0, below > 0, is_moved(x, exponent, above, below)
  require big.power(10, digits - 1) * below <= above < big.power(10, digits) * below
  require big.is_rounded_quotient(
    count,
    if x.top() < 0 { -above } else { above },
    below,
    :half_even,
  )

  claim is_nearest(decimal, x, digits)

  top = max(x.top(), -x.top()) * big.power(10, -exponent)
  bottom = x.bottom() * big.power(10, exponent)
  size = if x.top() < 0 { -count } else { count }
  equal_ratios_compare_alike(above, below, top, bottom, big.power(10, digits - 1), 1)
  equal_ratios_compare_alike(above, below, top, bottom, big.power(10, digits), 1)
  equal_ratios_compare_alike(above, below, top, bottom, 2 * size - 1, 2)
  equal_ratios_compare_alike(above, below, top, bottom, 2 * size + 1, 2)
}

// If a/b is c/d, both are on the same side of p/q.
proof fn equal_ratios_compare_alike(a: Int, b: Int, c: Int, d: Int, p: Int, q: Int) {
  require b > 0, d > 0, a * d == b * c
  claim (q * a < p * b) == (q * c < p * d) and (q * a > p * b) == (q * c > p * d)

  // The two differences are positive multiples of each other.
  prove (q * a - p * b) * d == (q * c - p * d) * b
}

// Why a sum or a product that cancels first is still exact, and in lowest terms.

part of fraction

proof fn sum_is_exact(x: Rational, y: Rational, below: Cancelled, sum: Cancelled) {
  spec b = below.first.value()
  spec d = below.second.value()
  spec top = sum.first.value()
  spec bottom = b * d * sum.second.value()

  require below.comes_from(x.bottom, y.bottom)
  require sum.comes_from(x.top * d + y.top * b, below.divisor.value())

  claim x.add(y).top == top and x.add(y).bottom == bottom

  factors.sum_cancels_only_shared(x.top, b, y.top, d, below.divisor.value())
  factors.factors_are_coprime(top, sum.divisor.value(), b * d, 1)
  factors.coprime_factor_keeps_gcd(top, b * d, sum.second.value())

  common = sum.divisor.value() * below.divisor.value()
  prove x.top * y.bottom + y.top * x.bottom == top * common
  prove x.bottom * y.bottom == bottom * common
  common_factor_cancels(top, bottom, common)
}

proof fn product_is_exact(x: Rational, y: Rational, left: Cancelled, right: Cancelled) {
  spec top = left.first.value() * right.first.value()
  spec bottom = left.second.value() * right.second.value()

  require left.comes_from(x.top, y.bottom), right.comes_from(y.top, x.bottom)

  claim x.mul(y).top == top and x.mul(y).bottom == bottom

  (a, d, g) = (left.first.value(), left.second.value(), left.divisor.value())
  (c, b, h) = (right.first.value(), right.second.value(), right.divisor.value())
  factors.factors_are_coprime(a, g, b, h)
  factors.factors_are_coprime(c, h, d, g)
  factors.products_are_coprime(a, c, d, b)

  common_factor_cancels(top, bottom, g * h)
}

proof fn inverse_is_exact(x: Rational) {
  require x.top != 0
  claim x.inverse().top == if x.top < 0 { -x.bottom } else { x.bottom }
  claim x.inverse().bottom == max(x.top, -x.top)

  factors.gcd_commutes(x.top, x.bottom)
  factors.signs_keep_gcd(x.bottom, x.top)
  if x.top < 0 { common_factor_cancels(-x.bottom, -x.top, -1) }
}

proof fn common_factor_cancels(top: Int, bottom: Int, common: Int) {
  require is_lowest(top, bottom), common != 0
  claim ratio(top * common, bottom * common).top == top
  claim ratio(top * common, bottom * common).bottom == bottom

  ratios_are_equal(top, bottom, top * common, bottom * common)
}

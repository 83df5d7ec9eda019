// The rational numbers, for claims to use. A Fraction's `value()` is one of these.
//
// The operations are opaque, so that proofs go by the laws below and not by cross-multiplying.

import ../factors { euclid, gcd }

pub spec type Rational { pub readonly top: Int, pub readonly bottom: Int }
  claim is_lowest(@top, @bottom)

pub spec fn is_lowest(top: Int, bottom: Int) -> Bool {
  opaque

  claim if result { bottom > 0 }

  bottom > 0 and gcd(top, bottom) == 1
}

// Returns `above / below`.
pub spec fn ratio(above: Int, below: Int) -> Rational {
  opaque

  require below != 0

  lowest = euclid(above, below)
  proof factors.gcd_from_factors(lowest.first, lowest.second, factors.Factors {
    ..lowest,
    divisor: 1,
  })

  proof factors.signs_keep_gcd(lowest.first, lowest.second)
  if below > 0 {
    Rational { top: lowest.first, bottom: lowest.second }
  } else {
    Rational { top: -lowest.first, bottom: -lowest.second }
  }
}

pub spec fn Rational.zero() -> Rational { ratio(0, 1) }
pub spec fn Rational.one() -> Rational { ratio(1, 1) }

pub spec fn Rational.neg(self) -> Rational {
  opaque
  ratio(-@top, @bottom)
}

pub spec fn Rational.add(self, other: Rational) -> Rational {
  opaque
  ratio(@top * other.bottom + other.top * @bottom, @bottom * other.bottom)
}

pub spec fn Rational.sub(self, other: Rational) -> Rational { @add(other.neg()) }

pub spec fn Rational.mul(self, other: Rational) -> Rational {
  opaque
  ratio(@top * other.top, @bottom * other.bottom)
}

// Returns 0 for 0, which has no inverse.
pub spec fn Rational.inverse(self) -> Rational {
  opaque
  if @top == 0 { self } else { ratio(@bottom, @top) }
}

pub spec fn Rational.is_below(self, other: Rational) -> Bool {
  opaque
  @top * other.bottom < other.top * @bottom
}

proof fn ratio_has_value(a: Int, b: Int) {
  require b != 0
  claim ratio(a, b).top * b == a * ratio(a, b).bottom
}

pub proof fn lowest_is_kept(a: Int, b: Int) {
  require is_lowest(a, b)
  claim ratio(a, b).top == a and ratio(a, b).bottom == b
}

pub proof fn ratios_are_equal(a: Int, b: Int, c: Int, d: Int) {
  require b != 0, d != 0
  claim (ratio(a, b) == ratio(c, d)) == (a * d == c * b)

  (x, y) = (ratio(a, b), ratio(c, d))
  ratio_has_value(a, b)
  if a * d == c * b {
    factors.lowest_terms_are_unique(x.top, x.bottom, y.top, y.bottom)
  }
}

proof fn is_own_ratio(x: Rational) { claim x == ratio(x.top, x.bottom) }

// Any ratio is its lowest terms, with both parts multiplied by this.
spec fn common_factor(a: Int, b: Int) -> Int {
  opaque

  require b != 0
  claim result != 0 and a == ratio(a, b).top * result and b == ratio(a, b).bottom * result

  proof unfold ratio(a, b)

  if b > 0 { gcd(a, b) } else { -gcd(a, b) }
}

pub proof fn sum_of_ratios(a: Int, b: Int, c: Int, d: Int) {
  require b != 0, d != 0
  claim ratio(a, b).add(ratio(c, d)) == ratio(a * d + c * b, b * d)

  (x, y, g, h) = (ratio(a, b), ratio(c, d), common_factor(a, b), common_factor(c, d))
  (top, bottom) = (x.top * y.bottom + y.top * x.bottom, x.bottom * y.bottom)
  ratios_are_equal(top, bottom, top * g * h, bottom * g * h)
}

pub proof fn product_of_ratios(a: Int, b: Int, c: Int, d: Int) {
  require b != 0, d != 0
  claim ratio(a, b).mul(ratio(c, d)) == ratio(a * c, b * d)

  (x, y, g, h) = (ratio(a, b), ratio(c, d), common_factor(a, b), common_factor(c, d))
  (top, bottom) = (x.top * y.top, x.bottom * y.bottom)
  ratios_are_equal(top, bottom, top * g * h, bottom * g * h)
}

pub proof fn add_commutes(x: Rational, y: Rational) {
  about x.add(y)
  claim x.add(y) == y.add(x)
  claim if y == Rational.zero() { x.add(y) == x }
}

pub proof fn mul_commutes(x: Rational, y: Rational) {
  about x.mul(y)
  claim x.mul(y) == y.mul(x)
  claim (x.mul(y) == Rational.zero()) == (x == Rational.zero() or y == Rational.zero())
  claim if y == Rational.one() { x.mul(y) == x }

  is_own_ratio(x)
  zero_has_no_top(x)
  zero_has_no_top(y)
  ratios_are_equal(x.top * y.top, x.bottom * y.bottom, 0, 1)
}

pub proof fn add_associates(x: Rational, y: Rational, z: Rational) {
  claim x.add(y).add(z) == x.add(y.add(z))

  is_own_ratio(x)
  sum_of_ratios(x.top * y.bottom + y.top * x.bottom, x.bottom * y.bottom, z.top, z.bottom)
  sum_of_ratios(x.top, x.bottom, y.top * z.bottom + z.top * y.bottom, y.bottom * z.bottom)
}

pub proof fn mul_associates(x: Rational, y: Rational, z: Rational) {
  claim x.mul(y).mul(z) == x.mul(y.mul(z))

  is_own_ratio(z)
  product_of_ratios(x.top * y.top, x.bottom * y.bottom, z.top, z.bottom)
  product_of_ratios(x.top, x.bottom, y.top * z.top, y.bottom * z.bottom)
}

pub proof fn mul_distributes(x: Rational, y: Rational, z: Rational) {
  claim x.mul(y.add(z)) == x.mul(y).add(x.mul(z))

  (top, bottom) = (y.top * z.bottom + z.top * y.bottom, y.bottom * z.bottom)
  is_own_ratio(x)
  product_of_ratios(x.top, x.bottom, top, bottom)
  sum_of_ratios(x.top * y.top, x.bottom * y.bottom, x.top * z.top, x.bottom * z.bottom)
  ratios_are_equal(
    x.top * top,
    x.bottom * bottom,
    x.top * top * x.bottom,
    x.bottom * bottom * x.bottom,
  )
}

pub proof fn neg_cancels(x: Rational) {
  claim x.add(x.neg()) == Rational.zero() and x.neg() == x.mul(ratio(-1, 1))

  ratios_are_equal(0, x.bottom * x.bottom, 0, 1)
}

pub proof fn sub_undoes_add(x: Rational, y: Rational) {
  claim x.add(y).sub(y) == x and x.sub(y).add(y) == x
  claim (x.sub(y) == Rational.zero()) == (x == y)

  neg_cancels(y)
  add_associates(x, y.neg(), y)
}

pub proof fn zero_has_no_top(x: Rational) { claim (x == Rational.zero()) == (x.top == 0) }

pub proof fn neg_flips_top(x: Rational) {
  about x.neg()
  claim x.neg().top == -x.top and x.neg().bottom == x.bottom
  claim (x == Rational.zero()) == (x.top == 0)

  factors.signs_keep_gcd(x.top, x.bottom)
  lowest_is_kept(-x.top, x.bottom)
}

pub proof fn neg_distributes(x: Rational, y: Rational) {
  claim x.add(y).neg() == x.neg().add(y.neg())
  claim x.mul(y).neg() == x.neg().mul(y) and x.mul(y).neg() == x.mul(y.neg())

  neg_cancels(x)
  neg_cancels(y)
  neg_cancels(x.add(y))
  neg_cancels(x.mul(y))
  mul_distributes(ratio(-1, 1), x, y)
  mul_associates(ratio(-1, 1), x, y)
}

pub proof fn add_regroups(a: Rational, b: Rational, c: Rational, d: Rational) {
  claim a.add(b).add(c.add(d)) == a.add(c).add(b.add(d))

  add_associates(b, d, c)
}

pub proof fn inverse_cancels(x: Rational) {
  require x != Rational.zero()
  claim x.mul(x.inverse()) == Rational.one()

  is_own_ratio(x)
  product_of_ratios(x.top, x.bottom, x.bottom, x.top)
  ratios_are_equal(x.top * x.bottom, x.bottom * x.top, 1, 1)
}

pub proof fn squares_never_cancel(x: Rational, y: Rational) {
  require x != Rational.zero() or y != Rational.zero()
  claim x.mul(x).add(y.mul(y)) != Rational.zero()

  zero_has_no_top(x)
  (a, b, c, d) = (x.top * x.top, x.bottom * x.bottom, y.top * y.top, y.bottom * y.bottom)
  sum_of_ratios(a, b, c, d)
  ratios_are_equal(a * d + c * b, b * d, 0, 1)
}

pub proof fn order_is_total(x: Rational, y: Rational) {
  about x.is_below(y)
  claim x.is_below(y) == (x != y and not y.is_below(x))

  ratios_are_equal(x.top, x.bottom, y.top, y.bottom)
}

pub proof fn order_is_transitive(x: Rational, y: Rational, z: Rational) {
  about x.is_below(y), y.is_below(z)
  claim if x.is_below(y) and y.is_below(z) { x.is_below(z) }
}

proof fn is_below_by_difference(x: Rational, y: Rational) {
  claim x.is_below(y) == (y.sub(x).top > 0)

  unfold y.add(x.neg())
}

pub proof fn add_keeps_order(x: Rational, y: Rational, z: Rational) {
  claim x.add(z).is_below(y.add(z)) == x.is_below(y)

  is_below_by_difference(x, y)
  neg_distributes(x, z)
  add_regroups(y, z, x.neg(), z.neg())
  neg_cancels(z)
}

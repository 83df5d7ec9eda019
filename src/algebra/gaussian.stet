// The Gaussian rationals, which are complex numbers with rational parts, for claims to use. A
// Complex's `value()` is one of these.

import ./rational { Rational, ratio }

pub spec data Gaussian { real: Rational, imaginary: Rational }

pub spec fn Gaussian.from_real(real: Rational) -> Gaussian {
  Gaussian { real, imaginary: Rational.zero() }
}

pub spec fn Gaussian.zero() -> Gaussian { Gaussian.from_real(Rational.zero()) }
pub spec fn Gaussian.one() -> Gaussian { Gaussian.from_real(Rational.one()) }
pub spec fn Gaussian.half() -> Gaussian { Gaussian.from_real(ratio(1, 2)) }

pub spec fn Gaussian.i() -> Gaussian {
  Gaussian { real: Rational.zero(), imaginary: Rational.one() }
}

pub spec fn Gaussian.conjugate(self) -> Gaussian {
  opaque
  Gaussian { real: @real, imaginary: @imaginary.neg() }
}

pub spec fn Gaussian.neg(self) -> Gaussian {
  opaque
  Gaussian { real: @real.neg(), imaginary: @imaginary.neg() }
}

pub spec fn Gaussian.add(self, other: Gaussian) -> Gaussian {
  opaque
  Gaussian { real: @real.add(other.real), imaginary: @imaginary.add(other.imaginary) }
}

pub spec fn Gaussian.sub(self, other: Gaussian) -> Gaussian { @add(other.neg()) }

pub spec fn Gaussian.mul(self, other: Gaussian) -> Gaussian {
  opaque
  Gaussian {
    real: @real.mul(other.real).sub(@imaginary.mul(other.imaginary)),
    imaginary: @real.mul(other.imaginary).add(@imaginary.mul(other.real)),
  }
}

pub spec fn Gaussian.scale(self, factor: Rational) -> Gaussian { @mul(Gaussian.from_real(factor)) }

pub spec fn Gaussian.pow(self, n: Int) -> Gaussian {
  if n <= 0 { Gaussian.one() } else { @pow(n - 1).mul(self) }
}

// Returns 0 for 0, which has no inverse.
pub spec fn Gaussian.inverse(self) -> Gaussian {
  opaque
  norm = @real.mul(@real).add(@imaginary.mul(@imaginary))
  @conjugate().mul(Gaussian.from_real(norm.inverse()))
}

pub spec fn Gaussian.only_if(self, condition: Bool) -> Gaussian {
  if condition { self } else { Gaussian.zero() }
}

pub spec fn mean(x: Gaussian, y: Gaussian) -> Gaussian {
  opaque
  x.add(y).mul(Gaussian.half())
}

// Orders by falling real part, and then by rising imaginary part.
pub spec fn Gaussian.precedes(self, other: Gaussian) -> Bool {
  opaque
  other.real.is_below(@real) or (@real == other.real and @imaginary.is_below(other.imaginary))
}

pub proof fn add_commutes(x: Gaussian, y: Gaussian) {
  about x.add(y)
  claim x.add(y) == y.add(x)
  claim if y == Gaussian.zero() { x.add(y) == x }
  claim if x == Gaussian.zero() { x.add(y) == y }
}

pub proof fn mul_commutes(x: Gaussian, y: Gaussian) {
  about x.mul(y)
  claim x.mul(y) == y.mul(x)
  claim if x == Gaussian.zero() or y == Gaussian.zero() { x.mul(y) == Gaussian.zero() }
  claim if y == Gaussian.one() { x.mul(y) == x }
}

pub proof fn add_associates(x: Gaussian, y: Gaussian, z: Gaussian) {
  claim x.add(y).add(z) == x.add(y.add(z))

  rational.add_associates(x.real, y.real, z.real)
  rational.add_associates(x.imaginary, y.imaginary, z.imaginary)
}

pub proof fn add_regroups(a: Gaussian, b: Gaussian, c: Gaussian, d: Gaussian) {
  claim a.add(b).add(c.add(d)) == a.add(c).add(b.add(d))

  add_associates(b, d, c)
}

pub proof fn mul_distributes(x: Gaussian, y: Gaussian, z: Gaussian) {
  claim x.mul(y.add(z)) == x.mul(y).add(x.mul(z))

  (a, b, c, d, e, f) = (x.real, x.imaginary, y.real, y.imaginary, z.real, z.imaginary)
  rational.mul_distributes(a, c, e)
  rational.mul_distributes(a, d, f)
  rational.mul_distributes(b, c, e)
  rational.mul_distributes(b, d, f)
  rational.neg_distributes(b.mul(d), b.mul(f))
  rational.add_regroups(a.mul(c), a.mul(e), b.mul(d).neg(), b.mul(f).neg())
  rational.add_regroups(a.mul(d), a.mul(f), b.mul(c), b.mul(e))
}

// Both parts of (a + ib) (c + id) (e + if) have this form, once the signs are moved inside.
proof fn triple_product(
  a: Rational,
  b: Rational,
  c: Rational,
  d: Rational,
  e: Rational,
  f: Rational,
) {
  claim a.mul(c).sub(b.mul(d)).mul(f).add(a.mul(d).add(b.mul(c)).mul(e))
    == a.mul(c.mul(f).add(d.mul(e))).add(b.mul(c.mul(e).sub(d.mul(f))))

  rational.mul_distributes(f, a.mul(c), b.mul(d).neg())
  rational.mul_distributes(e, a.mul(d), b.mul(c))
  rational.mul_distributes(a, c.mul(f), d.mul(e))
  rational.mul_distributes(b, c.mul(e), d.mul(f).neg())
  rational.mul_associates(a, c, f)
  rational.mul_associates(a, d, e)
  rational.mul_associates(b, c, e)
  rational.mul_associates(b, d, f)
  rational.neg_distributes(b.mul(d), f)
  rational.neg_distributes(b, d.mul(f))
  rational.add_regroups(a.mul(c).mul(f), b.mul(d).neg().mul(f), a.mul(d).mul(e), b.mul(c).mul(e))
}

pub proof fn mul_associates(x: Gaussian, y: Gaussian, z: Gaussian) {
  claim x.mul(y).mul(z) == x.mul(y.mul(z))

  (a, b, c, d, e, f) = (x.real, x.imaginary, y.real, y.imaginary, z.real, z.imaginary)
  triple_product(a, b, c, d, e, f)
  triple_product(a, b, c, d, f.neg(), e)
  rational.neg_distributes(a.mul(d).add(b.mul(c)), f)
  rational.neg_distributes(d, f)
  rational.neg_distributes(c, f)
  rational.neg_distributes(c.mul(f), d.mul(e))
  rational.neg_distributes(b, c.mul(f).add(d.mul(e)))
}

pub proof fn mul_regroups(a: Gaussian, b: Gaussian, c: Gaussian, d: Gaussian) {
  claim a.mul(b).mul(c.mul(d)) == a.mul(c).mul(b.mul(d))

  mul_associates(b, d, c)
}

pub proof fn neg_cancels(x: Gaussian) {
  claim x.add(x.neg()) == Gaussian.zero() and x.neg().neg() == x
  claim x.neg() == x.mul(Gaussian.from_real(ratio(-1, 1)))

  rational.neg_cancels(x.real)
  rational.neg_cancels(x.imaginary)
}

pub proof fn sub_undoes_add(x: Gaussian, y: Gaussian) {
  claim x.add(y).sub(y) == x and x.sub(y).add(y) == x
  claim (x.sub(y) == Gaussian.zero()) == (x == y)

  neg_cancels(y)
  add_associates(x, y.neg(), y)
}

pub proof fn neg_distributes(x: Gaussian, y: Gaussian) {
  claim x.add(y).neg() == x.neg().add(y.neg())
  claim x.mul(y).neg() == x.neg().mul(y) and x.mul(y).neg() == x.mul(y.neg())

  minus_one = Gaussian.from_real(ratio(-1, 1))
  neg_cancels(x)
  neg_cancels(y)
  neg_cancels(x.add(y))
  neg_cancels(x.mul(y))
  mul_distributes(minus_one, x, y)
  mul_associates(minus_one, x, y)
  mul_associates(x, y, minus_one)
}

pub proof fn conjugate_flips(x: Gaussian) {
  about x.conjugate()
  claim x.conjugate().real == x.real
  claim x.conjugate().imaginary.top == -x.imaginary.top
  claim x.conjugate().imaginary.bottom == x.imaginary.bottom
  claim (x.imaginary == Rational.zero()) == (x.imaginary.top == 0)
}

pub proof fn conjugate_distributes(x: Gaussian, y: Gaussian) {
  claim x.add(y).conjugate() == x.conjugate().add(y.conjugate())
  claim x.mul(y).conjugate() == x.conjugate().mul(y.conjugate())
  claim y.neg().conjugate() == y.conjugate().neg()

  (a, b, c, d) = (x.real, x.imaginary, y.real, y.imaginary)
  rational.neg_distributes(b, d)
  rational.neg_distributes(a, d)
  rational.neg_distributes(b, c)
  rational.neg_distributes(a.mul(d), b.mul(c))
}

pub proof fn inverse_cancels(x: Gaussian) {
  require x != Gaussian.zero()
  claim x.mul(x.inverse()) == Gaussian.one()

  (a, b) = (x.real, x.imaginary)
  norm = a.mul(a).add(b.mul(b))
  prove x.mul(x.conjugate()) == Gaussian.from_real(norm) by {
    rational.neg_distributes(b, b)
    rational.neg_distributes(a, b)
    rational.neg_cancels(a.mul(b))
  }

  rational.squares_never_cancel(a, b)
  rational.inverse_cancels(norm)
  mul_associates(x, x.conjugate(), Gaussian.from_real(norm.inverse()))
}

pub proof fn order_is_total(x: Gaussian, y: Gaussian) {
  about x.precedes(y)
  claim x.precedes(y) == (x != y and not y.precedes(x))
}

pub proof fn order_is_transitive(x: Gaussian, y: Gaussian, z: Gaussian) {
  about x.precedes(y), y.precedes(z)
  claim if x.precedes(y) and y.precedes(z) { x.precedes(z) }
}

pub proof fn mean_commutes(x: Gaussian, y: Gaussian) {
  about mean(x, y)
  claim mean(x, y) == mean(y, x)
  claim if x == y { mean(x, y) == x }

  half = Gaussian.half()
  rational.sum_of_ratios(1, 2, 1, 2)
  rational.ratios_are_equal(4, 4, 1, 1)
  mul_distributes(half, x, x)
  mul_distributes(x, half, half)
}

pub proof fn mean_is_halves(x: Gaussian, y: Gaussian) {
  claim mean(x, y) == x.mul(Gaussian.half()).add(y.mul(Gaussian.half()))
  claim mean(x, y).add(mean(x, y)) == x.add(y)

  unfold mean(x.add(y), x.add(y))
  mul_distributes(Gaussian.half(), x, y)
  mul_distributes(Gaussian.half(), x.add(y), x.add(y))
}

pub proof fn means_add(a: Gaussian, b: Gaussian, c: Gaussian, d: Gaussian) {
  claim mean(a, b).add(mean(c, d)) == mean(a.add(c), b.add(d))

  mul_distributes(Gaussian.half(), a.add(b), c.add(d))
  add_regroups(a, b, c, d)
}

pub proof fn means_regroup(a: Gaussian, b: Gaussian, c: Gaussian, d: Gaussian) {
  claim mean(mean(a, b), mean(c, d)) == mean(mean(a, c), mean(b, d))

  means_add(a, b, c, d)
  mean_scales(a.add(c), b.add(d), Gaussian.half())
}

pub proof fn mean_scales(x: Gaussian, y: Gaussian, factor: Gaussian) {
  claim mean(x, y).mul(factor) == mean(x.mul(factor), y.mul(factor))

  mul_distributes(factor, x, y)
  mul_associates(factor, x.add(y), Gaussian.half())
}

pub proof fn mean_with_conjugate(x: Gaussian) {
  claim mean(x, x.conjugate()) == Gaussian.from_real(x.real)

  real = Gaussian.from_real(x.real)
  rational.neg_cancels(x.imaginary)
  unfold mean(real, real)
}

pub proof fn mean_conjugates(x: Gaussian, y: Gaussian) {
  claim mean(x, y).conjugate() == mean(x.conjugate(), y.conjugate())

  conjugate_distributes(x, y)
  conjugate_distributes(x.add(y), Gaussian.half())
}

pub proof fn mul_cancels(x: Gaussian, y: Gaussian, factor: Gaussian) {
  claim (x.mul(factor) == y.mul(factor)) == (x == y or factor == Gaussian.zero())

  if factor != Gaussian.zero() {
    inverse_cancels(factor)
    mul_associates(x, factor, factor.inverse())
    mul_associates(y, factor, factor.inverse())
  }
}

pub proof fn opposite_gaps(x: Gaussian, y: Gaussian) {
  require x != y
  claim y.sub(x).inverse() == x.sub(y).inverse().scale(ratio(-1, 1))

  (gap, opposite) = (x.sub(y), y.sub(x))
  sub_undoes_add(y, x)
  neg_distributes(x, y.neg())
  inverse_cancels(gap)
  neg_cancels(gap.inverse())
  neg_distributes(gap, gap.inverse().neg())
  mul_cancels(opposite.inverse(), gap.inverse().neg(), opposite)
}

pub proof fn inverse_conjugates(x: Gaussian) {
  require x != Gaussian.zero()
  claim x.conjugate().inverse() == x.inverse().conjugate()

  inverse_cancels(x)
  conjugate_distributes(x, x.inverse())
  mul_cancels(x.conjugate().inverse(), x.inverse().conjugate(), x.conjugate())
}

pub proof fn power_conjugates(x: Gaussian, n: Int) {
  claim x.conjugate().pow(n) == x.pow(n).conjugate()

  if n > 0 {
    power_conjugates(x, n - 1)
    conjugate_distributes(x.pow(n - 1), x)
  }
}

pub proof fn add_keeps_order(x: Gaussian, y: Gaussian, z: Gaussian) {
  claim x.add(z).precedes(y.add(z)) == x.precedes(y)

  rational.add_keeps_order(x.real, y.real, z.real)
  rational.add_keeps_order(y.real, x.real, z.real)
  rational.add_keeps_order(x.imaginary, y.imaginary, z.imaginary)
}

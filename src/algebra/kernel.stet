// The textbook's formula for convolving t^m e^(pt) with t^n e^(qt), which claims take as the
// meaning of a convolution. Tests compare it with integrals and with Laplace transforms.

import ../term { Form }
import ./gaussian { Gaussian }
import ./rational { Rational, ratio }

// The weight of `part` in the convolution of `a` and `b`.
pub spec fn weight(a: Form, b: Form, part: Form) -> Gaussian {
  opaque
  if part.start != a.start.add(b.start) {
    Gaussian.zero()
  } else if part.pole == a.pole and part.pole == b.pole {
    Gaussian.from_real(at_resonance(a.power, b.power)).only_if(part.power == a.power + b.power + 1)
  } else if part.pole == a.pole and 0 <= part.power <= a.power {
    at_pole(a.power, b.power, a.power - part.power, a.pole.sub(b.pole).inverse())
  } else if part.pole == b.pole and 0 <= part.power <= b.power {
    at_pole(b.power, a.power, b.power - part.power, b.pole.sub(a.pole).inverse())
  } else {
    Gaussian.zero()
  }
}

// Whether convolving `a` with `b` can give that part. Only equal poles give a higher power.
pub spec fn can_give(a: Form, b: Form, part: Form) -> Bool {
  is_no_higher = (part.pole == a.pole and part.power <= a.power)
    or (part.pole == b.pole and part.power <= b.power)
  is_resonant = part.pole == a.pole and part.pole == b.pole and part.power == a.power + b.power + 1
  part.start == a.start.add(b.start) and (is_no_higher or is_resonant)
}

// If p = q, the only part is t^(m + n + 1) e^(pt), and this is its weight.
pub spec fn at_resonance(m: Int, n: Int) -> Rational {
  opaque
  ratio(factorial(m) * factorial(n), factorial(m + n + 1))
}

// Otherwise this is the weight of t^(m - k) e^(pt), where `inverse` is 1 / (p - q).
pub spec fn at_pole(m: Int, n: Int, k: Int, inverse: Gaussian) -> Gaussian {
  opaque
  size = ratio(sign(k) * factorial(m) * factorial(n + k), factorial(k) * factorial(m - k))
  inverse.pow(n + k + 1).scale(size)
}

spec fn sign(k: Int) -> Int {
  if k % 2 == 0 { 1 } else { -1 }
}

spec fn factorial(n: Int) -> Int {
  claim result > 0

  if n <= 0 { 1 } else { n * factorial(n - 1) }
}

pub proof fn resonance_is_not_zero(m: Int, n: Int) {
  claim at_resonance(m, n) != Rational.zero()

  rational.ratios_are_equal(factorial(m) * factorial(n), factorial(m + n + 1), 0, 1)
}

pub proof fn weight_commutes(a: Form, b: Form, part: Form) {
  claim weight(a, b, part) == weight(b, a, part)
}

pub proof fn weight_conjugates(a: Form, b: Form, part: Form) {
  claim weight(a.conjugate(), b.conjugate(), part) == weight(a, b, part.conjugate()).conjugate()

  unfold weight(a.conjugate(), b.conjugate(), part)
  if a.pole != b.pole {
    pole_conjugates(a.power, b.power, a.power - part.power, a.pole, b.pole)
    pole_conjugates(b.power, a.power, b.power - part.power, b.pole, a.pole)
  }
}

proof fn pole_conjugates(m: Int, n: Int, k: Int, p: Gaussian, q: Gaussian) {
  require p != q
  claim at_pole(m, n, k, p.conjugate().sub(q.conjugate()).inverse())
    == at_pole(m, n, k, p.sub(q).inverse()).conjugate()

  inverse = p.sub(q).inverse()
  size = ratio(sign(k) * factorial(m) * factorial(n + k), factorial(k) * factorial(m - k))
  gaussian.sub_undoes_add(p, q)
  gaussian.conjugate_distributes(p, q)
  gaussian.conjugate_distributes(p, q.neg())
  gaussian.inverse_conjugates(p.sub(q))
  gaussian.power_conjugates(inverse, n + k + 1)
  gaussian.conjugate_distributes(inverse.pow(n + k + 1), Gaussian.from_real(size))
}

// The code gets each weight from the one before, as these lemmas allow.

pub proof fn first_at_resonance(m: Int) {
  require m >= 0
  claim at_resonance(m, 0) == ratio(1, m + 1)

  rational.ratios_are_equal(factorial(m), factorial(m + 1), 1, m + 1)
}

pub proof fn next_at_resonance(m: Int, n: Int) {
  require m >= 0, n >= 0
  claim at_resonance(m, n + 1) == at_resonance(m, n).mul(ratio(n + 1, m + n + 2))

  unfold at_resonance(m, n + 1)
  rational.product_of_ratios(factorial(m) * factorial(n), factorial(m + n + 1), n + 1, m + n + 2)
}

pub proof fn resonance_commutes(m: Int, n: Int) { claim at_resonance(m, n) == at_resonance(n, m) }

pub proof fn first_at_pole(m: Int, inverse: Gaussian) {
  claim at_pole(m, 0, 0, inverse) == inverse

  rational.ratios_are_equal(factorial(m), factorial(m), 1, 1)
}

pub proof fn higher_at_pole(m: Int, n: Int, inverse: Gaussian) {
  require n >= 0
  claim at_pole(m, n + 1, 0, inverse)
    == at_pole(m, n, 0, inverse).mul(inverse).scale(ratio(n + 1, 1))

  unfold at_pole(m, n, 0, inverse)
  unfold at_pole(m, n + 1, 0, inverse)
  one_more_factor(inverse, n + 1, factorial(m) * factorial(n), factorial(m), n + 1, 1)
}

pub proof fn next_at_pole(m: Int, n: Int, k: Int, inverse: Gaussian) {
  require n >= 0, 0 <= k < m
  claim at_pole(m, n, k + 1, inverse)
    == at_pole(m, n, k, inverse).mul(inverse).scale(ratio(k - m, k + 1).mul(ratio(n + k + 1, 1)))

  (above, below) = (sign(k) * factorial(m) * factorial(n + k), factorial(k) * factorial(m - k))
  (next_above, next_below) =
    (sign(k + 1) * factorial(m) * factorial(n + k + 1), factorial(k + 1) * factorial(m - k - 1))
  unfold at_pole(m, n, k, inverse)
  prove next_above == -above * (n + k + 1)
  prove below * (k + 1) == next_below * (m - k)
  rational.product_of_ratios(k - m, k + 1, n + k + 1, 1)
  one_more_factor(inverse, n + k + 1, above, below, (k - m) * (n + k + 1), k + 1)
  rational.ratios_are_equal(next_above, next_below, next_above * (m - k), next_below * (m - k))
}

proof fn one_more_factor(x: Gaussian, n: Int, a: Int, b: Int, c: Int, d: Int) {
  require n >= 0, b != 0, d != 0
  claim x.pow(n).scale(ratio(a, b)).mul(x).scale(ratio(c, d))
    == x.pow(n + 1).scale(ratio(a * c, b * d))

  (size, factor) = (Gaussian.from_real(ratio(a, b)), Gaussian.from_real(ratio(c, d)))
  unfold size.mul(factor)
  rational.product_of_ratios(a, b, c, d)
  gaussian.mul_associates(x.pow(n).mul(size), x, factor)
  gaussian.mul_regroups(x.pow(n), size, x, factor)
}

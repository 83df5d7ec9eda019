// Sums of complex exponentials, and their products. A sum is any list of modes, merged or not, and
// all that matters about it is its coefficient of each e^z.

import ./gaussian { Gaussian, mean }
import ./sums { sum_of }

// Stands for `weight * e^exponent`.
pub spec data Mode { weight: Gaussian, exponent: Gaussian }

pub spec fn Mode.coefficient(self, z: Gaussian) -> Gaussian { @weight.only_if(@exponent == z) }

pub spec fn Mode.mul(self, other: Mode) -> Mode {
  Mode { weight: @weight.mul(other.weight), exponent: @exponent.add(other.exponent) }
}

pub spec fn Mode.conjugate(self) -> Mode {
  Mode { weight: @weight.conjugate(), exponent: @exponent.conjugate() }
}

pub spec fn coefficient(modes: [Mode], z: Gaussian) -> Gaussian {
  sum_of(modes, mode => mode.coefficient(z))
}

// The coefficient of e^z, once each mode of `a` is multiplied by each mode of `b`.
pub spec fn product(a: [Mode], b: [Mode], z: Gaussian) -> Gaussian {
  opaque
  sum_of(a, left => row(left, b, z))
}

spec fn row(left: Mode, b: [Mode], z: Gaussian) -> Gaussian {
  sum_of(b, right => left.mul(right).coefficient(z))
}

// Returns modes that add up to `a + factor * b`.
pub spec fn combined(a: [Mode], b: [Mode], factor: Gaussian) -> [Mode] {
  opaque

  claim every z: Gaussian {
    coefficient(result, z) == coefficient(a, z).add(coefficient(b, z).mul(factor))
  }

  scaled = b.map(mode => Mode { ..mode, weight: mode.weight.mul(factor) })
  prove every z: Gaussian {
    coefficient(a + scaled, z) == coefficient(a, z).add(coefficient(b, z).mul(factor))
  } by {
    sums.joined(a, scaled, mode => mode.coefficient(z))
    sums.scaled(b, mode => mode.coefficient(z), scaled, mode => mode.coefficient(z), factor)
  }

  a + scaled
}

pub spec fn conjugate(modes: [Mode]) -> [Mode] {
  opaque

  claim every z: Gaussian {
    coefficient(result, z) == coefficient(modes, z.conjugate()).conjugate()
  } by {
    mirror = z.conjugate()
    sums.conjugated(
      modes,
      mode => mode.coefficient(mirror),
      mode => mode.conjugate().coefficient(z),
    )
    sums.matched(
      modes,
      mode => mode.conjugate().coefficient(z),
      result,
      mode => mode.coefficient(z),
    )
  }

  modes.map(mode => mode.conjugate())
}

pub proof fn Mode.conjugate_distributes(self, other: Mode) {
  claim @mul(other).conjugate() == @conjugate().mul(other.conjugate())

  gaussian.conjugate_distributes(@weight, other.weight)
  gaussian.conjugate_distributes(@exponent, other.exponent)
}

proof fn row_shifts(left: Mode, b: [Mode], z: Gaussian) {
  claim row(left, b, z) == coefficient(b, z.sub(left.exponent)).mul(left.weight)

  rest = z.sub(left.exponent)
  gaussian.sub_undoes_add(z, left.exponent)
  prove every right in b {
    left.mul(right).coefficient(z) == right.coefficient(rest).mul(left.weight)
  } by {
    gaussian.sub_undoes_add(right.exponent, left.exponent)
  }

  sums.scaled(
    b,
    mode => mode.coefficient(rest),
    b,
    right => left.mul(right).coefficient(z),
    left.weight,
  )
}

pub proof fn product_commutes(a: [Mode], b: [Mode], z: Gaussian) {
  claim product(a, b, z) == product(b, a, z)

  prove every right in b {
    row(right, a, z) == sum_of(a, left => left.mul(right).coefficient(z))
  } by {
    sums.matched(
      a,
      left => left.mul(right).coefficient(z),
      a,
      left => right.mul(left).coefficient(z),
    )
  }

  sums.swapped(
    a,
    b,
    (left, right) => left.mul(right).coefficient(z),
    left => row(left, b, z),
    right => row(right, a, z),
  )
}

pub proof fn product_of_joined(a: [Mode], b: [Mode], other: [Mode], z: Gaussian) {
  claim product(a + b, other, z) == product(a, other, z).add(product(b, other, z))

  sums.joined(a, b, left => row(left, other, z))
}

pub proof fn product_of_pairs(a: Mode, b: Mode, c: Mode, d: Mode, z: Gaussian) {
  claim product([a, b], [c, d], z) == a.mul(c)
    .coefficient(z)
    .add(b.mul(d).coefficient(z))
    .add(a.mul(d).coefficient(z).add(b.mul(c).coefficient(z)))

  sums.of_two(c, d, right => a.mul(right).coefficient(z))
  sums.of_two(c, d, right => b.mul(right).coefficient(z))
  gaussian.add_regroups(
    a.mul(c).coefficient(z),
    a.mul(d).coefficient(z),
    b.mul(d).coefficient(z),
    b.mul(c).coefficient(z),
  )
}

// If `whole` is `a + factor * b`, then the same goes for their products with anything.
pub proof fn product_is_linear(
  other: [Mode],
  whole: [Mode],
  a: [Mode],
  b: [Mode],
  factor: Gaussian,
  z: Gaussian,
) {
  require every e: Gaussian {
    coefficient(whole, e) == coefficient(a, e).add(coefficient(b, e).mul(factor))
  }

  claim product(other, whole, z) == product(other, a, z).add(product(other, b, z).mul(factor))

  prove every left in other {
    row(left, whole, z) == row(left, a, z).add(row(left, b, z).mul(factor))
  } by {
    (in_a, in_b) = (coefficient(a, z.sub(left.exponent)), coefficient(b, z.sub(left.exponent)))
    row_shifts(left, whole, z)
    gaussian.mul_distributes(left.weight, in_a, in_b.mul(factor))
    gaussian.mul_associates(left.weight, in_b, factor)
  }

  sums.added(
    other,
    left => row(left, a, z),
    left => row(left, b, z).mul(factor),
    left => row(left, whole, z),
  )
  sums.scaled(other, left => row(left, b, z), other, left => row(left, b, z).mul(factor), factor)
}

pub proof fn product_with_number(a: [Mode], b: [Mode], number: Gaussian, z: Gaussian) {
  require every e: Gaussian { coefficient(b, e) == number.only_if(e == Gaussian.zero()) }
  claim product(a, b, z) == coefficient(a, z).mul(number)

  prove every left in a { row(left, b, z) == left.coefficient(z).mul(number) } by {
    row_shifts(left, b, z)
    gaussian.sub_undoes_add(z, left.exponent)
  }

  sums.scaled(a, mode => mode.coefficient(z), a, left => row(left, b, z), number)
}

pub proof fn product_scales(
  other: [Mode],
  scaled: [Mode],
  a: [Mode],
  factor: Gaussian,
  z: Gaussian,
) {
  require every e: Gaussian { coefficient(scaled, e) == coefficient(a, e).mul(factor) }
  claim product(other, scaled, z) == product(other, a, z).mul(factor)

  product_is_linear(other, scaled, [], a, factor, z)
  product_with_number(other, [], Gaussian.zero(), z)
}

pub proof fn product_with_mean(other: [Mode], middle: [Mode], a: [Mode], b: [Mode], z: Gaussian) {
  require every e: Gaussian {
    coefficient(middle, e) == mean(coefficient(a, e), coefficient(b, e))
  }

  claim product(other, middle, z) == mean(product(other, a, z), product(other, b, z))

  sum = combined(a, b, Gaussian.one())
  product_is_linear(other, sum, a, b, Gaussian.one(), z)
  product_scales(other, middle, sum, Gaussian.half(), z)
}

pub proof fn product_conjugates(a: [Mode], b: [Mode], z: Gaussian) {
  claim product(conjugate(a), conjugate(b), z) == product(a, b, z.conjugate()).conjugate()

  (mirror, mirror_a, mirror_b) = (z.conjugate(), conjugate(a), conjugate(b))
  unfold conjugate(a)
  prove every left in a {
    row(left.conjugate(), mirror_b, z) == row(left, b, mirror).conjugate()
  } by {
    row_conjugates(left, b, z)
  }

  sums.conjugated(a, left => row(left, b, mirror), left => row(left.conjugate(), mirror_b, z))
  sums.matched(
    a,
    left => row(left.conjugate(), mirror_b, z),
    mirror_a,
    left => row(left, mirror_b, z),
  )
}

proof fn row_conjugates(left: Mode, b: [Mode], z: Gaussian) {
  claim row(left.conjugate(), conjugate(b), z) == row(left, b, z.conjugate()).conjugate()

  (mirror, mirror_left) = (z.conjugate(), left.conjugate())
  unfold conjugate(b)
  prove every right in b {
    left.mul(right).conjugate() == mirror_left.mul(right.conjugate())
  } by {
    left.conjugate_distributes(right)
  }

  sums.conjugated(
    b,
    right => left.mul(right).coefficient(mirror),
    right => left.mul(right).conjugate().coefficient(z),
  )
  sums.matched(
    b,
    right => left.mul(right).conjugate().coefficient(z),
    conjugate(b),
    right => mirror_left.mul(right).coefficient(z),
  )
}

pub proof fn conjugate_undoes_itself(modes: [Mode]) {
  claim identical(conjugate(conjugate(modes)), modes)
}

// A product of sums that aren't 0 isn't 0, since nothing cancels the product of their first modes.
// Given an exponent at which each has a coefficient, this returns one at which the product has.
pub spec fn lasting_exponent(a: [Mode], b: [Mode], in_a: Gaussian, in_b: Gaussian) -> Gaussian {
  opaque

  require coefficient(a, in_a) != Gaussian.zero(), coefficient(b, in_b) != Gaussian.zero()
  claim product(a, b, result) != Gaussian.zero()

  (first_a, first_b) = (first_exponent(a, a, in_a), first_exponent(b, b, in_b))
  proof first_of_modes_is_first(a, first_a)
  proof first_of_modes_is_first(b, first_b)
  proof first_modes_multiply(a, b, first_a, first_b)
  proof gaussian.mul_cancels(coefficient(a, first_a), Gaussian.zero(), coefficient(b, first_b))
  first_a.add(first_b)
}

// Returns the first of `known` and the candidates' exponents at which the sum has a coefficient.
spec fn first_exponent(modes: [Mode], candidates: [Mode], known: Gaussian) -> Gaussian {
  claim result == known or coefficient(modes, result) != Gaussian.zero()
  claim every mode in candidates {
    coefficient(modes, mode.exponent) == Gaussian.zero() or not mode.exponent.precedes(result)
  }

  last = candidates.last() else return known
  first = first_exponent(modes, candidates[..candidates.size - 1], known)
  is_earlier =
    coefficient(modes, last.exponent) != Gaussian.zero() and last.exponent.precedes(first)
  if is_earlier { last.exponent } else { first }
}

spec fn has_none_before(modes: [Mode], first: Gaussian) -> Bool {
  every z: Gaussian {
    coefficient(modes, z) == Gaussian.zero() or not z.precedes(first)
  }
}

proof fn first_of_modes_is_first(modes: [Mode], first: Gaussian) {
  require every mode in modes {
    coefficient(modes, mode.exponent) == Gaussian.zero() or not mode.exponent.precedes(first)
  }

  claim has_none_before(modes, first)

  prove every z: Gaussian {
    coefficient(modes, z) == Gaussian.zero() or not z.precedes(first)
  } by {
    sums.all_zero(modes, mode => mode.coefficient(z))
  }
}

proof fn first_modes_multiply(a: [Mode], b: [Mode], first_a: Gaussian, first_b: Gaussian) {
  require has_none_before(a, first_a), has_none_before(b, first_b)
  claim product(a, b, first_a.add(first_b)) == coefficient(a, first_a).mul(coefficient(b, first_b))

  // The modes before the first cancel each other, so they can be left out.
  z = first_a.add(first_b)
  kept = a.filter(mode => not mode.exponent.precedes(first_a))
  prove every e: Gaussian { coefficient(kept, e) == coefficient(a, e) } by {
    sums.all_zero(kept, mode => mode.coefficient(e))
    if not e.precedes(first_a) {
      sums.filtered(a, mode => not mode.exponent.precedes(first_a), mode => mode.coefficient(e))
    }
  }

  product_scales(b, kept, a, Gaussian.one(), z)
  product_commutes(kept, b, z)

  prove every left in kept {
    row(left, b, z) == left.coefficient(first_a).mul(coefficient(b, first_b))
  } by {
    row_shifts(left, b, z)
    gaussian.sub_undoes_add(z, left.exponent)
    gaussian.add_keeps_order(first_a, left.exponent, first_b)
    gaussian.add_keeps_order(z.sub(left.exponent), first_b, left.exponent)
  }

  sums.scaled(
    kept,
    mode => mode.coefficient(first_a),
    kept,
    left => row(left, b, z),
    coefficient(b, first_b),
  )
}

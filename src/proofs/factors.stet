// The facts about common divisors that lowest terms rest on.

part of factors

// However such factors were found, their divisor is the greatest.
pub proof fn gcd_from_factors(a: Int, b: Int, found: Factors) {
  require found.divisor >= 0, a == found.first * found.divisor, b == found.second * found.divisor
  require found.first * found.x + found.second * found.y == 1
  claim gcd(a, b) == found.divisor

  own = euclid(a, b)
  (up, down) =
    (own.first * found.x + own.second * found.y, found.first * own.x + found.second * own.y)
  divide_each_other(own.divisor, found.divisor, up, down)
}

pub proof fn divide_each_other(a: Int, b: Int, up: Int, down: Int) {
  require a >= 0, b >= 0, b == up * a, a == down * b
  claim a == b
}

proof fn steps_keep_gcd(x: Int, y: Int, a: Int, b: Int, c: Int, d: Int) {
  require a * d - b * c == 1 or a * d - b * c == -1
  claim gcd(a * x + b * y, c * x + d * y) == gcd(x, y)

  (own, sign) = (euclid(x, y), a * d - b * c)
  (first, second) = (a * own.first + b * own.second, c * own.first + d * own.second)
  (u, v) = (d * own.x - c * own.y, a * own.y - b * own.x)
  found = Factors { divisor: own.divisor, first, second, x: u, y: v }
  gcd_from_factors(
    a * x + b * y,
    c * x + d * y,
    if sign == 1 { found } else { Factors { ..found, x: -u, y: -v } },
  )
}

pub proof fn signs_keep_gcd(x: Int, y: Int) {
  claim gcd(-x, y) == gcd(x, y) and gcd(x, -y) == gcd(x, y) and gcd(-x, -y) == gcd(x, y)

  steps_keep_gcd(x, y, -1, 0, 0, 1)
  steps_keep_gcd(x, y, 1, 0, 0, -1)
  steps_keep_gcd(x, y, -1, 0, 0, -1)
}

pub proof fn coprime_factor_keeps_gcd(n: Int, factor: Int, rest: Int) {
  require gcd(n, factor) == 1
  claim gcd(n, factor * rest) == gcd(n, rest)

  (p, q) = (euclid(n, factor), euclid(n, rest))
  (x, y) = (q.x + q.second * q.y * q.divisor * p.x, q.y * p.y)
  gcd_from_factors(n, factor * rest, Factors { ..q, second: factor * q.second, x, y })
}

pub proof fn gcd_commutes(x: Int, y: Int) {
  claim gcd(x, y) == gcd(y, x)

  steps_keep_gcd(x, y, 0, 1, 1, 0)
}

pub proof fn one_is_coprime(n: Int) { claim gcd(n, 1) == 1 }

pub proof fn factors_are_coprime(a: Int, a_rest: Int, b: Int, b_rest: Int) {
  require gcd(a * a_rest, b * b_rest) == 1
  claim gcd(a, b) == 1

  own = euclid(a * a_rest, b * b_rest)
  gcd_from_factors(a, b, Factors {
    divisor: 1,
    first: a,
    second: b,
    x: a_rest * own.x,
    y: b_rest * own.y,
  })
}

proof fn cancelling_leaves_coprime(a: Int, b: Int, divisor: Int) {
  require divisor > 0, gcd(a * divisor, b * divisor) == divisor
  claim gcd(a, b) == 1

  own = euclid(a * divisor, b * divisor)
  gcd_from_factors(a, b, Factors { ..own, divisor: 1 })
}

pub proof fn products_are_coprime(a: Int, b: Int, c: Int, d: Int) {
  require gcd(a, c) == 1, gcd(a, d) == 1, gcd(b, c) == 1, gcd(b, d) == 1
  claim gcd(a * b, c * d) == 1

  coprime_factor_keeps_gcd(a, c, d)
  coprime_factor_keeps_gcd(b, c, d)
  gcd_commutes(b, c * d)
  coprime_factor_keeps_gcd(c * d, a, b)
}

pub proof fn power_is_coprime(a: Int, b: Int, n: Int) {
  require gcd(a, b) == 1, n >= 0
  decreases n
  claim gcd(big.power(b, n), a) == 1

  gcd_commutes(a, big.power(b, n))
  if n == 0 {
    one_is_coprime(a)
  } else {
    power_is_coprime(a, b, n - 1)
    coprime_factor_keeps_gcd(a, b, big.power(b, n - 1))
  }
}

// In a/(b shared) + c/(d shared), only a factor of `shared` can cancel.
pub proof fn sum_cancels_only_shared(a: Int, b: Int, c: Int, d: Int, shared: Int) {
  require gcd(a, b * shared) == 1, gcd(c, d * shared) == 1, gcd(b, d) == 1
  claim gcd(a * d + c * b, b * d) == 1

  gcd_commutes(b, d)
  sum_is_coprime(a, b, c, d, shared)
  sum_is_coprime(c, d, a, b, shared)
  coprime_factor_keeps_gcd(a * d + c * b, b, d)
}

proof fn sum_is_coprime(a: Int, b: Int, c: Int, d: Int, shared: Int) {
  require gcd(a, b * shared) == 1, gcd(b, d) == 1
  claim gcd(a * d + c * b, b) == 1

  factors_are_coprime(a, 1, b, shared)
  gcd_commutes(a, b)
  coprime_factor_keeps_gcd(b, a, d)
  steps_keep_gcd(b, a * d, c, 1, 1, 0)
}

pub proof fn lowest_terms_are_unique(a: Int, b: Int, c: Int, d: Int) {
  require b > 0, d > 0, gcd(a, b) == 1, gcd(c, d) == 1, a * d == c * b
  claim a == c and b == d

  (p, q) = (euclid(a, b), euclid(c, d))
  divide_each_other(b, d, c * p.x + d * p.y, a * q.x + b * q.y)
}

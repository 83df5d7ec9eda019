// Sides of equations for tests to generate, built by plain multiplication. That's a model of the
// package's own arithmetic on polynomials, so it mustn't call any of that.

import signals { Fraction }

pub fn product(factors: [List<Fraction>]) -> List<Fraction> {
  var total: List<Fraction> = ["1"]
  for factor in factors {
    var next = List.filled(total.size + factor.size - 1, Fraction(0))
    for i, a in total {
      for j, b in factor { next[i + j] = next[i + j].add(a.mul(b)) }
    }

    total = next
  }

  total
}

// Returns (s - rate)² + square, whose roots are rate ± i √square.
pub fn pair(rate: Fraction, square: Fraction) -> List<Fraction> {
  [rate.mul(rate).add(square), rate.mul("-2"), "1"]
}

pub fn factor_of(rate: Fraction, frequency: Fraction) -> List<Fraction> {
  if frequency.is_zero() { [rate.neg(), "1"] } else { pair(rate, frequency.pow(2)) }
}

// Returns the product of s - rate, for each rate.
pub fn with_rates(rates: [Fraction]) -> List<Fraction> {
  product(rates.map(rate => factor_of(rate, "0")))
}

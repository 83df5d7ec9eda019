// Sides of equations for tests to generate, built by plain multiplication.

import ./fraction { Fraction }

pub fn product(factors: [List<Fraction>]) -> List<Fraction> {
  var total: List<Fraction> = ["1"]
  for factor in factors {
    var next = List.filled(total.size + factor.size - 1, Fraction(0))
    for i, a in total {
      for j, b in factor { next[i + j] = next[i + j].add(a.mul(b)) }
    }

    total = next
  }

  total
}

// Returns (s - rate)² + square, whose roots are rate ± i √square.
pub fn pair(rate: Fraction, square: Fraction) -> List<Fraction> {
  [rate.mul(rate).add(square), rate.mul("-2"), "1"]
}

pub fn factor_of(rate: Fraction, frequency: Fraction) -> List<Fraction> {
  if frequency.is_zero() { [rate.neg(), "1"] } else { pair(rate, frequency.pow(2)) }
}

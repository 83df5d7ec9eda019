type Limbs = List<u64> where it.size <= 6

test "the divisor agrees with big's" (a: Limbs, b: Limbs, common: Limbs) {
  factor = each(Nat.from_u64(1), Nat.from_limbs(common))
  (x, y) = (Nat.from_limbs(a).mul(factor), Nat.from_limbs(b).mul(factor))
  expect greatest(x, y) == x.gcd(y)
}

test "neighboring Fibonacci numbers, which take the most steps, have no common factor" {
  var x = Nat.from_u64(1), y = Nat.from_u64(1)
  for _ in 0..1000 {
    next = x.add(y)
    x = replace(edit y, next)
    expect greatest(x, y).to_u64() == 1 and greatest(y, x).to_u64() == 1
  }
}

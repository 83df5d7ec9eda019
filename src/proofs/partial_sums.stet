// Why partial sums of very different lengths can't add up to zero.

part of partial_sums

spec fn total_of(parts: [Fraction]) -> Rational {
  last = parts.last() else return Rational.zero()
  total_of(parts[..parts.size - 1]).add(last.value())
}

// A measure of how long a number is to write. It's 1 for zero.
spec fn height(x: Rational) -> Int {
  opaque

  claim result >= 1 and (result == 1) == (x == Rational.zero())

  max(x.top, -x.top) + x.bottom
}

spec fn dwarfs(a: Fraction, b: Fraction) -> Bool {
  opaque
  height(a.value()) >= height(b.value()) * height(b.value())
}

spec fn are_apart(parts: [Fraction]) -> Bool {
  every at, part in parts { part.top() != 0 and (at == 0 or dwarfs(parts[at - 1], part)) }
}

proof fn length_bounds_height(x: Fraction) {
  spec length = x.length()

  claim big.power(2, length - 1) <= height(x.value()) <= big.power(2, length + 1)

  (above, below) = (max(x.top(), -x.top()), x.bottom())
  big.bit_size_upper_bound(above)
  big.bit_size_lower_bound(max(above, 1))
  big.power_of_two_is_monotonic(big.bit_size(above), length)
  big.power_of_two_is_monotonic(big.bit_size(below), length)
}

proof fn longer_dwarfs(a: Fraction, b: Fraction) {
  require a.length() > 2 * b.length() + 2
  claim dwarfs(a, b)

  length_bounds_height(a)
  length_bounds_height(b)
  big.exponents_add(2, b.length() + 1, b.length() + 1)
  big.power_of_two_is_monotonic(2 * b.length() + 2, a.length() - 1)
}

proof fn heights_multiply(x: Rational, y: Rational) {
  claim height(x.add(y)) <= height(x) * height(y)
}

// Nothing that's lower than the last part can bring the total to zero.
proof fn never_cancel(parts: [Fraction], rest: Rational) {
  require parts.size > 0, are_apart(parts), height(rest) < height(parts[parts.size - 1].value())
  decreases parts.size
  claim total_of(parts).add(rest) != Rational.zero()

  (front, last) = (parts[..parts.size - 1], parts[parts.size - 1].value())
  rational.add_associates(total_of(front), last, rest)
  if front.size > 0 {
    heights_multiply(last, rest)
    never_cancel(front, last.add(rest))
  } else {
    rational.sub_undoes_add(rest, last)

    // Only the part's opposite could cancel it, and that's just as high.
    prove height(last.neg()) == height(last)
  }
}

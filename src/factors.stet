// Greatest common divisors. `big` has its own, but that one's result isn't proved, and lowest terms
// rest on it.

part proofs/factors

import big { Integer, Nat }

// What Euclid's algorithm finds: two numbers are `first` and `second` times their divisor, and x
// and y show that `first` and `second` have no factor left in common.
pub spec data Factors { divisor: Int, first: Int, second: Int, x: Int, y: Int }

pub spec fn euclid(a: Int, b: Int) -> Factors {
  opaque

  decreases max(b, -b)
  claim result.divisor >= 0
  claim a == result.first * result.divisor and b == result.second * result.divisor
  claim result.first * result.x + result.second * result.y == 1

  if b == 0 {
    sign = if a < 0 { -1 } else { 1 }
    return Factors { divisor: sign * a, first: sign, second: 0, x: sign, y: 0 }
  }

  Factors { divisor, first, second, x, y } = euclid(b, a % b)
  Factors { divisor, first: a / b * first + second, second: first, x: y, y: x - a / b * y }
}

pub spec fn gcd(a: Int, b: Int) -> Int { euclid(a, b).divisor }

// Takes the pair (x, y) to (a x + b y, c x + d y). That can be undone, so it keeps their divisors.
type Steps { a: Cofactor, b: Cofactor, c: Cofactor, d: Cofactor }
  claim @a * @d - @b * @c == 1 or @a * @d - @b * @c == -1

type Cofactor = Int where -(1 << 31) <= it <= 1 << 31
type Leading = Int where 0 <= it < 1 << 62

// Returns the greatest common divisor, by Lehmer's method: many of Euclid's steps are guessed from
// the leading bits, and then taken at once. A poor guess can only cost time.
pub fn greatest(first: Nat, second: Nat) -> Nat {
  claim result.value() == gcd(first.value(), second.value())
  claim terminates

  if greatest_of_words(first, second) is some(divisor) { return Nat.from_u64(divisor) }

  var x = copy first, y = copy second

  // allow(may-not-terminate): the claim above proves that it ends.
  while not y.is_zero() {
    invariant gcd(x.value(), y.value()) == gcd(first.value(), second.value())
    decreases y.value()

    if greatest_of_words(x, y) is some(divisor) { return Nat.from_u64(divisor) }
    if take_guessed_steps(edit x, edit y) { continue }

    proof unfold euclid(x.value(), y.value())
    division = x.div_rem(y) else never
    x = replace(edit y, division.remainder)
  }

  proof unfold euclid(x.value(), 0)
  x
}

// Returns none unless both numbers fit in a word.
fn greatest_of_words(first: Nat, second: Nat) -> u64? {
  claim if result is some(divisor) { divisor == gcd(first.value(), second.value()) }

  var x = try first.to_u64(), y = try second.to_u64()
  while y != 0 {
    invariant gcd(x, y) == gcd(first.value(), second.value())
    decreases y

    proof unfold euclid(x, y)
    remainder = x % y
    x = replace(edit y, remainder)
  }

  x
}

// Returns false, and changes nothing, if the guess wouldn't make y smaller.
fn take_guessed_steps(edit x: Nat, edit y: Nat) -> Bool {
  claim gcd(x.value(), y.value()) == gcd((old x).value(), (old y).value())
  claim if result { y.value() < (old y).value() } else { y == old y }

  Steps { a, b, c, d } = guess_steps(x, y)
  if b == 0 { return false }

  (left, right) = (x.to_integer(), y.to_integer())
  next_x = left.mul_int(a).add(right.mul_int(b))
  next_y = left.mul_int(c).add(right.mul_int(d))
  proof steps_keep_gcd(left.value(), right.value(), a, b, c, d)
  proof signs_keep_gcd(next_x.value(), next_y.value())
  if next_y.magnitude.compare(y) >= 0 { return false }

  x = next_x.magnitude
  y = next_y.magnitude
  true
}

// Runs Euclid's algorithm on the leading bits, until half of them are used up.
fn guess_steps(first: Nat, second: Nat) -> Steps {
  shift = max(max(first.bit_length(), second.bit_length()) - 62, 0)
  var x = bits_from(first, shift), y = bits_from(second, shift)
  var steps = Steps { a: 1, b: 0, c: 0, d: 1 }
  while y >= 1 << 31 {
    decreases y

    quotient = Cofactor.of(x / y) else break
    c = Cofactor.of(steps.a - quotient * steps.c) else break
    d = Cofactor.of(steps.b - quotient * steps.d) else break
    steps = Steps { a: steps.c, b: steps.d, c, d }
    remainder = x % y
    x = y
    y = remainder
  }

  steps
}

// Returns the 62 bits from that position up.
fn bits_from(n: Nat, position: Size) -> Leading {
  (limb, offset) = (position / 64, position % 64)
  (low, high) = (n.limbs.get(limb) else 0, n.limbs.get(limb + 1) else 0)
  Int(((low >> offset) | ((high <<% (63 - offset)) <<% 1)) & ((1 << 62) - 1))
}

// Two numbers with their greatest common divisor taken out.
pub data Cancelled { first: Integer, second: Integer, divisor: Integer }

pub spec fn Cancelled.comes_from(self, first: Int, second: Int) -> Bool {
  first == @first.value() * @divisor.value()
    and second == @second.value() * @divisor.value()
    and @second.value() > 0
    and @divisor.value() > 0
    and gcd(@first.value(), @second.value()) == 1
}

internal fn cancel(first: Integer, second: Integer) -> Cancelled {
  proved require second.value() > 0
  claim result.comes_from(first.value(), second.value())

  divisor = greatest(first.magnitude, second.magnitude).to_integer()
  proof signs_keep_gcd(first.value(), second.value())
  if divisor.magnitude.to_u64() == 1 {
    return Cancelled { first: copy first, second: copy second, divisor }
  }

  (a, b) = (divide_exactly(first, divisor), divide_exactly(second, divisor))
  proof cancelling_leaves_coprime(a.value(), b.value(), divisor.value())
  Cancelled { first: a, second: b, divisor }
}

fn divide_exactly(n: Integer, divisor: Integer) -> Integer {
  proved require divisor.value() > 0 and n.magnitude.value() % divisor.value() == 0
  claim result.value() * divisor.value() == n.value()

  division = n.magnitude.div_rem(divisor.magnitude) else never
  Integer.from_sign_and_magnitude(n.negative, division.quotient)
}

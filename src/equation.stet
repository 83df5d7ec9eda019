// A system that's known by its differential equation, where x is the input and y the response:
//
//     a0 y + a1 y' + a2 y'' + ... = b0 x + b1 x' + ...
//
// This file makes one, and responses.stet solves it.

part responses

import ./complex { Complex }
import ./constant { Constant }
import ./fraction { Fraction }
import ./order { is_in_order }
import ./polynomial { Polynomial }
import ./refusal { Refusal }
import ./roots { Root, find_roots }
import ./rounding { Digits }
import ./signal { Signal, step_at }
import ./term { Amplitude, Shape, Term }

// `left` is a0, a1 and so on, and `right` is b0, b1 and so on. The roots are exactly those of
// a0 + a1 s + a2 s² + ..., by falling rate and then rising frequency. A conjugate pair appears
// once, with its positive frequency.
pub type System {
  pub readonly left: List<Fraction>,
  pub readonly right: List<Fraction>,
  pub readonly roots: List<Root>,
}
  claim 0 < @left.size and @right.size <= @left.size
  claim not @left[@left.size - 1].is_zero()
  claim is_in_order(@roots)

System is Equal

// Takes each side's coefficients with the lowest order first, and drops any trailing zeros.
//
// It's refused if a rate or a frequency isn't a fraction, unless `digits` allows those to be
// rounded to that many significant digits, from 1 to 100. The left side then becomes the one that
// has the rounded roots and the same lowest coefficient that isn't zero. A factor that both sides
// share exactly is rounded on the right in the same way, so it still cancels.
pub fn System.new(left: [Fraction], right: [Fraction], digits: Int? = none) -> System
    fails Refusal {
  spec is_zero = left.all(a => a.is_zero())
  spec is_too_high = without_trailing_zeros(right).size > without_trailing_zeros(left).size
  spec is_bad_count = digits is some(count) and not 1 <= count <= 100

  claim if is_zero {
    fails :left_side_is_zero
  } else if is_too_high {
    fails :right_order_is_higher
  } else if is_bad_count {
    fails :digits_out_of_range
  } else {
    succeeds or (digits is none and fails :needs_rounding)
  }

  claim if succeeds { result.left.size == without_trailing_zeros(left).size }
  claim if succeeds { result.right.size == without_trailing_zeros(right).size }
  claim if succeeds and digits is none { result.left == without_trailing_zeros(left) }
  claim if succeeds and result.left == without_trailing_zeros(left) {
    result.right == without_trailing_zeros(right)
  }

  lowest = left.first_where(a => not a.is_zero()) else fail :left_side_is_zero
  (given, given_right) = (without_trailing_zeros(left), without_trailing_zeros(right))
  if given_right.size > given.size { fail :right_order_is_higher }

  allowed: Digits? = match digits {
    some(count) => Digits.of(count) else fail :digits_out_of_range
    none => none
  }

  // If nothing was rounded, this is the side that was given, which checks the search.
  found = find_roots(given, allowed)
  left_side = side_with_roots(found).map(a => a.mul(lowest))
  is_rounded = left_side != given
  right_side = if is_rounded {
    round_shared_factor(given_right, given, allowed)
  } else {
    copy given_right
  }

  keeps_orders = left_side.size == given.size
    and not left_side[given.size - 1].is_zero()
    and right_side.size == given_right.size
  if not keeps_orders or (digits is none and is_rounded) { panic("every root is found") }

  System { left: left_side, right: right_side, roots: found }
}

// Returns the right side with rounded roots in the factor that it shares with the left. How a root
// rounds doesn't depend on the other roots, so those are the same as the left side gets.
fn round_shared_factor(right: [Fraction], left: [Fraction], digits: Digits?) -> List<Fraction> {
  claim succeeds or (digits is none and fails Refusal.needs_rounding)

  lowest = right.first_where(b => not b.is_zero()) else return right
  whole = Polynomial(right)
  shared = Polynomial(left).common_factor(whole)
  factor = shared.with_lowest("1")
  if factor.size < 2 { return right }

  product(whole.without(shared).with_lowest(lowest), side_with_roots(find_roots(factor, digits)))
}

fn without_trailing_zeros(side: [Fraction]) -> [Fraction] {
  claim result.size <= side.size and result == side[..result.size]
  claim every k in result.size..side.size { side[k].is_zero() }
  claim result.size == 0 or not side[result.size - 1].is_zero()

  last = side.find_last_where(a => not a.is_zero()) else return side[..0]
  side[..=last]
}

// Returns the side that has those roots, and whose lowest coefficient that isn't zero is 1.
fn side_with_roots(found: [Root]) -> List<Fraction> {
  claim result.size > 0

  var side: List<Fraction> = ["1"]
  for root in found {
    for _ in 0..root.count { side = product(side, factor_of(root)) }
  }

  side
}

// Returns 1 - s/z for the root z, times the same for its conjugate if it has one. For 0, it's s.
fn factor_of(root: Root) -> List<Fraction> {
  Complex { real, imaginary } = root.pole().inverse() else return ["0", "1"]
  if imaginary.is_zero() { return ["1", real.neg()] }
  ["1", real.mul("-2"), real.pow(2).add(imaginary.pow(2))]
}

fn product(first: [Fraction], second: [Fraction]) -> List<Fraction> {
  proved require second.size > 0

  var total = List.filled(first.size + second.size - 1, Fraction(0))
  for i, a in first {
    for j, b in second { total[i + j] = total[i + j].add(a.mul(b)) }
  }

  total
}

// Returns the order of the highest derivative of y.
pub fn System.order(self) -> Size { @left.size - 1 }

// A system that's known by its differential equation, where x is the input and y the response:
//
//     a0 y + a1 y' + a2 y'' + ... = b0 x + b1 x' + ...
//
// This file makes one, and responses.stet solves it.

part responses

import ./constant { Constant }
import ./fraction { Fraction }
import ./order { is_in_order }
import ./polynomial { Polynomial }
import ./refusal { Refusal }
import ./roots { Root, find_roots, multiply_out }
import ./rounding { Digits }
import ./signal { Signal, step_at }
import ./term { Amplitude, Shape, Term }

// `left` is a0, a1 and so on, and `right` is b0, b1 and so on. The roots are exactly those of
// a0 + a1 s + a2 s² + ..., by falling rate and then rising frequency. A conjugate pair appears
// once, with its positive frequency.
pub type System {
  pub readonly left: List<Fraction>,
  pub readonly right: List<Fraction>,
  pub readonly roots: List<Root>,
}
  claim 0 < @left.size and @right.size <= @left.size
  claim not @left[@left.size - 1].is_zero()
  claim is_in_order(@roots)

System is Equal

// Takes each side's coefficients with the lowest order first, and drops any trailing zeros.
//
// It's refused if a rate or a frequency isn't a fraction, unless `digits` allows those to be
// rounded to that many significant digits, from 1 to 100. The left side then becomes the one that
// has the rounded roots and the same lowest coefficient that isn't zero. A factor that both sides
// share exactly is rounded on the right in the same way, so it still cancels.
pub fn System.new(left: [Fraction], right: [Fraction], digits: Int? = none) -> System
    fails Refusal {
  spec is_zero = left.all(a => a.is_zero())
  spec is_too_high = without_trailing_zeros(right).size > without_trailing_zeros(left).size
  spec is_bad_count = digits is some(count) and not 1 <= count <= 100

  claim if is_zero {
    fails :left_side_is_zero
  } else if is_too_high {
    fails :right_order_is_higher
  } else if is_bad_count {
    fails :digits_out_of_range
  } else {
    succeeds or (digits is none and fails :needs_rounding)
  }

  claim if succeeds { result.left.size == without_trailing_zeros(left).size }
  claim if succeeds { result.right.size == without_trailing_zeros(right).size }
  claim if succeeds and digits is none { result.left == without_trailing_zeros(left) }
  claim if succeeds and result.left == without_trailing_zeros(left) {
    result.right == without_trailing_zeros(right)
  }

  (given_left, given_right) = (without_trailing_zeros(left), without_trailing_zeros(right))
  if given_left.is_empty() { fail :left_side_is_zero }
  if given_right.size > given_left.size { fail :right_order_is_higher }

  allowed: Digits? = match digits {
    some(count) => Digits.of(count) else fail :digits_out_of_range
    none => none
  }

  factored(given_left, given_right, allowed)
}

// Finds the left side's roots, and returns the system that has exactly those, rounded or not.
fn factored(left: [Fraction], right: [Fraction], digits: Digits?) -> System {
  proved require 0 < left.size, right.size <= left.size, not left[left.size - 1].is_zero()
  claim succeeds or (digits is none and fails Refusal.needs_rounding)
  claim if succeeds {
    result.left.size == left.size and result.right.size == right.size
  }

  claim if succeeds and digits is none { result.left == left }
  claim if succeeds and result.left == left { result.right == right }

  characteristic = Polynomial(left)
  found = find_roots(characteristic, digits)
  rebuilt = side_in_place_of(left, multiply_out(found))
  if rebuilt == left { return System { left: rebuilt, right, roots: found } }

  // Only rounding can have changed the side, so this checks the search.
  if digits is none { panic("every root is found") }
  System { left: rebuilt, right: round_shared_factor(right, characteristic, digits), roots: found }
}

// Returns the right side with rounded roots in the factor that it shares with the left. How a root
// rounds doesn't depend on the other roots, so those are the same as the left side gets.
fn round_shared_factor(right: [Fraction], left: Polynomial, digits: Digits?) -> List<Fraction> {
  claim succeeds or (digits is none and fails Refusal.needs_rounding)

  if right.all(b => b.is_zero()) { return right }
  whole = Polynomial(right)
  shared = left.common_factor(whole)
  if shared.is_constant() { return right }

  rounded = multiply_out(find_roots(shared, digits))
  side_in_place_of(right, whole.without(shared).mul(rounded))
}

// Scales p to have the given side's lowest coefficient that isn't zero, and checks its order.
fn side_in_place_of(given: [Fraction], p: Polynomial) -> List<Fraction> {
  proved require given.any(a => not a.is_zero())
  claim result.size == given.size and not result[result.size - 1].is_zero()

  side = p.with_lowest(given.first_where(a => not a.is_zero()) else never)
  if side.size != given.size or side[side.size - 1].is_zero() { panic("a side keeps its order") }
  side
}

fn without_trailing_zeros(side: [Fraction]) -> [Fraction] {
  claim result.size <= side.size and result == side[..result.size]
  claim every k in result.size..side.size { side[k].is_zero() }
  claim result.size == 0 or not side[result.size - 1].is_zero()

  last = side.find_last_where(a => not a.is_zero()) else return side[..0]
  side[..=last]
}

// Returns the order of the highest derivative of y.
pub fn System.order(self) -> Size { @left.size - 1 }

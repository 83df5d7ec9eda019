// A system that's known by its differential equation, where x is the input and y the response:
//
//     a0 y + a1 y' + a2 y'' + ... = b0 x + b1 x' + ...

import ./complex { Complex }
import ./constant { Constant }
import ./fraction { Fraction }
import ./order { is_in_order }
import ./polynomial { Polynomial }
import ./refusal { Refusal }
import ./roots { Root, find_roots }
import ./rounding { Digits }
import ./signal { Signal, step_at }
import ./term { Amplitude, Shape, Term }

// `left` is a0, a1 and so on, and `right` is b0, b1 and so on. The roots are exactly those of
// a0 + a1 s + a2 s² + ..., by falling rate and then rising frequency. A conjugate pair appears
// once, with its positive frequency.
pub type System {
  pub readonly left: List<Fraction>,
  pub readonly right: List<Fraction>,
  pub readonly roots: List<Root>,
}
  claim 0 < @left.size and @right.size <= @left.size
  claim not @left[@left.size - 1].is_zero()
  claim is_in_order(@roots)

System is Equal

// Takes each side's coefficients with the lowest order first, and drops any trailing zeros.
//
// It's refused if a rate or a frequency isn't a fraction, unless `digits` allows those to be
// rounded to that many significant digits, from 1 to 100. The left side then becomes the one that
// has the rounded roots and the same lowest coefficient that isn't zero. A factor that both sides
// share exactly is rounded on the right in the same way, so it still cancels.
pub fn System.new(left: [Fraction], right: [Fraction], digits: Int? = none) -> System
    fails Refusal {
  spec is_zero = left.all(a => a.is_zero())
  spec is_too_high = without_trailing_zeros(right).size > without_trailing_zeros(left).size
  spec is_bad_count = digits is some(count) and not 1 <= count <= 100

  claim if is_zero {
    fails :left_side_is_zero
  } else if is_too_high {
    fails :right_order_is_higher
  } else if is_bad_count {
    fails :digits_out_of_range
  } else {
    succeeds or (digits is none and fails :needs_rounding)
  }

  claim if succeeds { result.left.size == without_trailing_zeros(left).size }
  claim if succeeds { result.right.size == without_trailing_zeros(right).size }
  claim if succeeds and digits is none { result.left == without_trailing_zeros(left) }
  claim if succeeds and result.left == without_trailing_zeros(left) {
    result.right == without_trailing_zeros(right)
  }

  lowest = left.first_where(a => not a.is_zero()) else fail :left_side_is_zero
  (given, given_right) = (without_trailing_zeros(left), without_trailing_zeros(right))
  if given_right.size > given.size { fail :right_order_is_higher }

  allowed: Digits? = match digits {
    some(count) => Digits.of(count) else fail :digits_out_of_range
    none => none
  }

  // If nothing was rounded, this is the side that was given, which checks the search.
  found = find_roots(given, allowed)
  left_side = side_with_roots(found).map(a => a.mul(lowest))
  is_rounded = left_side != given
  right_side = if is_rounded {
    round_shared_factor(given_right, given, allowed)
  } else {
    copy given_right
  }

  keeps_orders = left_side.size == given.size
    and not left_side[given.size - 1].is_zero()
    and right_side.size == given_right.size
  if not keeps_orders or (digits is none and is_rounded) { panic("every root is found") }

  System { left: left_side, right: right_side, roots: found }
}

// Returns the right side with rounded roots in the factor that it shares with the left. How a root
// rounds doesn't depend on the other roots, so those are the same as the left side gets.
fn round_shared_factor(right: [Fraction], left: [Fraction], digits: Digits?) -> List<Fraction> {
  claim succeeds or (digits is none and fails Refusal.needs_rounding)

  lowest = right.first_where(b => not b.is_zero()) else return right
  whole = Polynomial(right)
  shared = Polynomial(left).common_factor(whole)
  factor = shared.with_lowest("1")
  if factor.size < 2 { return right }

  product(whole.without(shared).with_lowest(lowest), side_with_roots(find_roots(factor, digits)))
}

fn without_trailing_zeros(side: [Fraction]) -> [Fraction] {
  claim result.size <= side.size and result == side[..result.size]
  claim every k in result.size..side.size { side[k].is_zero() }
  claim result.size == 0 or not side[result.size - 1].is_zero()

  last = side.find_last_where(a => not a.is_zero()) else return side[..0]
  side[..=last]
}

// Returns the side that has those roots, and whose lowest coefficient that isn't zero is 1.
fn side_with_roots(found: [Root]) -> List<Fraction> {
  claim result.size > 0

  var side: List<Fraction> = ["1"]
  for root in found {
    for _ in 0..root.count { side = product(side, factor_of(root)) }
  }

  side
}

// Returns 1 - s/z for the root z, times the same for its conjugate if it has one. For 0, it's s.
fn factor_of(root: Root) -> List<Fraction> {
  Complex { real, imaginary } = root.pole().inverse() else return ["0", "1"]
  if imaginary.is_zero() { return ["1", real.neg()] }
  ["1", real.mul("-2"), real.pow(2).add(imaginary.pow(2))]
}

fn product(first: [Fraction], second: [Fraction]) -> List<Fraction> {
  proved require second.size > 0

  var total = List.filled(first.size + second.size - 1, Fraction(0))
  for i, a in first {
    for j, b in second { total[i + j] = total[i + j].add(a.mul(b)) }
  }

  total
}

// Returns the order of the highest derivative of y.
pub fn System.order(self) -> Size { @left.size - 1 }

// It's refused if both sides have the same order, since the response would hold an impulse.
pub fn System.impulse_response(self) -> Signal fails Refusal {
  claim if @right.size == @left.size { fails :no_impulse_response } else { succeeds }

  if @right.size == @left.size { fail :no_impulse_response }
  @after_impulse(@fundamental())
}

// Returns the response from rest. The input's jumps count in full in x', x'' and so on, so the
// response may jump too.
pub fn System.response(self, input: Signal) -> Signal { @response_by(@fundamental(), input) }

// Returns the response from `time` on, where `values` are y, y' and so on just before then. There
// must be as many of them as the system's order. The response is 0 before that time.
//
// A jump of the input at that very time counts. Earlier input only matters by its value and its
// derivatives just before then.
pub fn System.response_from(self, time: Fraction, values: [Constant], input: Signal) -> Signal
    fails Refusal {
  claim if values.size == @left.size - 1 { succeeds } else { fails :wrong_number_of_values }

  if values.size != @order() { fail :wrong_number_of_values }
  fundamental = @fundamental()
  driven = @response_by(fundamental, input.mul(step_at(time)))

  // Cutting off the past makes x and y jump from 0, and those jumps put impulses into the equation.
  input_values = values_before(input, time, max(@right.size - 1, 0))
  impulses = List.filled_by(values.size, k => {
    impulse_from_cut(@left, values, k).sub(impulse_from_cut(@right, input_values, k))
  })

  driven.add(sum_of_derivatives(fundamental, impulses).delay(time))
}

// Returns f, f' and so on, just before that time.
fn values_before(f: Signal, time: Fraction, count: Size) -> List<Constant> {
  claim result.size == count

  var values = List<Constant>(), derivative = copy f
  for k in 0..count {
    if k > 0 { derivative = derivative.derivative() }
    values.push(derivative.exact_before(time))
  }

  values
}

// Returns how much of an impulse's kth derivative a side gains if its signal, and that signal's
// derivatives, jump from 0 to those values.
fn impulse_from_cut(side: [Fraction], values: [Constant], k: Size) -> Constant {
  proved require values.size >= side.size - 1

  var parts = List<Constant>()
  for j in k + 1..side.size { parts.push(values[j - k - 1].scale(side[j])) }
  Constant.sum(parts)
}

fn System.response_by(self, fundamental: Signal, input: Signal) -> Signal {
  lagging = @after_impulse(fundamental).convolve(input)
  if @right.size < @left.size { return lagging }

  // With the same order on both sides, some of the input passes straight through.
  lagging.add(input.scale(@over_highest(@right[@order()])))
}

// Returns the impulse response, without any impulse that it begins with.
fn System.after_impulse(self, fundamental: Signal) -> Signal {
  sum_of_derivatives(fundamental, @right.map(b => Constant(b)))
}

// Returns what the impulse response would be if the right side were just x. Each of the left side's
// factors is a system of its own, and this chains them. At order 0 nothing follows the impulse.
fn System.fundamental(self) -> Signal {
  stages = @roots.flat_map(root => List.filled(root.count, stage_of(root)))
  if stages.is_empty() { return Signal.zero() }

  var chain = copy stages[0]
  for stage in stages[1..] { chain = chain.convolve(stage) }
  chain.scale(@over_highest("1"))
}

// Returns e^(rt), the impulse response for the factor s - r, or e^(rt) sin(wt) / w, which is that
// for (s - r)² + w².
fn stage_of(root: Root) -> Signal {
  amplitude = match Fraction(1).div(root.frequency) {
    some(size) => Amplitude { sine: Constant(size) }
    none => Amplitude { cosine: Constant("1") }
  }

  Signal([Term { shape: Shape { rate: root.rate, frequency: root.frequency }, amplitude }])
}

fn System.over_highest(self, n: Fraction) -> Fraction { n.div(@left[@order()]) else never }

// Returns w0 f + w1 f' + w2 f'' + ..., in which no jump becomes an impulse.
fn sum_of_derivatives(f: Signal, weights: [Constant]) -> Signal {
  var sum = Signal.zero()
  for weight in reverse weights { sum = sum.derivative().add(f.mul_constant(weight)) }
  sum
}

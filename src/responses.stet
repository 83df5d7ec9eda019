// Solves a system's equation, from rest or from starting values.

part of equation

// It's refused if both sides have the same order, since the response would hold an impulse.
pub fn System.impulse_response(self) -> Signal fails Refusal {
  claim if @right.size == @left.size { fails :no_impulse_response } else { succeeds }

  if @right.size == @left.size { fail :no_impulse_response }
  @after_impulse(@fundamental())
}

// Returns the response from rest. The input's jumps count in full in x', x'' and so on, so the
// response may jump too.
pub fn System.response(self, input: Signal) -> Signal { @response_by(@fundamental(), input) }

// Returns the response from `time` on, where `values` are y, y' and so on just before then. There
// must be as many of them as the system's order. The response is 0 before that time.
//
// A jump of the input at that very time counts. Earlier input only matters by its value and its
// derivatives just before then.
pub fn System.response_from(self, time: Fraction, values: [Constant], input: Signal) -> Signal
    fails Refusal {
  claim if values.size == @left.size - 1 { succeeds } else { fails :wrong_number_of_values }

  if values.size != @order() { fail :wrong_number_of_values }
  fundamental = @fundamental()
  driven = @response_by(fundamental, input.mul(step_at(time)))

  // Cutting off the past makes x and y jump from 0, and those jumps put impulses into the equation.
  input_values = values_before(input, time, max(@right.size - 1, 0))
  impulses = List.filled_by(values.size, k => {
    impulse_from_cut(@left, values, k).sub(impulse_from_cut(@right, input_values, k))
  })

  driven.add(sum_of_derivatives(fundamental, impulses).delay(time))
}

// Returns f, f' and so on, just before that time.
fn values_before(f: Signal, time: Fraction, count: Size) -> List<Constant> {
  claim result.size == count

  var values = List<Constant>(), derivative = copy f
  for k in 0..count {
    if k > 0 { derivative = derivative.derivative() }
    values.push(derivative.exact_before(time))
  }

  values
}

// Returns how much of an impulse's kth derivative a side gains if its signal, and that signal's
// derivatives, jump from 0 to those values.
fn impulse_from_cut(side: [Fraction], values: [Constant], k: Size) -> Constant {
  proved require values.size >= side.size - 1

  var parts = List<Constant>()
  for j in k + 1..side.size { parts.push(values[j - k - 1].scale(side[j])) }
  Constant.sum(parts)
}

fn System.response_by(self, fundamental: Signal, input: Signal) -> Signal {
  lagging = @after_impulse(fundamental).convolve(input)
  if @right.size < @left.size { return lagging }

  // With the same order on both sides, some of the input passes straight through.
  lagging.add(input.scale(@over_highest(@right[@order()])))
}

// Returns the impulse response, without any impulse that it begins with.
fn System.after_impulse(self, fundamental: Signal) -> Signal {
  sum_of_derivatives(fundamental, @right.map(b => Constant(b)))
}

// Returns what the impulse response would be if the right side were just x. Each of the left side's
// factors is a system of its own, and this chains them. At order 0 nothing follows the impulse.
fn System.fundamental(self) -> Signal {
  stages = @roots.flat_map(root => List.filled(root.count, stage_of(root)))
  if stages.is_empty() { return Signal.zero() }

  var chain = copy stages[0]
  for stage in stages[1..] { chain = chain.convolve(stage) }
  chain.scale(@over_highest("1"))
}

// Returns e^(rt), the impulse response for the factor s - r, or e^(rt) sin(wt) / w, which is that
// for (s - r)² + w².
fn stage_of(root: Root) -> Signal {
  amplitude = match Fraction(1).div(root.frequency) {
    some(size) => Amplitude { sine: Constant(size) }
    none => Amplitude { cosine: Constant("1") }
  }

  Signal([Term { shape: Shape { rate: root.rate, frequency: root.frequency }, amplitude }])
}

fn System.over_highest(self, n: Fraction) -> Fraction { n.div(@left[@order()]) else never }

// Returns w0 f + w1 f' + w2 f'' + ..., in which no jump becomes an impulse.
fn sum_of_derivatives(f: Signal, weights: [Constant]) -> Signal {
  var sum = Signal.zero()
  for weight in reverse weights { sum = sum.derivative().add(f.mul_constant(weight)) }
  sum
}

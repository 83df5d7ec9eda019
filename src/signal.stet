// A signal is a sum of terms. Every operation hands its terms to a Total, which merges them.

part proofs/signal

import ./algebra/gaussian { Gaussian }
import ./algebra/rational { Rational }
import ./algebra/sums { sum_of }
import ./close_numbers
import ./constant { Constant }
import ./convolution
import ./formula
import ./fraction { Fraction }
import ./order { is_in_order }
import ./product
import ./refusal { Refusal }
import ./rounding { Digits }
import ./split
import ./term { Amplitude, Curve, Shape, Term, coefficient_of, is_standard }
import ./total { Total }

// The terms are in order of rising start, then falling rate, rising frequency and falling power. A
// function of time has only one such list, so `==` says whether two signals are the same function.
pub type Signal { pub readonly terms: List<Term> }
  // Terms with the same rate, frequency, power and start are merged, and zero terms vanish.
  claim @terms.all_distinct(term => term.shape.form())
  claim every term in @terms {
    not term.amplitude.is_zero() and is_standard(term.shape, term.amplitude)
  }
  claim is_in_order(@terms)

Signal is Equal

Signal is Shown {
  fn text(self) -> Text { formula.of_signal(@terms, none) }
}

pub spec fn Signal.coefficient(self, curve: Curve) -> Gaussian { coefficient_of(@terms, curve) }

// Returns the sum of any terms, in any order.
pub fn Signal.new(take terms: List<Term>) -> Signal {
  claim every curve: Curve { result.coefficient(curve) == coefficient_of(terms, curve) }

  var total = Total()
  total.add_all(terms)
  Signal { terms: total.finish() }
}

pub fn Signal.zero() -> Signal { Signal { terms: [] } }

// Returns u(t - start), which is 1 from that time on.
pub fn step_at(start: Fraction) -> Signal {
  Signal([Term { shape: Shape { start }, amplitude: Amplitude { cosine: Constant("1") } }])
}

// Adds many signals faster than calling `add` for each would.
pub fn Signal.sum(signals: [Signal]) -> Signal {
  claim every curve: Curve {
    result.coefficient(curve) == sum_of(signals, signal => signal.coefficient(curve))
  } by {
    sums.flattened(
      signals,
      signal => signal.terms,
      signal => signal.coefficient(curve),
      term => term.coefficient(curve),
    )
  }

  Signal(signals.flat_map(signal => signal.terms))
}

pub fn Signal.is_zero(self) -> Bool { @terms.is_empty() }

pub fn Signal.add(self, other: Signal) -> Signal {
  claim every curve: Curve {
    result.coefficient(curve) == @coefficient(curve).add(other.coefficient(curve))
  } by {
    sums.joined(@terms, other.terms, term => term.coefficient(curve))
  }

  Signal(@terms + other.terms)
}

pub fn Signal.sub(self, other: Signal) -> Signal {
  claim every curve: Curve {
    result.coefficient(curve) == @coefficient(curve).sub(other.coefficient(curve))
  }

  @add(other.neg())
}

pub fn Signal.neg(self) -> Signal {
  claim every curve: Curve { result.coefficient(curve) == @coefficient(curve).neg() } by {
    gaussian.neg_cancels(@coefficient(curve))
  }

  @scale("-1")
}

pub fn Signal.scale(self, factor: Fraction) -> Signal {
  claim every curve: Curve {
    result.coefficient(curve) == @coefficient(curve).scale(factor.value())
  }

  terms = @terms.map(term => Term { ..term, amplitude: term.amplitude.scale(factor) })
  proof terms_scale(@terms, terms, factor.value())
  Signal(terms)
}

// Scales by a number that needn't be a fraction, such as another signal's exact value.
pub fn Signal.mul_constant(self, factor: Constant) -> Signal {
  scale = Amplitude { cosine: factor }
  Signal(@terms.map(term => Term { shape: term.shape, amplitude: term.amplitude.mul(scale) }))
}

// Returns the product at each time. Multiplying by a step or a pulse switches a signal on or off.
pub fn Signal.mul(self, other: Signal) -> Signal {
  Signal { terms: product.multiply(@terms, other.terms).finish() }
}

// Returns the same curve, that much later. A negative delay makes it earlier.
pub fn Signal.delay(self, by: Fraction) -> Signal {
  Signal(@terms.map(term => Term {
    ..term,
    shape: Shape { ..term.shape, start: term.shape.start.add(by) },
  }))
}

// Returns the response to `input` of the system whose impulse response is this signal, which is the
// integral of self(x) input(t - x) over every x. The order of the two makes no difference.
//
// Where both have a term with exactly the same rate and frequency, they resonate, and the response
// gets a higher power of t.
pub fn Signal.convolve(self, input: Signal) -> Signal {
  claim result.is_convolution(self, input)

  var total = Total()
  for done, driver in input.terms {
    // The total is the response to the input's terms so far.
    invariant every curve: Curve {
      total.coefficient(curve) == convolution.of_sums(@terms, input.terms[..done], curve)
    }

    add_response(edit total, @terms, driver)
  }

  Signal { terms: total.finish() }
}

pub spec fn Signal.is_convolution(self, a: Signal, b: Signal) -> Bool {
  every curve: Curve {
    @coefficient(curve) == convolution.of_sums(a.terms, b.terms, curve)
  }
}

fn add_response(edit total: Total, terms: [Term], driver: Term) {
  claim has_gained_response(total, old total, terms, driver)

  halves = driver.halves()
  for done, term in terms {
    invariant has_gained_response(total, old total, terms[..done], driver)

    total.add_all(convolution.convolve_halves(term, halves))
    proof gains_one_more_response(old total, terms, driver, done)
  }
}

// Returns the area under the signal from before it starts until t.
pub fn Signal.integral(self) -> Signal { @convolve(step_at("0")) }

// Returns the slope. At a corner or a jump, that's the slope just after it.
//
// Careful: a jump doesn't become an impulse, so a step's derivative is 0. See `jumps`.
pub fn Signal.derivative(self) -> Signal { Signal(@terms.flat_map(term => term.derivative())) }

// Returns a step for each jump, at its time and of its height. These are all that `derivative`
// leaves out, so `f == f.derivative().integral().add(f.jumps())`.
pub fn Signal.jumps(self) -> Signal {
  Signal(@terms.map(term => {
    start = term.shape.start
    Term { shape: Shape { start }, amplitude: Amplitude { cosine: term.at(start) } }
  }))
}

// Two signals that add up to the one that was split.
pub data Split { fading: Signal, persisting: Signal }

// Splits the signal into a part that tends to 0, and the levels, waves and growth that remain in
// the long run. `persisting` is zero exactly when the whole signal tends to 0.
//
// Terms that never decay can still cancel, as a pulse's two steps do. So those of one rate and
// frequency are taken together, and their sum once all have started is their long-run formula. It
// persists from the first of their starts at which those so far add up to exactly that formula.
// What they do before then fades, and so does any later departure from it.
pub fn Signal.split(self) -> Split {
  claim every curve: Curve {
    result.fading.coefficient(curve).add(result.persisting.coefficient(curve))
      == @coefficient(curve)
  } by {
    gaussian.sub_undoes_add(@coefficient(curve), result.persisting.coefficient(curve))
  }

  claim every term in result.persisting.terms { not term.shape.rate.is_negative() }

  persisting = Signal { terms: split.persisting_sum(@terms).finish() }
  Split { fading: @sub(persisting), persisting }
}

// Returns the exact value at that time. At a jump, it's the value just after.
pub fn Signal.exact_at(self, time: Fraction) -> Constant {
  Constant.sum(@terms.map(term => term.at(time)))
}

// Returns the exact value just before that time, which differs from `exact_at` only at a jump.
pub fn Signal.exact_before(self, time: Fraction) -> Constant {
  begun = @terms.filter(term => term.shape.start.compare(time) < 0)
  Constant.sum(begun.map(term => term.at(time)))
}

// Returns the value at that time, rounded as `Constant.to_float` does.
pub fn Signal.at(self, time: Fraction) -> F64 { @exact_at(time).to_float() }

// Returns the formula with each coefficient, rate, frequency and start as one decimal, as in
// "(4 + 58.46 e^(-0.2(t - 5))) u(t - 5)". Each is rounded to the nearest that has that many
// significant digits, and a tie to the even digit. It's refused unless `digits` is from 1 to 100.
//
// If two starts, two rates or two frequencies are close, the whole formula gets more digits, so
// that they never look alike.
pub fn Signal.in_decimals(self, digits: Int) -> Text fails Refusal {
  claim if 1 <= digits <= 100 { succeeds } else { fails :digits_out_of_range }

  asked = Digits.of(digits) else fail :digits_out_of_range
  formula.of_signal(@terms, close_numbers.digits_to_show(@terms, asked))
}

// The terms that a signal is a sum of.

part proofs/term

import ./algebra/exponentials { Mode, product }
import ./algebra/gaussian { Gaussian, mean }
import ./algebra/rational { Rational }
import ./algebra/sums { sum_of }
import ./complex { Complex }
import ./constant { Constant, ConstantTotal }
import ./fraction { Fraction }
import ./order { Ranked }

// A term is 0 before its start. From then on, with x = t - start, it's
//
//     x^power e^(rate x) (cosine cos(frequency x) + sine sin(frequency x))
pub data Term { shape: Shape, amplitude: Amplitude }

pub Term is Ranked {
  spec fn precedes(self, other: Term) -> Bool { @shape.form().precedes(other.shape.form()) }
  fn comes_before(self, other: Term) -> Bool { @shape.comes_before(other.shape) }
}

// Everything about a term but its size. The frequency is in radians for each unit of time.
pub data Shape {
  rate: Fraction = "0",
  frequency: Fraction = "0",
  power: Size = 0,
  start: Fraction = "0",
}

// A shape's value, for claims. Its pole is rate + i frequency.
pub spec data Form { pole: Gaussian, power: Int, start: Rational }

pub spec fn Shape.form(self) -> Form {
  pole = Gaussian { real: @rate.value(), imaginary: @frequency.value() }
  Form { pole, power: @power, start: @start.value() }
}

// Orders by rising start, then falling rate, rising frequency and falling power.
pub spec fn Form.precedes(self, other: Form) -> Bool {
  @start.is_below(other.start)
    or (@start == other.start and @pole.precedes(other.pole))
    or (@start == other.start and @pole == other.pole and @power > other.power)
}

// The arithmetic here treats this as the complex number cosine - i sine, so that a term is the real
// part of amplitude x^power e^(pole x).
pub data Amplitude { cosine: Constant = Constant.zero(), sine: Constant = Constant.zero() }

// Claims say what a signal is by its coefficient of each of these. A curve is 0 before its start,
// and from then on it's e^exponent x^power e^(pole x), with x = t - start.
pub spec data Curve { form: Form, exponent: Gaussian }

pub spec fn Form.conjugate(self) -> Form { Form { ..self, pole: @pole.conjugate() } }

pub spec fn Curve.conjugate(self) -> Curve {
  Curve { form: @form.conjugate(), exponent: @exponent.conjugate() }
}

pub spec fn phasor(cosine: Gaussian, sine: Gaussian) -> Gaussian {
  cosine.sub(sine.mul(Gaussian.i()))
}

pub spec fn Amplitude.coefficient(self, z: Gaussian) -> Gaussian {
  opaque
  phasor(@cosine.coefficient(z), @sine.coefficient(z))
}

pub spec fn Amplitude.modes(self) -> [Mode] {
  opaque

  claim every z: Gaussian { exponentials.coefficient(result, z) == @coefficient(z) } by {
    gaussian.neg_distributes(@sine.coefficient(z), Gaussian.i())
  }

  exponentials.combined(@cosine.modes(), @sine.modes(), Gaussian.i().neg())
}

// The coefficient of e^z in the amplitude's conjugate.
pub spec fn Amplitude.conjugate_coefficient(self, z: Gaussian) -> Gaussian {
  @coefficient(z.conjugate()).conjugate()
}

// The coefficient before the term's real part is taken.
pub spec fn Term.complex_coefficient(self, curve: Curve) -> Gaussian {
  @amplitude.coefficient(curve.exponent).only_if(@shape.form() == curve.form)
}

pub spec fn Term.coefficient(self, curve: Curve) -> Gaussian {
  opaque
  mean(@complex_coefficient(curve), @complex_coefficient(curve.conjugate()).conjugate())
}

pub spec fn coefficient_of(terms: [Term], curve: Curve) -> Gaussian {
  sum_of(terms, term => term.coefficient(curve))
}

pub spec fn complex_coefficient_of(terms: [Term], curve: Curve) -> Gaussian {
  sum_of(terms, term => term.complex_coefficient(curve))
}

// A wave could be written with either sign of frequency, and sin(0) with any amplitude. Only one
// way is used, so that like terms have equal shapes.
pub spec fn is_standard(shape: Shape, amplitude: Amplitude) -> Bool {
  shape.frequency.top() > 0 or (shape.frequency.top() == 0 and amplitude.sine.is_zero())
}

internal fn Term.standard(take self) -> Term {
  claim is_standard(result.shape, result.amplitude)
  claim every curve: Curve { result.coefficient(curve) == @coefficient(curve) } by {
    result.cosine_is_all(curve)
    @cosine_is_all(curve)
  }

  claim result.shape.start == @shape.start and result.shape.rate == @shape.rate

  if @shape.frequency.is_negative() { return @conjugate() }
  if @shape.frequency.is_zero() {
    return Term { shape: @shape, amplitude: Amplitude { cosine: @amplitude.cosine } }
  }

  self
}

// Returns the same curve, written with the opposite frequency.
internal fn Term.conjugate(self) -> Term {
  claim result.shape.form() == @shape.form().conjugate()
  claim every z: Gaussian {
    result.amplitude.coefficient(z) == @amplitude.conjugate_coefficient(z)
  } by {
    @amplitude.conjugate_flips_sine(z)
  }

  Term {
    shape: Shape { ..@shape, frequency: @shape.frequency.neg() },
    amplitude: Amplitude { cosine: @amplitude.cosine, sine: @amplitude.sine.neg() },
  }
}

internal fn Term.at(self, time: Fraction) -> Constant {
  elapsed = time.sub(@shape.start)
  if elapsed.is_negative() { return Constant.zero() }
  @amplitude_after(elapsed).cosine.scale(elapsed.pow(@shape.power))
}

// Returns the amplitude once it has grown and turned for that long.
internal fn Term.amplitude_after(self, elapsed: Fraction) -> Amplitude {
  growth = Constant.exp(@shape.rate.mul(elapsed))
  angle = @shape.frequency.mul(elapsed)
  @amplitude.mul(Amplitude {
    cosine: growth.mul(Constant.cos(angle)),
    sine: growth.mul(Constant.sin(angle.neg())),
  })
}

// Returns terms that begin at a later start, and from then on add up to this one.
internal fn Term.restarted(self, start: Fraction) -> List<Term> {
  proved require not start.value().is_below(@shape.start.value())
  claim every term in result { term.shape.start == start and term.shape.rate == @shape.rate }

  elapsed = start.sub(@shape.start)
  if elapsed.is_zero() { return [self] }

  // The binomial theorem expands (x + elapsed)^power.
  amplitude = @amplitude_after(elapsed)
  var terms = List<Term>(), weight = Fraction(1)
  for power in reverse 0..=@shape.power {
    terms.push(Term { shape: Shape { ..@shape, power, start }, amplitude: amplitude.scale(weight) })
    weight = weight.mul(elapsed).mul(Fraction(power, @shape.power - power + 1))
  }

  terms
}

// Returns terms that add up to the product of two that start together.
internal fn Term.mul(self, other: Term) -> List<Term> {
  proved require @shape.start == other.shape.start

  other.halves().map(half => Term {
    shape: Shape {
      rate: @shape.rate.add(half.shape.rate),
      frequency: @shape.frequency.add(half.shape.frequency),
      power: as_power(@shape.power + half.shape.power),
      start: @shape.start,
    },
    amplitude: @amplitude.mul(half.amplitude),
  })
}

// Returns terms whose sum as complex numbers is this term's real value, with no imaginary part left
// over. Another term can be multiplied or convolved by each, and its real part taken afterward.
internal fn Term.halves(self) -> List<Term> {
  claim @has_halves(result)
  claim every curve: Curve { complex_coefficient_of(result, curve) == @coefficient(curve) } by {
    @halves_add_up(result, curve)
  }

  if @shape.frequency.is_zero() {
    real = Amplitude { cosine: @amplitude.cosine }
    proof @amplitude.cosine_is_real_part(real)
    return [Term { shape: @shape, amplitude: real }]
  }

  half = Term { shape: @shape, amplitude: @amplitude.scale("1/2") }
  proof @amplitude.half_conjugates(half.amplitude)
  [half.conjugate(), half]
}

// Whether these are half of this term's conjugate and half of the term, merged if they're alike.
pub spec fn Term.has_halves(self, halves: [Term]) -> Bool {
  (form, whole) = (@shape.form(), @amplitude)
  match halves {
    [both] => both.shape.form() == form and form == form.conjugate() and every z: Gaussian {
      both.amplitude.coefficient(z) == mean(whole.coefficient(z), whole.conjugate_coefficient(z))
    }
    [mirror, own] => mirror.shape.form() == form.conjugate()
      and own.shape.form() == form
      and every z: Gaussian {
        mirror.amplitude.coefficient(z) == whole.conjugate_coefficient(z).mul(Gaussian.half())
          and own.amplitude.coefficient(z) == whole.coefficient(z).mul(Gaussian.half())
      }
    else => false
  }
}

// Returns terms that add up to this one's slope, from its start on.
internal fn Term.derivative(self) -> List<Term> {
  from_exponential = Term { shape: @shape, amplitude: @amplitude.mul_complex(@shape.pole()) }
  if @shape.power == 0 { return [from_exponential] }

  lower = Shape { ..@shape, power: @shape.power - 1 }
  [from_exponential, Term { shape: lower, amplitude: @amplitude.scale(Fraction(@shape.power)) }]
}

internal fn as_power(n: Int) -> Size { Size.of(n) else panic("a power of t is at most 2^56") }

internal fn Shape.pole(self) -> Complex { Complex { real: @rate, imaginary: @frequency } }

internal fn Shape.comes_before(self, other: Shape) -> Bool {
  claim result == @form().precedes(other.form())

  if @start != other.start { return @start.compare(other.start) < 0 }
  if @rate == other.rate and @frequency == other.frequency { return @power > other.power }
  @pole().comes_before(other.pole())
}

pub fn Amplitude.is_zero(self) -> Bool {
  claim result == (@cosine.pieces.size == 0 and @sine.pieces.size == 0)

  @cosine.is_zero() and @sine.is_zero()
}

internal fn Amplitude.scale(self, factor: Fraction) -> Amplitude {
  claim every z: Gaussian {
    result.coefficient(z) == @coefficient(z).scale(factor.value())
  } by {
    phasor_scales(@cosine.coefficient(z), @sine.coefficient(z), Gaussian.from_real(factor.value()))
  }

  Amplitude { cosine: @cosine.scale(factor), sine: @sine.scale(factor) }
}

internal fn Amplitude.mul(self, other: Amplitude) -> Amplitude {
  claim every z: Gaussian { result.coefficient(z) == product(@modes(), other.modes(), z) } by {
    @product_by_parts(other, z)
  }

  Amplitude {
    cosine: @cosine.mul(other.cosine).sub(@sine.mul(other.sine)),
    sine: @cosine.mul(other.sine).add(@sine.mul(other.cosine)),
  }
}

internal fn Amplitude.mul_complex(self, factor: Complex) -> Amplitude {
  claim every z: Gaussian { result.coefficient(z) == @coefficient(z).mul(factor.value()) }

  other = Amplitude { cosine: Constant(factor.real), sine: Constant(factor.imaginary.neg()) }
  proof @number_only_scales(other, factor.value())
  @mul(other)
}

// A sum of amplitudes that's still being added to.
internal type AmplitudeTotal { cosine: ConstantTotal, sine: ConstantTotal }

internal spec fn AmplitudeTotal.coefficient(self, z: Gaussian) -> Gaussian {
  opaque
  phasor(@cosine.coefficient(z), @sine.coefficient(z))
}

internal spec fn AmplitudeTotal.has_no_sine(self) -> Bool { @sine.is_empty() }

internal fn AmplitudeTotal.new() -> AmplitudeTotal {
  claim result.has_no_sine() and every z: Gaussian { result.coefficient(z) == Gaussian.zero() }

  AmplitudeTotal { cosine: ConstantTotal(), sine: ConstantTotal() }
}

internal fn AmplitudeTotal.is_zero(self) -> Bool { @cosine.is_zero() and @sine.is_zero() }

internal fn AmplitudeTotal.add(edit self, amplitude: Amplitude) {
  claim every z: Gaussian {
    @coefficient(z) == (old self).coefficient(z).add(amplitude.coefficient(z))
  } by {
    phasors_add(
      (old @cosine).coefficient(z),
      (old @sine).coefficient(z),
      amplitude.cosine.coefficient(z),
      amplitude.sine.coefficient(z),
    )
  }

  claim if amplitude.sine.is_zero() { @has_no_sine() == (old self).has_no_sine() }

  @cosine.add_all(amplitude.cosine.pieces)
  @sine.add_all(amplitude.sine.pieces)
}

internal fn AmplitudeTotal.finish(take self) -> Amplitude {
  claim every z: Gaussian { result.coefficient(z) == @coefficient(z) }
  claim if @has_no_sine() { result.sine.pieces.size == 0 }
  claim result.is_zero() == @is_zero()

  Amplitude { cosine: @cosine.finish(), sine: @sine.finish() }
}

// Plain values for tests to generate. They're drawn from few numbers, so that rates, frequencies
// and starts often coincide.

import math
import ./constant { Constant }
import ./fraction { Fraction }
import ./signal { Signal, step_at }
import ./term { Amplitude, Shape, Term }

pub type Halves = Int where -4 <= it <= 4

pub fn exact(halves: Halves) -> Fraction { Fraction(halves, 2) }

// Stands for `weight * e^growth * cos(angle)`, or the same with a sine.
pub data PieceSample { weight: Halves, growth: Halves, angle: Halves, is_sine: Bool }

pub type ConstantSample = List<PieceSample> where it.size <= 4

pub fn constant_of(sample: ConstantSample) -> Constant {
  Constant.sum(sample.map(piece => {
    angle = exact(piece.angle)
    wave = if piece.is_sine { Constant.sin(angle) } else { Constant.cos(angle) }
    Constant.exp(exact(piece.growth)).mul(wave).scale(exact(piece.weight))
  }))
}

pub type Few = Int where -2 <= it <= 2
pub type Power = Int where 0 <= it <= 3

// Every number but the power counts halves.
pub data TermSample {
  rate: Few,
  frequency: Few,
  power: Power,
  start: Few,
  cosine: Halves,
  sine: Halves,
}

pub type Sample = List<TermSample> where it.size <= 4

pub fn signal_of(sample: Sample) -> Signal {
  Signal(sample.map(term => Term {
    shape: Shape {
      rate: exact(term.rate),
      frequency: exact(term.frequency),
      power: term.power,
      start: exact(term.start),
    },
    amplitude: Amplitude { cosine: Constant(exact(term.cosine)), sine: Constant(exact(term.sine)) },
  }))
}

pub fn between(signal: Signal, start: Fraction, end: Fraction) -> Signal {
  signal.mul(step_at(start).sub(step_at(end)))
}

// Random terms seldom return to an earlier formula, but a signal that's switched on and off does.
pub data Switched { sample: Sample, is_off: [Bool; 4] }

pub fn Switched.signal(self) -> Signal {
  var signal = signal_of(@sample)
  for n, is_off in @is_off {
    if is_off {
      signal = signal.sub(between(signal, Fraction(n, 2), Fraction(n + 1, 2)))
    }
  }

  signal
}

// A time in quarters, so that it falls before, on, between and after the starts.
pub type Quarters = Int where -10 <= it <= 16

// The model: a sample's value in plain floats, with none of the package's code.
pub fn model_at(sample: Sample, time: F64) -> F64 {
  math.sum(sample.map(term => {
    x = time - F64(term.start) / 2.0
    if x < 0.0 { return 0.0 }
    angle = F64(term.frequency) / 2.0 * x
    wave = F64(term.cosine) / 2.0 * angle.cos() + F64(term.sine) / 2.0 * angle.sin()
    x.powi(term.power) * (F64(term.rate) / 2.0 * x).exp() * wave
  }))
}

// The model: a term's value as its definition gives it, with no merging and no complex numbers.
pub fn defined_value(term: Term, time: Fraction) -> Constant {
  Term { shape, amplitude } = term
  x = time.sub(shape.start)
  if x.is_negative() { return Constant.zero() }
  angle = shape.frequency.mul(x)
  wave = amplitude.cosine.mul(Constant.cos(angle)).add(amplitude.sine.mul(Constant.sin(angle)))
  wave.mul(Constant.exp(shape.rate.mul(x))).scale(x.pow(shape.power))
}

// The tolerance is for the model's rounding.
pub fn is_close(found: F64, modeled: F64) -> Bool {
  found.is_near(modeled, 1e-9 * (1.0 + modeled.abs()))
}

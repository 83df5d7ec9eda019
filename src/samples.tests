// Plain values for tests to generate. They're drawn from few numbers, so that rates, frequencies
// and starts often coincide.

import ./constant { Constant }
import ./fraction { Fraction }

pub type Halves = Int where -4 <= it <= 4

pub fn exact(halves: Halves) -> Fraction { Fraction(halves, 2) }

// Stands for `weight * e^growth * cos(angle)`, or the same with a sine.
pub data PieceSample { weight: Halves, growth: Halves, angle: Halves, is_sine: Bool }

pub type ConstantSample = List<PieceSample> where it.size <= 4

pub fn constant_of(sample: ConstantSample) -> Constant {
  Constant.sum(sample.map(piece => {
    angle = exact(piece.angle)
    wave = if piece.is_sine { Constant.sin(angle) } else { Constant.cos(angle) }
    Constant.exp(exact(piece.growth)).mul(wave).scale(exact(piece.weight))
  }))
}

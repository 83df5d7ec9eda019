// Complex numbers whose parts are fractions. Growth at a rate r and a wave of frequency w are
// together the one exponential e^((r + iw) t), so each rule of calculus has a single case.

import ./algebra/gaussian { Gaussian }
import ./algebra/rational
import ./fraction { Fraction }

pub data Complex { real: Fraction = "0", imaginary: Fraction = "0" }

pub spec fn Complex.value(self) -> Gaussian {
  Gaussian { real: @real.value(), imaginary: @imaginary.value() }
}

pub fn Complex.is_zero(self) -> Bool {
  claim result == (@real.top() == 0 and @imaginary.top() == 0)

  @real.is_zero() and @imaginary.is_zero()
}

pub fn Complex.conjugate(self) -> Complex {
  claim result.value() == @value().conjugate()

  Complex { real: @real, imaginary: @imaginary.neg() }
}

pub fn Complex.add(self, other: Complex) -> Complex {
  claim result.value() == @value().add(other.value())

  Complex { real: @real.add(other.real), imaginary: @imaginary.add(other.imaginary) }
}

pub fn Complex.sub(self, other: Complex) -> Complex {
  claim result.value() == @value().sub(other.value())

  Complex { real: @real.sub(other.real), imaginary: @imaginary.sub(other.imaginary) }
}

pub fn Complex.scale(self, factor: Fraction) -> Complex {
  claim result.value() == @value().scale(factor.value())

  Complex { real: @real.mul(factor), imaginary: @imaginary.mul(factor) }
}

pub fn Complex.mul(self, other: Complex) -> Complex {
  claim result.value() == @value().mul(other.value())

  Complex {
    real: @real.mul(other.real).sub(@imaginary.mul(other.imaginary)),
    imaginary: @real.mul(other.imaginary).add(@imaginary.mul(other.real)),
  }
}

// Returns 1 divided by this number, or none if it's 0.
pub fn Complex.inverse(self) -> Complex? {
  claim (result is none) == @is_zero()
  claim if result is some(inverse) { inverse.value() == @value().inverse() }

  if @is_zero() { return none }
  norm = @real.mul(@real).add(@imaginary.mul(@imaginary))
  proof rational.squares_never_cancel(@real.value(), @imaginary.value())
  @conjugate().scale(norm.inverse())
}

// Orders by the real part, with the largest first, and then by the imaginary part, with the
// smallest first. As exponents, that puts what lasts longest and turns slowest at the front.
pub fn Complex.comes_before(self, other: Complex) -> Bool {
  claim result == @value().precedes(other.value())

  if @real != other.real { return @real.compare(other.real) > 0 }
  @imaginary.compare(other.imaginary) < 0
}

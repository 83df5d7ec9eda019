// Sums of polynomials times exponentials and sinusoids, with delayed starts, in exact closed form.
//
// Each signal that's made here is 0 before t = 0, and `delay` moves it. Write a fraction as a
// literal, such as "3", "-1/2", "0.25" or "4.7e-6", or compute one, as in `Fraction(n, 10)`.
//
// To solve a differential equation, make a `System` from its two sides.

pub module

// README.md lists each call of `panic`, and says which a user can reach.
must only panic explicitly

import ./src/algebra/exponentials
import ./src/algebra/gaussian
import ./src/algebra/rational
import ./src/complex
import ./src/constant
import ./src/equation
import ./src/fraction
import ./src/refusal
import ./src/roots
import ./src/signal
import ./src/term

// A function of time, in exact closed form.
pub type Signal = signal.Signal

// What fades of a signal, and what persists.
pub type Split = signal.Split

// An exact rate, frequency, time or factor, such as "-1/2".
pub type Fraction = fraction.Fraction

// An exact coefficient or value, such as 1 - e^(-2) cos(3).
pub type Constant = constant.Constant

// A circuit, a spring or the like, known by its differential equation.
pub type System = equation.System

// One of a system's own rates, with its frequency.
pub type Root = roots.Root

// Why a call was refused.
pub type Refusal = refusal.Refusal

// A signal is a sum of terms, each of which has a shape and an amplitude.
pub type Term = term.Term
pub type Shape = term.Shape
pub type Amplitude = term.Amplitude

// Returns u(t), which is 1 from t = 0 on.
pub fn step() -> Signal { signal.step_at("0") }

// Returns a signal that's 1 from t = 0 until just before `width`. For a negative width, it's -1
// from then until just before 0.
pub fn pulse(width: Fraction) -> Signal { step().sub(step().delay(width)) }

// Returns t^n.
pub fn power(n: Size) -> Signal { Signal([cosine_term(Shape { power: n }, "1")]) }

// Returns the polynomial in t that has these coefficients, with the constant first.
pub fn polynomial(coefficients: [Fraction]) -> Signal {
  Signal(List.filled_by(coefficients.size, n => cosine_term(Shape { power: n }, coefficients[n])))
}

// Returns e^(rate t), which decays if the rate is negative.
pub fn exponential(rate: Fraction) -> Signal { Signal([cosine_term(Shape { rate }, "1")]) }

// Returns cos(frequency t). The frequency is in radians for each unit of time.
pub fn cosine(frequency: Fraction) -> Signal { Signal([cosine_term(Shape { frequency }, "1")]) }

// Returns sin(frequency t). The frequency is in radians for each unit of time.
pub fn sine(frequency: Fraction) -> Signal {
  Signal([Term { shape: Shape { frequency }, amplitude: Amplitude { sine: Constant("1") } }])
}

fn cosine_term(take shape: Shape, size: Fraction) -> Term {
  Term { shape, amplitude: Amplitude { cosine: Constant(size) } }
}

// A program needs none of the types below. They're exported only because the claims and lemmas of
// the types above mention them.

pub type Complex = complex.Complex
pub type Curve = term.Curve
pub type Form = term.Form
pub type Gaussian = gaussian.Gaussian
pub type Mode = exponentials.Mode
pub type Piece = constant.Piece
pub type Rational = rational.Rational

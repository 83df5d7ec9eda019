// Exact real numbers such as 1 - e^(-2) cos(3). Fractions alone aren't enough for coefficients,
// since e^(-t) has shrunk to e^(-2) by the time that a step at 2 is multiplied into it.

import ./approximate
import ./complex { Complex }
import ./formula
import ./fraction { Fraction }
import ./order { Ranked, is_in_order }

// The real part of `weight * e^exponent`.
pub data Piece { weight: Complex, exponent: Complex }

pub Piece is Ranked {
  spec fn precedes(self, other: Piece) -> Bool {
    @exponent.value().precedes(other.exponent.value())
  }

  fn comes_before(self, other: Piece) -> Bool { @exponent.comes_before(other.exponent) }
}

// A sum of fractions times e^a, e^a cos(b) and e^a sin(b), for fractions a and b.
//
// By the Lindemann-Weierstrass theorem, no sum of such pieces is zero once like ones are merged. So
// each number has just one form, and `==` and `is_zero` are exact.
pub type Constant { internal readonly pieces: List<Piece> }
  claim @pieces.all_distinct(piece => piece.exponent.value())
  claim is_in_order(@pieces)
  claim every piece in @pieces {
    not piece.weight.is_zero() and is_standard(piece.exponent, piece.weight)
  }

Constant is Equal

Constant is Shown {
  fn text(self) -> Text { formula.of_constant(@pieces) }
}

// A conjugate has the same real part, so only one of each pair is used.
spec fn is_standard(exponent: Complex, weight: Complex) -> Bool {
  exponent.imaginary.top() > 0 or (exponent.imaginary.top() == 0 and weight.imaginary.top() == 0)
}

fn Piece.standard(take self) -> Piece {
  claim is_standard(result.exponent, result.weight)

  if @exponent.imaginary.is_negative() { return @conjugate() }
  if @exponent.imaginary.is_zero() {
    return Piece { weight: Complex { real: @weight.real }, exponent: @exponent }
  }

  self
}

fn Piece.conjugate(self) -> Piece {
  Piece { weight: @weight.conjugate(), exponent: @exponent.conjugate() }
}

fn merged(take pieces: List<Piece>) -> Constant {
  var weights = Map<Complex, Complex>()
  for piece in take pieces {
    invariant every exponent, weight in weights { is_standard(exponent, weight) }

    Piece { weight, exponent } = piece.standard()
    edit total = weights.get_or_insert(exponent, Complex {})
    total = total.add(weight)
  }

  weights.retain((_, weight) => not weight.is_zero())
  Constant { pieces: order.sorted(weights.map((exponent, weight) => Piece { weight, exponent })) }
}

pub fn Constant.zero() -> Constant { Constant { pieces: [] } }

pub fn Constant.new(value: Fraction) -> Constant {
  merged([Piece { weight: Complex { real: value }, exponent: Complex {} }])
}

// Returns e^x.
pub fn Constant.exp(x: Fraction) -> Constant {
  merged([Piece { weight: Complex { real: "1" }, exponent: Complex { real: x } }])
}

pub fn Constant.cos(radians: Fraction) -> Constant {
  merged([Piece { weight: Complex { real: "1" }, exponent: Complex { imaginary: radians } }])
}

pub fn Constant.sin(radians: Fraction) -> Constant {
  merged([Piece { weight: Complex { imaginary: "-1" }, exponent: Complex { imaginary: radians } }])
}

pub fn Constant.sum(constants: [Constant]) -> Constant {
  merged(constants.flat_map(constant => constant.pieces))
}

pub fn Constant.is_zero(self) -> Bool {
  claim result == (@pieces.size == 0)

  @pieces.is_empty()
}

// Returns the number as a fraction, or none if it's irrational.
pub fn Constant.to_fraction(self) -> Fraction? {
  match @pieces {
    [] => Fraction(0)
    [piece] if piece.exponent.is_zero() => piece.weight.real
    else => none
  }
}

// Returns one of the two floats on either side of the number, nearly always the nearer, however
// closely its pieces cancel. That's an infinity if the number is too large for any other float.
pub fn Constant.to_float(self) -> F64 {
  if @to_fraction() is some(fraction) { return fraction.to_float() }
  approximate.sum_to_float(@pieces)
}

pub fn Constant.add(take self, other: Constant) -> Constant {
  if other.is_zero() { return self }
  if @is_zero() { return other }
  merged(@pieces + other.pieces)
}

pub fn Constant.neg(self) -> Constant { @scale("-1") }

pub fn Constant.sub(self, other: Constant) -> Constant { @add(other.neg()) }

pub fn Constant.scale(self, factor: Fraction) -> Constant {
  if factor.is_zero() { return Constant.zero() }
  Constant { pieces: @pieces.map(piece => Piece { ..piece, weight: piece.weight.scale(factor) }) }
}

pub fn Constant.mul(self, other: Constant) -> Constant {
  if other.to_fraction() is some(factor) { return @scale(factor) }
  if @to_fraction() is some(factor) { return other.scale(factor) }

  // Re(x) Re(y) is half of Re(x y) + Re(x conj(y)).
  var products = List<Piece>()
  for left in @pieces {
    half = left.weight.scale("1/2")
    for piece in other.pieces {
      for right in [piece, piece.conjugate()] {
        exponent = left.exponent.add(right.exponent)
        products.push(Piece { weight: half.mul(right.weight), exponent })
      }
    }
  }

  merged(products)
}

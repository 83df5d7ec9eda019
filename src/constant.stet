// Exact real numbers such as 1 - e^(-2) cos(3). Fractions alone aren't enough for coefficients,
// since e^(-t) has shrunk to e^(-2) by the time that a step at 2 is multiplied into it.

part proofs/constant

import ./algebra/exponentials { Mode, product }
import ./algebra/gaussian { Gaussian, mean }
import ./algebra/rational { Rational }
import ./algebra/sums { sum_of }
import ./approximate
import ./complex { Complex }
import ./formula
import ./fraction { Fraction }
import ./order { Ranked, is_in_order }
import ./partial_sums { PartialSums }
import ./rounding { Precision }
import ./scientific { Scientific }

// The real part of `weight * e^exponent`.
pub data Piece { weight: Complex, exponent: Complex }

pub Piece is Ranked {
  spec fn precedes(self, other: Piece) -> Bool {
    @exponent.value().precedes(other.exponent.value())
  }

  fn comes_before(self, other: Piece) -> Bool { @exponent.comes_before(other.exponent) }
}

// A sum of fractions times e^a, e^a cos(b) and e^a sin(b), for fractions a and b.
//
// By the Lindemann-Weierstrass theorem, no sum of such pieces is zero once like ones are merged. So
// each number has just one form, and `==` and `is_zero` are exact.
pub type Constant { internal readonly pieces: List<Piece> }
  claim @pieces.all_distinct(piece => piece.exponent.value())
  claim is_in_order(@pieces)
  claim every piece in @pieces {
    not piece.weight.is_zero() and is_standard(piece.exponent, piece.weight.value())
  }

Constant is Equal

Constant is Shown {
  fn text(self) -> Text { formula.of_constant(@pieces) }
}

// Claims say what a number is by its coefficient of each e^z, as a sum of complex exponentials. A
// real part is the mean of a number and its conjugate, so a piece has up to two of those.
pub spec fn Piece.coefficient(self, z: Gaussian) -> Gaussian {
  real_part_coefficient(@weight.value(), @exponent.value(), z)
}

spec fn real_part_coefficient(weight: Gaussian, exponent: Gaussian, z: Gaussian) -> Gaussian {
  mean(weight.only_if(exponent == z), weight.conjugate().only_if(exponent.conjugate() == z))
}

pub spec fn coefficient_of(pieces: [Piece], z: Gaussian) -> Gaussian {
  sum_of(pieces, piece => piece.coefficient(z))
}

pub spec fn Constant.coefficient(self, z: Gaussian) -> Gaussian {
  opaque
  coefficient_of(@pieces, z)
}

// The number as a list of complex exponentials, by which claims say what a product is.
pub spec fn Constant.modes(self) -> [Mode] {
  opaque

  claim every z: Gaussian { exponentials.coefficient(result, z) == @coefficient(z) } by {
    modes_add_up(@pieces, z)
  }

  modes_of(@pieces)
}

// A conjugate has the same real part, so only one of each pair is used.
spec fn is_standard(exponent: Complex, weight: Gaussian) -> Bool {
  exponent.imaginary.top() > 0 or (exponent.imaginary.top() == 0 and weight.imaginary.top == 0)
}

fn Piece.standard(take self) -> Piece {
  claim is_standard(result.exponent, result.weight.value())
  claim every z: Gaussian { result.coefficient(z) == @coefficient(z) }

  proof gaussian.mean_with_conjugate(@weight.value())
  if @exponent.imaginary.is_negative() { return @conjugate() }
  if @exponent.imaginary.is_zero() {
    return Piece { weight: Complex { real: @weight.real }, exponent: @exponent }
  }

  self
}

fn Piece.conjugate(self) -> Piece {
  Piece { weight: @weight.conjugate(), exponent: @exponent.conjugate() }
}

// Multiplies the two as complex numbers, before their real parts are taken.
fn Piece.mul(self, other: Piece) -> Piece {
  Piece { weight: @weight.mul(other.weight), exponent: @exponent.add(other.exponent) }
}

// A sum of weights that's still being added to.
type WeightTotal { real: PartialSums = PartialSums(), imaginary: PartialSums = PartialSums() }

spec fn WeightTotal.value(self) -> Gaussian {
  Gaussian { real: @real.value(), imaginary: @imaginary.value() }
}

fn WeightTotal.is_zero(self) -> Bool { @real.is_zero() and @imaginary.is_zero() }

fn WeightTotal.add(edit self, take weight: Complex) {
  claim @value() == (old self).value().add((old weight).value())

  @real.add(take weight.real)
  @imaginary.add(take weight.imaginary)
}

fn WeightTotal.finish(take self) -> Complex {
  claim result.value() == @value()

  Complex { real: @real.finish(), imaginary: @imaginary.finish() }
}

// A sum that's still being added to. `Constant.add` takes time for every piece of both numbers, but
// adding to this takes time only for the new ones.
internal type ConstantTotal { weights: Map<Complex, WeightTotal> = Map(), nonzero: Size = 0 }
  claim every exponent, weight in @weights { is_standard(exponent, weight.value()) }
  claim @nonzero == @weights.values().count(weight => not weight.is_zero())

internal spec fn ConstantTotal.coefficient(self, z: Gaussian) -> Gaussian {
  opaque
  sum_of(@weights.entry_list(), entry => entry_coefficient(entry, z))
}

internal spec fn ConstantTotal.is_empty(self) -> Bool { @weights.size == 0 }

internal fn ConstantTotal.new() -> ConstantTotal {
  claim result.is_empty() and every z: Gaussian { result.coefficient(z) == Gaussian.zero() }

  ConstantTotal {}
}

internal fn ConstantTotal.is_zero(self) -> Bool { @nonzero == 0 }

fn ConstantTotal.add(edit self, take piece: Piece) {
  claim every z: Gaussian {
    @coefficient(z) == (old self).coefficient(z).add(piece.coefficient(z))
  }

  standard = piece.standard()
  spec added = standard
  Piece { weight, exponent } = take standard
  edit sum = @weights.get_or_insert(exponent, WeightTotal {})
  spec before = sum
  was_zero = sum.is_zero()
  sum.add(weight)
  @nonzero += Int(was_zero) - Int(sum.is_zero())
  spec after = sum
  prove every z: Gaussian {
    @coefficient(z) == (old self).coefficient(z).add(added.coefficient(z))
  } by {
    like_pieces_add(before, added, after, z)
    sums.updated(
      (old @weights).entry_list(),
      added.exponent,
      after,
      added.coefficient(z),
      entry => entry_coefficient(entry, z),
    )
  }
}

internal fn ConstantTotal.add_all(edit self, take pieces: List<Piece>) {
  claim every z: Gaussian {
    @coefficient(z) == (old self).coefficient(z).add(coefficient_of(pieces, z))
  }

  claim if pieces.size == 0 { @is_empty() == (old self).is_empty() }

  for done, piece in take pieces {
    @add(piece)
    proof gains_one_more(old self, old pieces, done)
  }
}

internal fn ConstantTotal.finish(take self) -> Constant {
  claim every z: Gaussian { result.coefficient(z) == @coefficient(z) }
  claim if @is_empty() { result.pieces.size == 0 }
  claim result.is_zero() == @is_zero()

  spec entries = @weights.entry_list()
  var kept = List<Piece>()
  for done, (exponent, weight) in take @weights.into_list() {
    invariant are_finished(kept, entries[..done])

    kept.push(Piece { weight: weight.finish(), exponent })
  }

  spec all = kept
  prove all.all_distinct(piece => piece.exponent.value())
  prove (old self).is_zero() == all.all(piece => piece.weight.is_zero())
  kept.retain(piece => not piece.weight.is_zero())
  spec unsorted = kept
  pieces = order.sorted(kept)
  proof sorting_leaves_no_ties(pieces, unsorted)
  constant = Constant { pieces }
  prove every z: Gaussian {
    constant.coefficient(z) == sum_of(entries, entry => entry_coefficient(entry, z))
  } by {
    unfold constant.coefficient(z)
    sums.matched(entries, entry => entry_coefficient(entry, z), all, piece => piece.coefficient(z))
    sums.filtered(all, piece => not piece.weight.is_zero(), piece => piece.coefficient(z))
    sums.reordered(constant.pieces, unsorted, piece => piece.coefficient(z))
  }

  constant
}

fn merged(take pieces: List<Piece>) -> Constant {
  claim every z: Gaussian { result.coefficient(z) == coefficient_of(pieces, z) }

  var total = ConstantTotal()
  total.add_all(pieces)
  total.finish()
}

pub fn Constant.zero() -> Constant {
  claim result.is_zero() and every z: Gaussian { result.coefficient(z) == Gaussian.zero() }

  Constant { pieces: [] }
}

pub fn Constant.new(value: Fraction) -> Constant {
  claim every z: Gaussian {
    result.coefficient(z) == Gaussian.from_real(value.value()).only_if(z == Gaussian.zero())
  }

  merged([Piece { weight: Complex { real: value }, exponent: Complex {} }])
}

// Returns e^x.
pub fn Constant.exp(x: Fraction) -> Constant {
  merged([Piece { weight: Complex { real: "1" }, exponent: Complex { real: x } }])
}

pub fn Constant.cos(radians: Fraction) -> Constant {
  merged([Piece { weight: Complex { real: "1" }, exponent: Complex { imaginary: radians } }])
}

pub fn Constant.sin(radians: Fraction) -> Constant {
  merged([Piece { weight: Complex { imaginary: "-1" }, exponent: Complex { imaginary: radians } }])
}

// Adds many numbers faster than calling `add` for each would.
pub fn Constant.sum(constants: [Constant]) -> Constant {
  claim every z: Gaussian {
    result.coefficient(z) == sum_of(constants, constant => constant.coefficient(z))
  } by {
    sums.flattened(
      constants,
      constant => constant.pieces,
      constant => constant.coefficient(z),
      piece => piece.coefficient(z),
    )
  }

  merged(constants.flat_map(constant => constant.pieces))
}

pub fn Constant.is_zero(self) -> Bool {
  claim result == (@pieces.size == 0)

  @pieces.is_empty()
}

// Returns the number as a fraction, or none if it's irrational.
pub fn Constant.to_fraction(self) -> Fraction? {
  claim if result is some(fraction) {
    every z: Gaussian {
      @coefficient(z) == Gaussian.from_real(fraction.value()).only_if(z == Gaussian.zero())
    }
  }

  match @pieces {
    [] => Fraction(0)
    [piece] if piece.exponent.is_zero() => piece.weight.real
    else => none
  }
}

// Returns one of the two floats on either side of the number, nearly always the nearer, however
// closely its pieces cancel. That's an infinity if the number is too large for any other float.
pub fn Constant.to_float(self) -> F64 {
  if @to_fraction() is some(fraction) { return fraction.to_float() }
  approximate.sum_to_float(@pieces)
}

// Returns the nearest decimal that has that many significant digits. A tie goes to the even digit.
internal fn Constant.to_scientific(self, digits: Precision) -> Scientific {
  if @to_fraction() is some(fraction) { return rounding.to_scientific(fraction, digits) }
  approximate.sum_to_scientific(@pieces, digits)
}

pub fn Constant.add(take self, other: Constant) -> Constant {
  claim every z: Gaussian {
    result.coefficient(z) == @coefficient(z).add(other.coefficient(z))
  } by {
    sums.joined(@pieces, other.pieces, piece => piece.coefficient(z))
  }

  if other.is_zero() { return self }
  if @is_zero() { return other }
  merged(@pieces + other.pieces)
}

pub fn Constant.neg(self) -> Constant {
  claim every z: Gaussian { result.coefficient(z) == @coefficient(z).neg() } by {
    gaussian.neg_cancels(@coefficient(z))
  }

  @scale("-1")
}

pub fn Constant.sub(self, other: Constant) -> Constant {
  claim every z: Gaussian {
    result.coefficient(z) == @coefficient(z).sub(other.coefficient(z))
  }

  @add(other.neg())
}

pub fn Constant.scale(self, factor: Fraction) -> Constant {
  claim every z: Gaussian {
    result.coefficient(z) == @coefficient(z).scale(factor.value())
  }

  if factor.is_zero() { return Constant.zero() }
  pieces = @pieces.map(piece => Piece { ..piece, weight: piece.weight.scale(factor) })
  proof scaling_keeps_form(self, pieces, factor.value())
  Constant { pieces }
}

pub fn Constant.mul(self, other: Constant) -> Constant {
  claim every z: Gaussian { result.coefficient(z) == product(@modes(), other.modes(), z) }

  if other.to_fraction() is some(factor) {
    proof fraction_only_scales(self, other, factor.value())
    return @scale(factor)
  }

  if @to_fraction() is some(factor) {
    proof fraction_only_scales(other, self, factor.value())
    return other.scale(factor)
  }

  var products = List<Piece>()
  for done, left in @pieces {
    invariant has_product(products, [], modes_of(@pieces[..done]), other.modes())

    spec before = products
    push_products(edit products, left, other)
    proof has_one_more_product(products, before, [], @pieces, done, other.modes())
  }

  merged(products)
}

// Re(x) Re(y) is half of Re(x y) + Re(x conj(y)).
fn push_products(edit products: List<Piece>, left: Piece, other: Constant) {
  claim has_product(products, old products, other.modes(), left.modes())

  half = Piece { ..left, weight: left.weight.scale("1/2") }
  for done, right in other.pieces {
    invariant has_product(products, old products, modes_of(other.pieces[..done]), left.modes())

    spec before = products
    (direct, crossed) = (half.mul(right), half.mul(right.conjugate()))
    proof real_parts_multiply(before, left, right, direct, crossed)
    products.push(direct)
    products.push(crossed)
    proof has_one_more_product(products, before, old products, other.pieces, done, left.modes())
  }

  proof unfold other.modes()
}

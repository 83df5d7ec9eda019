// Writes constants and signals as they'd be written by hand, as in
//
//     (5 - 5 e^(-t/2)) u(t) + (1/2) (t - 2) sin(3(t - 2)) u(t - 2)
//
// Where a function takes `digits`, it writes decimals with that many, or exact numbers for none.

import big { Integer, Nat }
import ./constant { Constant, Piece }
import ./fraction { Fraction }
import ./rounding { Precision }
import ./scientific { Scientific }
import ./term { Term }

// A number as it's shown. Its sign is kept apart, since that's written before a whole product.
type Numeral { is_negative: Bool, size: Magnitude }

// Whatever shows as 1 is `one`, since it's left out before a factor.
type Magnitude = one | whole(Nat) | ratio(Nat, Nat) | decimal(Scientific)

Magnitude is Shown {
  fn text(self) -> Text {
    match self {
      :one => "1"
      :whole(n) => n.text()
      :ratio(above, below) => "{above}/{below}"
      :decimal(x) => x.text()
    }
  }
}

// An expression in t. As a factor, a base or an exponent it needs parentheses, unless it's just t.
type Operand { text: Text, is_just_t: Bool = false }

fn Operand.enclosed(self) -> Text {
  if @is_just_t { @text } else { "({@text})" }
}

// A number times some factors, which are already written out.
type Product { number: Numeral, factors: List<Text> }

pub fn of_constant(pieces: [Piece]) -> Text {
  sum_text(pieces.flat_map(piece => piece_products(piece)))
}

// The terms have to be in order of their starts. Those that start together share one step.
internal fn of_signal(terms: [Term], digits: Precision?) -> Text {
  proved require every term in terms { not term.amplitude.is_zero() }

  var products = List<Product>()
  for run in terms.chunks_by(term => term.shape.start) {
    var product = grouped(run.flat_map(term => term_products(term, digits)))
    product.factors.push("u({time_since(run[0].shape.start, digits).text})")
    products.push(product)
  }

  sum_text(products)
}

fn numeral_of(x: Fraction, digits: Precision?) -> Numeral {
  count = digits else return exact_numeral(x)
  decimal_numeral(rounding.to_scientific(x, count))
}

fn exact_numeral(x: Fraction) -> Numeral {
  above = x.numerator.magnitude
  size: Magnitude = if not x.is_whole() {
    :ratio(above, x.denominator.magnitude)
  } else if above.to_u64() == 1 {
    :one
  } else {
    :whole(above)
  }

  Numeral { is_negative: x.is_negative(), size }
}

const decimal_one = Scientific { significand: Integer.from_int(1) }

fn decimal_numeral(take x: Scientific) -> Numeral {
  is_negative = x.significand.negative
  x.significand.negative = false
  Numeral { is_negative, size: if x.same_value(decimal_one) { :one } else { :decimal(x) } }
}

// Here and in a term, cos(0) is 1 and is left out, and nothing holds a sin(0).
fn piece_products(piece: Piece) -> List<Product> {
  claim piece.weight.is_zero() or result.size > 0

  Piece { weight, exponent } = piece
  growth = power_of_e(exponent.real)
  var products = List<Product>()
  for (wave, size) in [("cos", weight.real), ("sin", weight.imaginary.neg())] {
    if size.is_zero() { continue }
    var factors = copy growth
    if not exponent.imaginary.is_zero() { factors.push("{wave}({exponent.imaginary})") }
    products.push(Product { number: exact_numeral(size), factors })
  }

  products
}

fn term_products(term: Term, digits: Precision?) -> List<Product> {
  claim term.amplitude.is_zero() or result.size > 0

  Term { shape, amplitude } = term
  x = time_since(shape.start, digits)
  var envelope = power_of(x, shape.power)
  if not shape.rate.is_zero() {
    envelope.push("e^{multiple_of(x, shape.rate, digits).enclosed()}")
  }

  var products = List<Product>()
  for (wave, coefficient) in [("cos", amplitude.cosine), ("sin", amplitude.sine)] {
    if coefficient.is_zero() { continue }
    var product = coefficient_product(coefficient, digits)
    product.factors.extend(envelope)
    if not shape.frequency.is_zero() {
      product.factors.push("{wave}({multiple_of(x, shape.frequency, digits).text})")
    }

    products.push(product)
  }

  products
}

fn coefficient_product(coefficient: Constant, digits: Precision?) -> Product {
  proved require not coefficient.is_zero()

  count = digits else return grouped(coefficient.pieces.flat_map(piece => piece_products(piece)))
  Product { number: decimal_numeral(coefficient.to_scientific(count)), factors: [] }
}

// Returns the time since `start`, such as "t" or "t - 2".
fn time_since(start: Fraction, digits: Precision?) -> Operand {
  if start.is_zero() { return Operand { text: "t", is_just_t: true } }
  Numeral { is_negative, size } = numeral_of(start, digits)
  Operand { text: if is_negative { "t + {size}" } else { "t - {size}" } }
}

// Returns the factors that spell x^power. There are none if that's 1.
fn power_of(x: Operand, power: Size) -> List<Text> {
  match power {
    0 => []
    1 => [x.enclosed()]
    else => ["{x.enclosed()}^{power}"]
  }
}

// Returns the factors that spell e^power. There are none if that's 1.
fn power_of_e(power: Fraction) -> List<Text> {
  whole = if power.is_whole() { power.numerator.to_int() } else { none }
  match whole {
    some(0) => []
    some(1) => ["e"]
    some(2..=9) => ["e^{power}"]
    else => ["e^({power})"]
  }
}

// Returns a multiple such as "-t", "3t/2", "(t - 1)/2" or "0.5(t - 1)".
fn multiple_of(x: Operand, factor: Fraction, digits: Precision?) -> Operand {
  Numeral { is_negative, size } = numeral_of(factor, digits)
  sign = if is_negative { "-" } else { "" }
  text = match size {
    :one if not is_negative => return x
    :one => "-{x.enclosed()}"
    :ratio(above, below) if above.to_u64() == 1 => "{sign}{x.enclosed()}/{below}"
    :ratio(above, below) => "{sign}{above}{x.enclosed()}/{below}"
    :whole(_) | :decimal(_) => "{sign}{size}{x.enclosed()}"
  }

  Operand { text }
}

// Turns a sum into one product. A leading minus sign goes outside the parentheses.
fn grouped(take products: List<Product>) -> Product {
  proved require products.size > 0

  if products.size == 1 { return products.remove(0) }
  is_negative = products[0].number.is_negative
  for edit product in products {
    product.number.is_negative = product.number.is_negative != is_negative
  }

  Product { number: Numeral { is_negative, size: :one }, factors: ["({sum_text(products)})"] }
}

fn sum_text(products: [Product]) -> Text {
  if products.is_empty() { return "0" }

  var text = ""
  for index, product in products {
    if product.number.is_negative {
      text += if index == 0 { "-" } else { " - " }
    } else if index > 0 {
      text += " + "
    }

    text += product.unsigned_text()
  }

  text
}

fn Product.unsigned_text(self) -> Text {
  size = @number.size
  if @factors.is_empty() { return "{size}" }
  factors = @factors.join(" ")
  match size {
    :one => factors
    :ratio(_, _) => "({size}) {factors}"
    :whole(_) | :decimal(_) => "{size} {factors}"
  }
}

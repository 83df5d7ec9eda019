// Writes constants and signals as they'd be written by hand, as in
//
//     (5 - 5 e^(-t/2)) u(t) + (1/2) (t - 2) sin(3(t - 2)) u(t - 2)
//
// Where a function takes `digits`, it writes decimals with that many, or exact numbers for none.

import ./constant { Constant, Piece }
import ./fraction { Fraction }
import ./rounding { Precision }
import ./scientific { Scientific }
import ./term { Term }

// A number as it's shown. `size` has no sign, and is a whole number, a ratio or a decimal.
type Numeral { is_negative: Bool, size: Text }

// A number times some factors, which are already written out.
type Product { number: Numeral, factors: List<Text> }

pub fn of_constant(pieces: [Piece]) -> Text {
  sum_text(pieces.flat_map(piece => piece_products(piece)))
}

// The terms have to be in order of their starts. Those that start together share one step.
internal fn of_signal(terms: [Term], digits: Precision?) -> Text {
  proved require every term in terms { not term.amplitude.is_zero() }

  var products = List<Product>()
  for run in terms.chunks_by(term => term.shape.start) {
    var product = grouped(run.flat_map(term => term_products(term, digits)))
    product.factors.push("u({elapsed_text(run[0].shape.start, digits)})")
    products.push(product)
  }

  sum_text(products)
}

fn numeral_of(x: Fraction, digits: Precision?) -> Numeral {
  if digits is some(count) { return decimal_numeral(rounding.to_scientific(x, count)) }
  Numeral { is_negative: x.is_negative(), size: "{x.abs()}" }
}

fn decimal_numeral(x: Scientific) -> Numeral {
  size = Scientific { significand: x.significand.abs(), exponent: x.exponent }
  Numeral { is_negative: x.significand.negative, size: "{size}" }
}

fn piece_products(piece: Piece) -> List<Product> {
  claim piece.weight.is_zero() or result.size > 0

  Piece { weight, exponent } = piece
  growth = call_of("e^", exponent.real, "", none)
  var products = List<Product>()
  for (wave, size) in [("cos", weight.real), ("sin", weight.imaginary.neg())] {
    if size.is_zero() { continue }
    factors = growth + call_of(wave, exponent.imaginary, "", none)
    products.push(Product { number: numeral_of(size, none), factors })
  }

  products
}

fn term_products(term: Term, digits: Precision?) -> List<Product> {
  claim term.amplitude.is_zero() or result.size > 0

  Term { shape, amplitude } = term
  x = elapsed_text(shape.start, digits)
  envelope = power_of(x, shape.power) + call_of("e^", shape.rate, x, digits)
  var products = List<Product>()
  for (wave, coefficient) in [("cos", amplitude.cosine), ("sin", amplitude.sine)] {
    if coefficient.is_zero() { continue }
    var product = coefficient_product(coefficient, digits)
    product.factors.extend(envelope)
    product.factors += call_of(wave, shape.frequency, x, digits)
    products.push(product)
  }

  products
}

fn coefficient_product(coefficient: Constant, digits: Precision?) -> Product {
  proved require not coefficient.is_zero()

  count = digits else return grouped(coefficient.pieces.flat_map(piece => piece_products(piece)))
  Product { number: decimal_numeral(coefficient.to_scientific(count)), factors: [] }
}

// Returns the time since `start`, such as "t" or "t - 2".
fn elapsed_text(start: Fraction, digits: Precision?) -> Text {
  if start.is_zero() { return "t" }
  Numeral { is_negative, size } = numeral_of(start, digits)
  if is_negative { "t + {size}" } else { "t - {size}" }
}

fn enclosed(x: Str) -> Text {
  if x.size > 1 { "({x})" } else { x }
}

// Returns the factors that spell x^power. There are none if that's 1.
fn power_of(x: Str, power: Size) -> List<Text> {
  match power {
    0 => []
    1 => [enclosed(x)]
    else => ["{enclosed(x)}^{power}"]
  }
}

// Returns the factors that spell a function of `multiple * x`, where x is empty in a constant.
// There are none if the multiple is 0, since e^0 and cos(0) are 1 and nothing holds a sin(0).
fn call_of(function: Str, multiple: Fraction, x: Str, digits: Precision?) -> List<Text> {
  if multiple.is_zero() { return [] }
  argument = if x.is_empty() {
    "{multiple}"
  } else {
    multiple_text(numeral_of(multiple, digits), x)
  }

  if function != "e^" { return ["{function}({argument})"] }
  [if argument == "1" { "e" } else { "e^{enclosed(argument)}" }]
}

// Returns text such as "-t", "3t/2", "(t - 1)/2" or "0.5(t - 1)".
fn multiple_text(multiple: Numeral, x: Str) -> Text {
  if multiple.size == "1" and not multiple.is_negative { return x }
  sign = if multiple.is_negative { "-" } else { "" }
  (above, below) = multiple.size.cut('/')
  times = if above == "1" { "" } else { above }
  over = if below is some(denominator) { "/{denominator}" } else { "" }
  "{sign}{times}{enclosed(x)}{over}"
}

// Turns a sum into one product. A leading minus sign goes outside the parentheses.
fn grouped(take products: List<Product>) -> Product {
  proved require products.size > 0

  if products.size == 1 { return products.remove(0) }
  is_negative = products[0].number.is_negative
  for edit product in products {
    product.number.is_negative = product.number.is_negative != is_negative
  }

  Product { number: Numeral { is_negative, size: "1" }, factors: ["({sum_text(products)})"] }
}

fn sum_text(products: [Product]) -> Text {
  if products.is_empty() { return "0" }

  var text = ""
  for index, product in products {
    if product.number.is_negative {
      text += if index == 0 { "-" } else { " - " }
    } else if index > 0 {
      text += " + "
    }

    text += product.unsigned_text()
  }

  text
}

fn Product.unsigned_text(self) -> Text {
  size = @number.size
  if @factors.is_empty() { return size }
  factors = @factors.join(" ")
  if size == "1" {
    factors
  } else if size.has('/') {
    "({size}) {factors}"
  } else {
    "{size} {factors}"
  }
}

// Writes constants and signals as they'd be written by hand, as in
//
//     (5 - 5 e^(-t/2)) u(t) + (1/2) (t - 2) sin(3(t - 2)) u(t - 2)

import ./constant { Piece }
import ./fraction { Fraction }
import ./term { Term }

// A fraction times some factors, which are already written out.
type Product { size: Fraction, factors: List<Text> }

pub fn of_constant(pieces: [Piece]) -> Text {
  sum_text(pieces.flat_map(piece => piece_products(piece)))
}

// The terms have to be in order of their starts. Those that start together share one step.
internal fn of_signal(terms: [Term]) -> Text {
  proved require every term in terms { not term.amplitude.is_zero() }

  var products = List<Product>()
  for run in terms.chunks_by(term => term.shape.start) {
    var product = grouped(run.flat_map(term => term_products(term)))
    product.factors.push("u({elapsed_text(run[0].shape.start)})")
    products.push(product)
  }

  sum_text(products)
}

fn piece_products(piece: Piece) -> List<Product> {
  claim piece.weight.is_zero() or result.size > 0

  Piece { weight, exponent } = piece
  growth = call_of("e^", exponent.real, "")
  [
    Product { size: weight.real, factors: growth + call_of("cos", exponent.imaginary, "") },
    Product {
      size: weight.imaginary.neg(),
      factors: growth + call_of("sin", exponent.imaginary, ""),
    },
  ].filter(product => not product.size.is_zero())
}

fn term_products(term: Term) -> List<Product> {
  claim term.amplitude.is_zero() or result.size > 0

  Term { shape, amplitude } = term
  x = elapsed_text(shape.start)
  envelope = power_of(x, shape.power) + call_of("e^", shape.rate, x)
  var products = List<Product>()
  for (wave, coefficient) in [("cos", amplitude.cosine), ("sin", amplitude.sine)] {
    if coefficient.is_zero() { continue }
    var product = grouped(coefficient.pieces.flat_map(piece => piece_products(piece)))
    product.factors.extend(envelope)
    product.factors += call_of(wave, shape.frequency, x)
    products.push(product)
  }

  products
}

// Returns the time since `start`, such as "t" or "t - 2".
fn elapsed_text(start: Fraction) -> Text {
  if start.is_zero() {
    "t"
  } else if start.is_negative() {
    "t + {start.abs()}"
  } else {
    "t - {start}"
  }
}

fn enclosed(x: Str) -> Text {
  if x.size > 1 { "({x})" } else { x }
}

// Returns the factors that spell x^power. There are none if that's 1.
fn power_of(x: Str, power: Size) -> List<Text> {
  match power {
    0 => []
    1 => [enclosed(x)]
    else => ["{enclosed(x)}^{power}"]
  }
}

// Returns the factors that spell a function of `multiple * x`, where x is empty in a constant.
// There are none if the multiple is 0, since e^0 and cos(0) are 1 and nothing holds a sin(0).
fn call_of(function: Str, multiple: Fraction, x: Str) -> List<Text> {
  if multiple.is_zero() { return [] }
  argument = if x.is_empty() { "{multiple}" } else { multiple_text(multiple, x) }
  if function != "e^" { return ["{function}({argument})"] }
  [if argument == "1" { "e" } else { "e^{enclosed(argument)}" }]
}

// Returns text such as "-t", "3t/2" or "(t - 1)/2".
fn multiple_text(multiple: Fraction, x: Str) -> Text {
  if multiple == "1" { return x }
  sign = if multiple.is_negative() { "-" } else { "" }
  above = multiple.numerator.magnitude
  times = if above.to_u64() == 1 { "" } else { "{above}" }
  over = if multiple.is_whole() { "" } else { "/{multiple.denominator}" }
  "{sign}{times}{enclosed(x)}{over}"
}

// Turns a sum into one product. A leading minus sign goes outside the parentheses.
fn grouped(take products: List<Product>) -> Product {
  proved require products.size > 0

  if products.size == 1 { return products.remove(0) }
  sign: Fraction = if products[0].size.is_negative() { "-1" } else { "1" }
  for edit product in products { product.size = product.size.mul(sign) }
  Product { size: sign, factors: ["({sum_text(products)})"] }
}

fn sum_text(products: [Product]) -> Text {
  if products.is_empty() { return "0" }

  var text = ""
  for index, product in products {
    if product.size.is_negative() {
      text += if index == 0 { "-" } else { " - " }
    } else if index > 0 {
      text += " + "
    }

    text += product.unsigned_text()
  }

  text
}

fn Product.unsigned_text(self) -> Text {
  size = @size.abs()
  if @factors.is_empty() { return "{size}" }
  factors = @factors.join(" ")
  if size == "1" {
    factors
  } else if size.is_whole() {
    "{size} {factors}"
  } else {
    "({size}) {factors}"
  }
}

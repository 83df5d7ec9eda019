// The product of two signals. That of two terms begins at the later start, so the earlier term is
// first written from there.

import ./constant { Constant }
import ./fraction { Fraction }
import ./order { is_in_order }
import ./term { Term }
import ./total { Total, have_begun }

internal fn multiply(first: [Term], second: [Term]) -> Total {
  proved require is_in_order(first), is_in_order(second)

  // Terms that start together are counted in just one direction.
  var total = Total()
  add_products(edit total, first, second, includes_ties: true)
  add_products(edit total, second, first, includes_ties: false)
  total
}

// Multiplies each of the `later` terms by those of the `earlier` that have already begun.
fn add_products(edit total: Total, later: [Term], earlier: [Term], includes_ties: Bool) {
  proved require is_in_order(later)

  var begun = List<Term>(), factors = List<Term>(), next = 0
  for at, term in later {
    invariant if at == 0 { begun.size == 0 } else { have_begun(begun, later[at - 1].shape.start) }

    invariant every factor in factors { at > 0 and factor.shape.start == later[at - 1].shape.start }

    start = term.shape.start
    if at == 0 or start != later[at - 1].shape.start {
      while next < earlier.size {
        sign = earlier[next].shape.start.compare(start)
        if sign > 0 or (sign == 0 and not includes_ties) { break }
        begun.push(earlier[next])
        next += 1
      }

      factors = carry_forward(edit begun, start)
    }

    for factor in factors { total.add_all(term.mul(factor)) }
  }
}

// Returns the sum of the terms, written from `start`. That sum replaces them if it'll be less work
// to write from the next start, so a pulse that has ended costs nothing more. But t^500 is kept as
// it is, since each of the 501 terms that it becomes would have to be expanded in turn.
fn carry_forward(edit begun: List<Term>, start: Fraction) -> List<Term> {
  proved require have_begun(begun, start)
  claim have_begun(begun, start) and every term in result { term.shape.start == start }

  var total = Total(), work = 0.0
  total.add_restarted(begun, start, expansion => {
    for part in expansion { work += work_to_add(part) }
  })

  // The sum's own terms are made either way, so only the lower powers of each count against it.
  sum = total.finish()
  var extra_work = 0.0
  for term in sum { extra_work += F64(term.shape.power) * work_to_add(term) }

  if extra_work < work { begun = sum }
  sum
}

// Estimates the time that adding this term to a like one takes, in no particular unit. It only
// chooses between two ways to the same product, so a poor estimate can only cost time.
fn work_to_add(term: Term) -> F64 {
  work_for_pieces(term.amplitude.cosine) + work_for_pieces(term.amplitude.sine)
}

// Lowest terms take time as the square of a weight's length, but timings only begin to show that at
// 1,000 to 2,000 bits. A shorter piece still has to be looked up and given new numbers, so every
// weight counts as about that much longer. It's a rough choice, 20 words of 64 bits, and no formula
// gives it. The products in test/pace.stet are the check on it.
const overhead_bits = 1280

fn work_for_pieces(constant: Constant) -> F64 {
  var work = 0.0
  for piece in constant.pieces {
    bits = max(piece.weight.real.bit_length(), piece.weight.imaginary.bit_length())
    work += F64(bits + overhead_bits).powi(2)
  }

  work
}

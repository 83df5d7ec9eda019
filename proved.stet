// SPEC.md's rules about convolution, stated of the calls that users make.

import ./signals { Signal, Term }
import ./src/proofs/commuting
import ./src/proofs/resonance

// Convolution gives exactly the same formula in either order.
pub proof fn convolution_commutes(a: Signal, b: Signal) {
  claim if a.convolve(b) returns forward and b.convolve(a) returns backward { forward == backward }

  commuting.either_order_is_same(a, b)
}

spec fn is_in_tune(a: Term, b: Term) -> Bool {
  a.shape.rate == b.shape.rate and a.shape.frequency == b.shape.frequency
}

// A near miss never resonates. Each term of a convolution has the rate and frequency of a term that
// went in, and no higher a power of t, unless both signals have exactly that rate and frequency.
pub proof fn only_a_match_resonates(a: Signal, b: Signal) {
  claim if a.convolve(b) returns response {
    every term in response.terms {
      (a.terms + b.terms).any(x => is_in_tune(x, term) and term.shape.power <= x.shape.power)
        or (a.terms.any(x => is_in_tune(x, term)) and b.terms.any(y => is_in_tune(y, term)))
    }
  }

  if a.convolve(b) returns response {
    prove every term in response.terms { resonance.has_source(a, b, term) } by {
      resonance.term_has_source(a, b, response, term)
    }
  }
}

// An exact match always resonates. If two terms have the same rate and frequency, the convolution
// has such a term with a higher power of t, whatever else the signals hold.
pub proof fn every_match_resonates(a: Signal, b: Signal, x: Term, y: Term) {
  require a.terms.has(x), b.terms.has(y), is_in_tune(x, y)
  claim if a.convolve(b) returns response {
    response.terms.any(
      term => is_in_tune(x, term) and term.shape.power > x.shape.power + y.shape.power
    )
  }

  if a.convolve(b) returns response { resonance.match_grows(a, b, response, x, y) }
}

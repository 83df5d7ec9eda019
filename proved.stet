// SPEC.md's rules about convolution, stated of the calls that users make.

import ./signals { Signal }
import ./src/proofs/commuting

// Convolution gives exactly the same formula in either order.
pub proof fn convolution_commutes(a: Signal, b: Signal) {
  claim if a.convolve(b) returns forward and b.convolve(a) returns backward { forward == backward }

  commuting.either_order_is_same(a, b)
}

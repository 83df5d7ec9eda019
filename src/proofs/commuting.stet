// Why the order of a convolution makes no difference.

import ../algebra/exponentials
import ../algebra/gaussian
import ../algebra/kernel
import ../algebra/sums { sum_of }
import ../convolution { Wave, of_sum_and_term, of_sums, of_terms, of_waves, wave }
import ../signal { Signal }
import ../term { Curve, Term }

pub proof fn either_order_is_same(a: Signal, b: Signal) {
  claim every forward: Signal {
    every backward: Signal {
      if forward.is_convolution(a, b) and backward.is_convolution(b, a) { forward == backward }
    }
  } by {
    prove every curve: Curve {
      of_sums(a.terms, b.terms, curve) == of_sums(b.terms, a.terms, curve)
    } by {
      sums_commute(a.terms, b.terms, curve)
    }

    forward.equals_by_coefficients(backward)
  }
}

proof fn sums_commute(a: [Term], b: [Term], curve: Curve) {
  claim of_sums(a, b, curve) == of_sums(b, a, curve)

  prove every x in a {
    of_sum_and_term(b, x, curve) == sum_of(b, y => of_terms(x, y, curve))
  } by {
    prove every y in b { of_terms(x, y, curve) == of_terms(y, x, curve) } by {
      terms_commute(x, y, curve)
    }

    sums.matched(b, y => of_terms(x, y, curve), b, y => of_terms(y, x, curve))
  }

  sums.swapped(
    b,
    a,
    (y, x) => of_terms(x, y, curve),
    y => of_sum_and_term(a, y, curve),
    x => of_sum_and_term(b, x, curve),
  )
}

proof fn terms_commute(a: Term, b: Term, curve: Curve) {
  claim of_terms(a, b, curve) == of_terms(b, a, curve)

  (x, y) = (wave(a), wave(b))

  // Each of the four pairs of waves commutes, and the two mixed pairs change places.
  waves_commute(x, y, curve)
  waves_commute(x, y.conjugate(), curve)
  waves_commute(x.conjugate(), y, curve)              // The mirror of the second pair.
  waves_commute(x.conjugate(), y.conjugate(), curve)  // The mirror of the first.
  gaussian.means_regroup(
    of_waves(x, y, curve),
    of_waves(x, y.conjugate(), curve),
    of_waves(x.conjugate(), y, curve),
    of_waves(x.conjugate(), y.conjugate(), curve),
  )
}

pub proof fn waves_commute(x: Wave, y: Wave, curve: Curve) {
  claim of_waves(x, y, curve) == of_waves(y, x, curve)

  // Both factors are the same in either order.
  kernel.weight_commutes(x.form, y.form, curve.form)
  exponentials.product_commutes(x.modes, y.modes, curve.exponent)
}

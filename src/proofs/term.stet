// Why rewriting a term, or adding like ones, keeps its coefficients.

part of term

// An amplitude and its conjugate have the same cosine, and opposite sines.
pub proof fn Amplitude.conjugate_flips_sine(self, z: Gaussian) {
  claim @conjugate_coefficient(z) == phasor(@cosine.coefficient(z), @sine.coefficient(z).neg())
  claim mean(@coefficient(z), @conjugate_coefficient(z)) == @cosine.coefficient(z)

  (cosine, sine) = (@cosine.coefficient(z), @sine.coefficient(z))
  turned = sine.mul(Gaussian.i())
  @cosine.is_real(z)
  @sine.is_real(z)
  unfold @coefficient(z)
  unfold @coefficient(z.conjugate())
  prove Gaussian.i().conjugate() == Gaussian.i().neg()
  gaussian.conjugate_distributes(cosine, turned)
  gaussian.conjugate_distributes(sine, Gaussian.i())
  gaussian.neg_distributes(sine.conjugate(), Gaussian.i())
  gaussian.neg_distributes(sine, Gaussian.i())
  gaussian.neg_cancels(turned)
  gaussian.neg_cancels(sine.conjugate().mul(Gaussian.i()))
  prove @coefficient(z.conjugate()) == cosine.add(turned).conjugate()
  gaussian.means_add(cosine, cosine, turned.neg(), turned)
  unfold mean(turned.neg(), turned)
}

proof fn phasors_add(a: Gaussian, b: Gaussian, c: Gaussian, d: Gaussian) {
  claim phasor(a.add(c), b.add(d)) == phasor(a, b).add(phasor(c, d))

  i = Gaussian.i()
  gaussian.mul_distributes(i, b, d)
  gaussian.neg_distributes(b.mul(i), d.mul(i))
  gaussian.add_regroups(a, c, b.mul(i).neg(), d.mul(i).neg())
}

proof fn phasor_scales(cosine: Gaussian, sine: Gaussian, factor: Gaussian) {
  claim phasor(cosine.mul(factor), sine.mul(factor)) == phasor(cosine, sine).mul(factor)

  i = Gaussian.i()
  gaussian.mul_distributes(factor, cosine, sine.mul(i).neg())
  gaussian.neg_distributes(factor, sine.mul(i))
  gaussian.mul_associates(factor, sine, i)
}

pub proof fn like_terms_add(a: Term, b: Term, sum: Term, curve: Curve) {
  spec z = curve.exponent

  require a.shape == sum.shape, b.shape == sum.shape
  require sum.amplitude.coefficient(z) == a.amplitude.coefficient(z).add(b.amplitude.coefficient(z))
  require sum.amplitude.coefficient(z.conjugate())
    == a.amplitude.coefficient(z.conjugate()).add(b.amplitude.coefficient(z.conjugate()))

  claim sum.coefficient(curve) == a.coefficient(curve).add(b.coefficient(curve))

  (x, y) = (a.complex_coefficient(curve.conjugate()), b.complex_coefficient(curve.conjugate()))
  gaussian.conjugate_distributes(x, y)
  gaussian.means_add(
    a.complex_coefficient(curve),
    x.conjugate(),
    b.complex_coefficient(curve),
    y.conjugate(),
  )
}

pub proof fn Amplitude.zero_has_no_coefficient(self, z: Gaussian) {
  about @coefficient(z)
  claim if @is_zero() { @coefficient(z) == Gaussian.zero() }

  unfold @coefficient(z)
  unfold @cosine.coefficient(z)
  unfold @sine.coefficient(z)
  gaussian.neg_cancels(Gaussian.zero())
}

// With no frequency, the sine doesn't count.
pub proof fn Term.cosine_is_all(self, curve: Curve) {
  claim if @shape.frequency.is_zero() {
    @coefficient(curve)
      == @amplitude.cosine.coefficient(curve.exponent).only_if(@shape.form() == curve.form)
  }

  unfold @coefficient(curve)
  @amplitude.conjugate_flips_sine(curve.exponent)
}

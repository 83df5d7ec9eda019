// Why rewriting a term, or adding like ones, keeps its coefficients.

part of term

// An amplitude and its conjugate have the same cosine, and opposite sines.
pub proof fn Amplitude.conjugate_flips_sine(self, z: Gaussian) {
  claim @conjugate_coefficient(z) == phasor(@cosine.coefficient(z), @sine.coefficient(z).neg())
  claim mean(@coefficient(z), @conjugate_coefficient(z)) == @cosine.coefficient(z)

  (cosine, sine) = (@cosine.coefficient(z), @sine.coefficient(z))
  turned = sine.mul(Gaussian.i())
  @cosine.is_real(z)
  gaussian.conjugate_distributes(cosine, turned)
  gaussian.conjugate_distributes(sine, Gaussian.i())
  gaussian.neg_distributes(sine.conjugate(), Gaussian.i())
  gaussian.neg_distributes(sine, Gaussian.i())
  gaussian.neg_cancels(turned)
  prove @coefficient(z.conjugate()) == cosine.add(turned).conjugate()
  gaussian.means_add(cosine, cosine, turned.neg(), turned)
}

proof fn phasors_add(a: Gaussian, b: Gaussian, c: Gaussian, d: Gaussian) {
  claim phasor(a.add(c), b.add(d)) == phasor(a, b).add(phasor(c, d))

  i = Gaussian.i()
  gaussian.neg_distributes(b.mul(i), d.mul(i))
  gaussian.add_regroups(a, c, b.mul(i).neg(), d.mul(i).neg())
}

proof fn phasor_scales(cosine: Gaussian, sine: Gaussian, factor: Gaussian) {
  claim phasor(cosine.mul(factor), sine.mul(factor)) == phasor(cosine, sine).mul(factor)

  i = Gaussian.i()
  gaussian.mul_distributes(factor, cosine, sine.mul(i).neg())
  gaussian.neg_distributes(factor, sine.mul(i))
  gaussian.mul_associates(factor, sine, i)
}

pub proof fn Amplitude.zero_has_no_coefficient(self, z: Gaussian) {
  about @coefficient(z)
  claim if @is_zero() { @coefficient(z) == Gaussian.zero() }
}

// With no frequency, the sine doesn't count.
pub proof fn Term.cosine_is_all(self, curve: Curve) {
  claim if @shape.frequency.is_zero() {
    @coefficient(curve)
      == @amplitude.cosine.coefficient(curve.exponent).only_if(@shape.form() == curve.form)
  }

  @amplitude.conjugate_flips_sine(curve.exponent)
}

pub proof fn Amplitude.equals_by_coefficients(self, other: Amplitude) {
  require every z: Gaussian { @coefficient(z) == other.coefficient(z) }
  claim self == other

  prove every z: Gaussian {
    @cosine.coefficient(z) == other.cosine.coefficient(z)
      and @sine.coefficient(z) == other.sine.coefficient(z)
  } by {
    @conjugate_flips_sine(z)
    other.conjugate_flips_sine(z)
    phasor_gives_sine(@cosine.coefficient(z), @sine.coefficient(z), other.sine.coefficient(z))
  }

  @cosine.equals_by_coefficients(other.cosine)
  @sine.equals_by_coefficients(other.sine)
}

proof fn phasor_gives_sine(cosine: Gaussian, a: Gaussian, b: Gaussian) {
  require phasor(cosine, a) == phasor(cosine, b)
  claim a == b

  i = Gaussian.i()
  gaussian.sub_undoes_add(a.mul(i).neg(), cosine)
  gaussian.sub_undoes_add(b.mul(i).neg(), cosine)
}

// How much a term's amplitude has of e^z, if the term has this much of a curve with that exponent.
pub spec fn Form.undivided(self, coefficient: Gaussian) -> Gaussian {
  if self == @conjugate() { coefficient } else { coefficient.add(coefficient) }
}

pub proof fn Term.coefficient_gives_amplitude(self, z: Gaussian) {
  spec curve = Curve { form: @shape.form(), exponent: z }

  require is_standard(@shape, @amplitude)

  claim @amplitude.coefficient(z) == curve.form.undivided(@coefficient(curve))

  @cosine_is_all(curve)
  unfold @amplitude.coefficient(z)
  unfold @amplitude.sine.coefficient(z)
  gaussian.mean_is_halves(@amplitude.coefficient(z), Gaussian.zero())
}

pub proof fn Term.has_only_its_form(self, curve: Curve) {
  about @coefficient(curve)
  claim @coefficient(curve) == Gaussian.zero()
    or @shape.form() == curve.form
    or @shape.form() == curve.form.conjugate()
}

// Returns an exponent at which the amplitude's coefficient isn't 0.
pub spec fn Amplitude.some_exponent(self) -> Gaussian {
  opaque

  require not @is_zero()
  claim @coefficient(result) != Gaussian.zero()

  part = if @cosine.is_zero() { @sine } else { @cosine }
  z = part.pieces[0].exponent.value()
  proof {
    part.piece_stands_alone(part.pieces[0])
    @conjugate_flips_sine(z)
    unfold @coefficient(z)
    gaussian.mul_cancels(@sine.coefficient(z), Gaussian.zero(), Gaussian.i())
    gaussian.sub_undoes_add(Gaussian.zero(), @sine.coefficient(z).mul(Gaussian.i()))
  }

  if @coefficient(z) == Gaussian.zero() { z.conjugate() } else { z }
}

proof fn Amplitude.product_splits(self, other: [Mode], z: Gaussian) {
  claim product(other, @modes(), z)
    == phasor(product(@cosine.modes(), other, z), product(@sine.modes(), other, z))

  (cosine, sine) = (@cosine.modes(), @sine.modes())
  exponentials.product_is_linear(other, @modes(), cosine, sine, Gaussian.i().neg(), z)
  exponentials.product_commutes(other, cosine, z)
  gaussian.neg_distributes(product(other, sine, z), Gaussian.i())
}

proof fn Amplitude.product_by_parts(self, other: Amplitude, z: Gaussian) {
  spec cosines = product(@cosine.modes(), other.cosine.modes(), z)
  spec sines = product(@sine.modes(), other.sine.modes(), z)
  spec cosine_sine = product(@cosine.modes(), other.sine.modes(), z)
  spec sine_cosine = product(@sine.modes(), other.cosine.modes(), z)

  claim product(@modes(), other.modes(), z)
    == phasor(cosines.sub(sines), cosine_sine.add(sine_cosine))

  other.product_splits(@modes(), z)
  @product_splits(other.cosine.modes(), z)
  @product_splits(other.sine.modes(), z)
  phasors_nest(cosines, sine_cosine, cosine_sine, sines)
}

proof fn phasors_nest(a: Gaussian, b: Gaussian, c: Gaussian, d: Gaussian) {
  claim phasor(phasor(a, b), phasor(c, d)) == phasor(a.sub(d), c.add(b))

  i = Gaussian.i()
  gaussian.neg_distributes(c.mul(i), d)
  phasors_add(a, b, d.neg(), c)
}

pub proof fn Amplitude.number_only_scales(self, other: Amplitude, number: Gaussian) {
  require every z: Gaussian {
    other.cosine.coefficient(z) == Gaussian.from_real(number.real).only_if(z == Gaussian.zero())
      and other.sine.coefficient(z)
        == Gaussian.from_real(number.imaginary.neg()).only_if(z == Gaussian.zero())
  }

  claim every z: Gaussian {
    product(@modes(), other.modes(), z) == @coefficient(z).mul(number)
  }

  prove phasor(Gaussian.from_real(number.real), Gaussian.from_real(number.imaginary.neg()))
    == number

  prove every z: Gaussian {
    product(@modes(), other.modes(), z) == @coefficient(z).mul(number)
  } by {
    exponentials.product_with_number(@modes(), other.modes(), number, z)
  }
}

proof fn Amplitude.cosine_is_real_part(self, real: Amplitude) {
  require real.cosine == @cosine, real.sine.is_zero()
  claim every z: Gaussian {
    real.coefficient(z) == mean(@coefficient(z), @conjugate_coefficient(z))
  } by {
    @conjugate_flips_sine(z)
    unfold real.coefficient(z)
  }
}

proof fn Amplitude.half_conjugates(self, half: Amplitude) {
  require every z: Gaussian { half.coefficient(z) == @coefficient(z).mul(Gaussian.half()) }
  claim every z: Gaussian {
    half.conjugate_coefficient(z) == @conjugate_coefficient(z).mul(Gaussian.half())
  } by {
    gaussian.conjugate_distributes(@coefficient(z.conjugate()), Gaussian.half())
  }
}

proof fn Term.halves_add_up(self, halves: [Term], curve: Curve) {
  require @has_halves(halves)
  claim complex_coefficient_of(halves, curve) == @coefficient(curve)

  unfold @coefficient(curve)
  unfold complex_coefficient_of(halves, curve) 4
  gaussian.mean_is_halves(
    @complex_coefficient(curve),
    @complex_coefficient(curve.conjugate()).conjugate(),
  )
}

pub spec fn Term.is_multiple(self, other: Term, factor: Rational) -> Bool {
  @shape == other.shape and every z: Gaussian {
    @amplitude.coefficient(z) == other.amplitude.coefficient(z).scale(factor)
  }
}

pub proof fn Term.multiple_scales(self, other: Term, factor: Rational, curve: Curve) {
  require @is_multiple(other, factor)
  claim @coefficient(curve) == other.coefficient(curve).scale(factor)

  (real, mirror) = (Gaussian.from_real(factor), other.complex_coefficient(curve.conjugate()))
  gaussian.conjugate_distributes(mirror, real)
  gaussian.mean_scales(other.complex_coefficient(curve), mirror.conjugate(), real)
}

// The sum of the real parts is the real part of the sum.
pub proof fn real_parts_add_up(terms: [Term], curve: Curve) {
  spec mirror = curve.conjugate()

  claim coefficient_of(terms, curve)
    == mean(complex_coefficient_of(terms, curve), complex_coefficient_of(terms, mirror).conjugate())

  if terms.size > 0 {
    (front, last) = (terms[..terms.size - 1], terms[terms.size - 1])
    (x, y) = (complex_coefficient_of(front, mirror), last.complex_coefficient(mirror))
    real_parts_add_up(front, curve)
    unfold last.coefficient(curve)
    gaussian.conjugate_distributes(x, y)
    gaussian.means_add(
      complex_coefficient_of(front, curve),
      x.conjugate(),
      last.complex_coefficient(curve),
      y.conjugate(),
    )
  }
}

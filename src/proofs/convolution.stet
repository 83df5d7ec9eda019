// Why the terms of a convolution add up to the textbook's formula.

part of convolution

// Whether these are the first terms of the polynomial at one pole, from the highest power down.
spec fn are_at_pole(
  terms: [Term],
  own: Form,
  amplitude: Amplitude,
  n: Int,
  inverse: Gaussian,
) -> Bool {
  every k, term in terms {
    term.shape.form() == Form { ..own, power: own.power - k } and every z: Gaussian {
      term.amplitude.coefficient(z)
        == amplitude.coefficient(z).mul(kernel.at_pole(own.power, n, k, inverse))
    }
  }
}

proof fn pole_adds_up(
  terms: [Term],
  own: Form,
  amplitude: Amplitude,
  n: Int,
  inverse: Gaussian,
  curve: Curve,
) {
  spec k = own.power - curve.form.power
  spec is_among =
    curve.form.pole == own.pole and curve.form.start == own.start and 0 <= k < terms.size

  require are_at_pole(terms, own, amplitude, n, inverse)

  claim complex_coefficient_of(terms, curve)
    == amplitude.coefficient(curve.exponent)
      .mul(kernel.at_pole(own.power, n, k, inverse))
      .only_if(is_among)

  if is_among {
    sums.only_one(terms, k, term => term.complex_coefficient(curve))
  } else {
    sums.all_zero(terms, term => term.complex_coefficient(curve))
  }
}

proof fn both_poles_are_whole(
  a: Term,
  b: Term,
  amplitude: Amplitude,
  first: [Term],
  second: [Term],
) {
  spec p = a.shape.form()
  spec q = b.shape.form()
  spec start = p.start.add(q.start)

  require p.pole != q.pole, first.size == p.power + 1, second.size == q.power + 1
  require every z: Gaussian {
    amplitude.coefficient(z) == product(wave(a).modes, wave(b).modes, z)
  }

  require are_at_pole(first, Form { ..p, start }, amplitude, q.power, p.pole.sub(q.pole).inverse())
  require are_at_pole(second, Form { ..q, start }, amplitude, p.power, q.pole.sub(p.pole).inverse())

  claim every curve: Curve {
    complex_coefficient_of(first + second, curve) == of_waves(wave(a), wave(b), curve)
  } by {
    unfold of_waves(wave(a), wave(b), curve)
    unfold kernel.weight(p, q, curve.form)
    pole_adds_up(
      first,
      Form { ..p, start },
      amplitude,
      q.power,
      p.pole.sub(q.pole).inverse(),
      curve,
    )
    pole_adds_up(
      second,
      Form { ..q, start },
      amplitude,
      p.power,
      q.pole.sub(p.pole).inverse(),
      curve,
    )
    sums.joined(first, second, term => term.complex_coefficient(curve))
  }
}

proof fn resonance_is_whole(a: Term, b: Term, growing: Term) {
  spec p = a.shape.form()
  spec q = b.shape.form()

  require p.pole == q.pole
  require growing.shape.form()
    == Form { pole: p.pole, power: p.power + q.power + 1, start: p.start.add(q.start) }
  require every z: Gaussian {
    growing.amplitude.coefficient(z)
      == product(wave(a).modes, wave(b).modes, z).scale(kernel.at_resonance(p.power, q.power))
  }

  claim every curve: Curve {
    complex_coefficient_of([growing], curve) == of_waves(wave(a), wave(b), curve)
  } by {
    unfold of_waves(wave(a), wave(b), curve)
    unfold kernel.weight(p, q, curve.form)
    sums.only_one([growing], 0, term => term.complex_coefficient(curve))
  }
}

// Why the terms of a convolution add up to the textbook's formula.

part of convolution

// Whether these are the first terms of the polynomial at one pole, from the highest power down.
spec fn are_at_pole(
  terms: [Term],
  own: Form,
  amplitude: Amplitude,
  n: Int,
  inverse: Gaussian,
) -> Bool {
  every k, term in terms {
    term.shape.form() == Form { ..own, power: own.power - k } and every z: Gaussian {
      term.amplitude.coefficient(z)
        == amplitude.coefficient(z).mul(kernel.at_pole(own.power, n, k, inverse))
    }
  }
}

proof fn pole_adds_up(
  terms: [Term],
  own: Form,
  amplitude: Amplitude,
  n: Int,
  inverse: Gaussian,
  curve: Curve,
) {
  spec k = own.power - curve.form.power
  spec is_among =
    curve.form.pole == own.pole and curve.form.start == own.start and 0 <= k < terms.size

  require are_at_pole(terms, own, amplitude, n, inverse)

  claim complex_coefficient_of(terms, curve)
    == amplitude.coefficient(curve.exponent)
      .mul(kernel.at_pole(own.power, n, k, inverse))
      .only_if(is_among)
}

proof fn both_poles_are_whole(
  a: Term,
  b: Term,
  amplitude: Amplitude,
  first: [Term],
  second: [Term],
) {
  spec p = a.shape.form()
  spec q = b.shape.form()
  spec start = p.start.add(q.start)

  require p.pole != q.pole, first.size == p.power + 1, second.size == q.power + 1
  require every z: Gaussian {
    amplitude.coefficient(z) == product(wave(a).modes, wave(b).modes, z)
  }

  require are_at_pole(first, Form { ..p, start }, amplitude, q.power, p.pole.sub(q.pole).inverse())
  require are_at_pole(second, Form { ..q, start }, amplitude, p.power, q.pole.sub(p.pole).inverse())

  claim every curve: Curve {
    complex_coefficient_of(first + second, curve) == of_waves(wave(a), wave(b), curve)
  } by {
    unfold of_waves(wave(a), wave(b), curve)
    pole_adds_up(
      first,
      Form { ..p, start },
      amplitude,
      q.power,
      p.pole.sub(q.pole).inverse(),
      curve,
    )
    pole_adds_up(
      second,
      Form { ..q, start },
      amplitude,
      p.power,
      q.pole.sub(p.pole).inverse(),
      curve,
    )
    sums.joined(first, second, term => term.complex_coefficient(curve))
  }
}

proof fn resonance_is_whole(a: Term, b: Term, growing: Term) {
  spec p = a.shape.form()
  spec q = b.shape.form()

  require p.pole == q.pole
  require growing.shape.form()
    == Form { pole: p.pole, power: p.power + q.power + 1, start: p.start.add(q.start) }
  require every z: Gaussian {
    growing.amplitude.coefficient(z)
      == product(wave(a).modes, wave(b).modes, z).scale(kernel.at_resonance(p.power, q.power))
  }

  claim every curve: Curve {
    complex_coefficient_of([growing], curve) == of_waves(wave(a), wave(b), curve)
  } by {
    unfold of_waves(wave(a), wave(b), curve)
  }
}

spec fn of_halves(term: Term, halves: [Term], curve: Curve) -> Gaussian {
  sum_of(halves, half => of_waves(wave(term), wave(half), curve))
}

proof fn responses_add(a: [Term], b: [Term]) {
  claim every curve: Curve {
    complex_coefficient_of(a + b, curve)
      == complex_coefficient_of(a, curve).add(complex_coefficient_of(b, curve))
  } by {
    sums.joined(a, b, term => term.complex_coefficient(curve))
  }
}

proof fn halves_give_mean(term: Term, driver: Term, halves: [Term], curve: Curve) {
  spec x = wave(term)
  spec y = wave(driver)

  require driver.has_halves(halves)

  claim of_halves(term, halves, curve)
    == mean(of_waves(x, y, curve), of_waves(x, y.conjugate(), curve))

  if halves.size == 1 {
    (both, mirror, z) = (wave(halves[0]), y.conjugate(), curve.exponent)
    sums.only_one(halves, 0, half => of_waves(wave(term), wave(half), curve))
    exponentials.product_with_mean(x.modes, both.modes, y.modes, mirror.modes, z)
    weight = kernel.weight(x.form, y.form, curve.form)
    gaussian.mean_scales(product(x.modes, y.modes, z), product(x.modes, mirror.modes, z), weight)
  } else {
    sums.of_two(halves[0], halves[1], half => of_waves(wave(term), wave(half), curve))
    half_gives_half(x, wave(halves[0]), y.conjugate(), curve)
    half_gives_half(x, wave(halves[1]), y, curve)
    gaussian.mean_is_halves(of_waves(x, y, curve), of_waves(x, y.conjugate(), curve))
  }
}

proof fn half_gives_half(x: Wave, half: Wave, whole: Wave, curve: Curve) {
  require half.form == whole.form
  require every z: Gaussian {
    exponentials.coefficient(half.modes, z)
      == exponentials.coefficient(whole.modes, z).mul(Gaussian.half())
  }

  claim of_waves(x, half, curve) == of_waves(x, whole, curve).mul(Gaussian.half())

  exponentials.product_scales(x.modes, half.modes, whole.modes, Gaussian.half(), curve.exponent)
  weight = kernel.weight(x.form, whole.form, curve.form)
  gaussian.mul_associates(Gaussian.half(), product(x.modes, whole.modes, curve.exponent), weight)
}

proof fn waves_conjugate(x: Wave, y: Wave, curve: Curve) {
  claim of_waves(x.conjugate(), y.conjugate(), curve)
    == of_waves(x, y, curve.conjugate()).conjugate()

  mirror = curve.conjugate()
  exponentials.product_conjugates(x.modes, y.modes, curve.exponent)
  kernel.weight_conjugates(x.form, y.form, curve.form)
  gaussian.conjugate_distributes(
    product(x.modes, y.modes, mirror.exponent),
    kernel.weight(x.form, y.form, mirror.form),
  )
}

proof fn halves_give_real_part(term: Term, driver: Term, halves: [Term], response: [Term]) {
  require driver.has_halves(halves)
  require every curve: Curve {
    complex_coefficient_of(response, curve) == of_halves(term, halves, curve)
  }

  claim every curve: Curve {
    coefficient_of(response, curve) == of_terms(term, driver, curve)
  } by {
    (x, y) = (wave(term), wave(driver))
    unfold of_terms(term, driver, curve)
    real_parts_add_up(response, curve)
    halves_give_mean(term, driver, halves, curve)
    halves_give_mean(term, driver, halves, curve.conjugate())
    gaussian.mean_conjugates(
      of_waves(x, y, curve.conjugate()),
      of_waves(x, y.conjugate(), curve.conjugate()),
    )
    waves_conjugate(x, y, curve)
    waves_conjugate(x, y.conjugate(), curve)
    exponentials.conjugate_undoes_itself(y.modes)
  }
}

import math
import ./constant { Constant }
import ./samples { ConstantSample, constant_of }

// The expected floats were rounded from 1,500 digits of Python's decimal arithmetic.
test "values are the nearest floats" {
  expect Constant.exp("1").to_float() == 2.718281828459045
  expect Constant.exp("-1/3").to_float() == 0.7165313105737893
  expect Constant.cos("1").to_float() == 0.5403023058681398
  expect Constant.sin("355").to_float() == -3.014435335948845e-5
  expect Constant.sin(Fraction(10).pow(22)).to_float() == -0.8522008497671888
  expect Constant.cos(Fraction(10).pow(300)).to_float() == -0.16821444437424507
  expect Constant.exp("709").to_float() == 8.218407461554972e307
  expect Constant.exp("-740").to_float() == 4.2e-322
  expect Constant.exp("-5000").scale(Fraction(10).pow(2171)).to_float() == 0.33696941483089177
}

test "what's left after a cancellation has all its digits" {
  almost_e = Constant("2.718281828459045235360287471352662497757")
  expect Constant.exp("1").sub(almost_e).to_float() == 2.4709369995957497e-40

  almost_pi: Fraction = "3.14159265358979323846264338327950288419716939937510"
  expect Constant.sin(almost_pi).to_float() == 5.820974944592308e-51

  tiny = Fraction(1, 10).pow(100)
  expect Constant.exp(tiny).sub(Constant("1")).to_float() == 1e-100
  expect Constant("1").sub(Constant.cos(tiny)).to_float() == 5e-201
}

test "a number beyond the range of floats keeps its sign" {
  size = each(Fraction(800), Fraction(10).pow(18), Fraction(10).pow(30))
  (huge, tiny) = (Constant.exp(size), Constant.exp(size.neg()))
  expect huge.to_float() == F64.infinity()
  expect huge.sub(Constant.exp(size.add("1"))).to_float() == -F64.infinity()
  expect tiny.to_float() == 0.0
  expect tiny.sub(Constant("3")).to_float() == -3.0
}

test "values agree with float arithmetic" (sample: ConstantSample) {
  expected = sample.map(piece => {
    angle = F64(piece.angle) / 2.0
    wave = if piece.is_sine { angle.sin() } else { angle.cos() }
    F64(piece.weight) / 2.0 * (F64(piece.growth) / 2.0).exp() * wave
  })

  expect constant_of(sample).to_float().is_near(math.sum(expected), 1e-13)
}

test "e^x is within a float of std's" (x: F64) {
  exact = Fraction.from_float(x) else return
  expected = x.exp()
  found = Constant.exp(exact).to_float()
  expect expected.nextafter(0.0) <= found <= expected.nextafter(F64.infinity())
}

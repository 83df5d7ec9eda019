import ./samples { ConstantSample, Halves, constant_of, exact }

test "a constant is a fraction just when it's rational" {
  expect Constant.exp("0").to_fraction() == Fraction(1)
  expect Constant.cos("0").to_fraction() == Fraction(1)
  expect Constant.sin("0").is_zero() and Constant("0").is_zero()
  expect Constant.exp("1").to_fraction() is none
  expect Constant.cos("1").add(Constant("1")).to_fraction() is none
}

test "identities hold exactly" (x: Halves, y: Halves) {
  (a, b) = (exact(x), exact(y))
  (cos_a, sin_a) = (Constant.cos(a), Constant.sin(a))
  (cos_b, sin_b) = (Constant.cos(b), Constant.sin(b))
  expect Constant.exp(a).mul(Constant.exp(b)) == Constant.exp(a.add(b))
  expect cos_a.mul(cos_a).add(sin_a.mul(sin_a)) == Constant("1")
  expect cos_a.mul(cos_b).sub(sin_a.mul(sin_b)) == Constant.cos(a.add(b))
  expect sin_a.mul(cos_b).add(cos_a.mul(sin_b)) == Constant.sin(a.add(b))
  expect Constant.cos(a.neg()) == cos_a and Constant.sin(a.neg()) == sin_a.neg()
}

test "a number has one form, however it's built" (
  x: ConstantSample,
  y: ConstantSample,
  z: ConstantSample,
) {
  (a, b, c) = (constant_of(x), constant_of(y), constant_of(z))
  expect a.add(b) == b.add(a) and a.mul(b) == b.mul(a)
  expect a.mul(b).mul(c) == a.mul(b.mul(c))
  expect a.mul(b.add(c)) == a.mul(b).add(a.mul(c))
  expect a.add(b).sub(b) == a and a.sub(a).is_zero()
}

import ../test/helpers/sides
import ./samples { Halves, exact }

type Roots = List<Halves> where it.size <= 8

fn with_roots(roots: [Fraction]) -> Polynomial { Polynomial(sides.with_rates(roots)) }

// Spreads the roots around 1, at distances that are multiples of `spacing`.
fn spaced(roots: [Halves], spacing: Fraction) -> Polynomial {
  with_roots(roots.map(root => exact(root).mul(spacing).add("1")))
}

test "a polynomial is scaled to the smallest whole numbers" {
  expect "{Polynomial(["2/3", "0", "-4/5", "0"]).coefficients}" == "[-5, 0, 6]"
  expect Polynomial(["0", "0"]).coefficients.is_empty()
}

test "a polynomial can be scaled back to a side" {
  expect Polynomial(["0", "2/3", "0", "-4/5"]).with_lowest("5") == ["0", "5", "0", "-6"]
  expect Polynomial(["0"]).with_lowest("5").is_empty()
}

test "the sign changes at each root" (roots: Roots, x: Halves) {
  expected = if roots.has(x) { 0 } else if roots.count(root => root > x) % 2 == 0 { 1 } else { -1 }
  expect with_roots(roots.map(root => exact(root))).sign_at(exact(x)) == expected
}

test "a product has the roots of both" (a: Roots, b: Roots) {
  expect spaced(a, "2/3").mul(spaced(b, "2/3")) == spaced(a + b, "2/3")
  expect spaced(a, "1").mul(Polynomial([])).is_zero()
  expect Polynomial([]).mul(spaced(b, "1")).is_zero()
}

test "the common factor has the roots that both have" (a: Roots, b: Roots) {
  var both = List<Halves>()
  for root in a {
    if both.count(other => other == root) < b.count(other => other == root) { both.push(root) }
  }

  spacing = each(Fraction(1), Fraction(1, 10).pow(30))
  expect spaced(a, spacing).common_factor(spaced(b, spacing)) == spaced(both, spacing)
}

test "a factor that only the two values share is no common factor" {
  // At the right power of 2, the first of these is twice the second, or half of it.
  far = with_roots([Fraction(2).pow(each(30..40)).mul(Fraction(each(-1, 1)))])
  expect far.common_factor(with_roots(["0"])) == with_roots([])
}

test "roots are grouped by how often they occur" (roots: Roots) {
  spacing = each(Fraction(1), Fraction(1, 10).pow(30))
  groups = roots.group_by(root => root).values()
  parts = spaced(roots, spacing).by_multiplicity()
  expect parts.size == (groups.map(group => group.size).max() else 0)
  for at, part in parts {
    expect part
      == spaced(groups.filter(group => group.size == at + 1).map(group => group[0]), spacing)
  }
}

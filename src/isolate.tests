import ./samples { Halves }

data Point { real: Halves, imaginary: Halves }

type Points = List<Point> where 1 <= it.size <= 8

fn Point.exact(self) -> Complex {
  Complex { real: Fraction(@real), imaginary: Fraction(@imaginary) }
}

fn Square.has(self, z: Complex) -> Bool {
  [(@real, z.real), (@imaginary, z.imaginary)].all(((side, x)) => {
    not x.sub(side.low).is_negative() and not side.high.sub(x).is_negative()
  })
}

fn with_roots(roots: [Wide]) -> List<Wide> {
  var product: List<Wide> = [Wide.from_integer(Integer.from_int(1))]
  for root in roots {
    product.insert(0, Wide.zero())
    for power in 1..product.size {
      product[power - 1] = product[power - 1].sub(product[power].mul(root))
    }
  }

  product
}

test "a square holds a root, however poor the guess" (roots: Points, x: i16, y: i16) {
  // The bound is tightest where all the roots are in one place.
  used = each(copy roots[..], List.filled(roots.size * 4 - 1, roots[0]))
  guess = fixed_point(Complex { real: Fraction(x, 64), imaginary: Fraction(y, 64) }, 6)
  polynomial = with_roots(used.map(root => fixed_point(root.exact(), 0)))
  if square_around(polynomial, guess) is some(square) {
    expect used.any(root => square.has(root.exact()))
  }
}

test "two guesses at one root don't pass the check" {
  places: List<Fraction> = ["1", "1.001", "5"]
  [root, near, other] =
    places.map(real => fixed_point(Complex { real }, 20)) else panic("it has three")
  polynomial = with_roots([root, other])
  expect checked(polynomial, [near, other]) is not none
  expect checked(polynomial, [each(root, near), root]) is none
}

test "each root gets its own square, however tight the cluster" (points: Points) {
  spacing = Fraction(1, 2).pow(each(0, 100))
  center = each(Complex {}, Complex { real: "-7", imaginary: "3" })
  roots = Set.of(points).keys().map(point => point.exact().scale(spacing).add(center))
  polynomial = with_roots(roots.map(root => fixed_point(root, 100)))
  squares = checked(polynomial, guess_roots(polynomial, 1000)) else []
  expect squares.size == roots.size
  expect roots.all(root => squares.count(square => square.has(root)) == 1)
}

test "roots are found around a circle, though its middle is flat" {
  degree = each(2, 3, 4, 12, 30)
  ring = Polynomial(
    [each(Fraction(1), Fraction(-3))] + List.filled(degree - 1, Fraction(0)) + [Fraction(1)]
  )
  expect isolate(ring, 128)?.size == degree
}

test "a repeated root can't be isolated" {
  expect isolate(Polynomial(["1", "6", "9"]), each(64, 1000)) is none
}

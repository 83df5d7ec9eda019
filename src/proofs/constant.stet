// Why merging pieces keeps their sum, and why a number has only one form.

part of constant

spec fn entry_coefficient(entry: MapEntry<Complex, WeightTotal>, z: Gaussian) -> Gaussian {
  real_part_coefficient(entry.value.value(), entry.key.value(), z)
}

spec fn are_finished(pieces: [Piece], entries: [MapEntry<Complex, WeightTotal>]) -> Bool {
  pieces.size == entries.size and every i, piece in pieces {
    piece.exponent == entries[i].key and piece.weight.value() == entries[i].value.value()
  }
}

proof fn gains_one_more(total: ConstantTotal, pieces: [Piece], done: Int) {
  require 0 <= done < pieces.size
  claim every z: Gaussian {
    before = total.coefficient(z).add(coefficient_of(pieces[..done], z))
    after = total.coefficient(z).add(coefficient_of(pieces[..done + 1], z))
    after == before.add(pieces[done].coefficient(z))
  } by {
    sums.one_more(total.coefficient(z), pieces, done, piece => piece.coefficient(z))
  }
}

proof fn like_pieces_add(before: WeightTotal, added: Piece, after: WeightTotal, z: Gaussian) {
  spec exponent = added.exponent.value()

  require after.value() == before.value().add(added.weight.value())

  claim real_part_coefficient(after.value(), exponent, z)
    == real_part_coefficient(before.value(), exponent, z).add(added.coefficient(z))

  (x, y) = (before.value(), added.weight.value())
  (is_own, is_mirror) = (exponent == z, exponent.conjugate() == z)
  gaussian.conjugate_distributes(x, y)
  gaussian.means_add(
    x.only_if(is_own),
    x.conjugate().only_if(is_mirror),
    y.only_if(is_own),
    y.conjugate().only_if(is_mirror),
  )
}

proof fn sorting_leaves_no_ties(pieces: [Piece], unsorted: [Piece]) {
  require unsorted.all_distinct(piece => piece.exponent.value())
  require is_permutation(pieces, unsorted), pieces.sorted((a, b) => a.precedes(b))
  claim pieces.all_distinct(piece => piece.exponent.value())
  claim is_in_order(pieces)
}

proof fn scaling_keeps_form(constant: Constant, scaled: [Piece], factor: Rational) {
  require factor != Rational.zero(), scaled.size == constant.pieces.size
  require every i, piece in constant.pieces {
    scaled[i].exponent == piece.exponent
      and scaled[i].weight.value() == piece.weight.value().scale(factor)
  }

  claim scaled.all_distinct(piece => piece.exponent.value()) and is_in_order(scaled)
  claim every piece in scaled {
    not piece.weight.is_zero() and is_standard(piece.exponent, piece.weight.value())
  }

  claim every z: Gaussian {
    coefficient_of(scaled, z) == constant.coefficient(z).scale(factor)
  }

  prove every z: Gaussian {
    coefficient_of(scaled, z) == constant.coefficient(z).scale(factor)
  } by {
    prove every i, piece in constant.pieces {
      scaled[i].coefficient(z) == piece.coefficient(z).scale(factor)
    } by {
      piece_scales(piece, scaled[i], factor, z)
    }

    sums.scaled(
      constant.pieces,
      piece => piece.coefficient(z),
      scaled,
      piece => piece.coefficient(z),
      Gaussian.from_real(factor),
    )
  }
}

proof fn piece_scales(piece: Piece, scaled: Piece, factor: Rational, z: Gaussian) {
  require scaled.exponent == piece.exponent,
    scaled.weight.value() == piece.weight.value().scale(factor)
  claim scaled.coefficient(z) == piece.coefficient(z).scale(factor)

  (weight, exponent, real) =
    (piece.weight.value(), piece.exponent.value(), Gaussian.from_real(factor))
  gaussian.conjugate_distributes(weight, real)
  gaussian.mean_scales(
    weight.only_if(exponent == z),
    weight.conjugate().only_if(exponent.conjugate() == z),
    real,
  )
}

pub proof fn Constant.is_real(self, z: Gaussian) {
  claim @coefficient(z.conjugate()) == @coefficient(z).conjugate()

  prove every piece in @pieces {
    piece.coefficient(z.conjugate()) == piece.coefficient(z).conjugate()
  } by {
    (weight, exponent) = (piece.weight.value(), piece.exponent.value())
    gaussian.mean_conjugates(
      weight.only_if(exponent == z),
      weight.conjugate().only_if(exponent.conjugate() == z),
    )
  }

  mirror = z.conjugate()
  sums.conjugated(@pieces, piece => piece.coefficient(z), piece => piece.coefficient(mirror))
}

// No other piece has a coefficient at this one's exponent.
pub proof fn Constant.piece_stands_alone(self, piece: Piece) {
  spec z = piece.exponent.value()

  require @pieces.has(piece)

  claim piece.weight.value()
    == if z == z.conjugate() { @coefficient(z) } else { @coefficient(z).add(@coefficient(z)) }

  sums.only_one(@pieces, @pieces.find(piece) else never, item => item.coefficient(z))
  gaussian.mean_is_halves(piece.weight.value(), Gaussian.zero())
}

proof fn has_same_piece(a: Constant, b: Constant, piece: Piece) {
  spec z = piece.exponent.value()

  require a.pieces.has(piece), a.coefficient(z) == b.coefficient(z)

  claim b.pieces.has(piece)

  a.piece_stands_alone(piece)
  if b.pieces.first_where(item => item.exponent.value() == z) is some(found) {
    b.piece_stands_alone(found)
  } else {
    sums.all_zero(b.pieces, item => item.coefficient(z))
  }
}

pub proof fn Constant.equals_by_coefficients(self, other: Constant) {
  require every z: Gaussian { @coefficient(z) == other.coefficient(z) }
  claim self == other

  prove every piece in @pieces { other.pieces.has(piece) } by { has_same_piece(self, other, piece) }
  prove every piece in other.pieces { @pieces.has(piece) } by { has_same_piece(other, self, piece) }

  same_members_sorted(@pieces, other.pieces, (a, b) => a.precedes(b))
}

spec fn Piece.mode(self) -> Mode {
  Mode { weight: @weight.value(), exponent: @exponent.value() }
}

spec fn Piece.half(self) -> Mode {
  Mode { ..@mode(), weight: @weight.value().mul(Gaussian.half()) }
}

spec fn Piece.modes(self) -> List<Mode> {
  opaque
  [@half(), @half().conjugate()]
}

spec fn modes_of(pieces: [Piece]) -> [Mode] { pieces.flat_map(piece => piece.modes()) }

proof fn Piece.is_two_halves(self, z: Gaussian) {
  claim @coefficient(z) == @half().coefficient(z).add(@half().conjugate().coefficient(z))

  gaussian.conjugate_distributes(@weight.value(), Gaussian.half())
  gaussian.mean_is_halves(@mode().coefficient(z), @mode().conjugate().coefficient(z))
}

proof fn modes_add_up(pieces: [Piece], z: Gaussian) {
  claim exponentials.coefficient(modes_of(pieces), z) == coefficient_of(pieces, z)

  prove every piece in pieces {
    piece.coefficient(z) == exponentials.coefficient(piece.modes(), z)
  } by {
    piece.is_two_halves(z)
    sums.of_two(piece.half(), piece.half().conjugate(), mode => mode.coefficient(z))
  }

  sums.flattened(
    pieces,
    piece => piece.modes(),
    piece => piece.coefficient(z),
    mode => mode.coefficient(z),
  )
}

proof fn fraction_only_scales(a: Constant, b: Constant, factor: Rational) {
  require every z: Gaussian {
    b.coefficient(z) == Gaussian.from_real(factor).only_if(z == Gaussian.zero())
  }

  claim every z: Gaussian {
    product(a.modes(), b.modes(), z) == a.coefficient(z).scale(factor)
      and product(b.modes(), a.modes(), z) == a.coefficient(z).scale(factor)
  } by {
    exponentials.product_with_number(a.modes(), b.modes(), Gaussian.from_real(factor), z)
    exponentials.product_commutes(a.modes(), b.modes(), z)
  }
}

// Whether the pieces add up to the `earlier` ones, plus the product of `a` and `b`.
spec fn has_product(pieces: [Piece], earlier: [Piece], a: [Mode], b: [Mode]) -> Bool {
  opaque
  every z: Gaussian {
    coefficient_of(pieces, z) == coefficient_of(earlier, z).add(product(a, b, z))
  }
}

proof fn has_one_more_product(
  now: [Piece],
  before: [Piece],
  first: [Piece],
  pieces: [Piece],
  done: Int,
  other: [Mode],
) {
  require 0 <= done < pieces.size
  require has_product(before, first, modes_of(pieces[..done]), other)
  require has_product(now, before, other, pieces[done].modes())
  claim has_product(now, first, modes_of(pieces[..done + 1]), other)

  (front, last) = (modes_of(pieces[..done]), pieces[done].modes())
  unfold has_product(before, first, front, other)
  unfold has_product(now, before, other, last)
  prove identical(modes_of(pieces[..done + 1]), front + last)
  prove every z: Gaussian {
    coefficient_of(now, z) == coefficient_of(first, z).add(product(front + last, other, z))
  } by {
    exponentials.product_of_joined(front, last, other, z)
    exponentials.product_commutes(last, other, z)
    gaussian.add_associates(
      coefficient_of(first, z),
      product(front, other, z),
      product(last, other, z),
    )
  }
}

proof fn real_parts_multiply(
  before: [Piece],
  left: Piece,
  right: Piece,
  direct: Piece,
  crossed: Piece,
) {
  require direct.mode() == left.half().mul(right.mode())
  require crossed.mode() == left.half().mul(right.mode().conjugate())
  claim has_product(before + [direct] + [crossed], before, left.modes(), right.modes())

  (a, b, weight) = (left.half(), right.half(), right.weight.value())
  gaussian.conjugate_distributes(weight, Gaussian.half())
  gaussian.mul_associates(a.weight, weight, Gaussian.half())
  gaussian.mul_associates(a.weight, weight.conjugate(), Gaussian.half())
  a.conjugate_distributes(b)
  a.conjugate_distributes(b.conjugate())
  prove direct.half() == a.mul(b) and crossed.half() == a.mul(b.conjugate())
  prove b.conjugate().conjugate() == b
  prove every z: Gaussian {
    coefficient_of(before + [direct] + [crossed], z)
      == coefficient_of(before, z).add(product(left.modes(), right.modes(), z))
  } by {
    direct.is_two_halves(z)
    crossed.is_two_halves(z)
    exponentials.product_of_pairs(a, a.conjugate(), b, b.conjugate(), z)
    sums.of_two(direct, crossed, piece => piece.coefficient(z))
    sums.joined(before, [direct, crossed], piece => piece.coefficient(z))
  }
}

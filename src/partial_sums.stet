// Adding each fraction to one running sum would take time for the whole of that sum at every step,
// and unlike denominators soon make it long. So this only adds numbers of about the same length.

part proofs/partial_sums

import big
import ./algebra/rational { Rational }
import ./fraction { Fraction }

// A sum of fractions that's still being added to. Each part is so much longer than the next that
// there are only a few, and that the rest can never cancel the first.
internal type PartialSums { parts: List<Fraction> = [] }
  claim are_apart(@parts)

internal spec fn PartialSums.value(self) -> Rational {
  opaque
  total_of(@parts)
}

internal fn PartialSums.new() -> PartialSums {
  claim result.value() == Rational.zero()

  PartialSums {}
}

// A split asks this after every term, so it mustn't add up the parts.
internal fn PartialSums.is_zero(self) -> Bool {
  claim result == (@value() == Rational.zero())

  proof if @parts.size > 0 { never_cancel(@parts, Rational.zero()) }
  @parts.is_empty()
}

internal fn PartialSums.add(edit self, take number: Fraction) {
  claim @value() == (old self).value().add((old number).value())

  while not number.is_zero() {
    invariant total_of(@parts).add(number.value()) == total_of(old @parts).add((old number).value())
    decreases @parts.size

    if @parts.is_empty() or is_far_longer(@parts[@parts.size - 1], number) {
      @parts.push(number)
      return
    }

    last = @parts.pop() else never
    proof rational.add_associates(total_of(@parts), last.value(), number.value())
    number = last.add(number)
  }
}

internal fn PartialSums.finish(take self) -> Fraction {
  claim result.value() == @value()

  var parts = take @parts
  var sum = parts.pop() else return Fraction(0)
  while parts.pop() is some(part) {
    invariant total_of(parts).add(sum.value()) == (old self).value()
    decreases parts.size

    proof rational.add_associates(total_of(parts), part.value(), sum.value())
    sum = part.add(sum)
  }

  sum
}

// The extra word keeps a sum of short numbers in one part.
fn is_far_longer(a: Fraction, b: Fraction) -> Bool {
  claim if result { dwarfs(a, b) } by { longer_dwarfs(a, b) }

  a.bit_length() > 2 * b.bit_length() + 64
}

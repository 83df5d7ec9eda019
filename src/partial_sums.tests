// Lengths from one bit to thousands, so that there are often several parts.
type Length = Int where 0 <= it <= 10
data Addend { above: i8, below: u8, length: Length, is_whole: Bool }
type Addends = List<Addend> where it.size <= 8

fn Addend.exact(self) -> Fraction {
  base = if @is_whole { Fraction(7) } else { Fraction(2, 3) }
  Fraction(@above, Int(@below) + 1).mul(base.pow(1 << @length))
}

test "partial sums agree with a running sum, and know when it's zero" (addends: Addends) {
  numbers = addends.map(addend => addend.exact())
  opposites = each(numbers.reversed(), copy numbers).map(number => number.neg())
  var sums = PartialSums(), running = Fraction(0)
  for number in numbers + opposites {
    sums.add(number)
    running = running.add(number)
    expect sums.is_zero() == running.is_zero() and (copy sums).finish() == running
  }

  expect sums.is_zero()
}

test "many short numbers can cancel a long one" {
  numbers = List.filled_by(500, n => Fraction(1, n * n + 1))
  var sums = PartialSums(), whole = Fraction(0)
  for number in numbers { whole = whole.sub(number) }
  sums.add(whole)
  for number in numbers {
    expect not sums.is_zero() and sums.parts.size <= 7
    sums.add(number)
  }

  expect sums.is_zero()
}

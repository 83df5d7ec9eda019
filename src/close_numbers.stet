// How many digits a formula in decimals needs. A pulse is the gap between two starts, and a beat is
// the gap between two frequencies, so the digits that two numbers share mustn't use up the count.

import big { Integer }
import ./fraction { Fraction }
import ./rounding { Digits, Precision }
import ./term { Term }

// Two different starts, rates or frequencies.
type Pair { low: Fraction, high: Fraction }
  claim @low.value().is_below(@high.value())

// Returns the count that was asked for, with a digit more for each power of ten in the largest
// ratio of a pair's size to its gap, and one more if a pair would still look alike.
pub fn digits_to_show(terms: [Term], asked: Digits) -> Precision {
  pairs = neighbors(terms.map(term => term.shape.start))
    + neighbors(terms.map(term => term.shape.rate))
    + neighbors(terms.map(term => term.shape.frequency))

  var largest = Integer.from_int(1)
  for pair in pairs {
    ratio = pair.whole_ratio()
    if ratio.compare(largest) > 0 { largest = ratio }
  }

  // Two digits beyond those that are added make every gap more than a unit of the last. So a pair
  // can only look alike if just one was asked for, and one more always tells it apart.
  count = asked + "{largest}".size - 1
  if asked == 1 and pairs.any(pair => pair.looks_alike(count)) { count + 1 } else { count }
}

// Pairs each number with the next higher. No other pair can have the largest ratio, if that's above
// 1, or look alike unless one of these does.
fn neighbors(take numbers: List<Fraction>) -> List<Pair> {
  numbers.sort_with((a, b) => a.compare(b) < 0)
  var pairs = List<Pair>()
  for at in 1..numbers.size {
    (low, high) = (numbers[at - 1], numbers[at])
    if low.compare(high) < 0 { pairs.push(Pair { low, high }) }
  }

  pairs
}

// Returns the larger size divided by the gap, rounded down.
fn Pair.whole_ratio(self) -> Integer {
  (low, high) = (@low.numerator.mul(@high.denominator), @high.numerator.mul(@low.denominator))
  larger = if low.magnitude.compare(high.magnitude) > 0 { low.abs() } else { high.abs() }
  (larger.div_rem_floor(high.sub(low)) else never).quotient
}

fn Pair.looks_alike(self, digits: Precision) -> Bool {
  rounding.to_scientific(@low, digits).same_value(rounding.to_scientific(@high, digits))
}

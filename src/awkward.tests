// Values for tests to generate, from the numbers that samples.tests leaves out: thirds, numbers
// from practice, and near misses. Floats can't model these well, so their tests compare exactly.

import ./constant { Constant }
import ./fraction { Fraction }
import ./signal { Signal }
import ./term { Amplitude, Shape, Term }

pub type Pick = Int where 0 <= it <= 4

// A near miss is off by one in this decimal place.
pub type MissedPlace = Int where 1 <= it <= 40

// Most numbers come from a short list, so that they often coincide or just miss each other.
pub type Number = listed(Pick) | near(Pick, MissedPlace) | ratio(i16, u16)

const rates: [Str; 5] = ["0", "-1/3", "-10000/47", "2/3", "-0.000121"]
const frequencies: [Str; 5] = ["0", "314.159265", "1/3", "-1/3", "355/113"]
const times: [Str; 5] = ["0", "1/3", "0.02", "-2/3", "1/44100"]
const sizes: [Str; 5] = ["1", "0", "-1/3", "325.269", "0.0000047"]

fn Number.among(self, list: [Str; 5]) -> Fraction {
  match self {
    :listed(pick) => Fraction.parse(list[pick]) else panic("each listed number is a fraction")
    :near(pick, place) => Number.listed(pick).among(list).add(Fraction(-1, 10).pow(place))
    :ratio(above, below) => Fraction(above, Int(below) + 1000)
  }
}

pub fn Number.as_rate(self) -> Fraction { @among(rates) }
pub fn Number.as_frequency(self) -> Fraction { @among(frequencies) }
pub fn Number.as_time(self) -> Fraction { @among(times) }
pub fn Number.as_size(self) -> Fraction { @among(sizes) }

pub type HighPower = Int where 0 <= it <= 7

pub data AwkwardTerm {
  rate: Number,
  frequency: Number,
  power: HighPower,
  start: Number,
  cosine: Number,
  sine: Number,
}

pub type Awkward = List<AwkwardTerm> where it.size <= 10

// The operands of a product or a convolution, whose sizes multiply.
pub type Short = List<AwkwardTerm> where 1 <= it.size <= 2

pub fn AwkwardTerm.exact(self) -> Term {
  Term {
    shape: Shape {
      rate: @rate.as_rate(),
      frequency: @frequency.as_frequency(),
      power: @power,
      start: @start.as_time(),
    },
    amplitude: Amplitude { cosine: Constant(@cosine.as_size()), sine: Constant(@sine.as_size()) },
  }
}

pub fn awkward_signal(terms: [AwkwardTerm]) -> Signal { Signal(terms.map(term => term.exact())) }

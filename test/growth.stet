// Tries every operation on signals that are each large in a different way. No answer here is much
// larger than its signal, so each should take a fraction of a second. One whose time grew as the
// square of the size would take a minute or so.

import signals { Constant, Fraction, Signal }
import ./helpers/long_sums { sum_by_halves }
import ./helpers/report { Report }

const size = 10_000
const cpu_limit = 10s

type Family = pulses | bursts | ringing | many_frequencies | many_phases

type Operation =
  | merge
  | add
  | scale
  | delay
  | mul
  | convolve
  | integrate
  | differentiate
  | split
  | evaluate
  | print
  | print_in_decimals

fn main() {
  var report = Report()
  for family in Family.all {
    parts = List.filled_by(size, n => family.part(Fraction(n + 1)))
    signal = sum_by_halves(parts)
    for operation in Operation.all {
      case = "{family.name}, {operation.name}"
      report.check(case, () => operation.is_right(signal, parts), cpu_limit)
    }
  }

  report.finish()
}

// Returns the nth of the small signals that a family's large one is the sum of.
fn Family.part(self, n: Fraction) -> Signal {
  match self {
    :pulses => signals.pulse("1/2").delay(n)
    :bursts => signals.exponential("-1").mul(signals.pulse("1/2").delay(n))
    :ringing => signals.sine("1").delay(n)
    :many_frequencies => signals.cosine(n).mul(signals.step().delay("1"))
    :many_phases => signals.cosine("1").delay(n.neg()).mul(signals.step())
  }
}

// Applies the operation to f, which is the sum of the parts, and checks the answer by a law.
fn Operation.is_right(self, f: Signal, parts: [Signal]) -> Bool {
  // Every part has started by then.
  late = Fraction(size + 1)
  match self {
    :merge => Signal.sum(parts) == f
    :add => f.add(f).sub(f) == f
    :scale => f.scale("1/3") == f.mul_constant(Constant("1/3"))
    :delay => f.delay("1/3").delay("-1/3") == f
    :mul => f.mul(signals.step().delay(late)).exact_at(late) == f.exact_at(late)
    :convolve => {
      response = f.convolve(signals.exponential("-2"))
      response.derivative().add(response.scale("2")) == f
    }
    :integrate => f.integral().derivative() == f
    :differentiate => f.derivative().integral().add(f.jumps()) == f
    :split => {
      sides = f.split()
      sides.fading.add(sides.persisting) == f
    }
    :evaluate => f.at(late).is_finite()
    :print => "{f}".size > size
    :print_in_decimals => {
      text = f.in_decimals(100) catch _ { return false }
      text.count("u(") == "{f}".count("u(")
    }
  }
}

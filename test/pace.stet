// Checks that one call is about as fast as the quick way to get the same answer by hand. Each limit
// comes from timing that way first, so it suits any machine.

import signals { Constant, Fraction, Signal }
import ./helpers/long_sums { pulse_train, sum_by_halves }
import ./helpers/readme
import ./helpers/report { Report, timed }

// How many times as long as the quick way a call may take, which leaves room for noise.
const slack = 3

fn main() {
  var report = Report()
  add_like_terms(edit report)
  merge_every_way(edit report)
  gate_high_powers(edit report)
  gate_every_kind(edit report)
  gate_long_signals(edit report)
  report.finish()
}

fn limit_for(quick: Duration) -> Duration { quick * slack + 100ms }

fn add_like_terms(edit report: Report) {
  steps = List.filled_by(50_000, n => signals.step().scale(Fraction(1, (n + 1) * (n + 1) + 1)))
  (level, to_add) = timed(() => sum_by_halves(steps))
  report.check("50,000 scaled steps", () => {
    Signal.sum(steps) == level and level.at("1") == 1.0766540476685824
  }, limit_for(to_add))

  circuit = readme.circuit()
  harmonics = List.filled_by(10_000, n => {
    signals.sine(Fraction(2 * n + 1).mul("314.159265")).scale(Fraction(1, 2 * n + 1))
  })

  wave = Signal.sum(harmonics)
  (response, to_respond) = timed(() => sum_by_halves(harmonics.map(x => circuit.response(x))))
  report.check(
    "a square wave through a circuit",
    () => circuit.response(wave) == response,
    limit_for(to_respond),
  )
}

// Lists of numbers whose running sum is far longer than most of them.
type Numbers = unlike_denominators | cancelling | long_fraction_first | long_whole_number_first

fn Numbers.list(self, count: Int) -> List<Fraction> {
  List.filled_by(count, n => match self {
    :unlike_denominators => Fraction(1, n * n + 1).pow(2)
    :cancelling => Fraction(if n < count / 2 { 1 } else { -1 }, (n % (count / 2)).pow(2) + 1).pow(3)
    :long_fraction_first => if n == 0 { Fraction(2, 3).pow(200_000) } else { Fraction(n, 7) }
    :long_whole_number_first => if n == 0 { Fraction(3).pow(1_000_000) } else { Fraction(n) }
  })
}

// The calls that can merge any number of like terms.
type Merge = signals | constants | value | jumps | product | convolution | split

// Has the call add up the numbers, in their order.
fn Merge.total(self, numbers: [Fraction]) -> Constant {
  (step, late) = (signals.step(), Fraction(numbers.size))
  match self {
    :signals => weighted(numbers, _ => copy step).exact_at(late)
    :constants => Constant.sum(numbers.map(number => Constant(number)))
    :value => weighted(numbers, k => step.delay(k)).exact_at(late)
    :jumps => weighted(numbers, k => signals.cosine(k)).jumps().exact_at(late)
    :product => weighted(numbers, k => step.delay(k)).mul(step.delay(late)).exact_at(late)
    :convolution => {
      lags = weighted(numbers, k => signals.exponential(k.neg()).scale(k))
      lags.convolve(step).split().persisting.exact_at(late)
    }

    // A split works from the last start back.
    :split => weighted(numbers, k => step.delay(k.neg())).split().persisting.exact_at(late)
  }
}

// Returns the first number times part(1), plus the second times part(2), and so on.
fn weighted(numbers: [Fraction], part: fn(Fraction) -> Signal) -> Signal {
  Signal.sum(List.filled_by(numbers.size, n => part(Fraction(n + 1)).scale(numbers[n])))
}

fn merge_every_way(edit report: Report) {
  count = 20_000

  // This is what each call costs apart from the length of its sum.
  ones = List.filled(count, Fraction(1))
  overheads = Merge.all.map(merge => timed(() => merge.total(ones)).1)
  for kind in Numbers.all {
    numbers = kind.list(count)
    (level, to_add) =
      timed(() => sum_by_halves(numbers.map(number => signals.step().scale(number))))
    for at, merge in Merge.all {
      report.check("{kind.name}, {merge.name}", () => {
        merge.total(numbers) == level.exact_at("0")
      }, limit_for(to_add + overheads[at]))
    }
  }
}

// Returns the impulse response of that many equal lags, which is one term.
fn lags(count: Int) -> Signal {
  lag = signals.exponential("-1/10").scale("1/10")
  var chain = copy lag
  for _ in 1..count { chain = chain.convolve(lag) }
  chain
}

// Compares the product, in both orders, with multiplying by one of the gate's terms at a time.
fn check_product(edit report: Report, what: Str, f: Signal, gate: Signal) {
  (product, quick) = timed(() => Signal.sum(gate.terms.map(term => f.mul(Signal([term])))))
  report.check(what, () => f.mul(gate) == product, limit_for(quick))
  report.check("{what}, the other way", () => gate.mul(f) == product, limit_for(quick))
}

fn gate_high_powers(edit report: Report) {
  (power, train) = (signals.power(500), pulse_train(10))
  check_product(edit report, "t^500 times 10 pulses", power, train)
  report.check(
    "its value",
    () => power.mul(train).at("1.25") == 2.851060964896706e48,
    limit_for(1s),
  )
  check_product(edit report, "50 lags times 1,000 pulses", lags(50), pulse_train(1000))
}

// Returns copies of f that start at 1/3, 4/3 and so on, between the edges of a train's pulses.
fn repeated(f: Signal, count: Int) -> Signal {
  Signal.sum(List.filled_by(count, n => f.delay(Fraction(3 * n + 1, 3))))
}

// Signals with few terms, which become many when they're written from a later start.
type Sparse = ringing | two_powers | among_pulses | repeated_lags | unlike_denominators

fn Sparse.signal(self) -> Signal {
  match self {
    :ringing => lags(100).mul(signals.sine("3"))
    :two_powers => signals.power(200).sub(signals.power(100).delay("-1/7"))
    :among_pulses => signals.power(200).add(repeated(signals.pulse("1/2"), 30))
    :repeated_lags => repeated(lags(50), 20)
    :unlike_denominators => Signal.sum(List.filled_by(30, n => {
      signals.power(60).scale(Fraction(1, n * n + 1).pow(20)).delay(Fraction(-n))
    }))
  }
}

fn gate_every_kind(edit report: Report) {
  for kind in Sparse.all {
    check_product(edit report, "{kind.name} times pulses", kind.signal(), pulse_train(20))
  }
}

// These have many terms that add up to few, so a term at a time would take time as the square of
// their number. The quick way is ten products of a tenth of the length.
fn gate_long_signals(edit report: Report) {
  burst = lags(6).mul(signals.pulse("1/2"))
  for (name, part) in [
    ("bursts", burst),
    ("ramps", signals.power(1)),
    ("powers", signals.power(6)),
  ] {
    (short, short_train) = (repeated(part, 200), pulse_train(200))
    (_, quick) = timed(() => List.filled_by(10, _ => short.mul(short_train)))
    (f, train) = (repeated(part, 2000), pulse_train(2000))
    report.check("2,000 {name} times as many pulses", () => {
      f.mul(train).exact_at("1.4") == f.exact_at("1.4")
    }, limit_for(quick))
  }
}

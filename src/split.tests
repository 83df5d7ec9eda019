import ./awkward { Awkward, Number, Short, awkward_signal }
import ./constant { Constant }
import ./fraction { Fraction }
import ./samples { Sample, Switched, between, defined_value, signal_of }
import ./signal { Signal, Split, step_at }

test "a split loses nothing, and puts each term on the right side" (f: Sample, g: Sample) {
  signal = each(signal_of(f), signal_of(f).mul(signal_of(g)))
  Split { fading, persisting } = signal.split()
  expect fading.add(persisting) == signal
  expect fading.at("1000000") == 0.0
  expect persisting.terms.all(term => not term.shape.rate.is_negative())
  expect persisting.is_zero() == (signal.at("1000000") == 0.0)
  expect fading.split().persisting.is_zero() and persisting.split().fading.is_zero()
}

test "what happens for a while doesn't change what persists" (f: Sample, g: Sample) {
  late = step_at("2")
  burst = signal_of(g).sub(signal_of(g).mul(late))
  before = signal_of(f).split().persisting
  after = signal_of(f).add(burst).split().persisting
  expect burst.split().persisting.is_zero()
  expect after.mul(late) == before.mul(late)
}

test "an awkward split leaves only decay in what fades" (f: Awkward, g: Short) {
  // Every sample has started by the time of this step, which switches g off.
  late = step_at("40")
  burst = awkward_signal(g).sub(awkward_signal(g).mul(late))
  signal = awkward_signal(f).add(burst)
  Split { fading, persisting } = signal.split()
  expect fading.add(persisting) == signal
  expect fading.mul(late).terms.all(term => term.shape.rate.is_negative())
  expect persisting.terms.all(term => not term.shape.rate.is_negative())
  expect persisting.is_zero() == signal.mul(late).terms.all(term => term.shape.rate.is_negative())
}

// A formula of one rate and frequency has two unknowns for each power, so it's fixed by that many
// evenly spaced values. These are enough for any sample, and come after all its starts.
fn late_values(terms: [Term]) -> List<Constant> {
  List.filled_by(16, n => Constant.sum(terms.map(term => defined_value(term, Fraction(50 + n)))))
}

// The model: tries each start in turn, and compares formulas without restarting any term.
fn modeled_persisting(signal: Signal) -> Signal {
  lasting = signal.terms.filter(term => not term.shape.rate.is_negative())
  groups = lasting.group_by(term => (term.shape.rate, term.shape.frequency))
  Signal.sum(groups.map((_, alike) => {
    long_run = late_values(alike)
    for start in alike.map(term => term.shape.start) {
      begun = alike.filter(term => term.shape.start.compare(start) <= 0)
      if late_values(begun) == long_run { return Signal(begun).mul(step_at(start)) }
    }

    panic("the last start always qualifies")
  }))
}

test "what persists agrees with the model" (f: Switched, g: Switched) {
  signal = each(f.signal(), f.signal().add(g.signal()))
  expect signal.split().persisting == modeled_persisting(signal)
}

test "what persists of an awkward signal agrees with the model" (
  f: Short,
  off: Number,
  on: Number,
) {
  signal = awkward_signal(f).sub(between(awkward_signal(f), off.as_time(), on.as_time()))
  expect signal.split().persisting == modeled_persisting(signal)
}

test "of any four formulas in a row, the last persists from where it first appears" {
  level = step_at("0")
  formulas = [Signal.zero(), level, level.integral(), level.integral().add(level)]
  picks = [each(0..4), each(0..4), each(0..4), each(0..4)]
  lasting = formulas[picks[3]]
  passing = List.filled_by(3, n => between(formulas[picks[n]], Fraction(n), Fraction(n + 1)))
  first = picks.find(picks[3]) else panic("it's one of the picks")
  expect Signal.sum(passing).add(lasting.mul(step_at("3"))).split().persisting
    == lasting.mul(step_at(Fraction(first)))
}

test "a later disturbance that tends to zero leaves what persists as it was" (
  f: Switched,
  g: Sample,
) {
  persisting = f.signal().split().persisting
  decaying = Signal(signal_of(g).terms.filter(term => term.shape.rate.is_negative()))
  passing = between(signal_of(g), "-1", "3/2").add(decaying).delay("1")  // It's 0 before t = 0.
  begun = persisting.terms.last().map(term => term.shape.start) else Fraction(-2)
  disturbance = passing.delay(begun.add(each(Fraction(1, 1000), Fraction(1, 2), Fraction(100))))
  expect f.signal().add(disturbance).split().persisting == persisting
}

test "a delay moves both parts of a split" (f: Switched, delay: Number) {
  (parts, time) = (f.signal().split(), delay.as_time())
  expect f.signal().delay(time).split()
    == Split { fading: parts.fading.delay(time), persisting: parts.persisting.delay(time) }
}

test "what fades of a switched signal tends to zero, and neither part splits again" (f: Switched) {
  Split { fading, persisting } = f.signal().split()
  expect fading.mul(step_at("2")).terms.all(term => term.shape.rate.is_negative())
  expect fading.split() == Split { fading, persisting: Signal.zero() }
  expect persisting.split() == Split { fading: Signal.zero(), persisting }
}

import ./awkward { Awkward, AwkwardTerm, Number, Short, awkward_signal }
import ./samples { Halves, Quarters, Sample, exact, is_close, model_at, signal_of }

test "sums, multiples and delays agree with the model" (
  f: Sample,
  g: Sample,
  n: Halves,
  time: Quarters,
) {
  (a, b) = (signal_of(f), signal_of(g))
  (exact_time, t) = (Fraction(time, 4), F64(time) / 4.0)
  expect is_close(a.at(exact_time), model_at(f, t))
  expect is_close(a.add(b).at(exact_time), model_at(f, t) + model_at(g, t))
  expect is_close(a.sub(b).at(exact_time), model_at(f, t) - model_at(g, t))
  expect is_close(a.scale(exact(n)).at(exact_time), model_at(f, t) * F64(n) / 2.0)
  expect is_close(a.delay(exact(n)).at(exact_time), model_at(f, t - F64(n) / 2.0))
  expect is_close(a.mul_constant(Constant.sin("1")).at(exact_time), model_at(f, t) * (1.0).sin())
}

test "a sum has one form, however it's built" (f: Sample, g: Sample, h: Sample) {
  (a, b, c) = (signal_of(f), signal_of(g), signal_of(h))
  expect a.add(b).add(c) == Signal.sum([c, b, a])
  expect a.add(b).sub(b) == a
  expect Signal(a.terms.reversed()) == a
}

test "a product's value is the product of the values" (f: Sample, g: Sample, time: Quarters) {
  (a, b) = (signal_of(f), signal_of(g))
  (exact_time, t) = (Fraction(time, 4), F64(time) / 4.0)
  product = a.mul(b)
  expect is_close(product.at(exact_time), model_at(f, t) * model_at(g, t))
  expect product.exact_at(exact_time) == a.exact_at(exact_time).mul(b.exact_at(exact_time))
}

test "a product has one form, however it's built" (f: Sample, g: Sample, h: Sample) {
  (a, b, c) = (signal_of(f), signal_of(g), signal_of(h))
  expect a.mul(b) == b.mul(a)
  expect a.mul(b).mul(c) == a.mul(b.mul(c))
  expect a.mul(b.add(c)) == a.mul(b).add(a.mul(c))
}

test "a product is the same a term at a time" (f: Switched, g: AwkwardTerm) {
  // What has begun is worth merging at some of the gate's starts, and not at others.
  signal = each(f.signal(), f.signal().add(awkward_signal([g])))
  gate = Signal.sum(List.filled_by(5, n => step_at(Fraction(2 * n - 2, 3)).scale(Fraction(n + 1))))
  product = Signal.sum(gate.terms.map(term => signal.mul(Signal([term]))))
  expect signal.mul(gate) == product and gate.mul(signal) == product
}

test "a derivative is the slope just after each time" (f: Sample, time: Quarters) {
  (signal, t, tiny) = (signal_of(f), Fraction(time, 4), Fraction(1, 10).pow(20))
  rise = signal.exact_at(t.add(tiny)).sub(signal.exact_at(t))
  expect is_close(signal.derivative().at(t), rise.to_float() * 1e20)
}

test "the value just before a time is the limit of earlier ones" (f: Sample, time: Quarters) {
  (signal, t, tiny) = (signal_of(f), Fraction(time, 4), Fraction(1, 10).pow(20))
  expect is_close(signal.exact_before(t).to_float(), signal.at(t.sub(tiny)))

  jump = signal.jumps().exact_at(t).sub(signal.jumps().exact_at(t.sub(tiny)))
  expect signal.exact_before(t).add(jump) == signal.exact_at(t)
}

test "derivatives and integrals undo each other" (f: Sample, g: Sample) {
  signal = each(signal_of(f), signal_of(f).mul(signal_of(g)))
  expect signal.integral().derivative() == signal
  expect signal.integral().jumps().is_zero()
  expect signal.derivative().integral().add(signal.jumps()) == signal
}

test "derivatives follow the product rule" (f: Sample, g: Sample) {
  (a, b) = (signal_of(f), signal_of(g))
  expect a.mul(b).derivative() == a.derivative().mul(b).add(a.mul(b.derivative()))
}

test "a split loses nothing, and puts each term on the right side" (f: Sample, g: Sample) {
  signal = each(signal_of(f), signal_of(f).mul(signal_of(g)))
  Split { fading, persisting } = signal.split()
  expect fading.add(persisting) == signal
  expect fading.at("1000000") == 0.0
  expect persisting.terms.all(term => not term.shape.rate.is_negative())
  expect persisting.is_zero() == (signal.at("1000000") == 0.0)
  expect fading.split().persisting.is_zero() and persisting.split().fading.is_zero()
}

test "what happens for a while doesn't change what persists" (f: Sample, g: Sample) {
  late = step_at("2")
  burst = signal_of(g).sub(signal_of(g).mul(late))
  before = signal_of(f).split().persisting
  after = signal_of(f).add(burst).split().persisting
  expect burst.split().persisting.is_zero()
  expect after.mul(late) == before.mul(late)
}

// The model: a term's value as its definition gives it, with no merging and no complex numbers.
fn defined_value(term: Term, time: Fraction) -> Constant {
  Term { shape, amplitude } = term
  x = time.sub(shape.start)
  if x.is_negative() { return Constant.zero() }
  angle = shape.frequency.mul(x)
  wave = amplitude.cosine.mul(Constant.cos(angle)).add(amplitude.sine.mul(Constant.sin(angle)))
  wave.mul(Constant.exp(shape.rate.mul(x))).scale(x.pow(shape.power))
}

test "awkward sums and delays have exactly their terms' values" (
  f: Awkward,
  g: Awkward,
  time: Number,
  delay: Number,
) {
  (a, b, t) = (awkward_signal(f), awkward_signal(g), time.as_time())
  expect a.exact_at(t) == Constant.sum(f.map(term => defined_value(term.exact(), t)))
  expect a.sub(b).exact_at(t) == a.exact_at(t).sub(b.exact_at(t))
  expect a.delay(delay.as_time()).exact_at(t) == a.exact_at(t.sub(delay.as_time()))
  expect a.add(b) == b.add(a) and a.add(b).sub(b) == a
}

test "awkward products are exact" (f: Awkward, g: Short, h: AwkwardTerm, time: Number) {
  (a, b, c, t) = (awkward_signal(f), awkward_signal(g), awkward_signal([h]), time.as_time())
  product = a.mul(b)
  expect product.exact_at(t) == a.exact_at(t).mul(b.exact_at(t))
  expect product == b.mul(a)
  expect a.mul(b.add(c)) == product.add(a.mul(c))
  expect product.derivative() == a.derivative().mul(b).add(a.mul(b.derivative()))
}

test "awkward derivatives and integrals undo each other" (f: Awkward) {
  signal = awkward_signal(f)
  integral = signal.integral()
  expect integral.derivative() == signal and integral.jumps().is_zero()
  expect signal.derivative().integral().add(signal.jumps()) == signal
}

test "an awkward split leaves only decay in what fades" (f: Awkward, g: Short) {
  // Every sample has started by the time of this step, which switches g off.
  late = step_at("40")
  burst = awkward_signal(g).sub(awkward_signal(g).mul(late))
  signal = awkward_signal(f).add(burst)
  Split { fading, persisting } = signal.split()
  expect fading.add(persisting) == signal
  expect fading.mul(late).terms.all(term => term.shape.rate.is_negative())
  expect persisting.terms.all(term => not term.shape.rate.is_negative())
  expect persisting.is_zero() == signal.mul(late).terms.all(term => term.shape.rate.is_negative())
}

fn Signal.between(self, start: Fraction, end: Fraction) -> Signal {
  @mul(step_at(start).sub(step_at(end)))
}

// A formula of one rate and frequency has two unknowns for each power, so it's fixed by that many
// evenly spaced values. These are enough for any sample, and come after all its starts.
fn late_values(terms: [Term]) -> List<Constant> {
  List.filled_by(16, n => Constant.sum(terms.map(term => defined_value(term, Fraction(50 + n)))))
}

// The model: tries each start in turn, and compares formulas without restarting any term.
fn modeled_persisting(signal: Signal) -> Signal {
  lasting = signal.terms.filter(term => not term.shape.rate.is_negative())
  groups = lasting.group_by(term => (term.shape.rate, term.shape.frequency))
  Signal.sum(groups.map((_, alike) => {
    long_run = late_values(alike)
    for start in alike.map(term => term.shape.start) {
      begun = alike.filter(term => term.shape.start.compare(start) <= 0)
      if late_values(begun) == long_run { return Signal(begun).mul(step_at(start)) }
    }

    panic("the last start always qualifies")
  }))
}

// Random terms seldom return to an earlier formula, but a signal that's switched on and off does.
data Switched { sample: Sample, is_off: [Bool; 4] }

fn Switched.signal(self) -> Signal {
  var signal = signal_of(@sample)
  for n, is_off in @is_off {
    if is_off {
      signal = signal.sub(signal.between(Fraction(n, 2), Fraction(n + 1, 2)))
    }
  }

  signal
}

test "what persists agrees with the model" (f: Switched, g: Switched) {
  signal = each(f.signal(), f.signal().add(g.signal()))
  expect signal.split().persisting == modeled_persisting(signal)
}

test "what persists of an awkward signal agrees with the model" (
  f: Short,
  off: Number,
  on: Number,
) {
  signal = awkward_signal(f).sub(awkward_signal(f).between(off.as_time(), on.as_time()))
  expect signal.split().persisting == modeled_persisting(signal)
}

test "of any four formulas in a row, the last persists from where it first appears" {
  level = step_at("0")
  formulas = [Signal.zero(), level, level.integral(), level.integral().add(level)]
  picks = [each(0..4), each(0..4), each(0..4), each(0..4)]
  lasting = formulas[picks[3]]
  passing = List.filled_by(3, n => formulas[picks[n]].between(Fraction(n), Fraction(n + 1)))
  first = picks.find(picks[3]) else panic("it's one of the picks")
  expect Signal.sum(passing).add(lasting.mul(step_at("3"))).split().persisting
    == lasting.mul(step_at(Fraction(first)))
}

test "a later disturbance that tends to zero leaves what persists as it was" (
  f: Switched,
  g: Sample,
) {
  persisting = f.signal().split().persisting
  decaying = Signal(signal_of(g).terms.filter(term => term.shape.rate.is_negative()))
  passing = signal_of(g).between("-1", "3/2").add(decaying).delay("1")  // It's 0 before t = 0.
  begun = persisting.terms.last().map(term => term.shape.start) else Fraction(-2)
  disturbance = passing.delay(begun.add(each(Fraction(1, 1000), Fraction(1, 2), Fraction(100))))
  expect f.signal().add(disturbance).split().persisting == persisting
}

test "a delay moves both parts of a split" (f: Switched, delay: Number) {
  (parts, time) = (f.signal().split(), delay.as_time())
  expect f.signal().delay(time).split()
    == Split { fading: parts.fading.delay(time), persisting: parts.persisting.delay(time) }
}

test "what fades of a switched signal tends to zero, and neither part splits again" (f: Switched) {
  Split { fading, persisting } = f.signal().split()
  expect fading.mul(step_at("2")).terms.all(term => term.shape.rate.is_negative())
  expect fading.split() == Split { fading, persisting: Signal.zero() }
  expect persisting.split() == Split { fading: Signal.zero(), persisting }
}

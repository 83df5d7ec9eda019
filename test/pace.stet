// Checks that one call is about as fast as the quick way to get the same answer by hand. Each limit
// comes from timing that way first, so it suits any machine.

import signals { Fraction, Signal, System }
import tasks

// How many times as long as the quick way a call may take, which leaves room for noise.
const slack = 3

data Failed { cases: List<Text> }

type Report { failed: List<Text> = [] }

fn main() {
  var report = Report {}
  add_like_terms(edit report)
  if not report.failed.is_empty() { fail Failed { cases: report.failed } }
}

fn Report.check(edit self, what: Str, quick: Duration, is_right: fn() -> Bool) {
  began = Clock.monotonic()
  outcome = try_in_time(quick * slack + 100ms, is_right)
  Log.line("{what}: {outcome} after {Clock.monotonic() - began}, against {quick}")
  if outcome != "right" { @failed.push("{what}: {outcome}") }
}

fn try_in_time(cpu_limit: Duration, is_right: fn() -> Bool) -> Text {
  limits = tasks.Limits { cpu: :total(cpu_limit) }
  was_right = tasks.isolated(limits: limits, () => is_right()) catch tasks.StopReport(_) {
    return "stopped"
  }

  if was_right { "right" } else { "wrong" }
}

fn timed<T: Owned>(work: fn() -> T) -> (T, Duration) {
  began = Clock.monotonic()
  answer = work()
  (answer, Clock.monotonic() - began)
}

fn sum_by_halves(parts: [Signal]) -> Signal {
  decreases parts.size

  if parts.size < 2 { return Signal.sum(parts) }
  sum_by_halves(parts[..parts.size / 2]).add(sum_by_halves(parts[parts.size / 2..]))
}

fn add_like_terms(edit report: Report) {
  steps = List.filled_by(50_000, n => signals.step().scale(Fraction(1, (n + 1) * (n + 1) + 1)))
  (level, to_add) = timed(() => sum_by_halves(steps))
  report.check("50,000 scaled steps", to_add, () => {
    Signal.sum(steps) == level and level.at("1") == 1.0766540476685824
  })

  circuit = System(["1", "4.7e-5", "4.7e-9"], ["1"], digits: 6)
  harmonics = List.filled_by(10_000, n => {
    signals.sine(Fraction(2 * n + 1).mul("314.159265")).scale(Fraction(1, 2 * n + 1))
  })

  wave = Signal.sum(harmonics)
  (response, to_respond) = timed(() => sum_by_halves(harmonics.map(x => circuit.response(x))))
  report.check(
    "a square wave through a circuit",
    to_respond,
    () => circuit.response(wave) == response,
  )
}

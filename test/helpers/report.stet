// How a script runs each of its cases within a limit, and reports on them.

import signals { Refusal }
import tasks

pub type Report { failed: List<Text> = [] }

pub data Failed { cases: List<Text> }

type Outcome = right | wrong | refused(Refusal) | stopped(tasks.StopReport)

Outcome is Shown {
  fn text(self) -> Text {
    match self {
      :right => "right"
      :wrong => "wrong"
      :refused(refusal) => "refused ({refusal})"
      :stopped(stop) => "stopped ({stop})"
    }
  }
}

pub fn Report.new() -> Report { Report {} }

// Runs a case and logs how it went. If it fails, the script goes on, and `finish` fails.
pub fn Report.check(
  edit self,
  what: Str,
  is_right: fn() -> Bool fails Refusal,
  cpu_limit: Duration = 10s,
) {
  (outcome, elapsed) = timed(() => outcome_within(cpu_limit, is_right))
  Log.line("{what}: {outcome} after {elapsed}, with a limit of {cpu_limit}")
  if outcome is not :right { @failed.push("{what}: {outcome}") }
}

pub fn Report.finish(take self) {
  if not @failed.is_empty() { fail Failed { cases: @failed } }
}

fn outcome_within(cpu_limit: Duration, is_right: fn() -> Bool fails Refusal) -> Outcome {
  limits = tasks.Limits { cpu: :total(cpu_limit) }
  was_right = tasks.isolated(limits: limits, () => is_right()) catch failure {
    return match failure {
      Refusal(refusal) => :refused(refusal)
      tasks.StopReport(stop) => :stopped(stop)
    }
  }

  if was_right { :right } else { :wrong }
}

// Returns the work's answer, and how long it took.
pub fn timed<T: Owned>(work: fn() -> T) -> (T, Duration) {
  began = Clock.monotonic()
  answer = work()
  (answer, Clock.monotonic() - began)
}

import signals { System }
import system { FakeLog }

with Log = FakeLog.new()

test "a report passes if every case is right" {
  var report = Report()
  report.check("sum", () => true)
  expect report.finish() succeeds
}

test "a report goes on past a case that's wrong or refused, and fails in the end" {
  var report = Report()
  report.check("sum", () => false)
  report.check("system", () => System([], []).order() == 0)
  report.check("product", () => true)
  expect report.failed == ["sum: wrong", "system: refused (the left side is all zero)"]
  expect report.finish() fails Failed { .. }
}

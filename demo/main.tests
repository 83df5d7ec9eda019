import system { FakeStdout }

test "the demo shows cooling, charging and resonance" {
  var stdout = FakeStdout.new()
  with Console = edit stdout { main() }
  lines = stdout.out.utf8_lossy().lines().map(line => "{line}")
  expect lines.has("  at 5 min:    20 + 70 e^(-1/2) = 62.46")
  expect lines.has("  8 s  0.319 |###")
  expect lines.has("  at 2: (1/4) t sin(2t) u(t)")
}

// Signals with many parts, for the scripts.

import signals { Fraction, Signal }

// Returns pulses of width 1/2 that start at 0, 1, 2 and so on.
pub fn pulse_train(count: Int) -> Signal {
  Signal.sum(List.filled_by(count, n => signals.pulse("1/2").delay(Fraction(n))))
}

// Only adds two signals at a time, so that it doesn't depend on how fast many terms are merged.
pub fn sum_by_halves(parts: [Signal]) -> Signal {
  decreases parts.size

  if parts.size < 2 { return Signal.sum(parts) }
  sum_by_halves(parts[..parts.size / 2]).add(sum_by_halves(parts[parts.size / 2..]))
}

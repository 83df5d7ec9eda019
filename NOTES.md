# Notes

## Open questions
- **Should the derivative of a jump be an impulse?** SPEC.md lists no impulses among the signals,
  and they have no value and no product with a step. So `derivative` is the ordinary slope, and
  `jumps` returns what the slope leaves out. If impulses are wanted, `mul` and `at` have to be able
  to fail.
- **Does a pulse fade?** Its two steps each last forever, but their sum doesn't. `split` goes by what
  the signal does in the long run, and not term by term, so a pulse fades.
- **When should what persists begin?** SPEC.md doesn't say. Each level or wave persists from the last
  start of its terms, so a pulse can move it. A step with a pulse from t = 1000 to 1001 persists as
  `u(t - 1001)`, and all that came before counts as fading. The alternative is to write the long-run
  formula from t = 0, here `u(t)`. The split of a sum would then be the sum of the splits, but a
  signal that starts late would persist from before it began.
- **Should `at` answer for powers in the billions?** It rounds the exact value, whose digits grow with
  the power. `power(10_000_000).at("0.999")` takes about a second to return 0, and a power of 2^56
  runs until memory is gone. The alternatives are a lower limit on powers, or a second way to
  evaluate that rounds as it goes.

## Rules that must always hold
1. Terms with the same rate, frequency, power and start are merged, and no term is zero. Fractions are
   in lowest terms, and terms are in one fixed order, which `==`, `mul`, `split` and printing rely on.
2. Two signals that have the same values have the same formula, however they were built. So
   convolution gives exactly the same formula in either order.
3. Resonance happens when rates and frequencies are exactly equal, and never when they're only close.
4. Nothing is rounded in a formula. A sum, product, delay, derivative, integral or convolution is the
   true one.
5. A value is right to the last digit or so of a float, even where huge terms cancel.
6. What fades and what persists add up to the signal. The first tends to zero, and the second is zero
   if the signal tends to zero.
7. The printed formula means the signal that it was printed from.
8. Merging terms takes time roughly in proportion to their size, however many of them are alike.

## Other rules
- Every signal has a start, which may be negative. There's no wave that has been going forever.
- In a split, the terms of one rate and frequency that don't decay persist from the last of their
  starts. So `u(t) + u(t - 1)` is `2 u(t - 1)` and a pulse that fades.
- A value that's too large for a float is an infinity of the right sign, and one that's too small is
  0. `exact_at` has it either way.
- A pulse of negative width is -1 from that time until 0.
- `Fraction.parse` refuses spaces, exponents such as `1e3`, and a sign on a denominator. A literal that
  it would refuse stops the build.
- A power of t is at most 2^56, and an operation that would pass that panics. Nothing else has a limit
  but time and memory.

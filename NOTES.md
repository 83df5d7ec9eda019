# Notes

## Open questions
- **Should the derivative of a jump be an impulse?** SPEC.md lists no impulses among the signals,
  and they have no value and no product with a step. So `derivative` is the ordinary slope, and
  `jumps` returns what the slope leaves out. If impulses are wanted, `mul` and `at` have to be able
  to fail.
- **Does a pulse fade?** Its two steps each last forever, but their sum doesn't. `split` goes by what
  the signal does in the long run, and not term by term, so a pulse fades.

## Rules that must always hold
1. Terms with the same rate, frequency, power and start are merged, and no term is zero.
2. Two signals that have the same values have the same formula, however they were built. So
   convolution gives exactly the same formula in either order.
3. Resonance happens when rates and frequencies are exactly equal, and never when they're only close.
4. Nothing is rounded in a formula. A sum, product, delay, derivative, integral or convolution is the
   true one.
5. A value is right to the last digit or so of a float, even where huge terms cancel.
6. What fades and what persists add up to the signal. The first tends to zero, and the second is zero
   if the signal tends to zero.
7. The printed formula means the signal that it was printed from.

# Notes

## Open questions
None.

## Rules that must always hold
1. Terms with the same rate, frequency, power and start are merged, and no term is zero. Fractions are
   in lowest terms, and terms are in one fixed order, which `==`, `mul`, `split` and printing rely on.
2. Two signals that have the same values have the same formula, however they were built. So
   convolution gives exactly the same formula in either order.
3. Resonance happens when rates and frequencies are exactly equal, and never when they're only close.
4. Nothing is rounded in a signal, or in its exact formula. A sum, product, delay, derivative,
   integral or convolution is the true one.
5. A value is right to the last digit or so of a float, even where huge terms cancel.
6. What fades and what persists add up to the signal. The first tends to zero, and the second is zero
   if the signal tends to zero.
7. A printed formula means the signal that it was printed from. In decimals, starts, rates or
   frequencies that differ never look alike.
8. Wherever terms merge, that's about as fast as adding them by halves, or faster, however many of them
   are alike. It takes time roughly in proportion to their size, and so does splitting a train of
   pulses. The exception is very long exact numbers: keeping one in lowest terms takes time as the
   square of its length.
9. Adding a signal that tends to zero, and that starts after every part of what persists has begun,
   leaves what persists exactly as it was.
10. Delaying a signal delays both parts of its split by the same time, and splitting what persists
    leaves nothing to fade.
11. Every response satisfies its system's equation exactly, jumps and starting values included. From
    rest, it's the same formula as the input convolved with the impulse response, where there is one.
12. Started again at any later time from its own values just before then, a response goes on with
    exactly the same formula.
13. A system's roots are only rounded if the user allows it, and only as the system is made. A rate or
    a frequency that's a fraction is never rounded, even if the other part of its root is.
14. Rounding never changes whether a root decays, holds or grows, or whether it rings. If all roots
    decay, a step's response settles at exactly b0/a0.
15. Every number in a formula in decimals is the true one, correctly rounded at its last digit: to the
    nearest, and a tie to the even digit. That holds however large, small or near a tie it is.
16. Asking for decimals changes nothing in the signal.
17. From rest, a system gives exactly the same formula as with its shared factor divided out and the
    same digits.
18. In either order, a product is about as fast as multiplying a term at a time, or faster.

## Other rules
- Every signal has a start, which may be negative. There's no wave that has been going forever.
- Settled: in a split, the terms of one rate and frequency that don't decay have a long-run formula,
  which is their sum once all have started. It persists from the first of their starts at which those
  that have started so far add up to exactly that formula, and any later departure from it fades.
- Settled: a pulse fades. Its two steps each last forever, but their long-run formula is zero.
- Settled: the derivative of a jump is no impulse. `derivative` is the ordinary slope, and `jumps`
  returns what it leaves out.
- Settled: `at` rounds the exact value, however long a huge power makes that take, and powers keep
  their limit.
- A value that's too large for a float is an infinity of the right sign, and one that's too small is
  0. `exact_at` has it either way.
- A pulse of negative width is -1 from that time until 0.
- `Fraction.parse` refuses spaces, a sign on a denominator, and an exponent that's beside a slash or
  outside -1000 to 1000. That limit is on the exponent as written, so `10e1000` is a number. It refuses
  by returning none, and a literal that it would refuse stops the build.
- A right side may be all zero. Its list is then empty and it has no order, so the impulse response is
  zero, even where the left side has order 0.
- A count of digits outside 1 to 100 is refused even if nothing needs rounding.
- Where a system could be refused for several reasons, it's given the first of these: a zero left side,
  a right side of higher order, the count of digits, and the roots.
- In decimals, a coefficient has the sign of its value, and signs are then placed by the usual rule. So
  `((e - 3) t + 1) u(t)` is `-(0.2817 t - 1) u(t)`.
- In decimals, any pair that would still look alike adds the one more digit, and not just the pair with
  the largest ratio. Rates are compared across the whole signal, whatever their starts and frequencies,
  and so are frequencies.
- In decimals, a rate or a frequency that shows as 1 is left out, like a coefficient, as in `e^(-t)`.
- A power of t is at most 2^56, and an operation that would pass that panics. Nothing else has a limit
  but time and memory.

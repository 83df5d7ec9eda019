# Notes

## Rules that must always hold
1. Terms with the same rate, frequency, power and start are merged, and no term is zero. Fractions are
   in lowest terms, and terms are in one fixed order, which `==`, `mul`, `split` and printing rely on.
   So two signals that have the same values have the same formula, however they were built, and
   convolution gives exactly the same formula in either order.
2. Resonance happens when rates and frequencies are exactly equal, and never when they're only close.
3. Nothing is rounded in a signal or in its exact formula, even once it has been shown in decimals. A
   sum, product, delay, derivative, integral or convolution is the true one.
4. A value is right to the last digit or so of a float, even where huge terms cancel.
5. What fades and what persists add up to the signal. The first tends to zero, and the second is zero
   if the signal tends to zero. Splitting what persists leaves nothing to fade, and a delay moves both
   parts by the same time. Adding a signal that tends to zero, and that starts after every part of what
   persists has begun, leaves what persists exactly as it was.
6. A printed formula means the signal that it was printed from. In decimals, every number is the true
   one, rounded to the nearest with a tie to the even digit, however large, small or near a tie it is.
   Starts, rates or frequencies that differ never look alike.
7. Every response satisfies its system's equation exactly, jumps and starting values included. Started
   again at any later time from its own values just before then, it goes on with exactly the same
   formula.
8. From rest, a response is the same formula as the input convolved with the impulse response, where
   there is one. It's also the same as with the system's shared factor divided out and the same digits.
9. A system's roots are only rounded if the user allows it, and only as the system is made. A rate or a
   frequency that's a fraction is never rounded, even if the other part of its root is. Rounding never
   changes whether a root decays, holds or grows, or whether it rings. If all roots decay, a step's
   response settles at exactly b0/a0.
10. Merging terms is at least about as fast as adding them by halves, however many are alike, and a
    product in either order is at least about as fast as multiplying a term at a time. Merging takes
    time roughly in proportion to the terms' size, and so does splitting a train of pulses. The
    exception is very long exact numbers: keeping one in lowest terms takes time as the square of its
    length.

## Other rules
- A value that's too large for a float is an infinity of the right sign, and one that's too small is
  0. `exact_at` has it either way.
- A pulse of negative width is -1 from that time until 0.
- `Fraction.parse` refuses spaces, a sign on a denominator, and an exponent that's beside a slash or
  outside -1000 to 1000. That limit is on the exponent as written, so `10e1000` is a number. It refuses
  by returning none, and a literal that it would refuse stops the build.
- A right side may be all zero. Its list is then empty and it has no order, so the impulse response is
  zero, even where the left side has order 0.
- A count of digits outside 1 to 100 is refused even if nothing needs rounding.
- Where a system could be refused for several reasons, it's given the first of these: a zero left side,
  a right side of higher order, the count of digits, and the roots.
- In decimals, a coefficient has the sign of its value, and signs are then placed by the usual rule. So
  `((e - 3) t + 1) u(t)` is `-(0.2817 t - 1) u(t)`.
- In decimals, any pair that would still look alike adds the one more digit, and not just the pair with
  the largest ratio. Rates are compared across the whole signal, whatever their starts and frequencies,
  and so are frequencies.
- In decimals, a rate or a frequency that shows as 1 is left out, like a coefficient, as in `e^(-t)`.

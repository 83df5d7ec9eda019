# Reviews

## 2027-01-08, at 3281c4c: no bug found

### What I tried
All of it ran through a separate program that imports the package.
- 5,000 random nests of sums, products, delays, calculus, convolutions and splits, with near misses and
  ties, against a model of 900 digits. Each value, exact formula and formula in decimals agreed.
- The roots, left sides and refusals of 1,200 equations, against sympy and mpmath. They had repeated and
  clustered roots, and roots with only one irrational part. All agreed.
- 400 responses from rest and from starting values, against matrix exponentials. All agreed.
- Odd text for `parse`, the ends of a float's range, the power 2^56, and ties missed by e^(-10^30).
- Times for Butterworth filters and RC and LC ladders up to order 50, 2,000 harmonics, and 10,000
  samples through order 12. The slowest took 9 s.

### For the owner to decide
These follow from the stated rules, so I don't count them as bugs, but each could hurt a user. README.md
doesn't warn of the first two.

1. **Switching a circuit back and forth soon takes minutes.** Take README.md's `circuit`, on 5 volts,
   and its `drain`. Switch between them, and carry the state over as it shows, by `exact_before` and
   `response_from`. With a switch every 0.1 ms, 40 switches take 6 s and 80 take 160 s. With uneven gaps
   of 0.05 to 0.15 ms in whole nanoseconds, 14 take 1.5 s, and 20 take 135 s and about 3 GB. The exact
   answer really is that large: the last formula has 521 million characters. Passing each state through
   `to_float` and `Fraction.from_float` gives the same value to 15 digits, in 13 ms or less. Should
   README.md say so, or should there be a call that rounds a `Constant`?
2. **Rounding undoes a factor that both sides share.** `System(["-2", "-2", "1", "1"], ["-2", "0", "1"],
   digits: 6)` is a plain lag, since s² - 2 cancels, so its true step response is 1 - e^(-t). Only the
   left side is rounded, so the response is -0.446 at t = 10 and -2,005,029 at t = 20. With 15 digits it's
   3,864 at t = 30. Likewise `System(["2", "2", "1", "1"], ["2", "0", "1"], digits: 3)` rings forever,
   where the true one settles. "Rounding never changes whether a root decays" holds, but a reader may
   take it to cover the response. Should README.md warn of this, or should a shared factor be kept?
3. **A formula in decimals can give quite wrong values in a spreadsheet,** which is a use that the
   ticket names. A step through lags of 4.7 ms and 4.701 ms is, to 4 digits,
   `(1 - 4701 e^(-212.7t) + 4700 e^(-212.8t)) u(t)`. That's -0.156 at t = 0.005, and the signal is 0.288.
   README.md warns of such cancelling, and of pulses that vanish, but not that a wave drifts: the ticket's
   mains response to 4 digits gives -98.1 at t = 10, and the signal is -150.9.
4. **The other gaps that README.md names are as it says.** To 3 digits, y'' + 4.000001y = cos(2t) grows
   forever. A pulse from 0 to 1, and then a step at 1000, persists as `u(t)`. A step's derivative is 0.

# Reviews

## 2027-01-08, at 3281c4c: no bug found

### What I tried
All of it ran through a separate program that imports the package.
- 5,000 random nests of sums, products, delays, calculus, convolutions and splits, with near misses and
  ties, against a model of 900 digits. Each value, exact formula and formula in decimals agreed.
- The roots, left sides and refusals of 1,200 equations, against sympy and mpmath. They had repeated and
  clustered roots, and roots with only one irrational part. All agreed.
- 400 responses from rest and from starting values, against matrix exponentials. All agreed.
- Odd text for `parse`, the ends of a float's range, the power 2^56, and ties missed by e^(-10^30).
- Times for Butterworth filters and RC and LC ladders up to order 50, 2,000 harmonics, and 10,000
  samples through order 12. The slowest took 9 s.

### For the owner to decide
These follow from the stated rules, so I don't count them as bugs, but each could hurt a user. README.md
doesn't warn of the first two.

1. **Switching a circuit back and forth soon takes minutes.** Take README.md's `circuit`, on 5 volts,
   and its `drain`. Switch between them, and carry the state over as it shows, by `exact_before` and
   `response_from`. With a switch every 0.1 ms, 40 switches take 6 s and 80 take 160 s. With uneven gaps
   of 0.05 to 0.15 ms in whole nanoseconds, 14 take 1.5 s, and 20 take 135 s and about 3 GB. The exact
   answer really is that large: the last formula has 521 million characters. Passing each state through
   `to_float` and `Fraction.from_float` gives the same value to 15 digits, in 13 ms or less. Should
   README.md say so, or should there be a call that rounds a `Constant`?
2. **Rounding undoes a factor that both sides share.** `System(["-2", "-2", "1", "1"], ["-2", "0", "1"],
   digits: 6)` is a plain lag, since s² - 2 cancels, so its true step response is 1 - e^(-t). Only the
   left side is rounded, so the response is -0.446 at t = 10 and -2,005,029 at t = 20. With 15 digits it's
   3,864 at t = 30. Likewise `System(["2", "2", "1", "1"], ["2", "0", "1"], digits: 3)` rings forever,
   where the true one settles. "Rounding never changes whether a root decays" holds, but a reader may
   take it to cover the response. Should README.md warn of this, or should a shared factor be kept?
3. **A formula in decimals can give quite wrong values in a spreadsheet,** which is a use that the
   ticket names. A step through lags of 4.7 ms and 4.701 ms is, to 4 digits,
   `(1 - 4701 e^(-212.7t) + 4700 e^(-212.8t)) u(t)`. That's -0.156 at t = 0.005, and the signal is 0.288.
   README.md warns of such cancelling, and of pulses that vanish, but not that a wave drifts: the ticket's
   mains response to 4 digits gives -98.1 at t = 10, and the signal is -150.9.
4. **The other gaps that README.md names are as it says.** To 3 digits, y'' + 4.000001y = cos(2t) grows
   forever. A pulse from 0 to 1, and then a step at 1000, persists as `u(t)`. A step's derivative is 0.

## 2027-01-08, at b36ab85: two bugs, both of speed

I found no wrong answer. Both bugs need large input. The times are from a separate program that imports
the package, made by `stet build`.

### Bugs
1. **Merging like terms takes time as the square of their number, if their denominators differ.**
   - Input: a square wave at the mains' frequency, through README.md's `circuit`. For k from 0 to n - 1,
     take `circuit.response` of `sine((2k + 1) 314.159265)` scaled by 1/(2k + 1). Then call `Signal.sum`
     on those n responses.
   - Right: rule 8 in NOTES.md says that merging takes time roughly in proportion to the terms' size,
     however many are alike. The responses double in size when n doubles, and so does their sum. At
     n = 20,000 they print as 9.8 and 8.1 million characters, and making the responses takes 1.8 s.
   - Seen: each doubling takes four times as long. It's the same for one `response` to the whole wave,
     and for the plainest case, `Signal.sum` of a step scaled by 1/(k² + 1) for k from 1 to 10n.

     | n | `Signal.sum` of the responses | One `response` | `Signal.sum` of 10n steps |
     |-|-|-|-|
     | 2,500 | 0.6 s | 1.2 s | 1.8 s |
     | 5,000 | 2.4 s | 4.8 s | 7.7 s |
     | 10,000 | 10 s | 19 s | 33 s |
     | 20,000 | 39 s | 72 s | 141 s |

     Adding the 200,000 steps by halves with `add` gives an equal signal in 15 s, though README.md says
     that `Signal.sum` is the way to add many.
2. **Switching a high power of t on and off by a train of pulses takes minutes.**
   - Input: `f.mul(train)`, where `train` is the sum of `pulse("1/2").delay(k)` for k from 0 to n - 1.
     "100 lags" is `exponential("-1/10").scale("1/10")` convolved with itself 99 times, which is one term.
   - Right: a few seconds. README.md names chains of 100 lags, powers of 500 and trains of 10,000 pulses
     as sizes that it runs, and warns of no cost for `mul`. The answer isn't too large, since
     `Signal.sum(train.terms.map(term => f.mul(Signal([term]))))` gives an equal signal in seconds.
   - Seen: the times below. `train.mul(f)` was as slow in the three rows where I tried it.

     | f | n | `f.mul(train)` | A term at a time |
     |-|-|-|-|
     | 50 lags | 1,000 | 16 s | 1.1 s |
     | 100 lags | 1,000 | 103 s | 3.4 s |
     | `power(500)` | 10 | 19 s | 0.05 s |
     | `power(500)` | 100 | 267 s | 1.2 s |

### What else I tried
- The roots and refusals of 17,287 equations, against sympy and mpmath: all up to order 5 with
  coefficients from -2 to 2, and up to order 8 from -1 to 1, whose highest is positive. All agreed.
- 500 calls of `response_from`, against Taylor series of the equation. They had resonant inputs that
  began earlier or jumped at the start, and sides of equal order. All agreed.
- 3,000 splits of growing and ringing curves that are switched on and off, against a model. All agreed.
- 9,999 fractions on or beside a tie between two floats, subnormal ones too, and `from_float` of as many
  floats, against Python. All agreed.
- 306 cases in JavaScript and Wasm builds of the caller. Each printed just what the native build did.
- Times for Bessel filters, Padé delays, and Wilkinson's and Mignotte's polynomials up to order 50, for
  10,000 samples at float times, and for 100 pulses convolved into a spline. No call took 10 s.

The first review's points for the owner are still open, and I have none to add.

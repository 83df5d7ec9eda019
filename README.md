# signals

A Stet package for sums of polynomials times exponentials and sinusoids, with delayed starts. They
stay in exact closed form under sums, products, delays, derivatives, integrals and convolution.

Add it to a program with `stet add DIR local/signals`, where DIR is this folder. The first use on a
machine is slow. Adding the package and building a small program can take 50 seconds the first time,
and under a second the next.

```stet
import local/signals

fn main() {
  // A circuit with a time constant of 2 seconds gets 5 volts from t = 1 on.
  circuit = signals.exponential("-1/2").scale("1/2")
  voltage = circuit.convolve(signals.step().scale("5").delay("1"))
  Console.print("{voltage}")                     // (5 - 5 e^(-(t - 1)/2)) u(t - 1)
  Console.print("{voltage.exact_at("3")}")       // 5 - 5 e^(-1)
  Console.print("{voltage.at("3")}")             // 3.1606027941427883
  Console.print("{voltage.split().persisting}")  // 5 u(t - 1)

  // A swing that's pushed at its own frequency goes higher and higher.
  swing = signals.sine("2").convolve(signals.cosine("2"))
  Console.print("{swing}")                       // (1/2) t sin(2t) u(t)
}
```

In a formula, `u(t - 1)` is the step that's 0 before t = 1 and 1 from then on. demo/main.stet is a
longer example, which `stet run demo/main.stet` builds and runs.

## Numbers
Rates, frequencies, times and factors are `Fraction`s of any size. Write one as a literal (`"3"`,
`"-1/2"`, `"0.25"`), or use `Fraction(n, 10)`, `Fraction.parse(text)` or `Fraction.from_float(x)`.
Frequencies are in radians for each unit of time, so an irrational one such as 2π or √2 has to be
approximated.

Coefficients and exact values are `Constant`s, such as `1 - e^(-2) cos(3)`. They have exact
arithmetic and `==`, and `to_float()` rounds one.

## Signals
Each of these is 0 before t = 0.

| To make | Write |
|-|-|
| 1, or 1 for a while | `step()`, `pulse(width)` |
| t^n, or a + bt + ct² | `power(n)`, `polynomial([a, b, c])` |
| e^(rt), cos(wt), sin(wt) | `exponential(r)`, `cosine(w)`, `sine(w)` |

| Call | What it returns |
|-|-|
| `f.add(g)`, `f.sub(g)`, `f.neg()`, `Signal.sum(list)`, `Signal.zero()` | Sums |
| `f.scale(fraction)`, `f.mul_constant(constant)` | A multiple |
| `f.mul(g)` | The product. Multiply by a step or a pulse to switch a signal on or off |
| `f.delay(time)` | The same curve later, or earlier if the time is negative |
| `f.derivative()` | The slope. **A jump doesn't become an impulse** |
| `f.jumps()` | A step for each jump, so `f == f.derivative().integral().add(f.jumps())` |
| `f.integral()` | The area so far |
| `h.convolve(x)` | The response to the input x of a system whose impulse response is h |
| `f.split()` | `fading`, which tends to 0, and `persisting`, which is the rest |
| `f.at(time)`, `f.exact_at(time)` | The value, as a float or a `Constant`. At a jump, it's the value just after |
| `"{f}"` | The formula |
| `f.terms`, `Signal(terms)` | The terms, and a signal made of any terms |
| `f == g`, `f.is_zero()` | Whether they're the same function of time, or f is 0 throughout |

`at` uses as many bits as it takes to get a float's last digit, even near resonance, where huge terms
cancel. That costs about 10 µs for a small signal. Convolution takes time for each pair of terms, and
100 ringing terms with 100 others take under a second. Each `add` takes time for both whole signals, so
to add many, use `Signal.sum`.

### When what persists begins
`split` takes the terms of one rate and frequency that don't decay together, whatever their powers.
Their sum, once all have started, is their long-run formula. It persists **from the first of their
starts at which those that have started so far add up to it**, and from then on without a break. Any
later departure from it fades. So a step with a glitch from 100 to 101 persists as `u(t)`, and
`u(t) + u(t - 1)` persists as `2 u(t - 1)`.

- The formulas must be exactly equal. The same value at one moment isn't enough.
- Each rate and frequency finds its own time, which is its last start if no earlier one qualifies.
- A long-run formula of zero leaves nothing to persist, so a pulse fades.

The rule has a limit. A pulse of height 1 followed by a step can't be told from a step with a dropout,
so it persists from the pulse's start, however long the gap.

## What's proved
These hold for all inputs, in every call that returns. "Panics", below, says which calls may not.

- **Fractions are in lowest terms,** so two are `==` exactly when their values are equal. Adding,
  subtracting, multiplying, dividing and comparing them is exact.
- **Like terms are merged, and zero terms vanish.** No signal has two terms whose rates, frequencies,
  powers and starts are equal in value, a term that's zero, or a negative frequency. Its terms are in
  order of rising start, then falling rate, rising frequency and falling power. A constant's parts
  are merged and ordered too.
- **Merging keeps the sum.** `Signal(terms)` is the sum of those terms, and `add`, `sum`, `sub`, `neg`
  and `scale` are exact. So are the same five on constants, and the product of two constants.
- **A sum has one formula.** Signals with the same coefficients are `==`, and so are constants.
- **`a.convolve(b) == b.convolve(a)`.** Both are the sum, over every pair of terms, of the textbook's
  formula for that pair.
- **Resonance happens on an exact match, and only then.** If a term of `a` and a term of `b` have the
  same rate and frequency, `a.convolve(b)` has such a term whose power is above the sum of theirs,
  whatever else the signals hold. At any rate and frequency that they don't share, no power rises.
- **The two parts of a split add up to the signal,** and no term of `persisting` decays.

The rules on convolution are in proved.stet, and the others are beside their code. src/algebra/ and
src/proofs/ hold definitions and lemmas, and none of that is built into a program.

### Where the proofs stop
They're about coefficients: how much a signal has of each complex exponential times a power of t. They
know nothing of real numbers, limits or integrals. So two facts come from mathematics, and aren't
proved here. One is that the formula in src/algebra/kernel.stet is the convolution integral. The other
is that different coefficients give different values, which is the Lindemann-Weierstrass theorem. The
proofs also take the claims of Stet's `big` and std as given.

## What's only tested
- The values of `step`, `exponential` and the other basic signals, of `Constant.exp`, `cos` and `sin`,
  and of `mul`, `mul_constant`, `delay`, `derivative`, `jumps`, `integral` and `exact_at`. They agree
  with a plain model in floats or with difference quotients, and obey the laws of products and
  calculus with exact equality.
- Convolutions agree with numerical integration, and multiply Laplace transforms exactly.
- `fading` tends to 0, and `persisting` is zero if the signal tends to 0. The proofs alone would allow
  a split that called everything fading.
- When what persists begins. It agrees with a model that tries each start in turn.
- Adding a signal that tends to 0, and that starts after every part of what persists has begun, leaves
  `persisting` exactly as it was. A delay moves both parts of a split by the same time, and splitting
  `persisting` leaves nothing to fade.
- Printed formulas have the right values when a separate reader works them out, in floats and exactly.
- Floats agree with Taylor series of 1,600 bits, and with references of 1,500 digits in hard cases of
  cancellation and range.
- Reading a fraction from text or a float, and writing one as either.
- test/large.stet runs trains of 10,000 pulses, chains of 100 lags and powers of 500. It also splits
  signals with 100,000 glitches, and rounds a sum of 100,000 waves that nearly cancel.
  test/growth.stet gives each operation 10 seconds of CPU on five kinds of signal with 10,000 parts.

Generated signals are of two kinds. One has up to four terms, with numbers that are halves. The other
has up to ten, with powers up to 7, thirds, misses as near as 10^-40, arbitrary fractions, and numbers
from practice such as a rate of -10000/47 and a frequency of 314.159265.

## Panics
You can cause a panic in three ways:
- By passing a denominator of 0 to `Fraction(n, d)`, or a power that's negative or above 2^56. Your own
  program checks those at the call. `div` and `parse` return none for a divisor of 0.
- By a `mul`, `convolve` or `integral` that would give a power of t above 2^56.
- By running out of memory. Exact numbers have no limit on their size, so `power(1 << 56).at("2")` runs
  until time or memory is gone. Limit the powers and the digits that you take from outside.

`stet add` warns of 4 calls of `panic` and 1 loop that may not terminate. Every other index, sum and
conversion in the package is proved to be in range.

| The warning | Can you reach it? |
|-|-|
| "a power of t is at most 2^56" | Yes, as above |
| "a sum that isn't 0 settles before memory runs out" | No. Rounding to a float doubles its bits until the digits are sure, and memory would run out long before this limit of 2^54 |
| "it's at most 1" | No. It would take a number between -1 and 1 that's too large for a float |
| "the literal was checked when the program was built" | No. A literal that isn't a fraction stops the build |
| The loop that finds a common divisor | It's proved to end, by a claim that `stet add` doesn't try |

The three that say "No" are reasoned, and not proved.

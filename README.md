# signals

A Stet package for sums of polynomials times exponentials and sinusoids, with delayed starts. They
stay in exact closed form under sums, products, delays, derivatives, integrals and convolution.

Add it to a program with `stet add DIR local/signals`, where DIR is this folder.

```stet
import local/signals

fn main() {
  // A circuit with a time constant of 2 seconds gets 5 volts from t = 1 on.
  circuit = signals.exponential("-1/2").scale("1/2")
  voltage = circuit.convolve(signals.step().scale("5").delay("1"))
  Console.print("{voltage}")                     // (5 - 5 e^(-(t - 1)/2)) u(t - 1)
  Console.print("{voltage.exact_at("3")}")       // 5 - 5 e^(-1)
  Console.print("{voltage.at("3")}")             // 3.1606027941427883
  Console.print("{voltage.split().persisting}")  // 5 u(t - 1)

  // A swing that's pushed at its own frequency goes higher and higher.
  swing = signals.sine("2").convolve(signals.cosine("2"))
  Console.print("{swing}")                       // (1/2) t sin(2t) u(t)
}
```

In a formula, `u(t - 1)` is the step that's 0 before t = 1 and 1 from then on. demo/main.stet is a
longer example, which `stet run demo/main.stet` builds and runs.

## Numbers
Rates, frequencies, times and factors are `Fraction`s of any size. Write one as a literal (`"3"`,
`"-1/2"`, `"0.25"`), or use `Fraction(n, 10)`, `Fraction.parse(text)` or `Fraction.from_float(x)`.
Frequencies are in radians for each unit of time, so an irrational one such as 2π or √2 has to be
approximated.

Coefficients and exact values are `Constant`s, such as `1 - e^(-2) cos(3)`. They have exact
arithmetic and `==`, and `to_float()` rounds one.

## Signals
Each of these is 0 before t = 0.

| To make | Write |
|-|-|
| 1, or 1 for a while | `step()`, `pulse(width)` |
| t^n, or a + bt + ct² | `power(n)`, `polynomial([a, b, c])` |
| e^(rt), cos(wt), sin(wt) | `exponential(r)`, `cosine(w)`, `sine(w)` |

| Call | What it returns |
|-|-|
| `f.add(g)`, `f.sub(g)`, `f.neg()`, `Signal.sum(list)`, `Signal.zero()` | Sums |
| `f.scale(fraction)`, `f.mul_constant(constant)` | A multiple |
| `f.mul(g)` | The product. Multiply by a step or a pulse to switch a signal on or off |
| `f.delay(time)` | The same curve later, or earlier if the time is negative |
| `f.derivative()` | The slope. **A jump doesn't become an impulse** |
| `f.jumps()` | A step for each jump, so `f == f.derivative().integral().add(f.jumps())` |
| `f.integral()` | The area so far |
| `h.convolve(x)` | The response to the input x of a system whose impulse response is h |
| `f.split()` | `fading`, which tends to 0, and `persisting`, which is the rest |
| `f.at(time)`, `f.exact_at(time)` | The value, as a float or a `Constant`. At a jump, it's the value just after |
| `"{f}"` | The formula |
| `f.terms`, `Signal(terms)` | The terms, and a signal made of any terms |
| `f == g`, `f.is_zero()` | Whether they're the same function of time, or f is 0 throughout |

`at` uses as many bits as it takes to get a float's last digit, even near resonance, where huge terms
cancel. That costs about 10 µs for a small signal. Convolution takes time for each pair of terms, and
100 ringing terms with 100 others take under a second.

## What's proved
- No signal has two terms with equal rate, frequency, power and start, a term whose coefficients are
  both zero, or a negative frequency. Constants are merged in the same way. That equal numbers always
  reduce to the same fraction, and that merging keeps the sum, are only tested.
- When two terms are convolved, a power of t higher than both of theirs appears exactly when their
  rates and their frequencies are equal in value. Pairing up the terms of two signals, and the
  coefficients that result, are only tested.
- Adding, subtracting, multiplying, dividing and comparing fractions is exact. This relies on a check
  on every call that the common divisor leaves no remainder.

## What's only tested
- Convolution gives the same formula in either order. Generated signals also have to obey the other
  laws of sums, products, convolution and calculus, with exact equality.
- Values, products, integrals and convolutions agree with a plain model in floats, which integrates
  numerically. Derivatives agree with difference quotients.
- Printed formulas have the right values when a separate reader works them out.
- Floats agree with references of 1,500 digits, in hard cases of cancellation and range.
- The two parts of a split add up to the signal, and only what tends to 0 is in `fading`.
- test/large.stet runs trains of 10,000 pulses, chains of 100 lags and powers of 500.

# signals

This is a Stet package for working out how something cools, charges, rings or drains. You describe a
system, such as a circuit or a spring, and give it an input. The package returns its response as an exact
formula, which you can print, evaluate at any time, or split into what fades and what persists.

Inputs and responses are *signals*, which are sums of polynomials times exponentials and sinusoids, with
delayed starts. They stay in exact closed form under sums, products, delays, derivatives, integrals and
convolution.

This page begins with everyday use. It then says [what's proved](#whats-proved) and
[what's only tested](#whats-only-tested), and ends with the [fine points and limits](#fine-points-and-limits).

## Getting started
In an empty folder, make a program and add the package to it. DIR is the folder that holds this README.

```sh
stet new . tool empty
stet add DIR local/signals
```

The first use on a machine is slow. Adding the package and building can take about two minutes on four
cores, and later builds take a few seconds. `stet add` also warns of panics and loops, which
[Panics](#panics) explains.

Replace src/main.stet with this:

```stet
import local/signals { System }

fn main() {
  // A capacitor charges with a time constant of 2 seconds, so its voltage y obeys y + 2y' = x.
  circuit = System(["1", "2"], ["1"])

  // The input x is 5 volts from t = 1 on.
  voltage = circuit.response(signals.step().scale("5").delay("1"))

  Console.print("{voltage}")
  Console.print("At t = 3, it's {voltage.exact_at("3")}, or {voltage.at("3")}")
  Console.print("What persists is {voltage.split().persisting}")
}
```

Then run `stet run`, which prints:

```text
(5 - 5 e^(-(t - 1)/2)) u(t - 1)
At t = 3, it's 5 - 5 e^(-1), or 3.1606027941427883
What persists is 5 u(t - 1)
```

In a formula, `u(t - 1)` is the step that's 0 before t = 1 and 1 from then on. For a longer example, run
`stet run demo/main.stet` in the package's own folder.

## Numbers
Rates, frequencies, times and factors are `Fraction`s of any size. Write one as a literal (`"3"`,
`"-1/2"`, `"0.25"`), or use `Fraction(n, 10)`, `Fraction.parse(text)` or `Fraction.from_float(x)`.
A number without a slash may have an exponent from -1000 to 1000, as in `"4.7e-6"` or `"1E+3"`.
Frequencies are in radians for each unit of time, so an irrational one such as 2π or √2 has to be
approximated.

Coefficients and exact values are `Constant`s, such as `1 - e^(-2) cos(3)`. They have exact
arithmetic and `==`, and `to_float()` rounds one.

## Signals
Each of these is 0 before t = 0.

| To make | Write |
|-|-|
| 1, or 1 for a while | `step()`, `pulse(width)` |
| t^n, or a + bt + ct² | `power(n)`, `polynomial([a, b, c])` |
| e^(rt), cos(wt), sin(wt) | `exponential(r)`, `cosine(w)`, `sine(w)` |

| Call | What it returns |
|-|-|
| `f.add(g)`, `f.sub(g)`, `f.neg()`, `Signal.sum(list)`, `Signal.zero()` | Sums |
| `f.scale(fraction)`, `f.mul_constant(constant)` | A multiple |
| `f.mul(g)` | The product. Multiply by a step or a pulse to switch a signal on or off |
| `f.delay(time)` | The same curve later, or earlier if the time is negative |
| `f.derivative()` | The slope. **A jump doesn't become an impulse** |
| `f.jumps()` | A step for each jump, so `f == f.derivative().integral().add(f.jumps())` |
| `f.integral()` | The area so far |
| `h.convolve(x)` | The response to the input x of a system whose impulse response is h |
| `f.split()` | `fading`, which tends to 0, and `persisting`, which is the rest |
| `f.at(time)`, `f.exact_at(time)` | The value, as a float or a `Constant`. At a jump, it's the value just after |
| `f.exact_before(time)` | The exact value just before that time |
| `"{f}"` | The exact formula |
| `f.in_decimals(digits)` | The formula in decimals, with 1 to 100 significant digits, and more where they're needed |
| `f.terms`, `Signal(terms)` | The terms, and a signal made of any terms |
| `f == g`, `f.is_zero()` | Whether they're the same function of time, or f is 0 throughout |

If you know a system's impulse response, convolve it with an input to get the response:

```stet
import local/signals

fn main() {
  // This is the impulse response of the circuit above.
  circuit = signals.exponential("-1/2").scale("1/2")
  voltage = circuit.convolve(signals.step().scale("5").delay("1"))
  Console.print(voltage.in_decimals(4))  // (5 - 5 e^(-0.5(t - 1))) u(t - 1)

  // A swing that's pushed at exactly its own frequency goes higher and higher.
  swing = signals.sine("2").convolve(signals.cosine("2"))
  Console.print("{swing}")  // (1/2) t sin(2t) u(t)
}
```

## Systems
`System(left, right)` takes the two sides of an equation, lowest order first, where x is the input and
y is the response. Trailing zeros are dropped, and order 0 is a plain gain.

    a0 y + a1 y' + a2 y'' + ... = b0 x + b1 x' + ...

With 100 ohms, 10 mH and 470 nF in series, the capacitor's voltage obeys y + RC y' + LC y'' = x:

```stet
import local/signals { Fraction, Signal, System }

fn main() {
  ohms: Fraction = "100"
  henries: Fraction = "10e-3"
  farads: Fraction = "470e-9"

  // Its frequency isn't a fraction, so it would be refused without `digits`.
  circuit = System(["1", ohms.mul(farads), henries.mul(farads)], ["1"], digits: 6)
  ringing = circuit.roots[0]
  Console.print("{ringing.rate}, {ringing.frequency.to_float()}")  // -5000, 13702.8
  Console.print("{circuit.left}")  // [1, 62500/1329792049, 25/5319168196]

  // It's at rest until 5 volts are switched on. It overshoots, and then settles.
  charging = circuit.response(signals.step().scale("5"))
  Console.print(charging.in_decimals(6))
  // (5 - 5 e^(-5000t) cos(13702.8t) - 1.82444 e^(-5000t) sin(13702.8t)) u(t)
  Console.print("{charging.at("2e-4")}")          // 6.431450072010893
  Console.print("{charging.split().persisting}")  // 5 u(t)

  // After 0.2 ms, a switch replaces the supply with 900 more ohms. The state carries over.
  drain = System(["1", ohms.add("900").mul(farads), henries.mul(farads)], ["1"], digits: 6)
  state = [charging.exact_before("2e-4"), charging.derivative().exact_before("2e-4")]
  draining = drain.response_from("2e-4", state, Signal.zero())
  Console.print("{draining.at("2e-4")}")  // 6.431450072010893
  Console.print("{draining.at("1e-3")}")  // 1.1750160880006506
}
```

With `digits`, the answers are exact for a slightly different equation, as
[Roots and rounding](#roots-and-rounding) explains. Before you carry a state over more than a few
switches, read [Switching back and forth](#switching-back-and-forth).

| Call | What it returns |
|-|-|
| `s.left`, `s.right`, `s.order()` | The two lists, and the left side's order |
| `s.roots` | Each `Root`'s `rate`, `frequency` and `count`, by falling rate and then rising frequency. A conjugate pair appears once, with its positive frequency |
| `s.impulse_response()` | The response to an impulse at t = 0 |
| `s.response(x)` | The response from rest. The jumps of x count in full in x', x'' and so on, so the response may jump |
| `s.response_from(time, values, x)` | The response from that time on, and 0 before it. The values are `Constant`s for y, y' and so on **just before** then. A jump of x at that very time counts, and earlier input only matters by its value and derivatives just before then |

A call that's refused fails with a `Refusal`, which you can print, or tell apart as in
`catch :needs_rounding { … }`.

| Refusal | Why |
|-|-|
| `:left_side_is_zero` | The left side is all zero |
| `:right_order_is_higher` | The right side has a higher order than the left |
| `:digits_out_of_range` | `digits` isn't from 1 to 100 |
| `:needs_rounding` | A rate or a frequency isn't a fraction, and no `digits` were given |
| `:no_impulse_response` | `impulse_response` would hold an impulse, since both sides have the same order |
| `:wrong_number_of_values` | `response_from` needs as many values as the order |

## What's proved
These hold for all inputs, in every call that returns. "Panics", below, says which calls may not.

- **Fractions are in lowest terms,** so two are `==` exactly when their values are equal. Adding,
  subtracting, multiplying, dividing and comparing them is exact.
- **Like terms are merged, and zero terms vanish.** No signal has two terms whose rates, frequencies,
  powers and starts are equal in value, a term that's zero, or a negative frequency. Its terms are in
  order of rising start, then falling rate, rising frequency and falling power. A constant's parts
  are merged and ordered too.
- **Merging keeps the sum.** `Signal(terms)` is the sum of those terms. `add`, `sum`, `sub`, `neg` and
  `scale` are exact on signals and on constants, and so is the product of two constants.
- **A sum has one formula.** Two signals that have the same amount of every kind of term are `==`, and
  so are two such constants.
- **`a.convolve(b) == b.convolve(a)`.** Both are the sum, over every pair of terms, of the textbook's
  formula for that pair.
- **Resonance happens on an exact match, and only then.** If a term of `a` and a term of `b` have the
  same rate and frequency, `a.convolve(b)` has such a term whose power is above the sum of theirs,
  whatever else the signals hold. At any rate and frequency that they don't share, no power rises.
- **The two parts of a split add up to the signal,** and no term of `persisting` decays. That `fading`
  really fades is only tested.
- **A call is refused exactly when the table of refusals says so,** with the first reason that applies.
  The exception is `:needs_rounding`, which is only proved never to be given if you pass `digits`.
- **A system's roots are in order, and none is listed twice.** If its left side is the one that was
  given, so is its right side, without trailing zeros. Finding the roots is only tested, and so is
  rounding them, on either side.
- **Decimals are rounded to the nearest,** with a tie to the even digit. That's proved just for the step
  that works out a fraction's digits. That `in_decimals` shows those digits is only tested, and so is
  rounding an irrational coefficient.

Two more rules are checked each time that a system is made, by multiplying its roots back out into a
left side. Both sides have to have the orders that you gave. Without `digits`, the left has to equal the
side that you gave.

The rules on convolution are in proved.stet, and the others are beside their code. src/algebra/ and
src/proofs/ hold definitions and lemmas, and none of that is built into a program.

### Where the proofs stop
The proofs are about coefficients: how much a signal has of each exponential, wave and power of t. They
know nothing of real numbers, limits or integrals. So two facts come from mathematics, and aren't
proved here. One is that the formula in src/algebra/kernel.stet is the convolution integral. The other
is that different coefficients give different values, which is the Lindemann-Weierstrass theorem. The
proofs also take the claims of Stet's `big` and std as given.

## What's only tested
These promises rest on tests, which compare the package with plain models and known answers, on chosen
and generated inputs.

- **The basic signals and the other operations have the right values.** That covers `step`,
  `exponential` and the like, `Constant.exp`, `cos` and `sin`, and a signal's `mul`, `mul_constant`,
  `delay`, `derivative`, `jumps`, `integral`, `exact_at` and `exact_before`.
- **A convolution has the values of the convolution integral.**
- **What fades tends to 0,** and nothing persists of a signal that tends to 0. What persists begins
  when the rule below says, and splitting it leaves nothing to fade. A delay moves both parts by the same
  time. Adding a signal that tends to 0, and that starts after every part of what persists has begun,
  leaves what persists exactly as it was.
- **A float is right to its last digit or so,** even where huge terms cancel. Fractions are read from
  text and floats correctly, and written as either.
- **A printed formula means its signal.** In decimals, it has the count of digits that the rule below
  gives, and each number is correctly rounded, however near a tie it is. Starts, rates or frequencies
  that differ never look alike.
- **A system has the right roots.** Those that are fractions are found and not refused, the others are
  rounded to the nearest decimal, and rounding never changes how one behaves.
- **A factor that both sides share still cancels once it's rounded,** so from rest the response is the
  same as with it divided out. A right side that shares none stays as given.
- **A response satisfies its equation exactly,** jumps and starting values included. From rest, it's the
  input convolved with the impulse response. Started again from its own values, it goes on with the same
  formula. If all roots decay, a step's response settles at b0/a0.
- **Large signals stay fast,** as [Speed](#speed) describes, and passing states through a float keeps
  switching fast and accurate.

To check the proofs and run the tests, run `stet prove --thorough` and then
`stet test --thorough --scripts` in the package's folder.

## Fine points and limits

### Formulas in decimals
`f.in_decimals(4)` returns text to copy into a report, and leaves f exact. Each coefficient, rate,
frequency and start is one number, rounded to the nearest, with a tie to the even digit. Any count of
digits outside 1 to 100 is refused with `:digits_out_of_range`.

    (4 + (16 + 70 e^(-1/2)) e^(-(t - 5)/5)) u(t - 5)    exactly
    (4 + 58.46 e^(-0.2(t - 5))) u(t - 5)                to 4 digits

A number is written plainly if its rounded size is at least 0.0001 and under 1,000,000, and otherwise as
in `4.7e-6` or `5.076e-435`. Trailing zeros after the point are dropped, and a factor that shows as 1
is left out.

**Close numbers get more digits,** so starts, rates or frequencies that differ never look alike:

- For every two different starts, two different rates or two different frequencies in the signal, the
  larger size is divided by their gap.
- If the largest such ratio is at least 10, one digit is added to the count that you asked for. From 100
  two are, and so on. If such a pair would still look alike, one more is added.
- The whole formula has that count, even past 100.

So to 4 digits, a pulse of width 0.001 at t = 1000 is `u(t - 1000) - u(t - 1000.001)`, and e^(-1.0004t)
convolved with e^(-1.0006t) is `(5000 e^(-1.0004t) - 5000 e^(-1.0006t)) u(t)`.

The rule has a limit. Each number is still rounded by itself, so **values worked out from the text can
lose digits,** as when large terms cancel. And **a wave drifts over many cycles:** to 4 digits,
sin(314.159265t) is `sin(314.2t) u(t)`, which is half a cycle off at about t = 77. Ask for more digits,
or use `at` for values.

### When what persists begins
`split` takes the terms of one rate and frequency that don't decay together, whatever their powers.
Their sum, once all have started, is their long-run formula. It persists **from the first of their
starts at which those that have started so far add up to it**, and from then on without a break. Any
later departure from it fades. So a step with a glitch from 100 to 101 persists as `u(t)`, and
`u(t) + u(t - 1)` persists as `2 u(t - 1)`.

- The formulas must be exactly equal. The same value at one moment isn't enough.
- Each rate and frequency finds its own time, which is its last start if no earlier one qualifies.
- A long-run formula of zero leaves nothing to persist, so a pulse fades.

The rule has a limit. A pulse of height 1 followed by a step can't be told from a step with a dropout,
so it persists from the pulse's start, however long the gap.

### Roots and rounding
The roots of a0 + a1 s + a2 s² + ... are the system's rates and frequencies. Each that's a fraction is
found exactly, however close or repeated, and `digits` doesn't change it. Each other becomes the
nearest decimal with that many significant digits, and roots that then match are one repeated root.
The left side becomes the one with those roots and the same lowest coefficient that isn't zero.

Where both sides share a factor exactly, the right side gets that factor with the same rounded roots, and
keeps its own lowest coefficient that isn't zero. Any other right side stays as given. That's now the
system's equation, and nothing more is rounded. So from rest, a system gives exactly the same formula as
it does with its shared factor divided out. The factor still counts in the order and the roots, so it may
need `digits`, and starting values can set it off.

Rounding never changes whether a root decays, holds or grows, or whether it rings. If all roots decay, a
step's response settles at exactly b0/a0. But the answers are exact for the rounded equation, and not
for yours:

- **The phase drifts over many cycles.** The circuit above really rings at 13702.77 radians a second,
  and not 13702.8. That's a whole cycle off after about 490,000 cycles, which matters if a ringing lasts
  that long. Each further digit lasts about ten times as long.
- **A near miss can become a resonance.** To 3 digits, y'' + 4.000001y = x has the frequency 2, so its
  response to cos(2t) grows forever, where the true one rises and falls in slow beats.
- **A factor that's only nearly shared isn't covered.** It's rounded on the left alone, so what's left
  of its ringing or growth can be far larger than in your equation.

### Switching back and forth
**Carrying an exact state through many switches soon takes minutes.** Each state holds the exponentials
and waves of all the switches before it, so the exact answer is huge. If the circuit and the drain under
[Systems](#systems) are switched every 0.1 ms, 40 switches take about 10 seconds, and 80 take over
4 minutes. With uneven gaps, 20 can take minutes and gigabytes.

Pass each state through a float instead. That rounds it to about 16 digits, and 1,000 switches then take
0.2 seconds:

```stet
import local/signals { Constant, Fraction, Signal, System }

// Rounds the value to a float, which makes an exact number that stays short.
fn through_float(value: Constant) -> Constant {
  Constant(Fraction.from_float(value.to_float()) else panic("the state is too large for a float"))
}

fn main() {
  circuit = System(["1", "4.7e-5", "4.7e-9"], ["1"], digits: 6)
  drain = System(["1", "4.7e-4", "4.7e-9"], ["1"], digits: 6)
  supply = signals.step().scale("5")

  // Each response holds until the next switch.
  var voltage = circuit.response(supply)
  for n in 1..=1000 {
    time = Fraction(n, 10_000)
    state = [
      through_float(voltage.exact_before(time)),
      through_float(voltage.derivative().exact_before(time)),
    ]

    voltage = if n % 2 == 1 {
      drain.response_from(time, state, Signal.zero())
    } else {
      circuit.response_from(time, state, supply)
    }
  }

  Console.print("{voltage.at("0.1001")}")  // 4.176741900506538
}
```

### Speed
- `at` uses as many bits as it takes to get a float's last digit, even near resonance, where huge terms
  cancel. That costs about 10 µs for a small signal.
- Each `add` takes time for both whole signals, so to add many, use `Signal.sum`. Wherever like terms
  merge, that's about as fast as adding them by halves, or faster.
- **Very long exact numbers cost more than in proportion to their size,** since keeping one in lowest
  terms takes time as the square of its length. A step scaled by 1/(k² + 1), and summed for k up to
  100,000, has a coefficient of a million digits. That takes 2.5 seconds, and twice as many terms take 9.
- In either order, `mul` is about as fast as multiplying a term at a time, or faster, so t^500 times 10
  pulses takes under 0.1 seconds.
- Convolution takes time for each pair of terms, and 100 ringing terms with 100 others take under a
  second.
- The digits that close numbers add to a formula have no limit but time. With irrational coefficients,
  10,000 digits take about 0.4 seconds, and 50,000 take 15.
- Making a system of order 12, with nine-digit rates or rounded to 15 digits, takes under 10 ms. There's
  no limit on the order, but the time grows as about its fourth power. With nine-digit rates, order 30
  takes 0.2 seconds, and order 100 takes 20.

### Panics
You can cause a panic in three ways:
- By passing a denominator of 0 to `Fraction(n, d)`, or a power that's negative or above 2^56. Your own
  program checks those at the call. `div` and `parse` return none for a divisor of 0.
- By a `mul`, `convolve`, `integral` or system's response that would give a power of t above 2^56.
- By running out of memory. Exact numbers have no limit on their size, so `power(1 << 56).at("2")` runs
  until time or memory is gone. Limit the powers and the digits that you take from outside.

`stet add` warns of 11 calls of `panic` and 3 loops that may not terminate. Every other index, sum and
conversion in the package is proved to be in range.

| The warning | Can you reach it? |
|-|-|
| "a power of t is at most 2^56" | Yes, as above |
| "a sum settles before memory runs out" | No. Rounding to a float or a decimal doubles its bits until the digits are sure, and memory would run out long before this limit of 2^54 |
| "it's at most 1" | No. It would take a number between -1 and 1 that's too large for a float |
| "the literal was checked when the program was built" | No. A literal that isn't a fraction stops the build |
| "a divisor of the last coefficient isn't 0", "a common factor leaves no remainder" | No. Each divides by a common factor that was just found |
| "a common factor is found before memory runs out", "roots settle before memory runs out", "memory runs out before a number has 2^56 binary places" | No. The searches for factors and roots double their bits until the answer is sure, and memory would run out first. It would for a fraction with that many places, too |
| "every root is found", "a side keeps its order" | No. They're the two checks on a system's sides, and each root has already been isolated in exact arithmetic |
| The loop that finds a common divisor, and the two that round to significant digits | They're proved to end, by claims that `stet add` doesn't try |

Those that say "No" are reasoned, and not proved.

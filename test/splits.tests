// What fades, what persists, and when that begins.

import signals {
  Fraction, Signal, Split, cosine, exponential, polynomial, power, pulse, sine, step,
}

test "a response splits into what fades and what persists" {
  parts = exponential("-1").convolve(sine("1").add(step())).split()
  expect "{parts.fading}" == "-(1/2) e^(-t) u(t)"
  expect "{parts.persisting}" == "(1 - (1/2) cos(t) + (1/2) sin(t)) u(t)"
}

test "growth persists, and the slowest decay fades" {
  tiny = Fraction(1, 10).pow(40)
  growing = exponential(tiny).add(power(1).mul(sine("2")).delay("3"))
  decaying = power(9).mul(exponential(tiny.neg()))
  expect growing.add(decaying).split() == Split { fading: decaying, persisting: growing }
}

test "whatever is switched off fades" {
  burst = each(step(), power(2), sine("3"), exponential("5")).mul(pulse("2"))
  signal = each(burst, exponential("-1").convolve(burst))
  expect signal.split() == Split { fading: signal, persisting: Signal.zero() }
}

test "a level persists from when it's reached" {
  parts = pulse("2").integral().split()
  expect parts.persisting == step().scale("2").delay("2")
  expect parts.fading == power(1).mul(pulse("2"))
}

test "each rate and frequency persists from its own time" {
  other = each(sine("1"), exponential("1"), exponential("1").mul(sine("1"))).delay("3")
  signal = Signal.sum([step(), step().delay("1"), other])
  expect signal.split()
    == Split { fading: pulse("1"), persisting: step().scale("2").delay("1").add(other) }
}

test "a glitch fades, and the level persists through it" {
  parts = step().add(pulse("1").delay("100")).split()
  expect "{parts.persisting}" == "u(t)"
  expect "{parts.fading}" == "u(t - 100) - u(t - 101)"
}

test "a circuit's transient can be read before a glitch" {
  circuit = exponential("-1/2").scale("1/2")
  parts = circuit.convolve(step().scale("5").delay("1").add(pulse("1").delay("100"))).split()
  expect "{parts.persisting}" == "5 u(t - 1)"
  expect "{parts.fading.exact_at("50")}" == "-5 e^(-49/2)"
}

test "a pulse before a step only persists if it has exactly the step's height" {
  late = step().delay("100")
  height = each(Fraction(2), Fraction(1, 10).pow(40).add("1"))
  expect pulse("1").scale(height).add(late).split().persisting == late
  expect pulse("1").add(late).split()
    == Split { fading: pulse("99").delay("1").neg(), persisting: step() }
}

test "a level persists from the first time that it's reached, though it's left again" {
  pulses = [pulse("1").scale("2"), pulse("1").delay("2"), pulse("1").delay("4")]
  expect Signal.sum(pulses).add(step().delay("6")).split().persisting == step().delay("2")
}

test "a wave persists through a dropout" {
  wave = sine("2").sub(sine("2").mul(pulse("2").delay("3")))
  expect "{wave.add(step().delay("7")).split().persisting}" == "sin(2t) u(t) + u(t - 7)"
}

test "the powers of one rate and frequency persist together" {
  ramp = power(1)
  triangle = Signal.sum([ramp.delay("2"), ramp.delay("3").scale("-2"), ramp.delay("4")])
  expect ramp.add(triangle).split() == Split { fading: triangle, persisting: ramp }

  late = step().delay("5")
  expect ramp.add(late).split().persisting == polynomial(["1", "1"]).mul(late)
}

test "neither the same value nor a part of the formula is enough to persist" {
  (on, off) = (pulse("2"), step().delay("2"))
  lasting = each(step(), power(1)).mul(off)
  expect polynomial(["1", "1"]).mul(on).add(lasting).split().persisting == lasting
}

test "a spring goes on ringing after it's pushed" {
  parts = sine("1").convolve(pulse("2")).split()
  expect "{parts.persisting}" == "((1 - cos(2)) cos(t - 2) + sin(2) sin(t - 2)) u(t - 2)"
  expect parts.fading == step().sub(cosine("1")).mul(pulse("2"))
}

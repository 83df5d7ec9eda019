test "each kind of signal has its values" {
  expect step().at("-0.001") == 0.0 and step().at("0") == 1.0 and step().at("1000") == 1.0
  expect power(3).at("-2") == 0.0 and power(3).at("3/2") == 3.375
  expect polynomial(["1", "0", "-1/2"]).at("4") == -7.0
  expect exponential("-1/2").exact_at("3") == Constant.exp("-3/2")
  expect cosine("2").exact_at("3") == Constant.cos("6")
  expect sine("2").exact_at("3") == Constant.sin("6")
  expect sine("2").delay("-1").exact_at("-1/2") == Constant.sin("1")
}

test "a pulse includes its start and not its end" {
  times: List<Fraction> = ["-2", "-1", "0", "1.999", "2"]
  expect times.map(time => pulse("2").at(time)) == [0.0, 0.0, 1.0, 1.0, 0.0]
  expect times.map(time => pulse("-1").at(time)) == [0.0, -1.0, 0.0, 0.0, 0.0]
  expect pulse("0").is_zero()
}

test "just before a time, a pulse includes its end and not its start" {
  times: List<Fraction> = ["-1", "0", "1e-40", "1", "1.001"]
  expect times.map(time => "{pulse("1").exact_before(time)}") == ["0", "0", "1", "1", "0"]
  expect exponential("-1").mul(pulse("2")).exact_before("2") == Constant.exp("-2")
}

test "like terms merge, however their numbers were written" {
  expect exponential("-0.5").add(exponential("-2/4")) == exponential("-1/2").scale("2")
  expect cosine("3").add(sine("3")).add(cosine("-3")).terms.size == 1
  expect step().delay("0.1").delay("0.2") == step().delay("0.3")
  expect cosine("0") == step() and exponential("0") == step() and polynomial(["1"]) == step()
}

test "zero terms vanish" {
  expect sine("3").add(sine("-3")).is_zero()
  expect sine("0").is_zero() and step().scale("0").is_zero()
  expect polynomial([]).is_zero() and polynomial(["0", "0", "1"]) == power(2)
}

test "terms that differ in any one way stay apart" {
  tiny = Fraction(1, 10).pow(40)
  other = each(exponential(tiny), cosine(tiny), power(1), step().delay(tiny))
  expect step().sub(other).terms.size == 2
}

test "formulas read as they would on paper" {
  expect "{Signal.zero()}" == "0"
  expect "{step().neg()}" == "-u(t)"
  expect "{pulse("3/2").delay("-1")}" == "u(t + 1) - u(t - 1/2)"
  expect "{polynomial(["1/3", "-1", "5/2"])}" == "((5/2) t^2 - t + 1/3) u(t)"
  expect "{exponential("1").add(exponential("-1/2"))}" == "(e^t + e^(-t/2)) u(t)"
  expect "{cosine("1").sub(sine("3/2").scale("2"))}" == "(cos(t) - 2 sin(3t/2)) u(t)"
  expect "{power(2).add(exponential("-3")).neg().delay("2")}"
    == "-((t - 2)^2 + e^(-3(t - 2))) u(t - 2)"
  expect "{sine("1").mul_constant(Constant.exp("-2")).delay("1")}" == "e^(-2) sin(t - 1) u(t - 1)"
  expect "{power(1).mul_constant(Constant.exp("1").sub(Constant("1")))}" == "(e - 1) t u(t)"
}

test "constants read as they would on paper" {
  expect "{Constant.zero()}" == "0" and "{Constant("-3/4")}" == "-3/4"
  expect "{Constant.exp("2").mul(Constant.sin("-1/2"))}" == "-e^2 sin(1/2)"
  expect "{Constant.cos("1").mul(Constant.cos("1"))}" == "1/2 + (1/2) cos(2)"
}

test "products follow the identities of waves" {
  (cos, sin) = (cosine("3"), sine("3"))
  expect cos.mul(cos).add(sin.mul(sin)) == step()
  expect "{cosine("2").mul(sin)}" == "((1/2) sin(t) + (1/2) sin(5t)) u(t)"
  expect "{power(1).mul(exponential("-1")).mul(sin)}" == "t e^(-t) sin(3t) u(t)"
  expect exponential("1/3").mul(exponential("-1/3")) == step()
}

test "a product begins at the later start, with exact coefficients" {
  later = step().delay("2")
  expect "{power(2).mul(later)}" == "((t - 2)^2 + 4 (t - 2) + 4) u(t - 2)"
  expect "{exponential("-1").mul(later)}" == "e^(-2) e^(-(t - 2)) u(t - 2)"
  expect "{sine("1").mul(later)}" == "(sin(2) cos(t - 2) + cos(2) sin(t - 2)) u(t - 2)"
  expect pulse("2").mul(pulse("2").delay("1")) == pulse("1").delay("1")
  expect pulse("2").mul(later).is_zero()
}

test "switching on a high power keeps its values" (n: u8) {
  switched = power(n).mul(step().delay("2/3"))
  expect switched.exact_at("7/5") == Constant(Fraction(7, 5).pow(n))
}

test "a signal that's switched off is exactly zero, however fast it was growing" {
  burst = exponential("50").mul(sine("7")).mul(pulse("1/3"))
  expect burst.exact_at("1000").is_zero()
  expect burst.mul(step().delay("1")).is_zero()
}

test "a capacitor charges, and drains once the pulse ends" {
  circuit = exponential("-1/2").scale("1/2")
  voltage = circuit.convolve(pulse("2").scale("5"))
  expect "{voltage}" == "(5 - 5 e^(-t/2)) u(t) - (5 - 5 e^(-(t - 2)/2)) u(t - 2)"
  expect "{voltage.exact_at("4")}" == "5 e^(-1) - 5 e^(-2)"
}

test "resonance makes a term grow" {
  expect "{sine("2").convolve(cosine("2"))}" == "(1/2) t sin(2t) u(t)"
  expect "{sine("1").convolve(sine("1"))}" == "-((1/2) t cos(t) - (1/2) sin(t)) u(t)"
  expect "{exponential("-1/3").convolve(exponential("-2/6"))}" == "t e^(-t/3) u(t)"
  expect "{power(2).delay("1").convolve(power(3).delay("1/2"))}" == "(1/60) (t - 3/2)^6 u(t - 3/2)"

  ringing = exponential("-1").mul(cosine("3"))
  expect "{ringing.convolve(ringing)}" == "((1/2) t e^(-t) cos(3t) + (1/6) e^(-t) sin(3t)) u(t)"
}

test "a near miss doesn't resonate, but its values are those of resonance" {
  miss = Fraction(1, 10).pow(each(30, 400))
  driver = each(cosine(miss.add("2")), cosine("2").mul(exponential(miss)))
  response = sine("2").convolve(driver)
  expect response.terms.map(term => term.shape.power) == [0, 0]
  expect response.at("10") == sine("2").convolve(cosine("2")).at("10")
}

test "a rate alone or a frequency alone isn't enough to resonate" {
  ringing = exponential("-1").mul(sine("3"))
  response = ringing.convolve(each(exponential("-1"), sine("3"), exponential("1").mul(sine("3"))))
  expect response.terms.map(term => term.shape.power) == [0, 0]
}

test "integrals begin at 0 and keep their area" {
  expect "{power(2).integral()}" == "(1/3) t^3 u(t)"
  expect "{sine("2").integral()}" == "(1/2 - (1/2) cos(2t)) u(t)"
  expect "{power(1).mul(exponential("-1")).integral()}" == "(1 - t e^(-t) - e^(-t)) u(t)"
  expect "{exponential("-1").mul(pulse("3")).integral().exact_at("100")}" == "1 - e^(-3)"
  expect Signal.zero().integral().is_zero() and step().convolve(Signal.zero()).is_zero()
}

test "derivatives follow the usual rules" {
  expect polynomial(["7", "1", "3"]).derivative() == polynomial(["1", "6"])
  expect cosine("3").derivative() == sine("3").scale("-3")
  expect power(1).delay("2").derivative() == step().delay("2")

  ringing = exponential("-1").mul(sine("2"))
  expect "{ringing.derivative()}" == "(2 e^(-t) cos(2t) - e^(-t) sin(2t)) u(t)"
}

test "jumps are kept apart from the slope" {
  expect pulse("2").derivative().is_zero() and pulse("2").jumps() == pulse("2")
  expect sine("1").jumps().is_zero() and step().sub(cosine("1")).jumps().is_zero()
  expect "{exponential("-1").mul(pulse("2")).jumps()}" == "u(t) - e^(-2) u(t - 2)"
}

test "a response solves its differential equation" {
  // A damped spring, y'' + 2y' + 5y = x, is pushed at its own rate and frequency for a while.
  spring = exponential("-1").mul(sine("2")).scale("1/2")
  x = exponential("-1").mul(cosine("2")).add(power(1)).mul(pulse("3/2").delay("1/3"))
  y = spring.convolve(x)
  speed = y.derivative()
  expect Signal.sum([speed.derivative(), speed.scale("2"), y.scale("5")]) == x
  expect y.jumps().is_zero() and speed.jumps().is_zero()
}

test "a response splits into what fades and what persists" {
  parts = exponential("-1").convolve(sine("1").add(step())).split()
  expect "{parts.fading}" == "-(1/2) e^(-t) u(t)"
  expect "{parts.persisting}" == "(1 - (1/2) cos(t) + (1/2) sin(t)) u(t)"
}

test "growth persists, and the slowest decay fades" {
  tiny = Fraction(1, 10).pow(40)
  growing = exponential(tiny).add(power(1).mul(sine("2")).delay("3"))
  decaying = power(9).mul(exponential(tiny.neg()))
  expect growing.add(decaying).split() == Split { fading: decaying, persisting: growing }
}

test "whatever is switched off fades" {
  burst = each(step(), power(2), sine("3"), exponential("5")).mul(pulse("2"))
  signal = each(burst, exponential("-1").convolve(burst))
  expect signal.split() == Split { fading: signal, persisting: Signal.zero() }
}

test "a level persists from when it's reached" {
  parts = pulse("2").integral().split()
  expect parts.persisting == step().scale("2").delay("2")
  expect parts.fading == power(1).mul(pulse("2"))
}

test "each rate and frequency persists from its own time" {
  other = each(sine("1"), exponential("1"), exponential("1").mul(sine("1"))).delay("3")
  signal = Signal.sum([step(), step().delay("1"), other])
  expect signal.split()
    == Split { fading: pulse("1"), persisting: step().scale("2").delay("1").add(other) }
}

test "a glitch fades, and the level persists through it" {
  parts = step().add(pulse("1").delay("100")).split()
  expect "{parts.persisting}" == "u(t)"
  expect "{parts.fading}" == "u(t - 100) - u(t - 101)"
}

test "a circuit's transient can be read before a glitch" {
  circuit = exponential("-1/2").scale("1/2")
  parts = circuit.convolve(step().scale("5").delay("1").add(pulse("1").delay("100"))).split()
  expect "{parts.persisting}" == "5 u(t - 1)"
  expect "{parts.fading.exact_at("50")}" == "-5 e^(-49/2)"
}

test "a pulse before a step only persists if it has exactly the step's height" {
  late = step().delay("100")
  height = each(Fraction(2), Fraction(1, 10).pow(40).add("1"))
  expect pulse("1").scale(height).add(late).split().persisting == late
  expect pulse("1").add(late).split()
    == Split { fading: pulse("99").delay("1").neg(), persisting: step() }
}

test "a level persists from the first time that it's reached, though it's left again" {
  pulses = [pulse("1").scale("2"), pulse("1").delay("2"), pulse("1").delay("4")]
  expect Signal.sum(pulses).add(step().delay("6")).split().persisting == step().delay("2")
}

test "a wave persists through a dropout" {
  wave = sine("2").sub(sine("2").mul(pulse("2").delay("3")))
  expect "{wave.add(step().delay("7")).split().persisting}" == "sin(2t) u(t) + u(t - 7)"
}

test "the powers of one rate and frequency persist together" {
  ramp = power(1)
  triangle = Signal.sum([ramp.delay("2"), ramp.delay("3").scale("-2"), ramp.delay("4")])
  expect ramp.add(triangle).split() == Split { fading: triangle, persisting: ramp }

  late = step().delay("5")
  expect ramp.add(late).split().persisting == polynomial(["1", "1"]).mul(late)
}

test "neither the same value nor a part of the formula is enough to persist" {
  (on, off) = (pulse("2"), step().delay("2"))
  lasting = each(step(), power(1)).mul(off)
  expect polynomial(["1", "1"]).mul(on).add(lasting).split().persisting == lasting
}

test "a spring goes on ringing after it's pushed" {
  parts = sine("1").convolve(pulse("2")).split()
  expect "{parts.persisting}" == "((1 - cos(2)) cos(t - 2) + sin(2) sin(t - 2)) u(t - 2)"
  expect parts.fading == step().sub(cosine("1")).mul(pulse("2"))
}

test "a power of t can reach its limit" {
  (highest, below) = (power(1 << 56), power((1 << 56) - 1))
  expect below.mul(power(1)) == highest
  expect below.integral() == highest.scale(Fraction(1, 1 << 56))
  expect highest.derivative().integral() == highest and highest.at("1") == 1.0
  expect step().add(highest.delay("1")).split().persisting == highest.add(step()).delay("1")
  expect highest.add(below).add(pulse("1").delay("1")).split().persisting == highest.add(below)
}

test "README's circuit charges, and then drains from where it had got to" {
  charging = System(["1", "4.7e-5", "4.7e-9"], ["1"], digits: 6).response(step().scale("5"))
  state = [charging.exact_before("2e-4"), charging.derivative().exact_before("2e-4")]
  drain = System(["1", "4.7e-4", "4.7e-9"], ["1"], digits: 6)
  draining = drain.response_from("2e-4", state, Signal.zero())
  expect [draining.exact_at("2e-4"), draining.derivative().exact_at("2e-4")] == state

  // The equation that isn't rounded gives 1.175011.
  expect draining.at("1e-3") == 1.1750160880006506
}

fn through_float(value: Constant) -> Constant {
  Constant(Fraction.from_float(value.to_float()) else panic("the state is too large for a float"))
}

// README.md's example, which returns the response after the last switch.
fn switched(count: Int, carry: fn(Constant) -> Constant) -> Signal {
  circuit = System(["1", "4.7e-5", "4.7e-9"], ["1"], digits: 6)
  drain = System(["1", "4.7e-4", "4.7e-9"], ["1"], digits: 6)
  supply = step().scale("5")
  var voltage = circuit.response(supply)
  for n in 1..=count {
    time = Fraction(n, 10_000)
    state = [carry(voltage.exact_before(time)), carry(voltage.derivative().exact_before(time))]
    voltage = if n % 2 == 1 {
      drain.response_from(time, state, Signal.zero())
    } else {
      circuit.response_from(time, state, supply)
    }
  }

  voltage
}

test "README's circuit is switched 1,000 times, with each state passed through a float" {
  expect switched(1000, through_float).at("0.1001") == 4.176741900506538

  exact = switched(10, value => copy value).at("0.0011")
  expect switched(10, through_float).at("0.0011").is_near(exact, 1e-14)
}

test "mains through a lag can be read in decimals" {
  response = System(["1", "0.0047"], ["1"]).response(sine("314.159265").scale("325"))
  expect response.in_decimals(4)
    == "-(150.9 cos(314.2t) - 102.2 sin(314.2t) - 150.9 e^(-212.8t)) u(t)"
}

test "README's circuit can be read in decimals" {
  charging = System(["1", "4.7e-5", "4.7e-9"], ["1"], digits: 6).response(step().scale("5"))
  expect charging.in_decimals(6)
    == "(5 - 5 e^(-5000t) cos(13702.8t) - 1.82444 e^(-5000t) sin(13702.8t)) u(t)"
}

test "a coefficient becomes one decimal, and the signal stays exact" {
  gap = Constant("16").add(Constant.exp("-1/2").scale("70"))
  coffee = step().scale("4").add(exponential("-1/5").mul_constant(gap)).delay("5")
  expect coffee.in_decimals(4) == "(4 + 58.46 e^(-0.2(t - 5))) u(t - 5)"
  expect "{coffee}" == "(4 + (16 + 70 e^(-1/2)) e^(-(t - 5)/5)) u(t - 5)"
  expect coffee.exact_at("5") == gap.add(Constant("4"))
}

test "in decimals, a tie goes to the even digit" {
  expect power(1).mul(sine("2")).scale("1/8").delay("-1/3").in_decimals(2)
    == "0.12 (t + 0.33) sin(2(t + 0.33)) u(t + 0.33)"
  expect step().scale("3/8").in_decimals(2) == "0.38 u(t)"
  expect exponential("-1/8").mul(cosine("3/8")).delay("5/8").in_decimals(2)
    == "e^(-0.12(t - 0.62)) cos(0.38(t - 0.62)) u(t - 0.62)"
}

test "a large or small decimal has an exponent, and a power of t doesn't" {
  expect power(12).mul(exponential("-25000000")).scale("0.0000047").in_decimals(3)
    == "4.7e-6 t^12 e^(-2.5e7t) u(t)"
  expect step().scale("0.0001").in_decimals(3) == "0.0001 u(t)"
  expect step().scale("999999.5").in_decimals(6) == "1e6 u(t)"
  expect step().scale("999999.5").in_decimals(7) == "999999.5 u(t)"
  expect power(1_234_567).delay("1/44100").in_decimals(1) == "(t - 2e-5)^1234567 u(t - 2e-5)"
}

test "a factor that shows as 1 is left out" {
  expect exponential("-1").scale("0.99996").in_decimals(4) == "e^(-t) u(t)"
  expect exponential("-1").scale("0.99996").in_decimals(5) == "0.99996 e^(-t) u(t)"

  near = each(Fraction(1), Fraction(99_996, 100_000), Fraction(10_004, 10_000))
  signal = Signal.sum([exponential(near), step(), sine(near).neg(), exponential(near.neg())])
  expect signal.scale(near).in_decimals(4) == "(e^t + 1 - sin(t) + e^(-t)) u(t)"
  expect signal.scale(near.neg()).delay(near).in_decimals(4)
    == "-(e^(t - 1) + 1 - sin(t - 1) + e^(-(t - 1))) u(t - 1)"
}

test "a decimal may have more digits than a float, or be beyond its range" {
  expect exponential("-1").mul(step().delay("1")).in_decimals(30)
    == "0.367879441171442321595523770161 e^(-(t - 1)) u(t - 1)"
  expect exponential("-1").mul(step().delay("1000")).in_decimals(4)
    == "5.076e-435 e^(-(t - 1000)) u(t - 1000)"
}

test "decimals take from 1 to 100 digits, even for the zero signal" {
  for digits in 1..=100 { expect Signal.zero().in_decimals(digits) == "0" }
  expect each(Signal.zero(), step()).in_decimals(each(0, 101, -1)) fails :digits_out_of_range
}

test "a coefficient in decimals has the sign of its value" {
  ramp = power(1).mul_constant(Constant.exp("1").sub(Constant("3")))
  expect "{ramp.add(step())}" == "((e - 3) t + 1) u(t)"
  expect ramp.add(step()).in_decimals(4) == "-(0.2817 t - 1) u(t)"
  expect ramp.neg().delay("1").add(step()).in_decimals(4) == "u(t) + 0.2817 (t - 1) u(t - 1)"
}

test "terms and starts that are close stay apart in decimals" {
  expect pulse("1e-9").delay("1").in_decimals(3) == "u(t - 1) - u(t - 1.000000001)"
  expect exponential("-2").sub(exponential("-2.001")).in_decimals(3)
    == "(e^(-2t) - e^(-2.001t)) u(t)"
}

test "in decimals, a short pulse doesn't vanish" {
  expect pulse("0.001").delay("1000").in_decimals(4) == "u(t - 1000) - u(t - 1000.001)"
  expect System(["1", "0.001"], ["1"])
      .response(pulse("0.0005").scale("5").delay("10"))
      .in_decimals(4)
    == "(5 - 5 e^(-1000(t - 10))) u(t - 10) - (5 - 5 e^(-1000(t - 10.0005))) u(t - 10.0005)"
}

test "close rates or frequencies get more digits, and so does the rest of their formula" {
  expect exponential("-1.0004").convolve(exponential("-1.0006")).in_decimals(4)
    == "(5000 e^(-1.0004t) - 5000 e^(-1.0006t)) u(t)"
  expect sine("2").convolve(cosine("2.00001")).in_decimals(4)
    == "(49999.875 cos(2t) - 49999.875 cos(2.00001t)) u(t)"
  expect System(["1", "0.009401", "0.0000220947"], ["1"]).response(step()).in_decimals(4)
    == "(1 - 4701 e^(-212.7207t) + 4700 e^(-212.766t)) u(t)"
}

test "the first digit is added at a ratio of just 10" {
  expect exponential("-9").add(exponential("-10")).scale("1/3").in_decimals(3)
    == "(0.3333 e^(-9t) + 0.3333 e^(-10t)) u(t)"
  expect exponential("-8").add(exponential("-9")).scale("1/3").in_decimals(3)
    == "(0.333 e^(-8t) + 0.333 e^(-9t)) u(t)"
}

test "a pair that would still look alike gets one more digit" {
  expect pulse("0.4").delay("1").in_decimals(1) == "u(t - 1) - u(t - 1.4)"

  // 9 and 10.1 have the largest ratio, and differ at one digit, but 10.1 and 14 don't.
  expect Signal.sum([cosine("9"), cosine("10.1"), cosine("14")]).scale("1/3").in_decimals(1)
    == "(0.33 cos(9t) + 0.33 cos(10t) + 0.33 cos(14t)) u(t)"
}

test "the digits that are added may go past 100" {
  short = pulse("1e-120").delay("1")
  expect short.in_decimals(3) == "u(t - 1) - u(t - 1.{"0".repeat(119)}1)"
  expect short.scale("1/3").in_decimals(100).starts_with("0.{"3".repeat(220)} u(t - 1) - ")
}

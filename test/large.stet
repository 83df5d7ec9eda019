// Runs each operation on signals far larger than those in the other tests, and logs the times.
// Each case's limit is about ten times what it needs, or more.

import signals { Constant, Fraction, Root, Signal, System }
import ./helpers/long_sums { pulse_train }
import ./helpers/report { Report }
import ./helpers/sides

// Returns a sum of ringing terms that all differ in rate and frequency.
fn chord(count: Int, spacing: Int) -> Signal {
  Signal.sum(List.filled_by(count, n => {
    signals.exponential(Fraction(-n - 1, spacing)).mul(signals.sine(Fraction(n + 1, 3)))
  }))
}

fn main() {
  var report = Report()
  train = pulse_train(10_000)
  circuit = signals.exponential("-1")
  response = circuit.convolve(train)

  report.check("10,000 pulses times themselves", () => train.mul(train) == train)
  report.check(
    "10,000 pulses through a circuit",
    () => circuit.convolve(train).derivative().add(response) == train,
  )
  report.check("splitting that response", () => response.split().persisting.is_zero())
  report.check("printing it", () => "{response}".count("u(") == 20_000)
  report.check(
    "its last value",
    () => response.at("10000").is_near(1.0 / ((0.5).exp() + 1.0), 1e-15),
  )

  report.check("the ringing that 10,000 pulses leave in a spring", () => {
    motion = signals.sine("1").convolve(train)
    ringing = motion.split().persisting
    ringing.terms.size == 1 and ringing.exact_at("10000") == motion.exact_at("10000")
  })

  report.check("a level with 100,000 glitches", () => {
    signals.step().add(pulse_train(100_000).delay("1")).split().persisting == signals.step()
  }, cpu_limit: 30s)

  // Each burst has its own phase, so each leaves one more part of the running total at zero.
  report.check("a wave with 100,000 bursts of its own frequency", () => {
    wave = signals.sine("1")
    burst = wave.mul(signals.pulse("1/2"))
    bursts = Signal.sum(List.filled_by(100_000, n => burst.delay(Fraction(n + 1))))
    wave.add(bursts).split().persisting == wave
  }, cpu_limit: 40s)

  report.check("100 pulses convolved with themselves", () => {
    pulse_train(100).convolve(pulse_train(100)).at("99.5") == 50.0
  })

  (a, b) = (chord(100, 7), chord(100, 11))
  report.check(
    "100 waves times 100 others",
    () => a.mul(b).exact_at("1") == a.exact_at("1").mul(b.exact_at("1")),
  )
  report.check(
    "100 waves convolved with 100 others, both ways",
    () => a.convolve(b) == b.convolve(a),
  )

  report.check("100 different lags in a row", () => {
    var chain = copy circuit
    for n in 2..=100 {
      chain = chain.convolve(signals.exponential(Fraction(-n))).scale(Fraction(n))
    }

    // The step response is (1 - e^(-t))^100, and its terms cancel to over 200 digits.
    chain.integral().at("0.01").is_near((-(-0.01).expm1()).powi(100), 1e-213)
  })

  report.check("a power of 500", () => {
    signal = signals.power(500).mul(circuit).mul(signals.cosine("2"))
    signal.integral().derivative() == signal
  })

  report.check("10,000 values of a ringing", () => {
    ringing = chord(1, 7).convolve(signals.step())
    List.filled_by(10_000, n => ringing.at(Fraction(n, 100))).all(value => value >= 0.0)
  })

  // Each wave is rounded, and they cancel so closely that their errors together could show.
  waves = Signal.sum(List.filled_by(100_000, k => signals.cosine(Fraction(k + 1))))
  report.check("the value of 100,000 waves that nearly cancel", () => {
    waves.add(signals.step().scale("0.966961535")).at("1") == -8.422286151256831e-10
  }, cpu_limit: 30s)

  solve_systems(edit report, train)
  show_decimals(edit report, waves)
  report.finish()
}

fn finds_rates(count: Int, spacing: Fraction) -> Bool {
  rates = List.filled_by(count, n => spacing.mul(Fraction(-n - 1)).sub("1"))
  System(sides.with_rates(rates), ["1"]).roots == rates.map(rate => Root { rate })
}

fn solve_systems(edit report: Report, train: Signal) {
  report.check("12 nine-digit rates", () => finds_rates(12, "1e-8"), cpu_limit: 1s)
  report.check("40 nine-digit rates", () => finds_rates(40, "1e-8"))
  report.check("12 rates that are 10^-300 apart", () => finds_rates(12, "1e-300"))
  report.check("one rate 500 times", () => {
    System(sides.with_rates(List.filled(500, Fraction(-1))), ["1"]).roots
      == [Root { rate: "-1", count: 500 }]
  })

  // A nudge makes every root irrational, and they all still decay.
  var nudged = sides.with_rates(List.filled_by(12, n => Fraction(-100_000_001 - n, 100_000_000)))
  nudged[0] = nudged[0].add("1e-9")
  for digits in [15, 100] {
    report.check("rounding order 12 to {digits} digits", () => {
      System(nudged, nudged[..1], digits).response(signals.step()).split().persisting
        == signals.step()
    }, cpu_limit: 1s)
  }

  report.check("that side as a factor of both sides", () => {
    // The left side is that one times s + 1.
    left = sides.product([nudged, ["1", "1"]])
    System(left, nudged, digits: 100).impulse_response() == signals.exponential("-1")
  }, cpu_limit: 2s)

  report.check("starting order 12 again from its own values", () => {
    system = System(nudged, nudged.reversed(), digits: 15)
    (input, later) = (signals.sine("2"), signals.step().delay("1"))
    response = system.response(input)
    var values = List<Constant>(), derivative = copy response
    for _ in 0..12 {
      values.push(derivative.exact_before("1"))
      derivative = derivative.derivative()
    }

    system.response_from("1", values, input) == response.mul(later)
  })

  report.check("order 12 with the largest and smallest exponents", () => {
    // Its roots have the size 10^(2000/12), and the first is at 15 degrees.
    var left = List.filled(13, Fraction(0))
    left[0] = "1e1000"
    left[12] = "1e-1000"
    System(left, ["1"], digits: 4).roots[0] == Root { rate: "4.483e166", frequency: "1.201e166" }
  })

  report.check("10,000 pulses through a filter, from rest and from midway", () => {
    filter = System(["1", "1"], ["0", "1"])
    response = filter.response(train)
    filter.response_from("5000", [response.exact_before("5000")], train)
      == response.mul(signals.step().delay("5000"))
  })
}

// The expected digits are mpmath's.
fn show_decimals(edit report: Report, waves: Signal) {
  report.check("a coefficient of 100,000 waves that nearly cancel, in decimals", () => {
    level = waves.exact_at("1").add(Constant("0.966961535"))
    signals.step().mul_constant(level).in_decimals(20) == "-8.4222861512568310821e-10 u(t)"
  }, cpu_limit: 60s)

  report.check("a coefficient whose exponent has 2,000 digits", () => {
    text = signals.exponential("-1e1000").mul(signals.step().delay("1e1000")).in_decimals(10)
    text.starts_with("3.624929612e-434294481903")
      and text.ends_with("5817769580 e^(-1e1000(t - 1e1000)) u(t - 1e1000)")
  })

  report.check("a coefficient that's within 10^-10000 of a tie", () => {
    near_one = Constant.exp(Fraction(1, 10).pow(10_000))
    signals.step().mul_constant(near_one).scale("1/8").in_decimals(2) == "0.13 u(t)"
  })

  report.check("a burst that's 10^-10000 long, in decimals", () => {
    burst = signals.exponential("1").mul(signals.pulse(Fraction(1, 10).pow(10_000)).delay("1"))
    text = burst.in_decimals(3)
    text.starts_with("2.718281828") and text.ends_with("u(t - 1.{"0".repeat(9999)}1)")
  })

  report.check("a fraction with a million digits, in decimals", () => {
    signals.step().scale(Fraction(2, 3).pow(2_100_000)).in_decimals(10)
      == "2.269776365e-369792 u(t)"
  })
}

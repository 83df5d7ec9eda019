// Carrying a circuit's state over a switch, as README.md shows.

import signals { Constant, Fraction, Signal }
import ./helpers/readme

test "README's circuit charges, and then drains from where it had got to" {
  charging = readme.charging()
  state = [charging.exact_before("2e-4"), charging.derivative().exact_before("2e-4")]
  draining = readme.drain().response_from("2e-4", state, Signal.zero())
  expect [draining.exact_at("2e-4"), draining.derivative().exact_at("2e-4")] == state

  // The equation that isn't rounded gives 1.175011.
  expect draining.at("1e-3") == 1.1750160880006506
}

fn through_float(value: Constant) -> Constant {
  Constant(Fraction.from_float(value.to_float()) else panic("the state is too large for a float"))
}

// README.md's example, which returns the response after the last switch.
fn switched(count: Int, carry: fn(Constant) -> Constant) -> Signal {
  (circuit, drain, supply) = (readme.circuit(), readme.drain(), readme.supply())
  var voltage = circuit.response(supply)
  for n in 1..=count {
    time = Fraction(n, 10_000)
    state = [carry(voltage.exact_before(time)), carry(voltage.derivative().exact_before(time))]
    voltage = if n % 2 == 1 {
      drain.response_from(time, state, Signal.zero())
    } else {
      circuit.response_from(time, state, supply)
    }
  }

  voltage
}

test "README's circuit is switched 1,000 times, with each state passed through a float" {
  expect switched(1000, through_float).at("0.1001") == 4.176741900506538

  exact = switched(10, value => copy value).at("0.0011")
  expect switched(10, through_float).at("0.0011").is_near(exact, 1e-14)
}

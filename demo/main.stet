// Works out how a cup of coffee, a capacitor and a swing respond to their inputs.

import signals { Fraction, Signal }

fn main() {
  cool_coffee()
  charge_capacitor()
  push_swing()
}

// The coffee starts at 90 degrees in a room at 20, and closes the gap at a rate of 1/10 a minute.
fn cool_coffee() {
  decay = signals.exponential("-1/10")
  room = signals.step().scale("20")
  temperature = decay.scale("90").add(decay.scale("1/10").convolve(room))
  parts = temperature.split()

  Console.print("Coffee cools")
  Console.print("  temperature: {temperature}")
  Console.print("  fades:       {parts.fading}")
  Console.print("  persists:    {parts.persisting}")
  Console.print("  at 5 min:    {temperature.exact_at("5")} = {temperature.at("5").to_fixed(2)}")
}

// The circuit's time constant is 2 seconds, and it gets 5 volts for 3 seconds.
fn charge_capacitor() {
  circuit = signals.exponential("-1/2").scale("1/2")
  voltage = circuit.convolve(signals.pulse("3").scale("5"))

  Console.print("\nA capacitor charges and drains")
  Console.print("  voltage: {voltage}")
  Console.print("  slope:   {voltage.derivative()}")
  plot(voltage, 8)
}

// The swing's own frequency is 2, and only a push at exactly that builds up without limit.
fn push_swing() {
  swing = signals.sine("2").scale("1/2")

  Console.print("\nA swing is pushed")
  frequencies: List<Fraction> = ["1", "1.99", "2"]
  for frequency in frequencies {
    Console.print("  at {frequency}: {swing.convolve(signals.cosine(frequency))}")
  }
}

// Draws a bar for each second, of a signal that's never negative.
fn plot(signal: Signal, seconds: Int) {
  for second in 0..=seconds {
    value = signal.at(Fraction(second))
    bar = "#".repeat((value * 10.0).round().to_int_clamped(0, 60))
    Console.print("  {second} s  {value.to_fixed(3)} |{bar}")
  }
}

// The circuit of README.md's examples, which has 100 ohms, 10 mH and 470 nF in series.

import signals { Fraction, Signal, System }

pub fn circuit_side() -> List<Fraction> { ["1", "4.7e-5", "4.7e-9"] }

pub fn circuit() -> System { System(circuit_side(), ["1"], digits: 6) }

// Returns the circuit with 900 more ohms.
pub fn drain() -> System { System(["1", "4.7e-4", "4.7e-9"], ["1"], digits: 6) }

pub fn supply() -> Signal { signals.step().scale("5") }

// Returns the capacitor's voltage, once the supply is switched on.
pub fn charging() -> Signal { circuit().response(supply()) }

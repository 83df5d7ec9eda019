// Sums of polynomials times exponentials and sinusoids, with delayed starts, in exact closed form.

pub module

import ./src/fraction

pub type Fraction = fraction.Fraction

// Sums of polynomials times exponentials and sinusoids, with delayed starts, in exact closed form.

pub module

import ./src/constant
import ./src/fraction

pub type Fraction = fraction.Fraction
pub type Constant = constant.Constant

// Vectors and matrices whose entries have different physical dimensions.

pub module

import ./src/exponent

pub type Exponent = exponent.Exponent

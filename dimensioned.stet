// Vectors and matrices whose entries have different physical dimensions.

pub module

import ./src/dimension
import ./src/exponent

pub type Exponent = exponent.Exponent
pub type Base = dimension.Base
pub type Dimension = dimension.Dimension

// Vectors and matrices whose entries have different physical dimensions.

pub module

import ./src/dimension
import ./src/exponent
import ./src/quantity

pub type Exponent = exponent.Exponent
pub type Base = dimension.Base
pub type Dimension = dimension.Dimension
pub type Quantity = quantity.Quantity
pub type Unlike = quantity.Unlike

// A number with a dimension.

import ../model/fractions
import ./dimension { Dimension }

pub data Quantity { value: F64, dimension: Dimension }

// Two dimensions that had to be the same.
pub data Unlike { left: Dimension, right: Dimension }

pub Unlike is Shown {
  fn text(self) -> Text { "the dimensions {@left} and {@right} differ" }
}

pub fn Quantity.new(value: F64, dimension: Dimension) -> Quantity { Quantity { value, dimension } }

// Returns the bare number, if the quantity has the dimension that the caller expects.
pub fn Quantity.value_in(self, expected: Dimension) -> F64 fails Unlike {
  claim fails == (@dimension != expected)

  if @dimension != expected { fail Unlike { left: @dimension, right: expected } }
  @value
}

pub fn Quantity.plus(self, other: Quantity) -> Quantity fails Unlike {
  claim fails == (@dimension != other.dimension)
  claim if succeeds { result.dimension == @dimension }

  Quantity(@value_in(other.dimension) + other.value, @dimension)
}

pub fn Quantity.minus(self, other: Quantity) -> Quantity fails Unlike {
  claim fails == (@dimension != other.dimension)
  claim if succeeds { result.dimension == @dimension }

  Quantity(@value_in(other.dimension) - other.value, @dimension)
}

pub fn Quantity.times(self, other: Quantity) -> Quantity {
  claim result.dimension.exact() == @dimension.exact().times(other.dimension.exact())

  Quantity(@value * other.value, @dimension.times(other.dimension))
}

pub fn Quantity.per(self, other: Quantity) -> Quantity {
  claim result.dimension.exact() == @dimension.exact().per(other.dimension.exact())

  Quantity(@value / other.value, @dimension.per(other.dimension))
}

pub fn Quantity.sqrt(self) -> Quantity {
  claim result.dimension.exact() == @dimension.exact().power(fractions.reduced(1, 2))

  Quantity(@value.sqrt(), @dimension.power(1, 2))
}

// Writes a quantity as in "9.8 m/s^2", or just the number if it has no dimension.
pub Quantity is Shown {
  fn text(self) -> Text {
    if @dimension == Dimension.one() { "{@value}" } else { "{@value} {@dimension}" }
  }
}

// Physical dimensions, such as length per time.

import ../model/fractions
import ../model/powers { Powers, base_count }
import ./exponent { Exponent }

// The SI's seven base dimensions, and angle. Each is written with the symbol of its SI unit.
pub table Base | symbol: Str {
  mass         | "kg"
  length       | "m"
  time         | "s"
  current      | "A"
  temperature  | "K"
  amount       | "mol"
  luminosity   | "cd"
  angle        | "rad"
}

// A product of powers of the base dimensions.
pub type Dimension { exponents: [Exponent; base_count] }

pub Dimension is Equal

internal spec fn Dimension.exact(self) -> Powers {
  opaque

  claim every i in 0..base_count { result.exponents[i] == @exponents[i].exact() }

  prove every exponent in @exponents { exponent.exact().is_reduced() } by { exponent.is_reduced() }

  Powers { exponents: @exponents.map(exponent => exponent.exact()) }
}

internal proof fn Dimension.equals_by_value(self, other: Dimension) {
  claim (self == other) == (@exact() == other.exact())

  prove every i in 0..base_count {
    (@exponents[i] == other.exponents[i]) == (@exponents[i].exact() == other.exponents[i].exact())
  } by {
    @exponents[i].equals_by_value(other.exponents[i])
  }
}

// The dimension of a pure number.
pub fn Dimension.one() -> Dimension {
  claim result.exact() == powers.one()

  Dimension { exponents: [Exponent.whole(0); base_count] }
}

pub fn Dimension.of(base: Base) -> Dimension {
  claim every i in 0..base_count {
    result.exact().exponents[i] == fractions.whole(if i == Int(base) { 1 } else { 0 })
  }

  var dimension = Dimension.one()
  dimension.exponents[Int(base)] = Exponent.whole(1)
  dimension
}

pub fn Dimension.exponent(self, base: Base) -> Exponent {
  claim result.exact() == @exact().exponents[Int(base)]

  @exponents[Int(base)]
}

pub fn Dimension.times(self, other: Dimension) -> Dimension {
  claim result.exact() == @exact().times(other.exact())

  var exponents = copy @exponents
  for i in 0..base_count {
    invariant every k in 0..i {
      exponents[k].exact() == @exponents[k].exact().plus(other.exponents[k].exact())
    }

    exponents[i] = @exponents[i].plus(other.exponents[i])
  }

  Dimension { exponents }
}

pub fn Dimension.per(self, other: Dimension) -> Dimension {
  claim result.exact() == @exact().per(other.exact())

  @times(other.inverse())
}

pub fn Dimension.inverse(self) -> Dimension {
  claim result.exact() == @exact().inverse()

  @power(-1)
}

// `power(2)` is the square, and `power(1, 2)` is the square root.
pub fn Dimension.power(self, numerator: Int, denominator: Int = 1) -> Dimension {
  require denominator > 0
  claim result.exact() == @exact().power(fractions.reduced(numerator, denominator))

  n = Exponent.fraction(numerator, denominator)
  var exponents = copy @exponents
  for i in 0..base_count {
    invariant every k in 0..i {
      exponents[k].exact() == @exponents[k].exact().times(n.exact())
    }

    exponents[i] = @exponents[i].times(n)
  }

  Dimension { exponents }
}

// Writes a dimension as in "m/s^2", "kg m^2/(s^3 A)", "1/s^(1/2)" or "1".
pub Dimension is Shown {
  fn text(self) -> Text {
    above = @positive_factors()
    below = @inverse().positive_factors()
    top = if above.is_empty() { "1" } else { above.join(" ") }
    match below {
      [] => top
      [only] => "{top}/{only}"
      else => "{top}/({below.join(" ")})"
    }
  }
}

fn Dimension.positive_factors(self) -> List<Text> {
  Base.all
    .filter(base => @exponent(base).numerator().sign() > 0)
    .map(base => factor_text(base, @exponent(base)))
}

fn factor_text(base: Base, exponent: Exponent) -> Text {
  if exponent == Exponent.whole(1) { return base.symbol }
  if exponent.is_whole() { "{base.symbol}^{exponent}" } else { "{base.symbol}^({exponent})" }
}

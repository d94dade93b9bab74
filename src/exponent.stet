// The exponent of a base dimension, which is an exact fraction of any size.

import big { Integer }
import ../model/fractions { Fraction }

// It's always in lowest terms, so `==` compares exponents by their values.
pub type Exponent { form: Form }
  claim @form is not :general(terms) or terms.is_canonical()

pub Exponent is Equal

// Nearly every exponent is a small whole number, and those need no allocation.
type Form = whole(Int) | general(Frozen<Terms>)

data Terms { numerator: Integer, denominator: Integer }

spec fn Terms.is_canonical(self) -> Bool {
  n = @numerator.value()
  d = @denominator.value()
  d > 0
    and Fraction { numerator: n, denominator: d }.is_reduced()
    and not (d == 1 and Int.min_value() <= n <= Int.max_value())
}

// The number that this exponent stands for.
internal spec fn Exponent.exact(self) -> Fraction {
  match @form {
    :whole(n) => fractions.whole(n)
    :general(terms) => Fraction {
      numerator: terms.numerator.value(),
      denominator: terms.denominator.value(),
    }
  }
}

internal proof fn Exponent.is_reduced(self) { claim @exact().is_reduced() }

internal proof fn Exponent.equals_by_value(self, other: Exponent) {
  claim (self == other) == (@exact() == other.exact())

  if @form is :general(a) and other.form is :general(b) {
    a.numerator.equals_by_value(b.numerator)
    a.denominator.equals_by_value(b.denominator)
  }
}

pub fn Exponent.whole(n: Int) -> Exponent {
  claim result.exact() == fractions.whole(n)

  Exponent { form: :whole(n) }
}

pub fn Exponent.fraction(numerator: Int, denominator: Int) -> Exponent {
  require denominator > 0
  claim result.exact() == fractions.reduced(numerator, denominator)

  if denominator == 1 { return Exponent.whole(numerator) }
  in_lowest_terms(Integer.from_int(numerator), Integer.from_int(denominator))
}

pub fn Exponent.numerator(self) -> Integer {
  claim result.value() == @exact().numerator

  match @form {
    :whole(n) => Integer.from_int(n)
    :general(terms) => terms.numerator
  }
}

// This is always positive.
pub fn Exponent.denominator(self) -> Integer {
  claim result.value() == @exact().denominator

  match @form {
    :whole(_) => Integer.from_int(1)
    :general(terms) => terms.denominator
  }
}

pub fn Exponent.is_whole(self) -> Bool { @denominator().to_int() == 1 }

pub fn Exponent.plus(self, other: Exponent) -> Exponent {
  claim result.exact() == @exact().plus(other.exact())

  if @form is :whole(a) and other.form is :whole(b) and a.checked_add(b) is some(sum) {
    return Exponent.whole(sum)
  }

  in_lowest_terms(
    @numerator().mul(other.denominator()).add(other.numerator().mul(@denominator())),
    @denominator().mul(other.denominator()),
  )
}

pub fn Exponent.times(self, other: Exponent) -> Exponent {
  claim result.exact() == @exact().times(other.exact())

  if @form is :whole(a) and other.form is :whole(b) and a.checked_mul(b) is some(product) {
    return Exponent.whole(product)
  }

  in_lowest_terms(@numerator().mul(other.numerator()), @denominator().mul(other.denominator()))
}

pub fn Exponent.negated(self) -> Exponent {
  claim result.exact() == @exact().negated()

  @times(Exponent.whole(-1))
}

pub Exponent is Shown {
  fn text(self) -> Text {
    if @is_whole() { "{@numerator()}" } else { "{@numerator()}/{@denominator()}" }
  }
}

fn in_lowest_terms(n: Integer, d: Integer) -> Exponent {
  proved require d.value() > 0
  claim result.exact() == fractions.reduced(n.value(), d.value())

  size = n.abs()
  common = gcd(size, d)
  reduced_size = divide(size, common).quotient
  numerator = if n.negative { reduced_size.neg() } else { reduced_size }
  denominator = divide(d, common).quotient
  proof { fractions.reduced_is_reduced(n.value(), d.value()) }

  if denominator.to_int() == 1 and numerator.to_int() is some(small) {
    return Exponent.whole(small)
  }

  Exponent { form: :general(Frozen.of(Terms { numerator, denominator })) }
}

// big has a gcd too, but it makes no claim about its result.
fn gcd(first: Integer, second: Integer) -> Integer {
  proved require first.value() >= 0, second.value() >= 0
  claim result.value() == fractions.gcd(first.value(), second.value())

  var a = copy first, b = copy second
  while not b.is_zero() {
    invariant fractions.gcd(a.value(), b.value()) == fractions.gcd(first.value(), second.value())
    decreases b.value()

    remainder = divide(a, b).remainder
    a = b
    b = remainder
  }

  a
}

fn divide(n: Integer, divisor: Integer) -> big.Division {
  proved require n.value() >= 0, divisor.value() > 0
  claim result.quotient.value() == n.value() / divisor.value()
  claim result.remainder.value() == n.value() % divisor.value()

  division = n.div_rem_floor(divisor) else panic("the divisor is positive")
  division
}

// Fractions as mathematics has them. Claims use these to say what an exponent is, and none of this
// is compiled.

pub spec data Fraction { numerator: Int, denominator: Int } where denominator > 0

pub spec fn gcd(a: Int, b: Int) -> Int {
  require a >= 0, b >= 0
  decreases b
  claim result >= 0, if a > 0 or b > 0 { result > 0 }

  if b == 0 { a } else { gcd(b, a % b) }
}

pub proof fn gcd_divides(a: Int, b: Int) {
  require a >= 0, b >= 0, a > 0 or b > 0
  decreases b
  claim a == a / gcd(a, b) * gcd(a, b), b == b / gcd(a, b) * gcd(a, b)

  if b > 0 {
    gcd_divides(b, a % b)
    g = gcd(a, b)
    division_is_unique(a, g, a / b * (b / g) + a % b / g, 0)
  }
}

proof fn gcd_scales(a: Int, b: Int, factor: Int) {
  require a >= 0, b >= 0, factor > 0
  decreases b
  claim gcd(a * factor, b * factor) == gcd(a, b) * factor

  if b > 0 { gcd_scales(b, a % b, factor) }
}

// The fraction n/d in lowest terms.
pub spec fn reduced(n: Int, d: Int) -> Fraction {
  opaque

  require d > 0
  claim result.numerator * d == n * result.denominator

  size = max(n, -n)
  common = gcd(size, d)
  proof gcd_divides(size, d)
  Fraction {
    numerator: if n < 0 { -(size / common) } else { size / common },
    denominator: d / common,
  }
}

proof fn factor_cancels(n: Int, d: Int, factor: Int) {
  require d > 0, factor > 0
  claim reduced(n * factor, d * factor) == reduced(n, d)

  size = max(n, -n)
  common = gcd(size, d)
  gcd_scales(size, d, factor)
  gcd_divides(size, d)
  division_is_unique(size * factor, common * factor, size / common, 0)
  division_is_unique(d * factor, common * factor, d / common, 0)
}

// A number has only one form in lowest terms.
pub proof fn same_number(n: Int, d: Int, other_n: Int, other_d: Int) {
  require d > 0, other_d > 0, n * other_d == other_n * d
  claim reduced(n, d) == reduced(other_n, other_d)

  factor_cancels(n, d, other_d)
  factor_cancels(other_n, other_d, d)
}

pub spec fn whole(n: Int) -> Fraction { Fraction { numerator: n, denominator: 1 } }

pub proof fn whole_is_reduced(n: Int) { claim reduced(n, 1) == whole(n) }

pub spec fn Fraction.is_reduced(self) -> Bool { self == reduced(@numerator, @denominator) }

pub proof fn reduced_is_reduced(n: Int, d: Int) {
  require d > 0
  claim reduced(n, d).is_reduced()

  same_number(n, d, reduced(n, d).numerator, reduced(n, d).denominator)
}

pub spec fn Fraction.plus(self, other: Fraction) -> Fraction {
  claim result.is_reduced() by {
    reduced_is_reduced(
      @numerator * other.denominator + other.numerator * @denominator,
      @denominator * other.denominator,
    )
  }

  reduced(
    @numerator * other.denominator + other.numerator * @denominator,
    @denominator * other.denominator,
  )
}

pub spec fn Fraction.times(self, other: Fraction) -> Fraction {
  claim result.is_reduced() by {
    reduced_is_reduced(@numerator * other.numerator, @denominator * other.denominator)
  }

  reduced(@numerator * other.numerator, @denominator * other.denominator)
}

pub spec fn Fraction.negated(self) -> Fraction { reduced(-@numerator, @denominator) }

// Reducing a term first doesn't change a sum.
proof fn plus_reduced(n: Int, d: Int, other: Fraction) {
  require d > 0
  claim reduced(n, d).plus(other)
    == reduced(n * other.denominator + other.numerator * d, d * other.denominator)

  r = reduced(n, d)
  same_number(
    r.numerator * other.denominator + other.numerator * r.denominator,
    r.denominator * other.denominator,
    n * other.denominator + other.numerator * d,
    d * other.denominator,
  )
}

pub proof fn plus_associates(a: Fraction, b: Fraction, c: Fraction) {
  claim a.plus(b).plus(c) == a.plus(b.plus(c))

  plus_reduced(
    a.numerator * b.denominator + b.numerator * a.denominator,
    a.denominator * b.denominator,
    c,
  )
  plus_reduced(
    b.numerator * c.denominator + c.numerator * b.denominator,
    b.denominator * c.denominator,
    a,
  )
}

pub proof fn negation_cancels(a: Fraction) {
  claim a.plus(a.negated()) == whole(0)

  plus_reduced(-a.numerator, a.denominator, a)
  same_number(0, a.denominator * a.denominator, 0, 1)
}

pub proof fn times_next_whole(a: Fraction, n: Int) {
  claim a.times(whole(n + 1)) == a.times(whole(n)).plus(a)

  plus_reduced(a.numerator * n, a.denominator, a)
  factor_cancels(a.numerator * (n + 1), a.denominator, a.denominator)
}

pub proof fn halves_add_up(a: Fraction) {
  require a.is_reduced()
  claim a.times(reduced(1, 2)).plus(a.times(reduced(1, 2))) == a

  half = a.times(reduced(1, 2))
  same_number(
    2 * half.numerator * half.denominator,
    half.denominator * half.denominator,
    a.numerator,
    a.denominator,
  )
}

pub proof fn half_of_double(a: Fraction) {
  require a.is_reduced()
  claim a.plus(a).times(reduced(1, 2)) == a

  double = a.plus(a)
  half = reduced(1, 2)
  prove double.numerator * a.denominator == 2 * a.numerator * double.denominator
  same_number(
    double.numerator * half.numerator,
    double.denominator * half.denominator,
    a.numerator,
    a.denominator,
  )
}

// Dimensions as mathematics has them: a product of powers of the base dimensions. They multiply and
// divide as nonzero numbers do, and the lemmas here are all that the other proofs know about them.

import ./fractions { Fraction }

pub const base_count = 8

pub spec data Powers { exponents: List<Fraction> }
  where exponents.size == base_count and every exponent in exponents { exponent.is_reduced() }

pub spec fn one() -> Powers {
  opaque

  claim every i in 0..base_count { result.exponents[i] == fractions.whole(0) }

  proof fractions.whole_is_reduced(0)

  Powers { exponents: range_list(0, base_count).map(_ => fractions.whole(0)) }
}

pub spec fn Powers.times(self, other: Powers) -> Powers {
  opaque

  Powers { exponents: range_list(0, base_count).map(i => @exponents[i].plus(other.exponents[i])) }
}

pub spec fn Powers.power(self, n: Fraction) -> Powers {
  opaque

  Powers { exponents: @exponents.map(exponent => exponent.times(n)) }
}

pub spec fn Powers.inverse(self) -> Powers { @power(fractions.whole(-1)) }

pub spec fn Powers.per(self, other: Powers) -> Powers { @times(other.inverse()) }

pub spec fn Powers.sqrt(self) -> Powers { @power(fractions.reduced(1, 2)) }

pub proof fn commutes(a: Powers, b: Powers) { claim a.times(b) == b.times(a) }

pub proof fn associates(a: Powers, b: Powers, c: Powers) {
  claim a.times(b).times(c) == a.times(b.times(c))

  prove every i in 0..base_count {
    a.times(b).times(c).exponents[i] == a.times(b.times(c)).exponents[i]
  } by {
    fractions.plus_associates(a.exponents[i], b.exponents[i], c.exponents[i])
  }
}

pub proof fn one_changes_nothing(a: Powers) { claim a.times(one()) == a }

pub proof fn inverse_cancels(a: Powers) {
  claim a.per(a) == one()

  prove every i in 0..base_count { a.per(a).exponents[i] == one().exponents[i] } by {
    fractions.negation_cancels(a.exponents[i])
  }
}

pub proof fn first_power(a: Powers) { claim a.power(fractions.whole(1)) == a }

pub proof fn next_power(a: Powers, n: Int) {
  claim a.power(fractions.whole(n + 1)) == a.power(fractions.whole(n)).times(a)

  prove every i in 0..base_count {
    a.power(fractions.whole(n + 1)).exponents[i]
      == a.power(fractions.whole(n)).times(a).exponents[i]
  } by {
    fractions.times_next_whole(a.exponents[i], n)
  }
}

pub proof fn square_of_root(a: Powers) {
  claim a.sqrt().times(a.sqrt()) == a

  prove every i in 0..base_count { a.sqrt().times(a.sqrt()).exponents[i] == a.exponents[i] } by {
    fractions.halves_add_up(a.exponents[i])
  }
}

pub proof fn root_of_square(a: Powers) {
  claim a.times(a).sqrt() == a

  prove every i in 0..base_count { a.times(a).sqrt().exponents[i] == a.exponents[i] } by {
    fractions.half_of_double(a.exponents[i])
  }
}

// The rest follows from the laws above.

pub proof fn factors_swap(a: Powers, b: Powers, c: Powers) {
  claim a.times(b).times(c) == a.times(c).times(b)

  associates(a, b, c)
  commutes(b, c)
}

pub proof fn division_undoes(a: Powers, b: Powers) {
  claim a.times(b).per(b) == a, a.per(b).times(b) == a

  associates(a, b.inverse(), b)
  commutes(b, b.inverse())
  inverse_cancels(b)
  one_changes_nothing(a)
}

pub proof fn dividing_by_one(a: Powers) {
  claim a.per(one()) == a

  one_changes_nothing(a)
  division_undoes(a, one())
}

pub proof fn ratios_chain(a: Powers, b: Powers, c: Powers) {
  claim a.per(b).times(b.per(c)) == a.per(c)

  associates(a.per(b), b, c.inverse())
  division_undoes(a, b)
}

// A row's dimension can be worked out from its column's and an entry's, or a column's from its
// row's.
pub proof fn ratio_is_kept(known: Powers, ratio: Powers) {
  claim known.times(ratio).per(known) == ratio, known.per(known.per(ratio)) == ratio

  commutes(known, ratio)
  commutes(known.per(ratio), ratio)
  division_undoes(ratio, known.per(ratio))
}

pub proof fn common_divisor_cancels(a: Powers, b: Powers, divisor: Powers) {
  claim a.per(divisor).per(b.per(divisor)) == a.per(b)

  ratios_chain(a, b, divisor)
  division_undoes(a.per(b), b.per(divisor))
}

pub proof fn common_factor_cancels(a: Powers, b: Powers, factor: Powers) {
  claim a.times(factor).per(b.times(factor)) == a.per(b)

  common_divisor_cancels(a.times(factor), b.times(factor), factor)
  division_undoes(a, factor)
}

pub proof fn dividing_by_ratio(a: Powers, b: Powers, c: Powers) {
  claim a.per(b.per(c)) == a.times(c).per(b)

  division_undoes(a, c)
  common_divisor_cancels(a.times(c), b, c)
}

pub proof fn ratio_of_inverses(a: Powers, b: Powers) {
  claim a.inverse().per(b.inverse()) == b.per(a)

  division_undoes(a.inverse(), b)
  commutes(a.inverse(), b)
  division_undoes(b.per(a), b.inverse())
}

// This is the form of a term in a matrix product, where b and c belong to the index that's summed.
pub proof fn ratios_regroup(a: Powers, b: Powers, c: Powers, d: Powers) {
  claim a.per(b).times(c.per(d)) == a.times(c.per(b)).per(d)

  associates(a.per(b), c, d.inverse())
  associates(a, b.inverse(), c)
  commutes(b.inverse(), c)
}

pub proof fn factors_cancel(a: Powers, x: Powers, y: Powers, d: Powers) {
  claim (a.times(x).per(d) == a.times(y).per(d)) == (x == y)

  // Multiply both sides by d, and then divide them by a.
  division_undoes(a.times(x), d)
  division_undoes(a.times(y), d)
  commutes(a, x)
  commutes(a, y)
  division_undoes(x, a)  // This and the next are the division by a.
  division_undoes(y, a)
}

pub proof fn factor_moves_out(a: Powers, factor: Powers, b: Powers) {
  claim a.times(factor).per(b) == a.per(b).times(factor)

  associates(a, b.inverse(), factor)
  commutes(factor, b.inverse())
}

pub proof fn divisors_cancel(a: Powers, x: Powers, y: Powers) {
  claim (a.per(x) == a.per(y)) == (x == y)

  division_undoes(a, x)
  factors_cancel(a.per(x), x, y, one())
}

pub proof fn equal_ratios_cross(a: Powers, b: Powers, c: Powers, d: Powers) {
  require a.per(b) == c.per(d)
  claim a.per(c) == b.per(d)

  ratios_chain(a, b, d)
  ratios_chain(a, c, d)
  commutes(a.per(c), c.per(d))
  factors_cancel(a.per(b), a.per(c), b.per(d), one())
}

pub proof fn roots_multiply(a: Powers, b: Powers) {
  claim a.sqrt().times(b.sqrt()) == a.times(b).sqrt()

  (x, y) = (a.sqrt(), b.sqrt())

  // Both sides have the square a times b.
  square_of_root(a)
  square_of_root(b)
  associates(x.times(y), x, y)
  factors_swap(x, y, x)
  associates(a, y, y)
  root_of_square(x.times(y))
}

// Any two rows and columns of a pattern give the same product along both of their diagonals.
pub proof fn divisors_swap(a: Powers, b: Powers, c: Powers, d: Powers) {
  claim a.per(b).times(c.per(d)) == a.per(d).times(c.per(b))

  ratios_regroup(a, b, c, d)
  factor_moves_out(a, c.per(b), d)
}

// What's left after multiplying and dividing by a rectangle's four corners in turn.
pub proof fn rectangle_leaves(a: Powers, b: Powers, c: Powers, d: Powers) {
  spec left = one().times(a.per(b)).times(c.per(d))
  claim left == a.per(b.per(c.per(d)))
  claim (left == one()) == (a.per(b) == d.per(c))

  commutes(one(), a.per(b))
  one_changes_nothing(a.per(b))
  dividing_by_ratio(a, b, c.per(d))
  factor_moves_out(a, c.per(d), b)
  ratios_chain(d, c, d)
  inverse_cancels(d)
  division_undoes(d.per(c), c.per(d))
}

// Laws that tie several operations together. This file is only here for its proofs.

import ../model/fractions
import ../model/powers
import ./pattern { Pattern, term }

// The first power is the matrix itself, and each one after it is one more product. Between them,
// these two say that `is_power_of` means what it should, for negative powers too.
internal proof fn first_power_is_itself(base: Pattern) {
  claim base.is_power_of(base, 1)

  powers.first_power(base.entry(0, 0))
  powers.inverse_cancels(base.entry(0, 0))
  prove every i in 0..base.rows.size {
    every j in 0..base.columns.size { base.entry(i, j).times(powers.one()) == base.entry(i, j) }
  } by {
    powers.one_changes_nothing(base.entry(i, j))
  }
}

internal proof fn next_power_is_a_product(base: Pattern, power: Pattern, next: Pattern, n: Int) {
  require pattern.can_multiply(base, base),
    power.is_power_of(base, n),
    next.is_power_of(base, n + 1)
  claim next.is_product_of(power, base)

  corner = base.entry(0, 0)
  factor = corner.power(fractions.whole(n)).per(corner)
  powers.next_power(corner, n)
  powers.factor_moves_out(corner.power(fractions.whole(n)), corner, corner)
  prove every i in 0..base.rows.size {
    every j in 0..base.rows.size {
      every k in 0..base.rows.size { next.entry(i, j) == term(power, base, i, k, j) }
    }
  } by {
    prove term(base, base, i, k, j) == term(base, base, i, 0, j)
    powers.factor_moves_out(base.rows[i].exact(), corner, base.columns[j].exact())
    prove base.entry(i, k).times(base.entry(k, j)) == base.entry(i, j).times(corner)
    powers.factors_swap(base.entry(i, k), factor, base.entry(k, j))
    powers.factors_swap(base.entry(i, j), corner, factor)
    powers.associates(base.entry(i, j), factor, corner)
  }
}

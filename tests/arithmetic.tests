// Compares the package with arithmetic by hand, on all small matrices over a few dimensions.

import dimensioned { Matrix, Quantity }
import ./by_hand { Cell, Halves, Sample, Table, agrees, all_samples }

test "sums and differences agree with those done by hand" {
  (height, width) = each((1, 1), (1, 3), (3, 1), (2, 2))
  samples = all_samples(height, width)
  for left in samples {
    for right in samples {
      if by_hand.sum(left.table, right.table) is some(expected) {
        sum = left.matrix.plus(right.matrix)
        expect agrees(sum, expected)
        expect sum.minus(right.matrix) == left.matrix
      } else {
        expect left.matrix.plus(right.matrix) fails :unlike_entries(_, _, _)
        expect left.matrix.minus(right.matrix) fails :unlike_entries(_, _, _)
      }
    }
  }
}

test "products agree with those done by hand" {
  (height, inner, width) = each((2, 1, 3), (1, 3, 1), (2, 2, 2), (1, 2, 3))
  rights = all_samples(inner, width)
  for left in all_samples(height, inner) {
    for right in rights {
      if by_hand.product(left.table, right.table) is some(expected) {
        expect agrees(left.matrix.times(right.matrix), expected)
      } else {
        expect left.matrix.times(right.matrix) fails :unlike_terms(_, _, _)
      }
    }
  }
}

test "scaling multiplies every entry" {
  factor = Cell { value: -3, halves: Halves { length: 1, time: 2 } }
  for sample in all_samples(2, 3) {
    expected = sample.table.map(row => row.map(cell => cell.times(factor)))
    expect agrees(sample.matrix.scaled(factor.quantity()), expected)
  }
}

test "determinants agree with those done by hand" {
  size = each(1..=4)
  for sample in all_samples(size, size) {
    expected = by_hand.determinant(sample.table) else panic("a determinant's terms are all alike")
    expect sample.matrix.determinant()
      .value_in(expected.halves.dimension())
      .is_near(F64(expected.value), 1e-11)
  }
}

test "inverses agree with Cramer's rule" {
  size = each(1..=4)
  for sample in all_samples(size, size) { expect_cramers_inverse(sample) }
}

test "a matrix of small whole numbers is singular exactly when its determinant is 0" (
  size: Order,
  values: [Small; 36],
) {
  side = List.filled(size, Halves { length: 0, time: 0 })
  expect_cramers_inverse(by_hand.sample(side, side, (i, j) => values[i * 6 + j]))
}

type Order = Int where 1 <= it <= 6
type Small = Int where -7 <= it <= 7

fn expect_cramers_inverse(sample: Sample) {
  whole = by_hand.determinant(sample.table) else panic("a determinant's terms are all alike")
  if whole.value == 0 {
    expect sample.matrix.inverse() fails :singular
    return
  }

  inverse = sample.matrix.inverse()
  for i in 0..sample.table.size {
    for j in 0..sample.table.size {
      minor = by_hand.determinant(by_hand.without(sample.table, j, i)) else panic("as above")
      expected = F64(if (i + j) % 2 == 0 { minor.value } else { -minor.value }) / F64(whole.value)
      entry = inverse.get(i, j) else panic("the inverse is too small")
      expect entry.dimension == minor.halves.minus(whole.halves).dimension()
      expect entry.value.is_near(expected, 1e-9 * (1.0 + expected.abs()))
    }
  }
}

test "powers agree with products done by hand" {
  size = each(1..=3)
  for sample in all_samples(size, size) {
    var expected: Table? = sample.table
    for n in 2..=6 {
      expected = if expected is some(table) { by_hand.product(table, sample.table) } else { none }
      if expected is some(table) {
        expect agrees(sample.matrix.power(n), table)
      } else {
        expect sample.matrix.power(n) fails :unlike_diagonal(_, _, _)
      }
    }
  }
}

test "the powers 1, 0 and below agree with the matrix, its inverse and their products" {
  size = each(1..=3)
  for Sample { matrix, table } in all_samples(size, size) {
    expect matrix.power(1) == matrix
    if by_hand.product(table, table) is not none {
      expect matrix.power(0) == Matrix.identity(matrix.row_dimensions())
    }

    inverse = matrix.inverse() catch :singular {
      expect matrix.power(-1) fails :singular
      continue
    }

    expect matrix.power(-1) == inverse
    if by_hand.product(table, table) is none {
      expect matrix.power(-3) fails :unlike_diagonal(_, _, _)
    } else {
      expect matrix.power(-3) == inverse.times(inverse).times(inverse)
    }
  }
}

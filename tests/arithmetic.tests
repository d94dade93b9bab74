// Compares the package with arithmetic by hand, on all small matrices over a few dimensions.

import dimensioned { Matrix, Quantity }
import ./by_hand { Cell, Halves, agrees, all_samples }

test "sums and differences agree with those done by hand" {
  (height, width) = each((1, 1), (1, 3), (3, 1), (2, 2))
  samples = all_samples(height, width)
  for left in samples {
    for right in samples {
      if by_hand.sum(left.table, right.table) is some(expected) {
        sum = left.matrix.plus(right.matrix)
        expect agrees(sum, expected)
        expect sum.minus(right.matrix) == left.matrix
      } else {
        expect left.matrix.plus(right.matrix) fails :unlike_entries(_, _, _)
        expect left.matrix.minus(right.matrix) fails :unlike_entries(_, _, _)
      }
    }
  }
}

test "products agree with those done by hand" {
  (height, inner, width) = each((2, 1, 3), (1, 3, 1), (2, 2, 2), (1, 2, 3))
  rights = all_samples(inner, width)
  for left in all_samples(height, inner) {
    for right in rights {
      if by_hand.product(left.table, right.table) is some(expected) {
        expect agrees(left.matrix.times(right.matrix), expected)
      } else {
        expect left.matrix.times(right.matrix) fails :unlike_terms(_, _, _)
      }
    }
  }
}

test "scaling multiplies every entry" {
  factor = Cell { value: -3, halves: Halves { length: 1, time: 2 } }
  for sample in all_samples(2, 3) {
    expected = sample.table.map(row => row.map(cell => cell.times(factor)))
    expect agrees(sample.matrix.scaled(factor.quantity()), expected)
  }
}

test "determinants agree with those done by hand" {
  size = each(1..=4)
  for sample in all_samples(size, size) {
    expected = by_hand.determinant(sample.table) else panic("a determinant's terms are all alike")
    expect sample.matrix.determinant()
      .value_in(expected.halves.dimension())
      .is_near(F64(expected.value), 1e-11)
  }
}

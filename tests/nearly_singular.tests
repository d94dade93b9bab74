// Matrices that are nearly singular in several ways at once, though no rounding could make them so.

import dimensioned { Matrix }
import random
import ./exact
import ./helpers { all_orders, plain, shuffled_order, square, unsigned }

// Returns 1 for an even permutation, and -1 for an odd one.
fn sign_of(order: [Size]) -> F64 {
  var sign = 1.0
  for i, later in order {
    for earlier in order[..i] {
      if earlier > later { sign = -sign }
    }
  }

  sign
}

const d = 1.00000001

// The inverse has these numbers at these rows and columns.
data Known { values: List<List<F64>>, determinant: F64, inverse: List<(Size, Size, F64)> }

fn known_matrices() -> List<Known> {
  [
    Known {
      values: [
        [1.0, d, 1.0, 0.0, 0.0],
        [1.0, 1.0, 1.0, 0.0, 0.0],
        [1.0, 1.0, -1.0, 1.0, 1.0],
        [0.0, 0.0, 1.0, 1.0, 1.0],
        [0.0, 1.0, 1.0, 1.0, d],
      ],
      determinant: 3e-16,
      inverse: [(0, 0, -1e8), (3, 0, 1e16)],
    },
    Known {
      values: [
        [0.0, -1.0, 1.0, 1.0, 1.0],
        [2.0, 0.0, 0.0, 1.0, d],
        [0.0, 0.0, 0.0, 1.0, 1.0],
        [1.0, 1.0, 1.0, 0.0, 0.0],
        [d, 1.0, 1.0, 0.0, 0.0],
      ],
      determinant: 2e-16,
      inverse: [(3, 4, 2e16)],
    },
  ]
}

test "a matrix has its inverse and its determinant in every order of its rows and columns" {
  known = known_matrices()[each(0, 1)]
  rows = each(all_orders(5))
  for columns in all_orders(5) {
    matrix = square(5, (i, j) => known.values[rows[i]][columns[j]])
    determinant = matrix.determinant().value * sign_of(rows) * sign_of(columns)
    expect (determinant / known.determinant).is_near(1.0, 1e-6)

    inverse = matrix.inverse()
    expect matrix.power(-1) == inverse
    for (row, column, expected) in known.inverse {
      i = columns.find(row) else panic("every column is listed")
      j = rows.find(column) else panic("every row is listed")
      expect (inverse.values()[i][j] / expected).is_near(1.0, 1e-6)
    }
  }
}

// Several rows each repeat another, but for a slight change in one entry.
fn nearly_repeating(size: Size, edit rng: random.Rng) -> List<List<F64>> {
  var rows =
    List.filled_by(size, _ => List.filled_by(size, _ => [1.0, 1.0, -1.0, 0.0, 0.0][rng.below(5)]))
  change = 1.0.ldexp(-30 - rng.below(14))
  for k in 0..size / 2 {
    column = rng.below(size)
    rows[2 * k][column] = 1.0
    rows[2 * k + 1] = rows[2 * k]
    rows[2 * k + 1][column] += change
  }

  rows
}

test "a matrix that rounding hardly changes is inverted, at any order and scale" {
  size = each(5, 6, 8, 10, 12)
  var rng = random.new(each(1..=6)), compared = 0
  for _ in 0..20 {
    values = nearly_repeating(size, edit rng)
    (inverse, determinant) = exact.inverse_and_determinant(values) else continue

    // This is how far the determinant could move for a relative change in the matrix's entries.
    growth = unsigned(plain(inverse)).times(unsigned(plain(values)))
    sensitivity = List.filled_by(size, i => growth.values()[i][i]).sum()
    if sensitivity > 1e14 { continue }
    compared += 1

    for _ in 0..30 {
      (rows, columns) = (shuffled_order(edit rng, size), shuffled_order(edit rng, size))
      spread = [1, 4, 100][rng.below(3)]
      (left, right) = (rows.map(_ => rng.below(spread)), columns.map(_ => -rng.below(spread)))
      matrix = square(size, (i, j) => values[rows[i]][columns[j]].ldexp(left[i] + right[j]))

      rounding = 4.0 * F64(size) * F64.epsilon()
      expected = determinant.ldexp(left.sum() + right.sum()) * sign_of(rows) * sign_of(columns)
      expect (matrix.determinant().value / expected).is_near(1.0, rounding * sensitivity)

      // An entry that should be 0 has its digits beside the largest.
      allowed = growth.times(unsigned(plain(inverse))).values().map(row => row.max() else 0.0)
      for i, row in matrix.inverse().values() {
        for j, value in row {
          expect value.ldexp(right[i] + left[j])
            .is_near(inverse[columns[i]][rows[j]], rounding * allowed[columns[i]])
        }
      }
    }
  }

  expect compared > 0
}

test "a matrix is inverted even if no one step finds its scale" {
  // At most scales, three groups of columns take turns to look dependent.
  (l, s) = (1e30, 1e-30)
  values: List<List<F64>> = [
    [0.0, 0.0, l, 0.0, 1.0, 1.0, l, 1.0, l],
    [0.0, s, 0.0, l, s, l, 0.0, 0.0, 0.0],
    [0.0, l, 0.0, -1.0, 0.0, 1.0, s, 0.0, 0.0],
    [1.0, 1.0, 1.0, 0.0, l, 0.0, l, l, s],
    [0.0, 1.0, 1.0, 1.0, 0.0, 1.0, -1.0, 0.0, 0.0],
    [0.0, 0.0, l, 0.0, 1.0, 1.0, l, 1.0, 1.0],
    [1.0, 1.0, 1.0, 0.0, l, l, l, l, s],
    [1.0, 1.0, 0.0, 0.0, s, 0.0, 0.0, l, s],
    [0.0, 0.0, 0.0, 0.0, 1.0, s, 1.0, 1.0, l],
  ]

  var rng = random.new(each(1..=10))
  rows = shuffled_order(edit rng, 9)
  matrix = square(9, (i, j) => values[rows[i]][j])
  expect (matrix.determinant().value * sign_of(rows) / 2e180).is_near(1.0, 1e-9)
  expect (matrix.inverse().values()[0][rows.find(0) else panic("it's listed")] / l).is_near(
    1.0,
    1e-9,
  )
}

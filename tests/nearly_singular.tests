// Matrices that are nearly singular in several ways at once, though no rounding could make them so.

import ./numbers { all_orders, square }

// Returns 1 for an even permutation, and -1 for an odd one.
fn sign_of(order: [Size]) -> F64 {
  var sign = 1.0
  for i, later in order {
    for earlier in order[..i] {
      if earlier > later { sign = -sign }
    }
  }

  sign
}

const d = 1.00000001

// The inverse has these numbers at these rows and columns.
data Known { values: List<List<F64>>, determinant: F64, inverse: List<(Size, Size, F64)> }

fn known_matrices() -> List<Known> {
  [
    Known {
      values: [
        [1.0, d, 1.0, 0.0, 0.0],
        [1.0, 1.0, 1.0, 0.0, 0.0],
        [1.0, 1.0, -1.0, 1.0, 1.0],
        [0.0, 0.0, 1.0, 1.0, 1.0],
        [0.0, 1.0, 1.0, 1.0, d],
      ],
      determinant: 3e-16,
      inverse: [(0, 0, -1e8), (3, 0, 1e16)],
    },
    Known {
      values: [
        [0.0, -1.0, 1.0, 1.0, 1.0],
        [2.0, 0.0, 0.0, 1.0, d],
        [0.0, 0.0, 0.0, 1.0, 1.0],
        [1.0, 1.0, 1.0, 0.0, 0.0],
        [d, 1.0, 1.0, 0.0, 0.0],
      ],
      determinant: 2e-16,
      inverse: [(3, 4, 2e16)],
    },
  ]
}

test "a matrix has its inverse and its determinant in every order of its rows and columns" {
  known = known_matrices()[each(0, 1)]
  rows = each(all_orders(5))
  for columns in all_orders(5) {
    matrix = square(5, (i, j) => known.values[rows[i]][columns[j]])
    determinant = matrix.determinant().value * sign_of(rows) * sign_of(columns)
    expect (determinant / known.determinant).is_near(1.0, 1e-6)

    inverse = matrix.inverse()
    expect matrix.power(-1) == inverse
    for (row, column, expected) in known.inverse {
      i = columns.find(row) else panic("every column is listed")
      j = rows.find(column) else panic("every row is listed")
      expect (inverse.values()[i][j] / expected).is_near(1.0, 1e-6)
    }
  }
}

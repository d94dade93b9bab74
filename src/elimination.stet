// Gaussian elimination on a balanced grid.

import ./balancing { Balance }
import ./grid { Grid, add_multiple }

// A balanced grid with its rows reordered, as the product of a lower and an upper triangle.
type Factors {
  // The upper triangle U is on and above the diagonal. L is below it, and its own diagonal is ones.
  rows: List<List<F64>>,
  // Where each of those rows was in the grid.
  order: List<Size>,
  balance: Balance,
}

// Returns none if the grid is plainly singular. Rounding may hide that, and leave a tiny pivot.
fn factor(grid: Grid) -> Factors? {
  balance = try balancing.balance(grid)
  size = grid.width
  var order = copy balance.matched_rows
  var rows = order.map(
    i => List.filled_by(
      size,
      j => grid.at(i, j).ldexp(balance.row_shifts[i] + balance.column_shifts[j]),
    )
  )
  for k in 0..size {
    best = pivot_row(rows, k)
    if rows[best][k] == 0.0 { return none }
    rows.swap(k, best)
    order.swap(k, best)
    for i in k + 1..size {
      rows.edit_two(i, k, (row, pivot) => {
        row[k] /= pivot[k]
        multiple = -row[k]
        add_multiple(edit row[k + 1..], multiple, pivot[k + 1..])
      })
    }
  }

  Factors { rows, order, balance }
}

// Balancing is only good to a factor of 2, so a row has to win by more than that to displace the
// one that it chose.
fn pivot_row(rows: [List<F64>], k: Size) -> Size {
  var best = k, to_beat = 2.0 * rows[k][k].abs()
  for i in k + 1..rows.size {
    if rows[i][k].abs() > to_beat { (best, to_beat) = (i, rows[i][k].abs()) }
  }

  best
}

internal fn determinant(grid: Grid) -> F64 {
  require grid.height == grid.width

  if not grid.is_finite() { return F64.nan() }
  Factors { rows, order, balance } = factor(grid) else return 0.0

  // The power of two is kept apart, so that only the final answer can overflow or underflow.
  var fraction = sign_of(order), power = -balance.row_shifts.sum() - balance.column_shifts.sum()
  for k, row in rows {
    (next, shift) = (fraction * row[k]).frexp()
    fraction = next
    power += shift
  }

  fraction.ldexp(power)
}

// Returns 1 for an even permutation, and -1 for an odd one.
fn sign_of(order: [Size]) -> F64 {
  var inversions = 0
  for i, row in order { inversions += order[..i].count(earlier => earlier > row) }
  if inversions % 2 == 0 { 1.0 } else { -1.0 }
}

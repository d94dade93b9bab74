// Gaussian elimination, which factors a balanced grid into two triangles, L and U.

import ./balancing { Balance }
import ./centering { Standing }
import ./grid { Grid, add_multiple }

// A balanced grid with its rows and columns reordered, as the product of a lower and an upper
// triangle.
internal type Lu {
  // The upper triangle U is on and above the diagonal. L is below it, and its own diagonal is ones.
  internal readonly rows: List<List<F64>>,
  // Where each of those rows and columns was in the grid.
  internal readonly row_order: List<Size>,
  internal readonly column_order: List<Size>,
}

// Returns none if a pivot is 0. Rounding can cause that, and can also hide it.
internal fn Lu.of(balanced: Grid, balance: Balance) -> Lu? {
  size = balanced.width

  // In any other order, one block's pivots would eliminate entries from another's rows. Nothing
  // would limit how far those grew.
  column_order = balance.columns_by_block()
  row_order = column_order.map(j => balance.matched_rows[j])
  var lu = Lu {
    rows: row_order.map(i => column_order.map(j => balanced.at(i, j))),
    row_order,
    column_order,
  }

  for k in 0..size {
    if not lu.place_pivot(k, balance) { return none }
    for i in k + 1..size {
      lu.rows.edit_two(i, k, (row, pivot) => {
        row[k] /= pivot[k]
        multiple = -row[k]
        add_multiple(edit row[k + 1..], multiple, pivot[k + 1..])
      })
    }
  }

  lu
}

// Moves an entry to (k, k) that's large for both its column and its row, which is known as rook
// pivoting. If only rows were swapped, a column could double at every step, until rounding was all
// that was left of it. Returns false if column k has only zeros to choose from.
fn Lu.place_pivot(edit self, k: Size, balance: Balance) -> Bool {
  // Each swap of columns makes the pivot larger, so this ends.
  loop {
    row = @pivot_row(k, balance) else return false
    @rows.swap(k, row)
    @row_order.swap(k, row)

    column = @pivot_column(k, balance)
    if column == k { return true }
    for edit values in @rows { values.swap(k, column) }
    @column_order.swap(k, column)
  }
}

// Picks the row with the largest weighted entry in column k, or none if they're all zero. Weights
// are only good to a factor of 2, so a row has to win by that much to displace row k.
fn Lu.pivot_row(self, k: Size, balance: Balance) -> Size? {
  var best: Size? = none, to_beat = -F64.infinity()
  for i in k..@rows.size {
    log_weight = balance.standings[@row_order[i]].log_weight
    score = @rows[i][k].abs().log2() + log_weight + if i == k { 1.0 } else { 0.0 }
    if score > to_beat { (best, to_beat) = (i, score) }
  }

  best
}

// Picks a column of row k's block in the same way. It has to win by a factor of 4, since a swap of
// columns is slow, and is only there to stop entries from growing.
fn Lu.pivot_column(self, k: Size, balance: Balance) -> Size {
  own_block = balance.column_standing(@column_order[k]).block
  var best = k, to_beat = -F64.infinity()
  for j in k..@rows.size {
    Standing { block, log_weight, .. } = balance.column_standing(@column_order[j])
    if block != own_block { continue }

    // A column is divided by the weight that its matched row is multiplied by.
    score = @rows[k][j].abs().log2() - log_weight + if j == k { 2.0 } else { 0.0 }
    if score > to_beat { (best, to_beat) = (j, score) }
  }

  best
}

// Their product is the determinant of L U.
internal fn Lu.pivots(self) -> List<F64> { List.filled_by(@rows.size, k => @rows[k][k]) }

// The rows of the inverse of L U.
internal fn Lu.inverse(self) -> List<List<F64>> {
  size = @rows.size
  var solved = List.filled(size, List.filled(size, 0.0))
  for i, row in @rows {
    solved[i][i] = 1.0
    for k in 0..i {
      solved.edit_two(
        i,
        k,
        (target, known) => add_multiple(edit target[..=k], -row[k], known[..=k]),
      )
    }
  }

  for i, row in reverse @rows {
    for k in i + 1..size {
      solved.edit_two(i, k, (target, known) => add_multiple(edit target, -row[k], known))
    }

    // Adding 0 turns a -0 into a 0, which reads better when it's printed.
    for edit value in solved[i] { value = value / row[i] + 0.0 }
  }

  solved
}

// Undoes the swaps in the inverse of L U. The grid's rows are the inverse's columns, and vice
// versa.
internal fn Lu.in_grid_order(self, inverse: [List<F64>]) -> Grid {
  size = @rows.size
  var values = List.filled(size * size, 0.0)
  for n, i in @column_order {
    for k, j in @row_order { values[i * size + j] = inverse[n][k] }
  }

  Grid { height: size, width: size, values }
}

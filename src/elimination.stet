// Gaussian elimination on a balanced grid. If the pivots turn out to be poor, the grid is balanced
// another way and eliminated again. If that doesn't help, it's inverted in 32 digits, so that
// nothing is called singular just because a pivot canceled.

import ./balancing { Balance }
import ./centering { Standing }
import ./errors { MatrixError }
import ./grid { Grid, add_multiple, unsigned_dot }
import ./independence { ClearSquare, find_clear_square }
import ./refinement
import ./scaling { Scale }

// A balanced grid with its rows and columns reordered, as the product of a lower and an upper
// triangle.
type Factors {
  // The upper triangle U is on and above the diagonal. L is below it, and its own diagonal is ones.
  rows: List<List<F64>>,
  // Where each of those rows and columns was in the grid.
  row_order: List<Size>,
  column_order: List<Size>,
  balance: Balance,
}

// Returns none if a pivot is 0. Rounding can cause that, and can also hide it.
fn factor(balanced: Grid, take balance: Balance) -> Factors? {
  size = balanced.width

  // In any other order, one block's pivots would eliminate entries from another's rows. Nothing
  // would limit how far those grew.
  column_order = balance.columns_by_block()
  row_order = column_order.map(j => balance.matched_rows[j])
  var factors = Factors {
    rows: row_order.map(i => column_order.map(j => balanced.at(i, j))),
    row_order,
    column_order,
    balance,
  }

  for k in 0..size {
    if not factors.place_pivot(k) { return none }
    for i in k + 1..size {
      factors.rows.edit_two(i, k, (row, pivot) => {
        row[k] /= pivot[k]
        multiple = -row[k]
        add_multiple(edit row[k + 1..], multiple, pivot[k + 1..])
      })
    }
  }

  factors
}

// Moves an entry to (k, k) that's large for both its column and its row, which is known as rook
// pivoting. If only rows were swapped, a column could double at every step, until rounding was all
// that was left of it. Returns false if column k has only zeros to choose from.
fn Factors.place_pivot(edit self, k: Size) -> Bool {
  // Each swap of columns makes the pivot larger, so this ends.
  loop {
    row = @pivot_row(k) else return false
    @rows.swap(k, row)
    @row_order.swap(k, row)

    column = @pivot_column(k)
    if column == k { return true }
    for edit values in @rows { values.swap(k, column) }
    @column_order.swap(k, column)
  }
}

// Picks the row with the largest weighted entry in column k, or none if they're all zero. Weights
// are only good to a factor of 2, so a row has to win by that much to displace row k.
fn Factors.pivot_row(self, k: Size) -> Size? {
  var best: Size? = none, to_beat = -F64.infinity()
  for i in k..@rows.size {
    log_weight = @balance.standings[@row_order[i]].log_weight
    score = @rows[i][k].abs().log2() + log_weight + if i == k { 1.0 } else { 0.0 }
    if score > to_beat { (best, to_beat) = (i, score) }
  }

  best
}

// Picks a column of row k's block in the same way. It has to win by a factor of 4, since a swap of
// columns is slow, and is only there to stop entries from growing.
fn Factors.pivot_column(self, k: Size) -> Size {
  var best = k, to_beat = -F64.infinity()
  for j in k..@rows.size {
    Standing { block, log_weight, .. } = @column_standing(j)
    if block != @column_standing(k).block { continue }
    score = @rows[k][j].abs().log2() - log_weight + if j == k { 2.0 } else { 0.0 }
    if score > to_beat { (best, to_beat) = (j, score) }
  }

  best
}

// A column is divided by the weight that its matched row is multiplied by.
fn Factors.column_standing(self, j: Size) -> Standing { @balance.column_standing(@column_order[j]) }

// One elimination, and how well it went.
type Attempt {
  factors: Factors,
  // The balanced grid's inverse, before it's checked.
  inverse: Grid,
  // Rounding moves the determinant by up to about this many of its last places. It's infinite if
  // rounding could be all that keeps the grid from being singular.
  error: F64,
}

fn attempt(balanced: Grid, take balance: Balance) -> Attempt? {
  factors = try factor(balanced, balance)
  solved = factors.inverse()
  inverse = factors.in_grid_order(solved)
  is_clear = factors.is_clear_of_rounding(solved)
  error = if is_clear { factors.determinant_error(solved) } else { F64.infinity() }
  Attempt { factors, inverse, error }
}

// Whether the error is near what rounding the grid's own entries would cause, which no choice of
// pivots could avoid. Good pivots on a dense grid are within a few times its size of that.
fn Attempt.is_sound(self, balanced: Grid) -> Bool {
  var unavoidable = 0.0
  for i in 0..balanced.height {
    for j, value in balanced.row(i) { unavoidable += (value * @inverse.at(j, i)).abs() }
  }

  @error < 100.0 * F64(balanced.height) * unavoidable
}

// Few grids need a second attempt. But a singular one may use them all, since it looks just like
// one that's poorly balanced.
const most_attempts = 8

// Returns the first attempt that's sound, or else the one with the least error, and says which it
// is. There's no attempt if the first has a pivot of 0.
fn best_attempt(grid: Grid, first: Balance) -> (Attempt?, Bool) {
  var best: Attempt? = none, balance = copy first
  for _ in 0..most_attempts {
    balanced = balance.scale.apply(grid)
    latest = attempt(balanced, balance) else break
    if latest.is_sound(balanced) { return (latest, true) }

    next = latest.factors.balance.refitted(balanced, latest.inverse)
    if best is none or (best is some(known) and latest.error < known.error) { best = latest }
    balance = next else break
  }

  (best, false)
}

// Returns none if rounding the grid's own entries could make it singular.
fn wide_attempt(grid: Grid, first: Balance) -> ClearSquare? {
  find_clear_square(grid, first.scale.columns, rounding_for(grid.width))
}

// A change to the entry (i, j) changes the determinant in proportion to the inverse's (j, i), and
// elimination's rounding is like a change of the last place in each entry of |L| |U|.
fn Factors.determinant_error(self, inverse: [List<F64>]) -> F64 {
  unsigned = @rows.map(row => row.map(value => value.abs()))
  var error = 0.0
  for i, row in unsigned {
    var sizes = List.filled_by(row.size, j => if j < i { 0.0 } else { row[j] })
    for k in 0..i { add_multiple(edit sizes[k..], row[k], unsigned[k][k..]) }
    for j, size in sizes { error += size * inverse[j][i].abs() }
  }

  error
}

internal fn determinant(grid: Grid) -> F64 {
  require grid.height == grid.width

  if not grid.is_finite() { return F64.nan() }
  first = balancing.balance(grid) else return 0.0
  (best, is_sound) = best_attempt(grid, first)
  if not is_sound and wide_determinant(grid, first) is some(better) { return better }

  Attempt { factors, .. } = best else return 0.0
  Factors { rows, row_order, column_order, balance } = factors
  pivots = List.filled_by(rows.size, k => rows[k][k])
  sign_of(row_order) * sign_of(column_order) * balance.scale.undo_in_determinant(pivots)
}

fn wide_determinant(grid: Grid, first: Balance) -> F64? {
  square = try wide_attempt(grid, first)
  sign_of(square.basis.given_rows()) * square.scale.undo_in_determinant(square.basis.pivots)
}

// Returns 1 for an even permutation, and -1 for an odd one.
fn sign_of(order: [Size]) -> F64 {
  var inversions = 0
  for i, row in order { inversions += order[..i].count(earlier => earlier > row) }
  if inversions % 2 == 0 { 1.0 } else { -1.0 }
}

internal fn inverse(grid: Grid) -> Grid fails MatrixError {
  require grid.height == grid.width
  claim if fails { fails :singular or fails :not_finite }

  if not grid.is_finite() { fail :not_finite }
  first = balancing.balance(grid) else fail :singular
  checked = plain_inverse(grid, first) else wide_inverse(grid, first) else fail :singular
  if not checked.is_finite() { fail :not_finite }
  checked
}

fn plain_inverse(grid: Grid, first: Balance) -> Grid? {
  best = try best_attempt(grid, first).0
  if not best.error.is_finite() { return none }
  checked_inverse(grid, best.factors.balance.scale, best.inverse)
}

fn wide_inverse(grid: Grid, first: Balance) -> Grid? {
  square = try wide_attempt(grid, first)
  checked_inverse(grid, square.scale, square.inverse())
}

// Undoes the swaps in the inverse of L U. The grid's rows are the inverse's columns, and vice
// versa.
fn Factors.in_grid_order(self, inverse: [List<F64>]) -> Grid {
  size = @rows.size
  var values = List.filled(size * size, 0.0)
  for n, i in @column_order {
    for k, j in @row_order { values[i * size + j] = inverse[n][k] }
  }

  Grid { height: size, width: size, values }
}

// Turns a guess at the scaled grid's inverse into a checked inverse of the grid.
fn checked_inverse(grid: Grid, scale: Scale, guess: Grid) -> Grid? {
  // Scaling can make an entry of the inverse underflow, which only shows in the grid's own scale.
  if refinement.refine(grid, scale.undo_in_inverse(guess)) is some(checked) { return checked }

  // But in that scale, the check can overflow.
  scale.undo_in_inverse(try refinement.refine(scale.apply(grid), guess))
}

// The rows of the inverse of L U.
fn Factors.inverse(self) -> List<List<F64>> {
  size = @rows.size
  var solved = List.filled(size, List.filled(size, 0.0))
  for i, row in @rows {
    solved[i][i] = 1.0
    for k in 0..i {
      solved.edit_two(
        i,
        k,
        (target, known) => add_multiple(edit target[..=k], -row[k], known[..=k]),
      )
    }
  }

  for i, row in reverse @rows {
    for k in i + 1..size {
      solved.edit_two(i, k, (target, known) => add_multiple(edit target, -row[k], known))
    }

    // Adding 0 turns a -0 into a 0, which reads better when it's printed.
    for edit value in solved[i] { value = value / row[i] + 0.0 }
  }

  solved
}

// The share of its size that an entry may be off by. Up to a size of 16, this is elimination's
// worst case. Beyond that, it counts on errors partly canceling.
fn rounding_for(size: Size) -> F64 { 2.0 * F64(size).sqrt() * F64.epsilon() }

// Each round tightens the estimate below. Nearly every matrix that passes does so in the first two.
const estimate_rounds = 16

// Whether rounding is too small to be all that keeps the grid from being singular.
//
// Elimination gives the exact factors of a grid that's off by a small multiple of |L| |U|, where
// the bars drop each entry's sign. No such error can make it singular if that multiple, times the
// largest eigenvalue of |inverse| |L| |U|, is under 1. Unlike the usual condition number, that
// eigenvalue doesn't change when rows and columns are scaled. It's at most the largest growth of
// an entry in any positive vector.
fn Factors.is_clear_of_rounding(self, inverse: [List<F64>]) -> Bool {
  size = @rows.size
  rounding = rounding_for(size)
  var probe = List.filled(size, 1.0)
  for _ in 0..estimate_rounds {
    upper = List.filled_by(size, i => unsigned_dot(@rows[i][i..], probe[i..]))
    lower = List.filled_by(size, i => unsigned_dot(@rows[i][..i], upper[..i]) + upper[i])
    grown = inverse.map(row => unsigned_dot(row, lower))

    // A NaN or an infinity never passes this test.
    if List.filled_by(size, i => grown[i] * rounding < probe[i]).all(is_small => is_small) {
      return true
    }

    var total = 0.0
    for value in grown { total += value }
    probe = grown.map(value => value / total)
  }

  false
}

// Estimates how much elimination's rounding could matter, from the triangles and their inverse.

import ./grid { Grid, add_multiple, unsigned_dot }
import ./lu { Lu }

// The share of its size that an entry may be off by. Up to a size of 16, this is elimination's
// worst case. Beyond that, it counts on errors partly canceling.
internal fn rounding_for(size: Size) -> F64 { 2.0 * F64(size).sqrt() * F64.epsilon() }

// Rounding moves the determinant by up to about this many of its last places. It's infinite if
// rounding could be all that keeps the grid from being singular.
internal fn estimate_error(lu: Lu, inverse: [List<F64>]) -> F64 {
  if is_clear_of_rounding(lu, inverse) { determinant_error(lu, inverse) } else { F64.infinity() }
}

// How many of the determinant's last places the grid's own rounding could move it by. No choice of
// pivots could avoid that.
internal fn unavoidable_error(grid: Grid, inverse: Grid) -> F64 {
  var error = 0.0
  for i in 0..grid.height {
    for j, value in grid.row(i) { error += (value * inverse.at(j, i)).abs() }
  }

  error
}

// A change to the entry (i, j) changes the determinant in proportion to the inverse's (j, i), and
// elimination's rounding is like a change of the last place in each entry of |L| |U|.
fn determinant_error(lu: Lu, inverse: [List<F64>]) -> F64 {
  unsigned = lu.rows.map(row => row.map(value => value.abs()))
  var error = 0.0
  for i, row in unsigned {
    var sizes = List.filled_by(row.size, j => if j < i { 0.0 } else { row[j] })
    for k in 0..i { add_multiple(edit sizes[k..], row[k], unsigned[k][k..]) }
    for j, size in sizes { error += size * inverse[j][i].abs() }
  }

  error
}

// Each round tightens the estimate below. Nearly every matrix that passes does so in the first two.
const estimate_rounds = 16

// Whether rounding is too small to be all that keeps the grid from being singular.
//
// Elimination gives the exact factors of a grid that's off by a small multiple of |L| |U|, where
// the bars drop each entry's sign. No such error can make it singular if that multiple, times the
// largest eigenvalue of |inverse| |L| |U|, is under 1. Unlike the usual condition number, that
// eigenvalue doesn't change when rows and columns are scaled. It's at most the largest growth of
// an entry in any positive vector.
fn is_clear_of_rounding(lu: Lu, inverse: [List<F64>]) -> Bool {
  size = lu.rows.size
  rounding = rounding_for(size)
  var probe = List.filled(size, 1.0)
  for _ in 0..estimate_rounds {
    upper = List.filled_by(size, i => unsigned_dot(lu.rows[i][i..], probe[i..]))
    lower = List.filled_by(size, i => unsigned_dot(lu.rows[i][..i], upper[..i]) + upper[i])
    grown = inverse.map(row => unsigned_dot(row, lower))

    // A NaN or an infinity never passes this test.
    if List.filled_by(size, i => grown[i] * rounding < probe[i]).all(is_small => is_small) {
      return true
    }

    var total = 0.0
    for value in grown { total += value }
    probe = grown.map(value => value / total)
  }

  false
}

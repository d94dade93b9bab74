// Checks an inverse against the matrix itself, and mends it if it's off. No choice of pivots suits
// every matrix, so elimination only proposes an answer.
//
// Each error is compared with the terms that were added up to make that one entry. So the check
// doesn't depend on how the rows and columns are scaled, and a large entry can't hide a small one.

import ./grid { Grid }

// A round can't shrink an error by more than a float's 16 digits, since its own sums are rounded,
// and it gains fewer on an ill-conditioned matrix. A float's whole range is 632 digits.
const most_rounds = 64

// Returns an inverse in which no entry is off by much more than rounding the matrix's own entries
// could cause. Returns none if the guess can't be mended, or the check overflows.
internal fn refine(matrix: Grid, take guess: Grid) -> Grid? {
  require matrix.height == matrix.width, guess.height == matrix.height, guess.width == matrix.width

  var inverse = guess
  for _ in 0..most_rounds {
    residual = residual_of(matrix, inverse)
    if not residual.sizes.is_finite() { return none }
    if residual.is_only_rounding() { return inverse }

    // That test is quick, but too strict where an entry should cancel to 0. What matters is how far
    // the residual would move the inverse.
    correction = Sums {
      totals: inverse.times(residual.totals),
      sizes: inverse.map(value => value.abs()).times(residual.sizes),
    }

    // A singular guess wouldn't move either, but then the residual's diagonal adds up to the number
    // of ranks that are missing.
    if correction.is_only_rounding() and residual.totals.diagonal_sum().abs() < 0.5 {
      return inverse
    }

    // This is Newton's method. Don't take a step that isn't needed: elimination's errors mostly
    // cancel in the inverse times the matrix, and this step's don't.
    inverse = inverse.combine(correction.totals, (value, change) => value + change)
  }

  none
}

// A square grid of sums, and for each, what it would be if all of its terms were positive.
data Sums { totals: Grid, sizes: Grid }

// Whether every total is as near to 0 as rounding allows. A NaN or an infinity never is.
fn Sums.is_only_rounding(self) -> Bool {
  rounding = 4.0 * F64(@totals.width) * F64.epsilon()
  for i, total in @totals.values {
    allowed = rounding * max(@sizes.values[i], F64.smallest_normal())
    if not (total.abs() <= allowed and allowed.is_finite()) { return false }
  }

  true
}

// The identity, minus the matrix times its inverse.
fn residual_of(matrix: Grid, inverse: Grid) -> Sums {
  size = matrix.width
  var totals = Grid.identity(size)

  // A term that underflows is rounded as coarsely as the smallest normal number is.
  var sizes = Grid.filled_by(size, size, (_, _) => F64.smallest_normal())
  for row in 0..size {
    (start, end) = (row * size, (row + 1) * size)
    subtract_product(
      edit totals.values[start..end],
      edit sizes.values[start..end],
      matrix.row(row),
      inverse,
    )
  }

  Sums { totals, sizes }
}

// Subtracts `factors` times the grid. Taking four rows in a pass saves most of the stores.
simd fn subtract_product(edit totals: [F64], edit sizes: [F64], factors: [F64], grid: Grid) {
  require totals.size == grid.width, sizes.size == grid.width

  grouped = factors.size / 4 * 4
  for k in 0..grouped by 4 {
    if factors[k..k + 4].all(factor => factor == 0.0) { continue }
    (a, b, c, d) = (factors[k], factors[k + 1], factors[k + 2], factors[k + 3])
    (w, x, y, z) = (grid.row(k), grid.row(k + 1), grid.row(k + 2), grid.row(k + 3))
    for i in 0..totals.size {
      totals[i] -= (a * w[i] + b * x[i]) + (c * y[i] + d * z[i])
      sizes[i] += ((a * w[i]).abs() + (b * x[i]).abs()) + ((c * y[i]).abs() + (d * z[i]).abs())
    }
  }

  for k in grouped..factors.size {
    for i, value in grid.row(k) {
      totals[i] -= factors[k] * value
      sizes[i] += (factors[k] * value).abs()
    }
  }
}

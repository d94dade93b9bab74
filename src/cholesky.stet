// Checks a covariance's numbers, and finds the triangle that gives it when it's multiplied by its
// own transpose.

import ./errors { EstimateError, Position }
import ./fixed { FixedCholesky }
import ./grid { Grid }
import ./wide { Wide, subtract_multiple, wide_epsilon }

// The columns of a lower triangle, each from the diagonal down.
internal type Triangle = List<List<Wide>>

// The columns of a symmetric matrix, each from the diagonal down.
type LowerHalf = List<List<Wide>>

// A covariance and its factor. The covariance's row i and column i both have the shift `shifts[i]`,
// and so does the triangle's row i. That leaves each variance near 1, whatever its scale was.
internal type Cholesky {
  internal readonly shifts: List<Int>,
  covariance: LowerHalf,
  internal readonly triangle: Triangle,
}

internal fn Cholesky.of(covariance: Grid) -> Cholesky fails EstimateError {
  require covariance.height == covariance.width
  claim if fails EstimateError(e) { e.fault() == :noise_numbers }

  size = covariance.height
  if covariance.find_not_finite() is some(at) { fail :covariance_not_finite(at) }
  for i in 0..size {
    if covariance.at(i, i) <= 0.0 { fail :diagonal_not_positive(Position { row: i, column: i }) }
  }

  shifts = List.filled_by(size, i => -(covariance.at(i, i).frexp().1.floor_div(2)))
  if find_asymmetry(covariance, shifts) is some(at) { fail :asymmetric_numbers(at) }

  means = List.filled_by(size, j => List.filled_by(size - j, below => {
    i = j + below
    halving = shifts[i] + shifts[j] - 1
    Wide(covariance.at(i, j).ldexp(halving)).plus(Wide(covariance.at(j, i).ldexp(halving)))
  }))

  if decompose(less_rounding(means)) is none { fail :not_positive_definite }
  triangle = decompose(means) else fail :not_positive_definite
  Cholesky { shifts, covariance: means, triangle }
}

// The shifts keep the product of two variances from overflowing or underflowing.
fn find_asymmetry(covariance: Grid, shifts: [Int]) -> Position? {
  variances = List.filled_by(shifts.size, i => covariance.at(i, i).ldexp(2 * shifts[i]))
  for row in 0..shifts.size {
    for column in row + 1..shifts.size {
      difference = covariance.at(row, column) - covariance.at(column, row)
      allowed = (variances[row] * variances[column]).sqrt() / 1e6
      if difference.abs().ldexp(shifts[row] + shifts[column]) > allowed {
        return Position { row, column }
      }
    }
  }

  none
}

// How far each of a covariance's numbers may be from what was meant, as a share of its size.
const rounding = 4.0 * F64.epsilon()

// Takes from each variance the most that rounding in its row could have added. If what's left is
// positive definite, so is every matrix within rounding of this one. Unlike a test of the pivots,
// that doesn't depend on the order of the rows.
fn less_rounding(take half: LowerHalf) -> LowerHalf {
  deviations = half.map(column => column[0].high.sqrt())
  var correlation_sums = List.filled(half.size, 1.0)
  for j in 0..half.size {
    for i in j + 1..half.size {
      correlation = half[j][i - j].high.abs() / (deviations[i] * deviations[j])
      correlation_sums[i] += correlation
      correlation_sums[j] += correlation

      // One this small can't matter here, and arithmetic that underflows is slow.
      if correlation < wide_epsilon { half[j][i - j] = Wide(0.0) }
    }
  }

  for j, sum in correlation_sums {
    half[j][0] = half[j][0].minus(Wide(rounding * sum * half[j][0].high))
  }

  half
}

// Turns the matrix into its factor, a column at a time. Returns none if it isn't positive definite.
fn decompose(take half: LowerHalf) -> Triangle? {
  for j in 0..half.size {
    for k in 0..j {
      half.edit_two(
        j,
        k,
        (column, known) => subtract_multiple(edit column, known[j - k], known[j - k..]),
      )
    }

    // This is written so that a NaN fails it too.
    if not (half[j][0].high > 0.0) { return none }
    root = half[j][0].sqrt()
    for edit value in half[j] { value = value.per(root) }
  }

  half
}

// An entry of the factor, at the covariance's own scale.
internal fn Cholesky.at(self, row: Size, column: Size) -> F64 {
  value = @triangle[column].get(row - column) else return 0.0
  value.shifted(-@shifts[row]).rounded()
}

// Applies the triangle's inverse. The values have to be shifted already.
internal fn Cholesky.solve(self, edit values: [Wide]) {
  require values.size == @triangle.size

  for j, column in @triangle {
    known = values[j].per(column[0])
    values[j] = known
    subtract_multiple(edit values[j + 1..], known, column[1..])
  }
}

// The triangle to this many places. It's found from the covariance again, so it has none of this
// one's rounding.
internal fn Cholesky.to_places(self, places: Size) -> FixedCholesky {
  FixedCholesky.of(@covariance.size, (i, j) => {
    Wide { high, low } = @covariance[j][i - j]
    fixed.of_float(high, 2 * places).add(fixed.of_float(low, 2 * places))
  }) else panic("the covariance was clearly positive definite in fewer places")
}

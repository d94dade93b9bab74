// Checks a covariance's numbers, and finds the triangle that gives it when it's multiplied by its
// own transpose.

import big { Integer }
import ./errors { EstimateError, Position }
import ./fixed { FixedFactor }
import ./grid { Grid, add_multiple }
import ./wholes { Wholes }
import ./wide { Wide, dot, subtract_multiple, wide_epsilon }

// A lower triangle. Each column starts at the diagonal, and may leave out zeros at its end.
type Triangle = List<List<Wide>>

// The factor's row i is the triangle's, times 2 to the power `shifts[i]`. That leaves each of the
// triangle's rows with a length near 1, whatever the covariance's scale.
internal type Factor {
  triangle: Triangle,
  internal readonly shifts: List<Int>,
  // The lower half of what the triangle is a factor of, or none if the triangle is just deviations.
  covariance: Triangle?,
}

// The factor of independent errors. Their variances aren't worked out, since they might overflow.
internal fn Factor.of_deviations(deviations: [F64]) -> Factor fails EstimateError {
  claim if fails EstimateError(e) { e.fault() == :noise_numbers }

  if deviations.find_where(value => not (value > 0.0 and value.is_finite())) is some(i) {
    fail :bad_deviation(i)
  }

  Factor {
    triangle: deviations.map(value => [Wide(value.frexp().0)]),
    shifts: deviations.map(value => value.frexp().1),
    covariance: none,
  }
}

internal fn Factor.of_covariance(covariance: Grid) -> Factor fails EstimateError {
  require covariance.height == covariance.width
  claim if fails EstimateError(e) { e.fault() == :noise_numbers }

  size = covariance.height
  if covariance.find_not_finite() is some(at) { fail :covariance_not_finite(at) }
  for i in 0..size {
    if covariance.at(i, i) <= 0.0 { fail :diagonal_not_positive(Position { row: i, column: i }) }
  }

  shifts = List.filled_by(size, i => covariance.at(i, i).frexp().1.floor_div(2))
  if find_asymmetry(covariance, shifts) is some(at) { fail :asymmetric_numbers(at) }

  means = List.filled_by(size, j => List.filled_by(size - j, below => {
    i = j + below
    halving = -shifts[i] - shifts[j] - 1
    Wide(covariance.at(i, j).ldexp(halving)).plus(Wide(covariance.at(j, i).ldexp(halving)))
  }))

  if decompose(less_rounding(means)) is none { fail :not_positive_definite }
  triangle = decompose(means) else fail :not_positive_definite
  Factor { triangle, shifts, covariance: means }
}

// The shifts keep the product of two variances from overflowing or underflowing.
fn find_asymmetry(covariance: Grid, shifts: [Int]) -> Position? {
  variances = List.filled_by(shifts.size, i => covariance.at(i, i).ldexp(-2 * shifts[i]))
  for row in 0..shifts.size {
    for column in row + 1..shifts.size {
      difference = covariance.at(row, column) - covariance.at(column, row)
      allowed = (variances[row] * variances[column]).sqrt() / 1e6
      if difference.abs().ldexp(-shifts[row] - shifts[column]) > allowed {
        return Position { row, column }
      }
    }
  }

  none
}

// How far each of a covariance's numbers may be from what was meant, as a share of its size.
const rounding = 4.0 * F64.epsilon()

// Takes from each variance the most that rounding in its row could have added. If what's left is
// positive definite, so is every matrix within rounding of this one. Unlike a test of the pivots,
// that doesn't depend on the order of the rows.
fn less_rounding(take half: Triangle) -> Triangle {
  deviations = half.map(column => column[0].high.sqrt())
  var correlation_sums = List.filled(half.size, 1.0)
  for j in 0..half.size {
    for i in j + 1..half.size {
      correlation = half[j][i - j].high.abs() / (deviations[i] * deviations[j])
      correlation_sums[i] += correlation
      correlation_sums[j] += correlation

      // One this small can't matter here, and arithmetic that underflows is slow.
      if correlation < wide_epsilon { half[j][i - j] = Wide(0.0) }
    }
  }

  for j, sum in correlation_sums {
    half[j][0] = half[j][0].minus(Wide(rounding * sum * half[j][0].high))
  }

  half
}

// Factors the symmetric matrix with this lower half. Returns none if it isn't positive definite.
fn decompose(take half: Triangle) -> Triangle? {
  for j in 0..half.size {
    for k in 0..j {
      half.edit_two(
        j,
        k,
        (column, known) => subtract_multiple(edit column, known[j - k], known[j - k..]),
      )
    }

    // This is written so that a NaN fails it too.
    if not (half[j][0].high > 0.0) { return none }
    root = half[j][0].sqrt()
    for edit value in half[j] { value = value.per(root) }
  }

  half
}

internal fn Factor.at(self, row: Size, column: Size) -> F64 {
  value = @triangle[column].get(row - column) else return 0.0
  value.shifted(@shifts[row]).rounded()
}

// Applies the triangle's inverse, which makes errors independent and of one size. The values have
// to be shifted already.
internal fn Factor.whiten(self, edit values: [Wide]) {
  require values.size == @triangle.size

  for j, column in @triangle {
    known = values[j].per(column[0])
    values[j] = known
    subtract_multiple(edit values[j + 1..j + column.size], known, column[1..])
  }
}

// Does the same to this many places, with none of the triangle's own rounding. `value_at(j, i, p)`
// is column j's value i, to p places.
internal fn Factor.whiten_to(
  self,
  places: Size,
  count: Size,
  value_at: fn(Size, Size, Size) -> Integer,
) -> List<Wholes> {
  half = @covariance else {
    deviations = @triangle.map(column => fixed.of_float(column[0].high, 53))
    return List.filled_by(count, j => {
      var column = Wholes()
      for i, deviation in deviations {
        column.push(fixed.quotient(value_at(j, i, places + 53), deviation))
      }

      column
    })
  }

  factor = FixedFactor.of(half.size, (i, j) => {
    Wide { high, low } = half[j][i - j]
    fixed.of_float(high, 2 * places).add(fixed.of_float(low, 2 * places))
  }) else panic("the covariance was clearly positive definite in fewer places")

  List.filled_by(count, j => Wholes.of(factor.solve(i => value_at(j, i, 2 * places))))
}

// The most terms that are added up to whiten one value.
internal fn Factor.width(self) -> Size { @triangle[0].size }

// The triangle's size times its inverse's, which is the most that whitening can magnify an error
// by. Deviations each whiten their own value, and magnify nothing.
internal fn Factor.condition(self) -> F64 {
  if @covariance is none { return 1.0 }

  // A covariance that was accepted is far enough from singular for plain floats to do here.
  columns = @triangle.map(column => column.map(value => value.high))
  var squares = 0.0, inverse_squares = 0.0
  for k, own in columns {
    for value in own { squares += value * value }
    var solved = List.filled_by(own.size, i => if i == 0 { 1.0 } else { 0.0 })
    for j, column in columns[k..] {
      known = solved[j] / column[0]
      inverse_squares += known * known
      add_multiple(edit solved[j + 1..], -known, column[1..])
    }
  }

  (squares * inverse_squares).sqrt()
}

// As a sum of squares, this can't be negative.
internal fn Factor.squared_distance(self, values: [F64]) -> F64 fails EstimateError {
  claim if fails EstimateError(e) { e.fault() == :other_numbers }

  check_finite(values)
  var errors = List.filled_by(values.size, i => Wide(values[i].ldexp(-@shifts[i])))
  @whiten(edit errors)
  distance = dot(errors, errors).rounded()
  if not distance.is_finite() { fail :overflow }
  distance
}

internal fn check_finite(measurements: [F64]) fails EstimateError {
  if measurements.find_where(value => not value.is_finite()) is some(i) {
    fail :measurement_not_finite(i)
  }
}

// Works out a fit to any number of places, from the exact dot products of its whitened columns.
// Those have twice the columns' places, which makes up for the digits that squaring loses.

import big { Integer }
import ./estimate { Estimate, Problem, Sizes }
import ./fixed { FixedCholesky }
import ./wholes { Wholes }
import ./wide { Wide }

// Returns none if the columns can't be told apart in this many places.
internal fn estimate_to(problem: Problem, places: Size) -> Estimate? {
  Problem { slopes, measurements, .. } = problem
  unknowns = slopes.size
  noise = problem.noise.to_places(places)
  columns = slopes.map(column => noise.whiten(column.values, column.shift))
  measured = noise.whiten(measurements.values, measurements.shift)

  // The factor, and all that's solved with it, have `fine` places. Their products have `finest`.
  (fine, finest) = (2 * places, 4 * places)
  factor = try FixedCholesky.of(unknowns, (i, j) => columns[i].dot(columns[j]).shl(fine))
  explained = Wholes.of(factor.solve(j => measured.dot(columns[j]).shl(fine)))

  // Rounding can take a misfit of 0 a little below that.
  misfit = measured.dot(measured).shl(fine).sub(explained.dot(explained)).abs()

  var state = List<Integer>(), variances = List<Integer>(), spreads = List<List<Wide>>()
  for j in 0..unknowns {
    numbers = factor.solve(i => fixed.of_float(if i == j { 1.0 } else { 0.0 }, finest))
    spread = Wholes.of(numbers)
    state.push(spread.dot(explained))
    variances.push(spread.dot(spread))
    spreads.push(numbers.map(number => fixed.to_wide(number, fine - slopes[j].shift)))
  }

  sizes = Sizes {
    slope_lengths: columns.map(column => log_of(column.dot(column), fine) / 2.0),
    measured_length: log_of(measured.dot(measured), fine) / 2.0,
    state: state.map(value => log_of(value, finest)),
    deviations: variances.map(variance => log_of(variance, finest) / 2.0),
    residual: log_of(misfit, finest) / 2.0,
  }

  Estimate {
    state: List.filled_by(
      unknowns,
      j => fixed.to_wide(state[j], finest - problem.state_shift(j)).rounded(),
    ),
    misfit: fixed.to_wide(misfit, finest + 2 * measurements.shift).rounded(),
    spreads,
    bound: problem.error_bound(sizes, places),
  }
}

// The logarithm in base 2 of a number's size, rounded up.
fn log_of(number: Integer, places: Size) -> F64 { F64(number.magnitude.bit_length() - places) }

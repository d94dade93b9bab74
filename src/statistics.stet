// The rules for the dimensions in a factor, a distance and a fit.

import ./dimension { Dimension }
import ./errors { EstimateError, Position, RowCount }
import ./pattern { Pattern, first_difference }

// The dimensions of a covariance's deviations. If the first row matches the first column, so does
// every other.
internal fn deviation_dimensions(covariance: Pattern) -> List<Dimension> fails EstimateError {
  if covariance.rows.size != covariance.columns.size { fail :not_square(covariance.shape()) }
  for column in 0..covariance.columns.size {
    (here, there) = (covariance.at(0, column), covariance.at(column, 0))
    if here != there {
      fail :asymmetric_dimensions(Position { row: 0, column }, here, there)
    }
  }

  List.filled_by(covariance.rows.size, i => covariance.at(i, i).power(1, 2))
}

// Each measurement needs exactly its deviation's dimension. A common factor would leave a distance
// with a dimension of its own.
internal fn check_deviations(measurements: [Dimension], deviations: [Dimension])
    fails EstimateError {
  if measurements.size != deviations.size {
    fail :wrong_measurement_count(RowCount { found: measurements.size, expected: deviations.size })
  }

  if first_difference(measurements, deviations) is some(i) {
    fail :unlike_deviation(i, measurements[i], deviations[i])
  }
}

// The dimensions of the state that these slopes turn into these measurements.
internal fn state_dimensions(
  slopes: Pattern,
  measurements: [Dimension],
  deviations: [Dimension],
) -> List<Dimension> fails EstimateError {
  if slopes.rows.size != measurements.size {
    fail :wrong_slope_count(RowCount { found: slopes.rows.size, expected: measurements.size })
  }

  check_deviations(measurements, deviations)
  factor = measurements[0].per(slopes.rows[0])
  predicted = slopes.rows.map(row => row.times(factor))
  if first_difference(measurements, predicted) is some(i) {
    fail :unlike_slopes(i, measurements[i], predicted[i])
  }

  slopes.columns.map(column => column.times(factor))
}

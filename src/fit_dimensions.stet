// The rules for the dimensions in a factor, a distance and a fit.

import ../model/powers
import ./dimension { Dimension }
import ./errors { EstimateError, Position, RowCount }
import ./pattern { Pattern, first_difference }

internal spec fn is_symmetric(covariance: Pattern) -> Bool {
  covariance.is_square() and every i in 0..covariance.rows.size {
    every j in 0..covariance.rows.size { covariance.entry(i, j) == covariance.entry(j, i) }
  }
}

// Each of these dimensions is the square root of its entry on the diagonal.
internal spec fn are_deviations_of(dimensions: [Dimension], covariance: Pattern) -> Bool {
  is_symmetric(covariance)
    and dimensions.size == covariance.rows.size
    and every i in 0..dimensions.size { dimensions[i].exact() == covariance.entry(i, i).sqrt() }
}

internal spec fn are_alike(left: [Dimension], right: [Dimension]) -> Bool {
  left.size == right.size and every i in 0..left.size { left[i].exact() == right[i].exact() }
}

// Every measurement, divided by its slope in column j, gives the same dimension for unknown j.
internal spec fn slopes_agree(slopes: Pattern, measurements: [Dimension]) -> Bool {
  slopes.rows.size == measurements.size and every i in 0..measurements.size {
    every j in 0..slopes.columns.size {
      measurements[i].exact().per(slopes.entry(i, j))
        == measurements[0].exact().per(slopes.entry(0, j))
    }
  }
}

// Each slope times its unknown has its measurement's dimension.
internal spec fn is_state_for(
  state: [Dimension],
  slopes: Pattern,
  measurements: [Dimension],
) -> Bool {
  slopes.has_size(measurements.size, state.size) and every i in 0..measurements.size {
    every j in 0..state.size {
      slopes.entry(i, j).times(state[j].exact()) == measurements[i].exact()
    }
  }
}

// The dimensions of a covariance's deviations. If the first row matches the first column, so does
// every other.
internal fn deviation_dimensions(covariance: Pattern) -> List<Dimension> fails EstimateError {
  claim succeeds == is_symmetric(covariance)
  claim if succeeds { are_deviations_of(result, covariance) }
  claim if fails EstimateError(e) { e.fault() == :sizes_or_dimensions }

  if covariance.rows.size != covariance.columns.size { fail :not_square(covariance.shape()) }
  for column in 0..covariance.columns.size {
    (here, there) = (covariance.at(0, column), covariance.at(column, 0))
    proof here.equals_by_value(there)
    if here != there {
      fail :asymmetric_dimensions(Position { row: 0, column }, here, there)
    }
  }

  prove every i in 0..covariance.rows.size {
    every j in 0..covariance.rows.size { covariance.entry(i, j) == covariance.entry(j, i) }
  } by {
    mirrors_follow(covariance, i, j)
  }

  List.filled_by(covariance.rows.size, i => covariance.at(i, i).power(1, 2))
}

proof fn mirrors_follow(pattern: Pattern, i: Int, j: Int) {
  require pattern.is_square(), 0 <= i < pattern.rows.size, 0 <= j < pattern.rows.size
  require pattern.entry(0, i) == pattern.entry(i, 0), pattern.entry(0, j) == pattern.entry(j, 0)
  claim pattern.entry(i, j) == pattern.entry(j, i)

  // Times the entry (0, 0), each of them is (i, 0) times (j, 0).
  (rows, columns) = (pattern.rows, pattern.columns)
  powers.divisors_swap(rows[0].exact(), columns[0].exact(), rows[i].exact(), columns[j].exact())
  powers.divisors_swap(rows[0].exact(), columns[0].exact(), rows[j].exact(), columns[i].exact())
  powers.commutes(pattern.entry(i, 0), pattern.entry(j, 0))
  powers.factors_cancel(pattern.entry(0, 0), pattern.entry(i, j), pattern.entry(j, i), powers.one())
}

// Each measurement needs exactly its deviation's dimension. A common factor would leave a distance
// with a dimension of its own.
internal fn check_deviations(measurements: [Dimension], deviations: [Dimension])
    fails EstimateError {
  claim succeeds == are_alike(measurements, deviations)
  claim if fails EstimateError(e) { e.fault() == :sizes_or_dimensions }

  if measurements.size != deviations.size {
    fail :wrong_measurement_count(RowCount { found: measurements.size, expected: deviations.size })
  }

  if first_difference(measurements, deviations) is some(i) {
    fail :unlike_deviation(i, measurements[i], deviations[i])
  }
}

// The dimensions of the state that these slopes turn into these measurements.
internal fn state_dimensions(
  slopes: Pattern,
  measurements: [Dimension],
  deviations: [Dimension],
) -> List<Dimension> fails EstimateError {
  claim succeeds == (are_alike(measurements, deviations) and slopes_agree(slopes, measurements))
  claim if succeeds { is_state_for(result, slopes, measurements) }
  claim if fails EstimateError(e) { e.fault() == :sizes_or_dimensions }

  if slopes.rows.size != measurements.size {
    fail :wrong_slope_count(RowCount { found: slopes.rows.size, expected: measurements.size })
  }

  check_deviations(measurements, deviations)
  factor = measurements[0].per(slopes.rows[0])
  predicted = slopes.rows.map(row => row.times(factor))
  proof powers.ratio_is_kept(slopes.rows[0].exact(), factor.exact())
  proof powers.division_undoes(measurements[0].exact(), slopes.rows[0].exact())
  proof powers.commutes(slopes.rows[0].exact(), factor.exact())
  prove every i in 0..measurements.size {
    every j in 0..slopes.columns.size {
      slopes.entry(i, j).times(slopes.columns[j].exact().times(factor.exact()))
          == predicted[i].exact()
        and predicted[i].exact().per(slopes.entry(i, j))
          == slopes.columns[j].exact().times(factor.exact())
    }
  }

  if first_difference(measurements, predicted) is some(i) {
    proof powers.division_undoes(measurements[i].exact(), slopes.entry(i, 0))
    proof powers.division_undoes(predicted[i].exact(), slopes.entry(i, 0))
    fail :unlike_slopes(i, measurements[i], predicted[i])
  }

  slopes.columns.map(column => column.times(factor))
}

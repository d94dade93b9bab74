// A fit that has been worked out to some number of binary places, and a bound on how far off it is.
//
// Either way of working gives the exact answer for whitened columns that are each off by a tiny
// share of their length. What that does to the answer follows from the answer itself. None of it
// depends on the order or the scale of the measurements or the unknowns.

import ./cholesky { Triangle }
import ./grid { Grid, add_multiple }
import ./scaling { evening_shift }
import ./whitening { Whitener }
import ./wide { Wide }

// One unknown's slopes, or the measurements. They're worked on with a shift that brings the largest
// near 1, once each is divided by its deviation.
internal data Column { values: List<F64>, shift: Int }

fn Column.new(take values: List<F64>, noise: Whitener) -> Column {
  Column { shift: evening_shift(values, noise.shifts()), values }
}

internal data Problem {
  slopes: List<Column>,
  measurements: Column,
  noise: Whitener,
  // Each estimate's bound needs this, and it's slow to find.
  noise_condition: F64,
}

internal fn Problem.new(slopes: Grid, measurements: [F64], take noise: Whitener) -> Problem {
  var columns = List<Column>()
  for values in take slopes.columns() { columns.push(Column(values, noise)) }
  Problem {
    slopes: columns,
    measurements: Column(copy measurements, noise),
    noise_condition: condition_of(noise),
    noise,
  }
}

// The shift that takes unknown j from the shifted columns' answer to the real one.
internal fn Problem.state_shift(self, j: Size) -> Int { @slopes[j].shift - @measurements.shift }

internal data Estimate {
  state: List<F64>,
  misfit: F64,
  // For each unknown, how far it's moved by each of some independent errors of one deviation. So an
  // entry of the covariance is the dot product of two of these.
  spreads: List<List<Wide>>,
  bound: ErrorBound,
}

// Each is a logarithm in base 2, so that it can't overflow.
internal data ErrorBound {
  // How far an entry of the covariance may be off, as a share of its two deviations' product.
  covariance: F64,
  // How many deviations an unknown may be off by. The misfit's square root is within that too.
  state: F64,
}

// Logarithms in base 2 of sizes in the shifted and whitened problem.
internal data Sizes {
  slope_lengths: List<F64>,
  measured_length: F64,
  state: List<F64>,
  deviations: List<F64>,
  // The misfit's square root.
  residual: F64,
}

internal fn Problem.error_bound(self, sizes: Sizes, places: Size) -> ErrorBound {
  (unknowns, height) = (@slopes.size, @measurements.values.size)

  // A step of arithmetic is off by up to 4 in the last place, and a sum takes a step for each term.
  step = 2.0 - F64(places)
  whitening = F64(terms_per_value(@noise)) * @noise_condition
  column_error = step + (F64(height + 10) * F64(unknowns + 1) + whitening).log2()
  weight_error = step + (whitening * @noise_condition).log2()

  // A column's error matters as far as the column is moved by its unknown's deviation.
  moves = List.filled_by(unknowns, j => sizes.slope_lengths[j] + sizes.deviations[j])
  covariance = log_of_sum([column_error + log_of_sum(moves), weight_error])

  // The state is put off by the errors in the terms that predict the measurements, and by what's
  // left of the measurements when the columns are tilted toward it.
  terms =
    List.filled_by(unknowns, j => sizes.slope_lengths[j] + sizes.state[j]) + [sizes.measured_length]
  state = log_of_sum([column_error + log_of_sum(terms), covariance + sizes.residual])
  ErrorBound { covariance, state: state - F64(@measurements.shift) }
}

// The most terms that are added up to whiten one value.
fn terms_per_value(noise: Whitener) -> Size {
  match noise {
    :independent(_) => 1
    :correlated(factor) => factor.triangle.size
  }
}

// The most that whitening can magnify an error by.
fn condition_of(noise: Whitener) -> F64 {
  match noise {
    :independent(_) => 1.0
    :correlated(factor) => size_times_inverse_size(factor.triangle)
  }
}

// A covariance that was accepted is far enough from singular for plain floats to do here.
fn size_times_inverse_size(triangle: Triangle) -> F64 {
  columns = triangle.map(column => column.map(value => value.high))
  var squares = 0.0, inverse_squares = 0.0
  for k, own in columns {
    for value in own { squares += value * value }
    var solved = List.filled_by(own.size, i => if i == 0 { 1.0 } else { 0.0 })
    for j, column in columns[k..] {
      known = solved[j] / column[0]
      inverse_squares += known * known
      add_multiple(edit solved[j + 1..], -known, column[1..])
    }
  }

  (squares * inverse_squares).sqrt()
}

// The logarithm of a sum, from those of its terms.
fn log_of_sum(logs: [F64]) -> F64 {
  largest = logs.max() else panic("there's a term")
  if largest == -F64.infinity() { return largest }
  var total = 0.0
  for log in logs { total += (log - largest).exp2() }
  largest + total.log2()
}

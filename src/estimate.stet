// A fit that has been worked out to some number of binary places, and a bound on how far off it is.
//
// Either way of working gives the exact answer for whitened columns that are each off by a tiny
// share of their length. What that does to the answer follows from the answer itself. None of it
// depends on the order or the scale of the measurements or the unknowns.

import ./cholesky { Triangle }
import ./grid { Grid, add_multiple }
import ./whitening { Whitener }
import ./wide { Wide }

// The columns are the slopes of each unknown, and then the measurements.
internal data Problem {
  columns: List<List<F64>>,
  noise: Whitener,
  noise_condition: F64,
  // Each value is worked on after it's divided by about its deviation, and by 2 to its column's
  // shift. That brings each column's largest near 1, and rounds nothing.
  shifts: List<Int>,
}

internal fn Problem.new(slopes: Grid, measurements: [F64], take noise: Whitener) -> Problem {
  var columns = slopes.columns()
  columns.push(copy measurements)
  shifts = columns.map(column => {
    var largest: Int? = none
    for i, value in column {
      power = value.frexp().1 + noise.shifts()[i]
      if value != 0.0 { largest = max(power, largest else power) }
    }

    largest else 0
  })

  Problem { columns, noise_condition: condition_of(noise), noise, shifts }
}

internal fn Problem.unknowns(self) -> Size { @columns.size - 1 }
internal fn Problem.height(self) -> Size { @columns[0].size }

internal data Estimate {
  state: List<F64>,
  misfit: F64,
  // For each unknown, how far it's moved by each of some independent errors of one deviation. So an
  // entry of the covariance is the dot product of two of these.
  spreads: List<List<Wide>>,
  error: Error,
}

// Each is a logarithm in base 2, so that it can't overflow.
internal data Error {
  // How far an entry of the covariance may be off, as a share of its two deviations' product.
  covariance: F64,
  // How many deviations an unknown may be off by. The misfit's square root is within that too.
  state: F64,
}

// Logarithms in base 2 of sizes in the scaled problem. The lengths are those of the whitened
// columns, and the residual is the misfit's square root.
internal data Sizes { lengths: List<F64>, state: List<F64>, deviations: List<F64>, residual: F64 }

internal fn Problem.error(self, sizes: Sizes, places: Size) -> Error {
  // A step of arithmetic is off by up to 4 in the last place, and a sum takes a step for each term.
  step = 2.0 - F64(places)
  whitening = F64(terms_per_value(@noise)) * @noise_condition
  column_error = step + (F64(@height() + 10) * F64(@columns.size) + whitening).log2()
  weight_error = step + (whitening * @noise_condition).log2()

  // A column's error matters as far as the column is moved by its unknown's deviation.
  unknowns = @unknowns()
  moves = List.filled_by(unknowns, j => sizes.lengths[j] + sizes.deviations[j])
  covariance = log_of_sum([column_error + log_of_sum(moves), weight_error])

  // The state is put off by the errors in the terms that predict the measurements, and by what's
  // left of the measurements when the columns are tilted toward it.
  terms =
    List.filled_by(unknowns, j => sizes.lengths[j] + sizes.state[j]) + [sizes.lengths[unknowns]]
  state = log_of_sum([column_error + log_of_sum(terms), covariance + sizes.residual])
  Error { covariance, state: state + F64(@shifts[unknowns]) }
}

// The most terms that are added up to whiten one value.
fn terms_per_value(noise: Whitener) -> Size {
  match noise {
    :independent(_) => 1
    :correlated(factor) => factor.triangle.size
  }
}

// The most that whitening can magnify an error by.
fn condition_of(noise: Whitener) -> F64 {
  match noise {
    :independent(_) => 1.0
    :correlated(factor) => size_times_inverse_size(factor.triangle)
  }
}

// A covariance that was accepted is far enough from singular for plain floats to do here.
fn size_times_inverse_size(triangle: Triangle) -> F64 {
  columns = triangle.map(column => column.map(value => value.high))
  var squares = 0.0, inverse_squares = 0.0
  for k, own in columns {
    for value in own { squares += value * value }
    var solved = List.filled_by(own.size, i => if i == 0 { 1.0 } else { 0.0 })
    for j, column in columns[k..] {
      known = solved[j] / column[0]
      inverse_squares += known * known
      add_multiple(edit solved[j + 1..], -known, column[1..])
    }
  }

  (squares * inverse_squares).sqrt()
}

// The logarithm of a sum, from those of its terms.
fn log_of_sum(logs: [F64]) -> F64 {
  largest = logs.max() else panic("there's a term")
  if largest == -F64.infinity() { return largest }
  var total = 0.0
  for log in logs { total += (log - largest).exp2() }
  largest + total.log2()
}

// Picks one row for each unknown, and rewrites the other rows in terms of those.
//
// Columns can be nearly parallel, as with timestamps, or be swamped by a few precise rows. Mixed so
// that each is 1 in its own picked row, 0 in the other picked rows and never over 2, they're far
// from parallel, and least squares on them is easy.

import ./errors { EstimateError }
import ./wide { Wide, subtract_multiple, wide_epsilon }

// A sum of columns, each times its weight. Any columns beyond the weights are left out.
internal data Mixture { weights: List<Wide>, values: List<Wide> }

internal fn Mixture.subtract(edit self, factor: Wide, other: Mixture) {
  subtract_multiple(edit @weights[..other.weights.size], factor, other.weights)
  subtract_multiple(edit @values, factor, other.values)
}

internal fn Mixture.divide(edit self, divisor: Wide) {
  for edit weight in @weights { weight = weight.per(divisor) }
  for edit value in @values { value = value.per(divisor) }
}

// Returns how far the weights are from making this row's value out of its numbers, and the sum of
// their terms' sizes.
internal fn Mixture.check_row(self, row: Size, numbers: [F64]) -> (F64, F64) {
  var miss = @values[row], size = 0.0
  for j, weight in @weights {
    term = weight.times(Wide(numbers[j]))
    miss = miss.minus(term)
    size += term.high.abs()
  }

  (miss.high.abs(), size)
}

// Mixture k is 1 in the row `rows[k]`, and the others are 0 there.
internal data Basis { rows: List<Size>, mixtures: List<Mixture> }

// The numbers in each of the picked rows.
internal fn Basis.picked_from(self, columns: [List<F64>]) -> List<List<F64>> {
  @rows.map(row => columns.map(column => column[row]))
}

// Each change of a row doubles the picked rows' determinant, so only rounding could keep the
// changes going. A few sweeps are usually enough.
const most_sweeps = 64

// Fails as `:undecided` if the columns are dependent, to the 30 or so digits that are kept.
internal fn Basis.of(columns: [List<F64>]) -> Basis fails EstimateError {
  var basis = first_basis(columns)

  // The last sweep changes no row, so each mixture is left as it was freshly worked out.
  for _ in 0..most_sweeps {
    var is_settled = true
    for _ in 0..columns.size {
      if basis.pick_oldest_again(columns) { is_settled = false }
    }

    if is_settled and basis.is_accurate(columns) { return basis }
  }

  fail :undecided
}

// Takes the largest value that's left each time, which is known as complete pivoting. If the
// columns were taken in order, a later one could double at every step.
fn first_basis(columns: [List<F64>]) -> Basis fails EstimateError {
  var basis = Basis { rows: [], mixtures: [] }
  var pending = List.filled_by(columns.size, j => column_alone(columns, j))
  while pending.find_max_by(mixture => largest_size(mixture.values)) is some(next) {
    mixture = basis.cleared(columns, pending.remove(next).weights)
    row = largest_row(mixture.values)
    basis.add(mixture, row)
    newest = basis.mixtures[basis.mixtures.size - 1]
    for edit other in pending { other.subtract(other.values[row], newest) }
  }

  basis
}

fn column_alone(columns: [List<F64>], j: Size) -> Mixture {
  Mixture {
    weights: List.filled_by(columns.size, k => Wide(if k == j { 1.0 } else { 0.0 })),
    values: columns[j].map(value => Wide(value)),
  }
}

fn largest_size(numbers: [Wide]) -> F64 {
  var largest = 0.0
  for number in numbers { largest = max(largest, number.high.abs()) }
  largest
}

// Returns true if the mixture's row was changed.
fn Basis.pick_oldest_again(edit self, columns: [List<F64>]) -> Bool fails EstimateError {
  (row, oldest) = (@rows.remove(0), @mixtures.remove(0))
  mixture = @cleared(columns, oldest.weights)
  largest = largest_row(mixture.values)
  is_better = mixture.values[largest].high.abs() > 2.0 * mixture.values[row].high.abs()
  @add(mixture, if is_better { largest } else { row })
  is_better
}

fn largest_row(values: [Wide]) -> Size fails EstimateError {
  row = values.find_max_by(value => value.high.abs()) else panic("a column has a row")
  if values[row].high == 0.0 { fail :undecided }
  row
}

fn Basis.add(edit self, take mixture: Mixture, row: Size) {
  mixture.divide(mixture.values[row])
  for edit other in @mixtures { other.subtract(other.values[row], mixture) }
  @rows.push(row)
  @mixtures.push(mixture)
}

// Mixes the columns, and then takes away enough of each of the basis's mixtures to leave 0 in its
// row.
fn Basis.cleared(self, columns: [List<F64>], weights: [Wide]) -> Mixture fails EstimateError {
  height = columns[0].size
  var mixture = Mixture { weights: copy weights, values: List.filled(height, Wide(0.0)) }
  var own_sizes = List.filled(height, 0.0)
  for j, weight in weights {
    add_column(edit mixture.values, edit own_sizes, weight, columns[j])
  }

  // These are what the values would be if none of their terms canceled.
  var sizes = copy own_sizes
  for k, other in @mixtures {
    mixture.subtract(mixture.values[@rows[k]], other)
    for i, value in other.values { sizes[i] += own_sizes[@rows[k]] * value.high.abs() }
  }

  // A precise row that repeats what others say should cancel to 0. Any rounding that was left in it
  // would count as a measurement, and could outweigh the real ones.
  for i, size in sizes {
    drop_if_under(edit mixture.values[i], rounding_in(weights) * size)
  }

  mixture
}

// How far a weight may be off, going by what its mixture misses the picked rows by, and how far
// rounding alone could put it.
data WeightError { measured: F64 = 0.0, unavoidable: F64 = 0.0 }

fn Basis.weight_errors(self, picked: [List<F64>], mixture: Mixture) -> List<WeightError> {
  var errors = List.filled(mixture.weights.size, WeightError {})
  for k, row in @rows {
    (miss, size) = mixture.check_row(row, picked[k])
    rounding = rounding_in(mixture.weights) * size
    for j, weight in @mixtures[k].weights {
      errors[j].measured += miss * weight.high.abs()
      errors[j].unavoidable += rounding * weight.high.abs()
    }
  }

  errors
}

// Whether every weight is as near as rounding allows, or its error is nothing beside its unknown's
// other weights. If the first rows were poor, changing them cancels most of the weights' digits,
// and each sweep brings some back.
fn Basis.is_accurate(self, columns: [List<F64>]) -> Bool {
  (picked, uncertainties) = (@picked_from(columns), @uncertainties())
  for mixture in @mixtures {
    for j, error in @weight_errors(picked, mixture) {
      if not (error.measured <= error.unavoidable + wide_epsilon * uncertainties[j]) {
        return false
      }
    }
  }

  true
}

// How far each unknown could move if each picked row's measurement moved by 1.
internal fn Basis.uncertainties(self) -> List<F64> {
  var totals = List.filled(@rows.size, 0.0)
  for mixture in @mixtures {
    for j, weight in mixture.weights { totals[j] += weight.high.abs() }
  }

  totals
}

// The most that rounding changes a sum with these weights, as a share of its terms' sizes.
fn rounding_in(weights: [Wide]) -> F64 { 4.0 * F64(weights.size) * wide_epsilon }

fn drop_if_under(edit number: Wide, error: F64) fails EstimateError {
  if not error.is_finite() { fail :overflow }
  if number.high.abs() <= error { number = Wide(0.0) }
}

simd fn add_column(edit totals: [Wide], edit sizes: [F64], weight: Wide, column: [F64]) {
  require totals.size == column.size, sizes.size == column.size

  if weight.high == 0.0 { return }
  for i, value in column {
    term = weight.times(Wide(value))
    totals[i] = totals[i].plus(term)
    sizes[i] += term.high.abs()
  }
}

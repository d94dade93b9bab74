// Helpers that several test files share, mostly for matrices of pure numbers. It has no tests.

import dimensioned { Matrix, Quantity, Vector }
import random
import dimensioned/units { meter, one, second }

pub const speed = meter.per(second)

pub fn plain(values: [List<F64>]) -> Matrix {
  Matrix(List.filled(values.size, one), List.filled(values[0].size, one), values)
}

pub fn square(size: Size, value_at: fn(Size, Size) -> F64) -> Matrix {
  Matrix.filled_by(List.filled(size, one), List.filled(size, one), value_at)
}

pub fn plain_vector(values: [F64]) -> Vector {
  Vector.of(values.map(value => Quantity(value, one)))
}

pub fn meters(values: [F64]) -> Vector { Vector.of(values.map(value => Quantity(value, meter))) }

// Drops each entry's sign, and raises any that's then under `least`.
pub fn unsigned(matrix: Matrix, least: F64 = 0.0) -> Matrix {
  plain(matrix.values().map(row => row.map(value => max(value.abs(), least))))
}

pub fn whole_number(edit rng: random.Rng) -> F64 { F64(rng.below(19) - 9) }

// A power of two rounds nothing, so the problem is as well posed as before.
pub fn any_unit(edit rng: random.Rng) -> F64 { 1.0.ldexp(rng.below(201) - 100) }

// A covariance whose condition number is some 10^12, apart from its deviations.
pub fn correlated(deviations: [F64], edit rng: random.Rng) -> Matrix {
  shared = deviations.map(_ => (whole_number(edit rng), F64(1 + rng.below(9))))
  plain(List.filled_by(deviations.size, i => List.filled_by(deviations.size, j => {
    own = if i == j { 1.0.ldexp(-33) } else { 0.0 }
    (shared[i].0 * shared[j].0 + shared[i].1 * shared[j].1 + own) * (deviations[i] * deviations[j])
  })))
}

// A diagonal of numbers between 1e-60 and 1e60.
pub fn scales(edit rng: random.Rng, size: Size) -> Matrix {
  square(size, (i, j) => if i == j { 10.0.pow(120.0 * rng.float() - 60.0) } else { 0.0 })
}

// Scales the rows and columns at random, inverts that, and undoes the scales.
pub fn inverse_at_another_scale(matrix: Matrix, edit rng: random.Rng) -> Matrix {
  left = scales(edit rng, matrix.shape().rows)
  right = scales(edit rng, matrix.shape().rows)
  right.times(left.times(matrix).times(right).inverse()).times(left)
}

pub fn expect_inverts(matrix: Matrix, tolerance: F64) {
  expect_identity(matrix.inverse().times(matrix), tolerance)
}

pub fn expect_identity(matrix: Matrix, tolerance: F64) {
  for i, row in matrix.values() {
    for j, value in row {
      expect value.is_near(if i == j { 1.0 } else { 0.0 }, tolerance)
    }
  }
}

// Each number is right to nine digits, and each 0 is exact.
pub fn expect_digits(found: Matrix, expected: Matrix) {
  for i, row in found.minus(expected).values() {
    for j, error in row { expect error.abs() <= 1e-9 * expected.values()[i][j].abs() }
  }
}

pub fn shuffled_order(edit rng: random.Rng, size: Size) -> List<Size> {
  var order: List<Size> = List.filled_by(size, i => i)
  rng.shuffle(edit order)
  order
}

pub fn all_orders(size: Size) -> List<List<Size>> {
  if size == 0 { return [[]] }
  all_orders(size - 1).flat_map(order => List.filled_by(size, at => {
    var longer = copy order
    longer.insert(at, size - 1)
    longer
  }))
}

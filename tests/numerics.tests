// Tries the floating-point work on matrices that are awkward for it.

import dimensioned { Matrix, Shape }
import dimensioned/units { one }

fn plain(values: [List<F64>]) -> Matrix {
  Matrix(List.filled(values.size, one), List.filled(values[0].size, one), values)
}

fn determinant(values: [List<F64>]) -> F64 { plain(values).determinant().value }

expect determinant([[0.0, 2.0], [3.0, 0.0]]) == -6.0
expect determinant([[1.0, 2.0], [2.0, 4.0]]) == 0.0
expect determinant([[1.0, 2.0], [0.0, 0.0]]) == 0.0
expect determinant([[1.0, F64.infinity()], [0.0, 1.0]]).is_nan()
expect plain([[1.0, 2.0]]).determinant() fails :not_square(Shape { rows: 1, columns: 2 })

test "a determinant doesn't overflow on the way to an ordinary answer" {
  expect determinant([
    [1e200, 0.0, 0.0, 0.0],
    [0.0, 1e200, 0.0, 0.0],
    [0.0, 0.0, 1e-200, 0.0],
    [0.0, 0.0, 0.0, 3e-200],
  ]).is_near(3.0, 1e-14)
}

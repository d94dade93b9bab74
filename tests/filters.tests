// The matrices of smoothing filters. They're well conditioned, and their inverses have a formula.
// But that's through heavy cancellation, which elimination in the wrong order spoils.

import dimensioned { Matrix }
import ./numbers { square }

// A triangle whose bands are the coefficients of (1 + weight x)^passes. Its rows and columns are
// both listed in `order`.
data Filter { passes: Int, weight: F64, order: List<Int> }

// The first coefficients of (1 + weight x)^power, for a power of either sign.
fn Filter.bands(self, power: Int) -> List<F64> {
  var bands: List<F64> = [1.0]
  for k in 1..@order.size {
    bands.push(bands[k - 1] * @weight * F64(power - k + 1) / F64(k))
  }

  bands
}

fn Filter.listed(self, value_at: fn(Int, Int) -> F64) -> Matrix {
  square(@order.size, (i, j) => value_at(@order[i], @order[j]))
}

fn Filter.matrix(self) -> Matrix {
  bands = @bands(@passes)
  @listed((i, j) => bands.get(i - j) else 0.0)
}

fn Filter.inverse(self) -> Matrix {
  bands = @bands(-@passes)
  @listed((i, j) => bands.get(i - j) else 0.0)
}

// Visits every row, if the size and the stride have no common factor.
fn strided(size: Size, stride: Int) -> List<Int> { List.filled_by(size, i => i * stride % size) }

fn unsigned(matrix: Matrix) -> Matrix {
  values = matrix.values()
  square(values.size, (i, j) => values[i][j].abs())
}

fn expect_accurate(filter: Filter) {
  (matrix, expected) = (filter.matrix(), filter.inverse())

  // This is how far each entry could move for a relative change in the matrix's entries.
  sensitivity = unsigned(expected).times(unsigned(matrix)).times(unsigned(expected)).values()
  rounding = 4.0 * F64(filter.order.size) * F64.epsilon()
  for i, row in matrix.inverse().minus(expected).values() {
    for j, error in row { expect error.abs() <= rounding * sensitivity[i][j] }
  }
}

test "a large shuffled triangle is inverted" {
  expect_accurate(Filter { passes: 16, weight: 0.4, order: strided(300, 11) })
}

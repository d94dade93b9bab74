import random

fn is_clear_within(columns: [List<F64>], share: F64) -> Bool {
  grid = Grid.filled_by(columns[0].size, columns.size, (i, j) => columns[j][i])
  find_clear_square(grid, columns.map(_ => 0), share) is not none
}

fn is_clear(columns: [List<F64>]) -> Bool {
  is_clear_within(columns, 4.0 * F64(columns.size) * F64.epsilon())
}

expect has_eigenvalues_under_one([[0.5, 1e100], [0.0, 0.5]])
expect has_eigenvalues_under_one([[0.5, 1e100], [2.4e-101, 0.5]])
expect not has_eigenvalues_under_one([[0.5, 1e100], [2.6e-101, 0.5]])
expect not has_eigenvalues_under_one([[0.0, 0.0], [0.0, F64.nan()]])

test "columns that differ only by rounding aren't clearly independent" {
  expect not is_clear([[0.1, 0.2, 0.7], [0.3, 0.6, 2.1]])
  expect not is_clear([[1.0, 1.0], [1.0, 1.0 + 8.0 * F64.epsilon()]])
  expect is_clear([[1.0, 1.0], [1.0, 1.0 + 64.0 * F64.epsilon()]])
}

// No rounding makes a 0 out of a tiny number.
expect is_clear([[1.0, 0.0], [1.0, 1e-100]])

test "huge rows that are nearly parallel don't hide the small ones that aren't" {
  huge = 1.0.ldexp(each(60, 200))
  columns: List<List<F64>> = [
    [huge, huge, 1.0, 0.0],
    [huge, huge * (1.0 + F64.epsilon()), 0.0, 0.0],
    [0.0, 0.0, 1.0, 1.0],
  ]

  expect is_clear(columns)
}

test "weights that don't invert the rows prove nothing" {
  basis = Basis.of([[1.0, 0.0], [0.0, 1.0]])
  product = Product.of([[1.0, 0.0], [0.0, 0.0]], basis)
  expect not product.stays_invertible(F64.epsilon()) and not product.fails_at_any_scale(0.9)
}

test "one row keeps columns apart, however small its part in them" {
  tiny = each(1e-20, 1e-100, 1e-300)
  expect is_clear([[1.0, 1.0, tiny, 0.0], [1.0, 1.0, 0.0, 0.0], [0.0, 0.0, 1.0, 1.0]])
  expect not is_clear([[1.0, 1.0, tiny, 0.0], [1.0, 1.0, tiny, 0.0], [0.0, 0.0, 1.0, 1.0]])
}

test "columns that are dependent, or nearly so, are settled without another attempt" {
  dependent: List<List<F64>> = [[0.1, 0.2, 0.7, 0.0], [0.3, 0.6, 2.1, 0.0], [0.5, 0.0, 0.3, 1.0]]
  expect cancels_within(dependent, Basis.of(dependent), 12.0 * F64.epsilon())

  nearly: List<List<F64>> = [[1.0, 1.0], [1.0, 1.0 + 64.0 * F64.epsilon()]]
  basis = Basis.of(nearly)
  expect not cancels_within(nearly, basis, 8.0 * F64.epsilon())
  expect Product.of(nearly, basis).fails_at_any_scale(17.0 * F64.epsilon())
  expect not Product.of(nearly, basis).fails_at_any_scale(15.0 * F64.epsilon())
}

test "on the edge of dependent, columns are clear if any square of their rows is" {
  size = each(3, 4, 6)
  var rng = random.new(each(1..=20))

  // The last column is the sum of the others, but for errors near the limit.
  var columns = List.filled_by(size - 1, _ => List.filled_by(size + 1, _ => rng.float() - 0.5))
  columns.push(List.filled_by(size + 1, i => {
    columns.sum(column => column[i]) + 1e-12 * (rng.float() - 0.5)
  }))

  for step in 0..40 {
    share = 1e-14 * 1.1.powi(step)
    is_any_clear = some_square_is_clear(columns, 1.01 * share)
    expect is_clear_within(columns, share) or not is_any_clear
  }
}

// There's one row more than a square has.
fn some_square_is_clear(columns: [List<F64>], share: F64) -> Bool {
  for left_out in 0..=columns.size {
    square = columns.map(column => column[..left_out] + column[left_out + 1..])
    if Product.of(square, Basis.of(square)).stays_invertible(share) { return true }
  }

  false
}

test "a careful move is only of a column that's too uncertain, and only by its excess" {
  rounding = 1.0.ldexp(-50)
  uncertainties = [1.0, 1.0.ldexp(40), 1.0.ldexp(90)]
  expect bold_moves(uncertainties) == [1, 41, 91]
  expect careful_moves(uncertainties, rounding) == [0, 0, 42]
  expect careful_moves(uncertainties[..2], rounding) == [1, 41]
  expect careful_moves([8.0, 2.0, 32.0], rounding) is none
}

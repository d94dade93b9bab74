fn grid_of(values: [F64; 4]) -> Grid { Grid.filled_by(2, 2, (i, j) => values[2 * i + j]) }

fn matrix() -> Grid { grid_of([1.0, 1e-30, 3.0, 1.0]) }

const exact: [F64; 4] = [1.0, -1e-30, -3.0, 1.0]

expect refine(matrix(), grid_of(exact)) == grid_of(exact)

test "a wrong digit is mended in any entry, however small that entry is" {
  var guess = exact
  guess[each(0..4)] *= 1.0 + each(1e-2, 1e-13)
  mended = refine(matrix(), grid_of(guess)) else panic("the guess was refused")
  for i, value in mended.values { expect (value / exact[i]).is_near(1.0, 1e-14) }
}

test "a guess that can't be mended is refused" {
  factor = each(0.0, -1.0, 1e300, F64.nan())
  expect refine(matrix(), grid_of(exact).map(value => value * factor)) is none
}

test "no guess passes for the inverse of a singular matrix" {
  expect refine(grid_of([1.0, 2.0, 2.0, 4.0]), grid_of([0.04, 0.08, 0.08, 0.16])) is none
}

test "a guess that starts far off is mended in the end" {
  mended =
    refine(matrix(), grid_of(exact).map(value => value / 100.0)) else panic("the guess was refused")
  for i, value in mended.values { expect (value / exact[i]).is_near(1.0, 1e-14) }
}

test "a guess is left alone if the matrix's own rounding could cause its error" {
  large = 2.0.powi(30)
  guess = grid_of([large + 1.0, -large, -large, large * (1.0 + 1e-12)])
  expect refine(grid_of([1.0, 1.0, 1.0, 1.0 + 1.0 / large]), guess) == guess
}

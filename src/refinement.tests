import random

fn grid_of(values: [F64; 4]) -> Grid { Grid.filled_by(2, 2, (i, j) => values[2 * i + j]) }

fn matrix() -> Grid { grid_of([1.0, 1e-30, 3.0, 1.0]) }

const exact: [F64; 4] = [1.0, -1e-30, -3.0, 1.0]

expect refine(matrix(), grid_of(exact)) == grid_of(exact)

test "a wrong digit is mended in any entry, however small that entry is" {
  var guess = exact
  guess[each(0..4)] *= 1.0 + each(1e-2, 1e-13)
  mended = refine(matrix(), grid_of(guess)) else panic("the guess was refused")
  for i, value in mended.values { expect (value / exact[i]).is_near(1.0, 1e-14) }
}

test "a guess that can't be mended is refused" {
  factor = each(0.0, -1.0, 1e300, F64.nan())
  expect refine(matrix(), grid_of(exact).map(value => value * factor)) is none
}

test "no guess passes for the inverse of a singular matrix" {
  expect refine(grid_of([1.0, 2.0, 2.0, 4.0]), grid_of([0.04, 0.08, 0.08, 0.16])) is none
}

test "a guess that starts far off is mended in the end" {
  mended =
    refine(matrix(), grid_of(exact).map(value => value / 100.0)) else panic("the guess was refused")
  for i, value in mended.values { expect (value / exact[i]).is_near(1.0, 1e-14) }
}

test "a guess is left alone if the matrix's own rounding could cause its error" {
  large = 2.0.powi(30)
  guess = grid_of([large + 1.0, -large, -large, large * (1.0 + 1e-12)])
  expect refine(grid_of([1.0, 1.0, 1.0, 1.0 + 1.0 / large]), guess) == guess
}

test "small entries are mended, however many digits too large they start" {
  var rng = random.new(each(1..=3))

  // The first four rows depend on the last four, but not the other way round.
  base = Grid.filled_by(8, 8, (i, j) => if i >= 4 and j < 4 {
    0.0
  } else {
    (if i == j { 1.0 } else { 0.0 }) + (rng.float() - 0.5) / 4.0
  })

  inverse = refine(base, Grid.identity(8)) else panic("the identity is a near guess")
  error = 10.0.powi(each(-250, -100, 0, 100, 250))
  guess = with_corner(inverse, _ => error * rng.float())
  mended =
    refine(with_corner(base, value => value.ldexp(-900)), guess) else panic("the guess was refused")
  for i, value in with_corner(mended, value => value.ldexp(900)).values {
    expect value.is_near(inverse.values[i], 1e-13)
  }
}

// Changes the entries that tie the first four rows to the last four.
fn with_corner(grid: Grid, change: fn(F64) -> F64) -> Grid {
  Grid.filled_by(8, 8, (i, j) => if i < 4 and j >= 4 {
    change(grid.at(i, j))
  } else {
    grid.at(i, j)
  })
}

test "an entry isn't moved on the word of a residual that has underflowed" {
  // The inverse's entry (1, 0) would be -1e-339, and the residual's (2, 0) would be near 1e-459.
  wide = Grid {
    height: 3,
    width: 3,
    values: [1e179, 0.0, 0.0, 1e-120, 1e40, 0.0, 0.0, 1e-119, 1e-254],
  }

  guess = Grid { ..wide, values: [1e-179, 0.0, 0.0, 0.0, 1e-40, 0.0, 1e-204, -1e95, 1e254] }
  expect refine(wide, guess) == guess
}

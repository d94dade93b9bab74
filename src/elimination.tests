// A second attempt or the check on an inverse would mend what poor pivots do, and so hide them.
// These tests go round both.

import random

fn first_attempt(grid: Grid) -> Attempt {
  balance = balancing.balance(grid) else panic("the grid isn't singular")
  Attempt.of(balance.scale.apply(grid), balance) else panic("the grid isn't singular")
}

fn unchecked_inverse(grid: Grid) -> Grid {
  first = first_attempt(grid)
  first.balance.scale.undo_in_inverse(first.inverse)
}

fn at_another_scale(base: Grid, edit rng: random.Rng) -> Grid {
  rows = List.filled_by(base.height, _ => rng.below(200) - 100)
  columns = List.filled_by(base.width, _ => rng.below(200) - 100)
  Grid.filled_by(base.height, base.width, (i, j) => base.at(i, j).ldexp(rows[i] + columns[j]))
}

fn expect_inverts_at_any_scale(base: Grid, edit rng: random.Rng) {
  size = base.width
  rows = List.filled_by(size, _ => rng.below(400) - 200)
  columns = List.filled_by(size, _ => rng.below(400) - 200)
  found = unchecked_inverse(
    Grid.filled_by(size, size, (i, j) => base.at(i, j).ldexp(rows[i] + columns[j]))
  )
  recovered = Grid.filled_by(size, size, (i, j) => found.at(i, j).ldexp(columns[i] + rows[j]))
  errors = recovered.times(base).combine(Grid.identity(size), (a, b) => a - b)
  expect errors.values.all(error => error.abs() < 1e-13)
}

test "a tiny entry doesn't become a pivot because of its scale" {
  size = each(3, 4, 6, 10)
  var rng = random.new(u64(size))
  for _ in 0..200 {
    base = Grid.filled_by(size, size, (i, j) => if i == j {
      F64(size)
    } else {
      (rng.float() - 0.5) * [0.0, 1e-20, 1.0][rng.below(3)]
    })

    expect_inverts_at_any_scale(base, edit rng)
  }
}

test "a growing column is noticed at any scale" {
  size = 40
  base = Grid.filled_by(size, size, (i, j) => if i == j {
    1.0
  } else if j == size - 1 {
    1e-3
  } else if i > j {
    -0.3
  } else {
    0.0
  })

  var rng = random.new(1)
  for _ in 0..20 { expect_inverts_at_any_scale(base, edit rng) }
}

test "the same row replaces a pivot that has canceled, at any scale" {
  // The first step leaves 0.002 at (1, 1), and the largest entry below that is row 2's.
  rows = [
    [1.0, 0.999, 0.0, 0.0],
    [0.999, 1.0, 0.5, 0.02],
    [0.0, 0.5, 1.0, 0.02],
    [0.0, 0.02, 0.02, 1.0],
  ]

  var rng = random.new(each(1..=50))
  grid = at_another_scale(Grid.filled_by(4, 4, (i, j) => rows[i][j]), edit rng)
  expect first_attempt(grid).lu.row_order[1] == 2
}

test "an ordinary grid needs only one attempt" {
  size = each(1, 2, 6, 40, 200)
  var rng = random.new(each(1..=3))
  grid = at_another_scale(Grid.filled_by(size, size, (_, _) => rng.float() - 0.5), edit rng)
  expect first_attempt(grid).is_sound
}

test "a chain of nearly singular blocks is clear of rounding at the first attempt" {
  // The estimate takes over 2, 4 and 8 rounds to clear these.
  (size, bits) = each((24, 44), (24, 45), (16, 46))
  var rng = random.new(each(1..=5))
  chain = Grid.filled_by(size, size, (i, j) => if i == j and i % 2 == 1 {
    1.0 + 1.0.ldexp(-bits)
  } else if i / 2 == j / 2 or j == i + 1 {
    1.0
  } else {
    0.0
  })

  expect first_attempt(at_another_scale(chain, edit rng)).error.is_finite()
}

test "the attempt in 32 digits gives an ordinary grid its inverse and determinant, at any scale" {
  size = each(1, 2, 3, 6, 20)
  var rng = random.new(each(1..=10))

  // This is a shuffled triangle, so its inverse has zeros that have to be exact.
  var order: List<Size> = List.filled_by(size, i => i)
  rng.shuffle(edit order)
  base = Grid.filled_by(size, size, (i, j) => if order[i] < j { 0.0 } else { 0.5 + rng.float() })
  grid = at_another_scale(base, edit rng)
  first = balancing.balance(grid) else panic("the grid isn't singular")

  expected = inverse(grid)
  for i, value in (wide_inverse(grid, first) else panic("it was refused")).values {
    expect value.is_near(expected.values[i], 1e-9 * expected.values[i].abs())
  }

  found = wide_determinant(grid, first) else panic("it was refused")
  expect (found / determinant(grid)).is_near(1.0, 1e-14)
}

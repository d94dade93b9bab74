// A second attempt or the check on an inverse would mend what poor pivots do, and so hide them.
// These tests go round both.

import random

fn unchecked_inverse(grid: Grid) -> Grid {
  balance = balancing.balance(grid) else panic("the grid isn't singular")
  first = attempt(balance.apply(grid), balance) else panic("the grid isn't singular")
  balance.undo_in_inverse(first.inverse)
}

fn expect_inverts_at_any_scale(base: Grid, edit rng: random.Rng) {
  size = base.width
  rows = List.filled_by(size, _ => rng.below(400) - 200)
  columns = List.filled_by(size, _ => rng.below(400) - 200)
  found = unchecked_inverse(
    Grid.filled_by(size, size, (i, j) => base.at(i, j).ldexp(rows[i] + columns[j]))
  )
  recovered = Grid.filled_by(size, size, (i, j) => found.at(i, j).ldexp(columns[i] + rows[j]))
  errors = recovered.times(base).combine(Grid.identity(size), (a, b) => a - b)
  expect errors.values.all(error => error.abs() < 1e-13)
}

test "a tiny entry doesn't become a pivot because of its scale" {
  size = each(3, 4, 6, 10)
  var rng = random.new(u64(size))
  for _ in 0..200 {
    base = Grid.filled_by(size, size, (i, j) => if i == j {
      F64(size)
    } else {
      (rng.float() - 0.5) * [0.0, 1e-20, 1.0][rng.below(3)]
    })

    expect_inverts_at_any_scale(base, edit rng)
  }
}

test "a growing column is noticed at any scale" {
  size = 40
  base = Grid.filled_by(size, size, (i, j) => if i == j {
    1.0
  } else if j == size - 1 {
    1e-3
  } else if i > j {
    -0.3
  } else {
    0.0
  })

  var rng = random.new(1)
  for _ in 0..20 { expect_inverts_at_any_scale(base, edit rng) }
}

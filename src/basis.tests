import random

fn rounded(numbers: [Wide]) -> List<F64> { numbers.map(number => number.rounded()) }

test "a line through timestamps is rewritten in terms of its ends" {
  basis = Basis.of([List.filled(5, 1.0), List.filled_by(5, k => 1.8e9 + F64(k))])
  expect basis.rows == [4, 0]
  expect rounded(basis.mixtures[1].values) == [1.0, 0.75, 0.5, 0.25, 0.0]
  expect rounded(basis.mixtures[0].values) == [0.0, 0.25, 0.5, 0.75, 1.0]
  expect rounded(basis.mixtures[0].weights) == [-4.5e8, 0.25]
}

test "a huge row that repeats another leaves nothing behind" {
  huge = 1.0.ldexp(200)
  basis = Basis.of([[21.0 * huge, 9.0 * huge, 1.0], [49.0 * huge, 21.0 * huge, 0.0]])
  expect basis.rows == [0, 2]
  expect rounded(basis.mixtures[1].values) == [0.0, 0.0, 1.0]
}

expect Basis.of([[3.0, 6.0, 21.0], [1.0, 2.0, 7.0]]) fails :undecided
expect Basis.of([[1.0, 2.0], [0.0, 0.0]]) fails :undecided
expect Basis.of([[1.0], [2.0]]) fails :undecided
expect Basis.of([[1.0, 0.0], [1.0, 1e-310]]) fails :overflow

// This is past a float's range: the second pivot would be 1e-400.
expect Basis.of([[1e-200, 0.0], [1.0, 1e-200]]) fails :undecided

test "a basis whose weights have lost digits isn't accurate until they're worked out again" {
  columns: List<List<F64>> = [[3.0, 1.0, 2.0], [1.0, 7.0, 1.0]]
  var basis = Basis.of(columns)
  expect basis.is_accurate(columns)
  basis.mixtures[0].weights[1].low += 1e-25
  expect not basis.is_accurate(columns)
  expect not basis.pick_oldest_again(columns) and basis.is_accurate(columns)
}

test "rows are picked again if the first choice leaves large values" {
  // The first 30 rows are picked first, and make the last one's values grow to 2^28.
  columns = List.filled_by(30, j => List.filled_by(31, i => if i == j {
    1.0
  } else if i > j {
    -0.99
  } else {
    0.0
  }))

  basis = Basis.of(columns)
  expect basis.rows.has(30)
  expect basis.mixtures.all(mixture => mixture.values.all(value => value.high.abs() <= 2.0))
}

test "each mixture is what its weights make, and is 1 in its own row and 0 in the others'" {
  var rng = random.new(each(1..=50))
  width = 1 + rng.below(6)
  scales = List.filled_by(width + rng.below(6), _ => 10.0.pow(10.0 * rng.float()))
  columns = List.filled_by(width, _ => scales.map(scale => scale * (rng.float() - 0.5)))
  basis = Basis.of(columns)
  for k, mixture in basis.mixtures {
    for n, row in basis.rows {
      expect mixture.values[row] == Wide(if n == k { 1.0 } else { 0.0 })
    }

    for i, value in mixture.values {
      expect value.high.abs() <= 2.0
      expect wide.dot(mixture.weights, columns.map(column => Wide(column[i])))
          .minus(value).high
          .abs()
        < 1e-18
    }
  }
}

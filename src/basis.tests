import random

fn expect_inverts(columns: [List<F64>], basis: Basis) {
  for k, picked in basis.rows {
    row = picked else panic("a stand-in was kept")
    for n, value in shares_of(columns, basis, row) {
      expect value.minus(Wide(if n == k { 1.0 } else { 0.0 })).high.abs() < 1e-18
    }
  }
}

// How much of each picked row it takes to make this one.
fn shares_of(columns: [List<F64>], basis: Basis, row: Size) -> List<Wide> {
  List.filled_by(
    columns.size,
    k => wide.dot(
      columns.map(column => Wide(column[row])),
      basis.inverse.map(weights => weights[k]),
    ),
  )
}

test "the ends of a line through timestamps are picked" {
  columns: List<List<F64>> = [
    List.filled(5, 1.0),
    List.filled_by(5, k => (1.8e9 + F64(k)).ldexp(-31)),
  ]
  basis = Basis.of(columns)
  expect basis.rows.has(0) and basis.rows.has(4)
  expect_inverts(columns, basis)
}

test "a row that repeats another isn't picked, however little the others add" {
  basis = Basis.of([[21.0 / 64.0, 9.0 / 32.0, 0.75], [49.0 / 64.0, 21.0 / 32.0, 1.75 + 1e-15]])
  expect basis.rows.has(2) and not basis.rows.has(none)
}

test "a stand-in is kept if the columns are dependent, or too nearly so at this scale" {
  columns: List<List<F64>> = each(
    [[0.75, 0.375, 0.9375], [0.25, 0.125, 0.3125]],
    [[1.0, 0.5], [0.0, 0.0]],
    [[1.0], [0.5]],
    [[1.0, 1.0], [0.0, 1e-310]],
  )

  basis = Basis.of(columns)
  expect basis.rows.count(row => row is none) == 1
  expect basis.uncertainties()[1] > 1e26
}

test "rows are picked again if the first choice leaves large values" {
  // If the first 30 rows were kept, the last one's shares would grow to 2^28.
  columns = List.filled_by(30, j => List.filled_by(31, i => if i == j {
    1.0
  } else if i > j {
    -0.99
  } else {
    0.0
  }))

  basis = Basis.of(columns)
  expect basis.rows.has(30)
  expect basis.uncertainties().all(uncertainty => uncertainty < 4.0)
  expect_inverts(columns, basis)
}

test "the picked rows are inverted, and no other row would be much better" {
  var rng = random.new(each(1..=50))
  width = 1 + rng.below(6)
  height = width + rng.below(6)
  columns = List.filled_by(width, _ => List.filled_by(height, _ => rng.float() - 0.5))
  sizes = List.filled_by(height, i => columns.sum(column => column[i].abs()))
  basis = Basis.of(columns)
  expect_inverts(columns, basis)
  for i in 0..height {
    for k, share in shares_of(columns, basis, i) {
      expect share.high.abs() * sizes[basis.rows[k] else panic("it's given")]
        <= least_gain * sizes[i]
    }
  }
}

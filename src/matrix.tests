import ../units { meter, one, radian, second }

const speed = meter.per(second)

// Moves a position and a speed forward by half a second.
fn motion() -> Matrix {
  Matrix([meter, speed], [meter, speed], [[1.0, 0.5], [0.0, 1.0]])
}

// Measures a range, a speed and a bearing from a position and a speed.
fn sensor() -> Matrix {
  Matrix([meter, speed, radian], [meter, speed], [[1.0, 2.0], [3.0, 4.0], [5.0, 6.0]])
}

test "an entry's dimension is its row's per its column's" {
  expect "{motion()}" == "1      0.5 s\n0 1/s  1"
  expect sensor().shape() == Shape { rows: 3, columns: 2 }
  expect sensor().get(2, 1) == Quantity(6.0, radian.per(speed))
  expect sensor().values() == [[1.0, 2.0], [3.0, 4.0], [5.0, 6.0]]
}

test "there's nothing outside the matrix" {
  (row, column) = each((-1, 0), (0, -1), (3, 0), (0, 2))
  expect sensor().get(row, column) is none
}

test "matrices with the same entries are equal, however their rows and columns were given" {
  expect Matrix([second, one], [second, one], [[1.0, 0.5], [0.0, 1.0]]) == motion()
  expect motion().row_dimensions() == [one, second.inverse()]
  expect motion().column_dimensions() == [one, second.inverse()]
}

test "a transpose moves each dimension with its number" {
  expect sensor().transposed().get(1, 2) == sensor().get(2, 1)
  expect sensor().transposed().transposed() == sensor()
}

expect "{Matrix.identity([meter, speed])}" == "1      0 s\n0 1/s  1"

test "the numbers have to fill the rows and columns" {
  expect Matrix.identity([]) fails :empty
  expect Matrix([meter], [], [[]]) fails :empty
  expect Matrix([meter], [one], []) fails :wrong_row_count(RowCount { found: 0, expected: 1 })
  expect Matrix([meter, meter], [one], [[1.0], [2.0, 3.0]]) fails :wrong_row_size(RowSize {
    row: 1,
    found: 2,
    expected: 1,
  })
}

import ../units { meter, one, radian, second }
import ./errors { Position }

const speed = meter.per(second)

// Moves a position and a speed forward by half a second.
fn motion() -> Matrix {
  Matrix([meter, speed], [meter, speed], [[1.0, 0.5], [0.0, 1.0]])
}

// Measures a range, a speed and a bearing from a position and a speed.
fn sensor() -> Matrix {
  Matrix([meter, speed, radian], [meter, speed], [[1.0, 2.0], [3.0, 4.0], [5.0, 6.0]])
}

test "an entry's dimension is its row's per its column's" {
  expect "{motion()}" == "1      0.5 s\n0 1/s  1"
  expect sensor().shape() == Shape { rows: 3, columns: 2 }
  expect sensor().get(2, 1) == Quantity(6.0, radian.per(speed))
  expect sensor().values() == [[1.0, 2.0], [3.0, 4.0], [5.0, 6.0]]
}

test "there's nothing outside the matrix" {
  (row, column) = each((-1, 0), (0, -1), (3, 0), (0, 2))
  expect sensor().get(row, column) is none
}

test "matrices with the same entries are equal, however their rows and columns were given" {
  expect Matrix([second, one], [second, one], [[1.0, 0.5], [0.0, 1.0]]) == motion()
  expect motion().row_dimensions() == [one, second.inverse()]
  expect motion().column_dimensions() == [one, second.inverse()]
}

test "a transpose moves each dimension with its number" {
  expect sensor().transposed().get(1, 2) == sensor().get(2, 1)
  expect sensor().transposed().transposed() == sensor()
}

expect "{Matrix.identity([meter, speed])}" == "1      0 s\n0 1/s  1"

test "the numbers have to fill the rows and columns" {
  expect Matrix.identity([]) fails :empty
  expect Matrix([meter], [], [[]]) fails :empty
  expect Matrix([meter], [one], []) fails :wrong_row_count(RowCount { found: 0, expected: 1 })
  expect Matrix([meter, meter], [one], [[1.0], [2.0, 3.0]]) fails :wrong_row_size(RowSize {
    row: 1,
    found: 2,
    expected: 1,
  })
}

test "a sum names an entry that doesn't match" {
  expect motion().plus(motion().transposed()) fails :unlike_entries(
    Position { row: 1, column: 0 },
    second.inverse(),
    second,
  )
  expect motion().minus(sensor()) fails :different_shapes(
    Shape { rows: 2, columns: 2 },
    Shape { rows: 3, columns: 2 },
  )
}

test "a misplaced transpose is refused" {
  covariance = Matrix([meter, speed], [meter.inverse(), speed.inverse()], [[4.0, 0.0], [0.0, 1.0]])
  expect "{motion().times(covariance).times(motion().transposed())}"
    == "4.25 m^2   0.5 m^2/s\n0.5 m^2/s  1 m^2/s^2"
  expect motion().transposed().times(covariance) fails :unlike_terms(
    1,
    meter.power(2),
    speed.power(2),
  )
  expect motion().times(sensor()) fails :different_inner_sizes(
    Shape { rows: 2, columns: 2 },
    Shape { rows: 3, columns: 2 },
  )
}

test "a refusal reads as a sentence" {
  wide = Shape { rows: 2, columns: 3 }
  tall = Shape { rows: 4, columns: 1 }
  expect "{MatrixError.different_shapes(wide, tall)}" == "a 2x3 matrix can't be added to a 4x1 one"
  expect "{MatrixError.different_inner_sizes(wide, tall)}"
    == "a 2x3 matrix can't be multiplied by a 4x1 one"
  expect "{MatrixError.unlike_entries(Position { row: 1, column: 0 }, meter, speed)}"
    == "entry (1, 0) of the sum would add m to m/s"
  expect "{MatrixError.unlike_terms(2, meter, speed)}"
    == "entry (0, 0) of the product would add m (term 0) to m/s (term 2)"
}

test "a motion can be repeated and undone, however often" {
  expect "{motion().power(6)}" == "1      3 s\n0 1/s  1"
  expect "{motion().power(-6)}" == "1      -3 s\n0 1/s  1"
  expect motion().power(0) == Matrix.identity([meter, speed])
  expect motion().power(Int.min_value()).get(0, 1) == Quantity(-(2.0.powi(62)), second)
}

test "a power of a rate has the power of its dimension" {
  rate = motion().scaled(Quantity(1.0, second.inverse()))
  expect "{rate.power(3)}" == "1 1/s^3  1.5 1/s^2\n0 1/s^4  1 1/s^3"
}

test "fractional exponents carry through a determinant and powers" {
  root = second.power(1, 2)
  matrix = Matrix.from_table([
    [:given(2.0, root.inverse()), :given(1.0, root)],
    [:blank, :given(2.0, root.inverse())],
  ])

  expect matrix.determinant() == Quantity(4.0, second.inverse())
  expect "{matrix.power(-2)}" == "0.25 s  -0.25 s^2\n0       0.25 s"
  expect "{matrix.power(0)}" == "1      0 s\n0 1/s  1"
}

test "a matrix with a NaN has a determinant of NaN and no inverse, but has the power 0" {
  matrix = Matrix([second, one], [second, one], [[1.0, 2.0], [3.0, F64.nan()]])
  expect matrix.determinant().value_in(one).is_nan()
  expect matrix.power(-1) fails :not_finite
  expect "{matrix.power(0)}" == "1      0 s\n0 1/s  1"
}

test "a power that overflows may have NaNs in its other entries" {
  values = Matrix([one, one], [one, one], [[2.0, 0.0], [0.0, 1.0]]).power(2048).values()
  expect values[0][0] == F64.infinity() and values[0][1].is_nan() and values[1][0].is_nan()
}

test "a covariance has an inverse, but no square" {
  covariance = Matrix([meter, speed], [meter.inverse(), speed.inverse()], [[4.0, 0.0], [0.0, 1.0]])
  expect covariance.power(1) == covariance and covariance.power(-1) == covariance.inverse()
  expect covariance.power(each(-2, 0, 2, 3)) fails :unlike_diagonal(
    1,
    meter.power(2),
    speed.power(2),
  )
  expect "{MatrixError.unlike_diagonal(1, meter, speed)}"
    == "a power needs one dimension on the diagonal, but (0, 0) is m and (1, 1) is m/s"
}

expect sensor().power(each(-2..=2)) fails :not_square(Shape { rows: 3, columns: 2 })
expect Matrix([one], [one], [[0.0]]).power(-2) fails :singular

expect "{MatrixError.not_square(Shape { rows: 2, columns: 3 })}" == "a 2x3 matrix isn't square"
expect "{MatrixError.singular}" == "the matrix is singular, or too nearly so to invert"
expect "{MatrixError.not_finite}" == "the matrix or its inverse has an entry that isn't finite"

expect "{TableError.wrong_row_count(RowCount { found: 1, expected: 2 })}"
  == "the table has 1 row, and should have 2"

test "a refusal points at the place that's wrong, however late that is" {
  at = each(1..4)
  ones = List.filled(4, one)
  odd = List.filled_by(4, k => if k == at { second } else { one })
  plain = Matrix.identity(ones)
  odd_row = Matrix.filled_by(odd, ones, (_, _) => 1.0)
  expect plain.plus(odd_row) fails MatrixError.unlike_entries(
    Position { row: at, column: 0 },
    one,
    second,
  )
  expect plain.plus(odd_row.transposed()) fails MatrixError.unlike_entries(
    Position { row: 0, column: at },
    one,
    second,
  )
  expect plain.times(odd_row) fails MatrixError.unlike_terms(at, one, second)
  expect odd_row.power(2) fails MatrixError.unlike_diagonal(at, one, second)
}

// Tries a covariance's checks, its factor, and distances under it.

import dimensioned { EstimateError, Matrix, Position, Quantity, RowCount, Shape, Vector }
import random
import dimensioned/units { hertz, meter, one, radian, second }
import ./by_hand { Sample, all_samples }
import ./exact
import ./helpers {
  any_unit, correlated, expect_digits, plain, plain_vector, shuffled_order, square,
}

const area = meter.power(2)

fn in_square_meters(values: [List<F64>]) -> Matrix { plain(values).scaled(Quantity(1.0, area)) }

fn range_and_bearing() -> Matrix {
  Matrix.from_table([
    [:given(4.0, area), :given(2.0, meter.times(radian))],
    [:given(2.0, meter.times(radian)), :given(10.0, radian.power(2))],
  ])
}

fn expect_refused(covariance: Matrix, reason: EstimateError) {
  expect covariance.factor() fails EstimateError(found) and found == reason

  // Everything else is wrong too, but the covariance is checked first.
  wrong = Vector.of([Quantity(F64.nan(), radian); 5])
  expect covariance.squared_distance(wrong) fails EstimateError(found) and found == reason
  expect plain([[0.0]]).fit(wrong, :covariance(covariance)) fails EstimateError(found)
    and found == reason
}

test "each row of a factor has its deviation's dimension" {
  factor = range_and_bearing().factor()
  expect factor == Matrix([meter, radian], [one, one], [[2.0, 0.0], [1.0, 3.0]])
  expect factor.times(factor.transposed()) == range_and_bearing()
  expect "{factor.apply(Vector.of([Quantity(1.0, one), Quantity(-1.0, one)]))}" == "[2 m, -2 rad]"
}

expect Matrix([area], [second], [[9.0]]).factor().get(0, 0)
  == Quantity(3.0, meter.per(second.power(1, 2)))

test "what can't be a covariance is refused" {
  expect_refused(plain([[1.0, 0.0]]), :not_square(Shape { rows: 1, columns: 2 }))
  expect_refused(
    Matrix([one, hertz], [one, hertz], [[1.0, 2.0], [0.0, 1.0]]),
    :asymmetric_dimensions(Position { row: 0, column: 1 }, second, hertz),
  )
  expect_refused(
    in_square_meters([[4.0, 0.0], [0.0, 0.0]]),
    :diagonal_not_positive(Position { row: 1, column: 1 }),
  )
  expect_refused(
    in_square_meters([[4.0, 2.001], [2.0, 10.0]]),
    :asymmetric_numbers(Position { row: 0, column: 1 }),
  )
  expect_refused(in_square_meters([[1.0, 2.0], [2.0, 1.0]]), :not_positive_definite)
  expect_refused(in_square_meters([[1.0, 1.0], [1.0, 1.0]]), :not_positive_definite)
}

test "a covariance is refused for the first check that fails, at the first entry by rows" {
  var values: List<List<F64>> = [
    [1.0, 5.0, 0.0, 0.0],
    [5.0, -1.0, 0.5, F64.infinity()],
    [F64.nan(), 0.0, 0.0, 0.0],
    [0.5, 0.0, 0.0, 1.0],
  ]

  expect_refused(
    Matrix([one, one, meter, second], [one; 4], values),
    :asymmetric_dimensions(Position { row: 0, column: 2 }, one, meter),
  )
  expect_refused(plain(values), :covariance_not_finite(Position { row: 1, column: 3 }))
  (values[1][3], values[2][0]) = (0.0, 0.0)
  expect_refused(plain(values), :diagonal_not_positive(Position { row: 1, column: 1 }))
  (values[1][1], values[2][2]) = (1.0, 1.0)
  expect_refused(plain(values), :asymmetric_numbers(Position { row: 0, column: 3 }))
  (values[3][0], values[1][2]) = (0.0, 0.0)
  expect_refused(plain(values), :not_positive_definite)
}

test "a little drift is averaged away" {
  expect_digits(
    in_square_meters([[4.0, 2.000001], [1.999999, 10.0]]).factor(),
    Matrix([meter, meter], [one, one], [[2.0, 0.0], [1.0, 3.0]]),
  )
}

test "the drift that's allowed is a millionth, at any scale" {
  (a, b) = each((1.0, 1.0), (1e150, 1e150), (1e-150, 1e-150), (1e150, 1e-150))
  _ = plain([[2.0 * a * a, 3.99e-6 * a * b], [0.0, 8.0 * b * b]]).factor()
  expect_refused(
    plain([[2.0 * a * a, 0.0], [4.01e-6 * a * b, 8.0 * b * b]]),
    :asymmetric_numbers(Position { row: 0, column: 1 }),
  )
}

expect plain([[3e6, 3.0], [0.0, 3e6]]).factor().shape() == Shape { rows: 2, columns: 2 }

test "the largest and smallest floats can be factored" {
  unit = 1.0.ldexp(each(-537, 510))
  covariance = plain([[9.0, 3.0], [3.0, 10.0]]).scaled(Quantity(unit * unit, one))
  expect covariance.factor() == plain([[3.0 * unit, 0.0], [unit, 3.0 * unit]])
  expect_refused(plain([[1e-300, 1e308], [1e308, 1e-300]]), :not_positive_definite)
}

test "a covariance's dimensions are accepted exactly when its transpose has them too" {
  size = each(1..=3)
  for sample in all_samples(size, size) {
    Sample { matrix, table } = sample
    covariance = Matrix(
      matrix.row_dimensions(),
      matrix.column_dimensions(),
      square(size, (i, j) => if i == j { 1.0 } else { 0.0 }).values(),
    )

    halves = table.map(row => row.map(cell => cell.halves))
    if halves == List.filled_by(size, j => halves.map(row => row[j])) {
      factor = covariance.factor()
      expect factor.times(factor.transposed()) == covariance
      expect factor.column_dimensions().all(dimension => dimension == one)
    } else {
      expect covariance.factor() fails :asymmetric_dimensions(_, _, _)
    }
  }
}

// The covariance of `size` mixtures of a few independent errors, each in its own units.
fn mixtures(edit rng: random.Rng, size: Size, sources: Size) -> Matrix {
  weights = plain(List.filled_by(size, _ => {
    unit = 10.0.pow(120.0 * rng.float() - 60.0)
    List.filled_by(sources, _ => unit * (rng.float() - 0.5))
  }))

  weights.times(weights.transposed())
}

test "a covariance that only rounding keeps from being singular is refused" {
  size = each(2, 3, 4, 6, 10, 40)
  var rng = random.new(u64(size))
  for _ in 0..2000 / size {
    expect mixtures(edit rng, size, size - 1).factor() fails :not_positive_definite
  }
}

test "a factor is a lower triangle that gives the covariance back, at any scale" {
  size = each(1, 2, 3, 6, 10, 40)
  var rng = random.new(u64(size))
  for _ in 0..400 / size {
    covariance = mixtures(edit rng, size, size)
    factor = covariance.factor()
    (given, triangle) = (covariance.values(), factor.values())
    for i, row in factor.times(factor.transposed()).values() {
      expect triangle[i][i] > 0.0 and triangle[i][i + 1..].all(value => value == 0.0)
      for j, value in row {
        expect value.is_near(given[i][j], 1e-15 * (given[i][i] * given[j][j]).sqrt())
      }
    }
  }
}

test "a nearly singular covariance's factor has all its digits" {
  // With floats alone, the last entry would have three.
  n = 4e6
  factor = plain([[n - 1.0, n], [n, n + 1.0 + 1.0.ldexp(-21)]]).factor()
  expected = ((n - 1.0).ldexp(-21) - 1.0) / (n - 1.0)
  expect factor.values()[1][1].is_near(expected.sqrt(), 1e-15 * expected.sqrt())
}

test "neither order nor scale decides whether a covariance is positive definite" {
  var rng = random.new(each(1..=20))
  for size in [11, 12] {
    order = shuffled_order(edit rng, size)
    units = List.filled_by(size, _ => 10.0.pow(120.0 * rng.float() - 60.0))
    hilbert = square(size, (i, j) => units[i] * units[j] / F64(order[i] + order[j] + 1))
    if size == 11 { _ = hilbert.factor() } else { expect_refused(hilbert, :not_positive_definite) }
  }
}

expect "{EstimateError.asymmetric_dimensions(Position { row: 0, column: 1 }, second, hertz)}"
  == "the covariance's entry (0, 1) is s, but (1, 0) is 1/s"

test "a distance is a pure number, and needs exactly the deviations' dimensions" {
  offset = Vector.of([Quantity(4.0, meter), Quantity(-1.0, radian)])
  expect range_and_bearing().squared_distance(offset) == 5.0
  expect range_and_bearing().squared_distance(offset.scaled(Quantity(0.0, one))) == 0.0

  rate = offset.scaled(Quantity(1.0, hertz))
  expect range_and_bearing().squared_distance(rate) fails :unlike_deviation(0, found, meter)
    and found == meter.per(second)
}

test "a vector is refused for its size, then its dimensions, and then its numbers" {
  covariance = range_and_bearing()
  unknown = Quantity(each(F64.nan(), -F64.infinity()), meter)
  expect covariance.squared_distance(Vector.of([unknown; 3])) fails :wrong_measurement_count(
    RowCount { found: 3, expected: 2 }
  )
  expect covariance.squared_distance(Vector.of([unknown; 2])) fails :unlike_deviation(
    1,
    meter,
    radian,
  )

  bearing = Quantity(unknown.value, radian)
  expect covariance.squared_distance(Vector.of([
    Quantity(1e300, meter),
    bearing,
  ])) fails :measurement_not_finite(1)
}

test "a distance is refused only if it overflows itself" {
  expect plain([[1e300]]).squared_distance(plain_vector([1e300])).is_near(1e300, 1e285)
  expect plain([[1e-300]]).squared_distance(plain_vector([1e-300])).is_near(1e-300, 1e-315)
  expect plain([[1.0]]).squared_distance(plain_vector([1.3e154])).is_near(1.69e308, 1e293)
  expect plain([[1.0]]).squared_distance(plain_vector([1.4e154])) fails :overflow
  expect plain([[1e-300]]).squared_distance(plain_vector([1e300])) fails :overflow
}

test "a distance that's too small for a float is 0" {
  expect in_square_meters([[1.0]]).squared_distance(Vector.of([Quantity(1e-200, meter)])) == 0.0
}

test "noise is as far away as the pure numbers that it was made from" {
  size = each(1, 2, 3, 6, 10)
  var rng = random.new(u64(size))
  for _ in 0..100 {
    covariance = mixtures(edit rng, size, 2 * size)
    draws = plain_vector(List.filled_by(size, _ => rng.float() - 0.5))
    expected = draws.dot(draws).value
    found = covariance.squared_distance(covariance.factor().apply(draws))
    expect found.is_near(expected, 1e-12 * expected)
  }
}

test "a distance under a nearly singular covariance is right to fifteen digits" {
  var rng = random.new(each(1..=30))
  deviations = List.filled_by(1 + rng.below(6), _ => any_unit(edit rng))
  covariance = correlated(deviations, edit rng)
  values = deviations.map(deviation => deviation * (rng.float() - 0.5))
  expected = exact.squared_distance(covariance.values(), values)
  expect covariance.squared_distance(plain_vector(values)).is_near(expected, 1e-15 * expected)
}

test "a correlation may be 2e-15 from 1 or -1, and not much nearer" {
  sign = each(1.0, -1.0)
  (far, near) = (sign * (1.0 - 2e-15), sign * (1.0 - 1.5e-15))
  _ = plain([[1.0, far], [far, 1.0]]).factor()
  expect_refused(plain([[1.0, near], [near, 1.0]]), :not_positive_definite)
}

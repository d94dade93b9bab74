// Tries fits whose answers are known, and each reason for refusing one.

import dimensioned {
  Dimension, EstimateError, Fit, Matrix, Noise, Position, Quantity, RowCount, Vector,
}
import dimensioned/units { meter, one, second }
import ./helpers { expect_digits, meters, plain, plain_vector, speed }

fn vector_of(values: [F64], dimensions: [Dimension]) -> Vector {
  Vector.of(List.filled_by(values.size, i => Quantity(values[i], dimensions[i])))
}

fn expect_fit(fit: Fit, state: Vector, misfit: F64, covariance: [List<F64>]) {
  expect_digits(fit.state.as_column(), state.as_column())
  expect fit.misfit.is_near(misfit, 1e-9 * misfit)
  dimensions = state.dimensions()
  expect_digits(
    fit.covariance,
    Matrix(dimensions, dimensions.map(each => each.inverse()), covariance),
  )
}

// Two positions that are 2 seconds apart, and a speed.
const sighted: List<Dimension> = [meter, meter, speed]

fn slopes() -> Matrix {
  Matrix(sighted, [meter, speed], [[1.0, 0.0], [1.0, 2.0], [0.0, 1.0]])
}

fn sightings() -> Vector { vector_of([0.0, 10.0, 2.0], sighted) }
fn deviations() -> Vector { vector_of([1.0, 1.0, 1.0], sighted) }

test "a position and a speed are fitted to sightings of both" {
  noise: Noise = each(:deviations(deviations()), :covariance(Matrix.covariance(deviations())))
  fit = slopes().fit(sightings(), noise)
  expect_fit(fit, vector_of([1.0, 4.0], [meter, speed]), 6.0, [
    [5.0 / 6.0, -1.0 / 3.0],
    [-1.0 / 3.0, 1.0 / 3.0],
  ])
  expect slopes().apply(fit.state).dimensions() == sighted
}

test "a very precise sighting holds a position and a speed together, under either kind of noise" {
  dimensions = [meter, speed, meter]
  precise = vector_of([1.0, 1.0, 1e-30], dimensions)
  noise: Noise = each(:deviations(precise), :covariance(Matrix.covariance(precise)))
  fit = Matrix(dimensions, [meter, speed], [[1.0, 0.0], [0.0, 1.0], [1.0, 2.0]])
    .fit(vector_of([1.0, 2.0, 10.0], dimensions), noise)
  expect "{fit.state}" == "[2 m, 4 m/s]" and fit.misfit == 5.0
  expect "{fit.covariance}" == "0.8 m^2     -0.4 m^2/s\n-0.4 m^2/s  0.2 m^2/s^2"
}

test "a measurement whose slopes are all 0 counts only in the misfit" {
  fit = plain([[1.0, 0.0], [0.0, 1.0], [0.0, 0.0]])
    .fit(plain_vector([1.0, 2.0, 3.0]), :deviations(plain_vector([1.0, 1.0, 2.0])))
  expect fit.state == plain_vector([1.0, 2.0]) and fit.misfit == 2.25
  expect fit.covariance == Matrix.identity([one, one])
}

test "an unknown whose slopes are all 0 is undecided" {
  expect plain([[1.0, 0.0], [2.0, 0.0], [3.0, 0.0]])
    .fit(plain_vector([1.0, 2.0, 3.0]), :deviations(plain_vector([1.0, 1.0, 2.0]))) fails :undecided
}

test "a variance that's too small for a float is 0" {
  fit = plain([[1.0], [1.0]]).fit(meters([1.0, 1.0]), :deviations(meters([1e-200, 1e-200])))
  expect fit.state == meters([1.0]) and fit.misfit == 0.0 and "{fit.covariance}" == "0 m^2"
}

test "one mistake in the sightings is named" {
  in_meters: Noise = :deviations(meters([1.0, 1.0, 1.0]))
  expect slopes().fit(sightings(), in_meters) fails :unlike_deviation(2, speed, meter)
  expect slopes().fit(meters([0.0, 10.0, 2.0]), in_meters) fails :unlike_slopes(2, meter, speed)

  last = each(0.0, -1.0, F64.nan(), F64.infinity())
  expect slopes()
    .fit(sightings(), :deviations(vector_of([1.0, 1.0, last], sighted))) fails :bad_deviation(2)

  first = Matrix([meter], [meter, speed], [[1.0, 0.0]])
  expect first.fit(meters([0.0]), :deviations(meters([1.0]))) fails :undecided
}

test "a fit is refused for its noise, then sizes, then dimensions, and then numbers" {
  nan = F64.nan()
  wide = Matrix([meter, speed], [one; 3], [[0.0, 0.0, nan], [nan, 0.0, 0.0]])
  noise: Noise = :deviations(vector_of([1.0, 1.0], [meter, speed]))
  expect wide.fit(meters([nan]), :deviations(meters([1.0, 0.0, 0.0]))) fails :bad_deviation(1)
  expect wide.fit(
    meters([nan]),
    :deviations(deviations().scaled(Quantity(1.0, second))),
  ) fails :wrong_slope_count(RowCount { found: 2, expected: 1 })
  expect wide.fit(
    meters([1.0, nan]),
    :deviations(plain_vector([1.0])),
  ) fails :wrong_measurement_count(RowCount { found: 2, expected: 1 })
  expect wide.fit(meters([1.0, nan]), noise) fails :unlike_deviation(1, meter, speed)
  expect wide.fit(meters([1.0, nan]), :deviations(meters([1.0, 1.0]))) fails :unlike_slopes(
    1,
    meter,
    speed,
  )

  measurements = vector_of([1.0, nan], [meter, speed])
  expect wide.fit(measurements, noise) fails :slope_not_finite(Position { row: 0, column: 2 })
  expect Matrix
    .filled_by([meter, speed], [one; 3], (_, _) => 0.0)
    .fit(measurements, noise) fails :measurement_not_finite(1)
}

test "correlated noise is allowed for" {
  noise = plain([[2.0, 1.0], [1.0, 4.0]]).scaled(Quantity(1.0, meter.power(2)))
  fit = plain([[1.0], [1.0]]).fit(meters([10.0, 14.0]), :covariance(noise))
  expect_fit(fit, meters([11.0]), 4.0, [[1.75]])
}

fn line_through(times: [F64]) -> Fit {
  Matrix(List.filled(times.size, meter), [meter, speed], times.map(time => [1.0, time])).fit(
    meters(List.filled_by(times.size, k => 5.0 * F64(k))),
    :deviations(meters(List.filled(times.size, 1.0))),
  )
}

test "a line is fitted through Unix timestamps, unless they're all the same" {
  (middle, variance) = (1800000004.5, 2.0 / 165.0)
  expect_fit(
    line_through(List.filled_by(10, k => 1.8e9 + F64(k))),
    vector_of([-9e9, 5.0], [meter, speed]),
    0.0,
    [[0.1 + middle * middle * variance, -middle * variance], [-middle * variance, variance]],
  )
  expect line_through([1.8e9; 10]) fails :undecided

  // These differ in their last place or two.
  expect line_through(List.filled_by(10, k => 1.8e9 + 1e-7 * F64(k))) fails :undecided
}

test "one measurement may be far more precise than the rest, wherever it comes" {
  order = each([0, 1, 2], [0, 2, 1], [1, 0, 2], [1, 2, 0], [2, 0, 1], [2, 1, 0])
  precise = each(1e-10, 1e-200)
  rows: List<List<F64>> = [[1.0, 0.0], [0.0, 1.0], [1.0, 1.0]]
  fit = plain(order.map(i => copy rows[i])).fit(
    meters(order.map(i => [1.0, 1.0, 3.0][i])),
    :deviations(meters(order.map(i => [1.0, 1.0, precise][i]))),
  )
  expect_fit(fit, meters([1.5, 1.5]), 0.5, [[0.5, -0.5], [-0.5, 0.5]])
}

fn mean_of(slope: F64, measurements: [F64], deviation: F64) -> Fit {
  plain([[slope], [slope]])
    .fit(plain_vector(measurements), :deviations(plain_vector([deviation; 2])))
}

test "a fit is refused if its state, its misfit or its covariance overflows" {
  expect mean_of(1e-10, [1e300, 1e300], 1.0) fails :overflow
  expect mean_of(1.0, [1e160, -1e160], 1.0) fails :overflow
  expect mean_of(1.0, [1.0, 1.0], 1e160) fails :overflow
}

test "nothing overflows or underflows on the way to an ordinary fit" {
  unit = each(5e-324, 1e-300, 1e300, 5e307)
  expect_fit(mean_of(unit, [unit, 3.0 * unit], unit), plain_vector([2.0]), 2.0, [[0.5]])
  expect_fit(mean_of(1.0, [1e308, 1e308], 1e-100), plain_vector([1e308]), 0.0, [[0.5e-200]])
  expect_fit(mean_of(1.0, [0.0, 0.0], 1e154), plain_vector([0.0]), 0.0, [[0.5e308]])
}

expect "{EstimateError.unlike_slopes(2, meter, speed)}"
  == "measurement 2 is m, but its slopes and measurement 0 make it m/s"

test "an unknown that precise measurements decide between them has their variance" {
  precise = each(1e-10, 1e-20, 1e-40, 1e-80)
  (a, b) = (F64(each(1..=9)), F64(each(1..=9)))

  // The second row minus 3 times the first measures the last unknown by itself.
  fit = plain([[a, b, 1.0], [3.0 * a, 3.0 * b, 10.0], [1.0, -1.0, 2.0]])
    .fit(plain_vector([1.0, 3.0, 5.0]), :deviations(plain_vector([precise, precise, 1.0])))

  variance = precise * precise * 10.0 / 49.0
  expect fit.covariance.values()[2][2].is_near(variance, 1e-9 * variance)
  expect fit.state.values()[2].is_near(0.0, 1e-9 * precise)
}

test "the limits that README.md gives for a line through timestamps hold" {
  _ = line_through([1.8e9, 1.8e9 + 2e-5])
  expect line_through([1.8e9, 1.8e9 + 1e-5]) fails :undecided

  expect line_through(List.filled_by(10, k => 1.8e9 + F64(k))).covariance
    .factor() fails :not_positive_definite
  _ = line_through(List.filled_by(10, k => F64(k))).covariance.factor()
}

test "a distance under a fitted covariance is some percent off, unless time starts near 0" {
  // Moving the line by 1 m moves each of the 400 sightings by one deviation.
  moved = vector_of([1.0, 0.0], [meter, speed])
  (start, expected, tolerance) = each((1.8e9, 380.1, 0.1), (0.0, 400.0, 1e-9))
  expect line_through(List.filled_by(400, k => start + F64(k))).covariance
    .squared_distance(moved)
    .is_near(expected, tolerance)
}

test "any numbers at all give a finite fit or a refusal" (numbers: [F64; 12]) {
  fit = plain(List.filled_by(3, i => copy numbers[2 * i..2 * i + 2])).fit(
    plain_vector(numbers[6..9]),
    :deviations(plain_vector(numbers[9..].map(number => number.abs()))),
  ) catch _ {
    return
  }

  expect fit.misfit >= 0.0 and fit.state.values().all(value => value.is_finite())
  expect fit.covariance.values().all(row => row.all(value => value.is_finite()))
}

// Fits that are written out, and are refused for each of the reasons in turn.

import dimensioned { EstimateError, Matrix, Noise, Position, Quantity, RowCount }
import dimensioned/units { meter, one, second }
import ./fit_helpers { deviations, line_through, mean_of, sighted, sightings, slopes, vector_of }
import ./helpers { meters, plain, plain_vector, speed }

test "one mistake in the sightings is named" {
  in_meters: Noise = :deviations(meters([1.0, 1.0, 1.0]))
  expect slopes().fit(sightings(), in_meters) fails :unlike_deviation(2, speed, meter)
  expect slopes().fit(meters([0.0, 10.0, 2.0]), in_meters) fails :unlike_slopes(2, meter, speed)

  last = each(0.0, -1.0, F64.nan(), F64.infinity())
  expect slopes()
    .fit(sightings(), :deviations(vector_of([1.0, 1.0, last], sighted))) fails :bad_deviation(2)

  first = Matrix([meter], [meter, speed], [[1.0, 0.0]])
  expect first.fit(meters([0.0]), :deviations(meters([1.0]))) fails :undecided
}

test "a fit is refused for its noise, then sizes, then dimensions, and then numbers" {
  nan = F64.nan()
  wide = Matrix([meter, speed], [one; 3], [[0.0, 0.0, nan], [nan, 0.0, 0.0]])
  noise: Noise = :deviations(vector_of([1.0, 1.0], [meter, speed]))
  expect wide.fit(meters([nan]), :deviations(meters([1.0, 0.0, 0.0]))) fails :bad_deviation(1)
  expect wide.fit(
    meters([nan]),
    :deviations(deviations().scaled(Quantity(1.0, second))),
  ) fails :wrong_slope_count(RowCount { found: 2, expected: 1 })
  expect wide.fit(
    meters([1.0, nan]),
    :deviations(plain_vector([1.0])),
  ) fails :wrong_measurement_count(RowCount { found: 2, expected: 1 })
  expect wide.fit(meters([1.0, nan]), noise) fails :unlike_deviation(1, meter, speed)
  expect wide.fit(meters([1.0, nan]), :deviations(meters([1.0, 1.0]))) fails :unlike_slopes(
    1,
    meter,
    speed,
  )

  measurements = vector_of([1.0, nan], [meter, speed])
  expect wide.fit(measurements, noise) fails :slope_not_finite(Position { row: 0, column: 2 })
  expect Matrix
    .filled_by([meter, speed], [one; 3], (_, _) => 0.0)
    .fit(measurements, noise) fails :measurement_not_finite(1)
}

expect "{EstimateError.unlike_slopes(2, meter, speed)}"
  == "measurement 2 is m, but its slopes and measurement 0 make it m/s"

test "an unknown whose slopes are all 0 is undecided" {
  expect plain([[1.0, 0.0], [2.0, 0.0], [3.0, 0.0]])
    .fit(plain_vector([1.0, 2.0, 3.0]), :deviations(plain_vector([1.0, 1.0, 2.0]))) fails :undecided
}

test "a line is undecided if its timestamps are the same, or differ only by rounding" {
  expect line_through([1.8e9; 10]) fails :undecided

  // These differ in their last place or two.
  expect line_through(List.filled_by(10, k => 1.8e9 + 1e-7 * F64(k))) fails :undecided
}

test "the limits that README.md gives for a line through timestamps hold" {
  _ = line_through([1.8e9, 1.8e9 + 2e-5])
  expect line_through([1.8e9, 1.8e9 + 1e-5]) fails :undecided

  expect line_through(List.filled_by(10, k => 1.8e9 + F64(k))).covariance
    .factor() fails :not_positive_definite
  _ = line_through(List.filled_by(10, k => F64(k))).covariance.factor()
}

test "a fit is refused if its state, its misfit or its covariance overflows" {
  expect mean_of(1e-10, [1e300, 1e300], 1.0) fails :overflow
  expect mean_of(1.0, [1e160, -1e160], 1.0) fails :overflow
  expect mean_of(1.0, [1.0, 1.0], 1e160) fails :overflow
}

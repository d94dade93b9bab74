// Fits that are written out, with their answers. The later ones are what's left when much larger
// numbers cancel.

import dimensioned { Fit, Matrix, Noise, Quantity, Vector }
import dimensioned/units { meter, one }
import ./exact
import ./fit_helpers {
  Problem, deviations, expect_near, line_through, mean_of, sighted, sightings, slopes, vector_of,
}
import ./helpers { all_orders, expect_digits, meters, plain, plain_vector, speed }

fn expect_fit(fit: Fit, state: Vector, misfit: F64, covariance: [List<F64>]) {
  expect_digits(fit.state.as_column(), state.as_column())
  expect fit.misfit.is_near(misfit, 1e-9 * misfit)
  dimensions = state.dimensions()
  expect_digits(
    fit.covariance,
    Matrix(dimensions, dimensions.map(each => each.inverse()), covariance),
  )
}

test "a position and a speed are fitted to sightings of both" {
  noise: Noise = each(:deviations(deviations()), :covariance(Matrix.covariance(deviations())))
  fit = slopes().fit(sightings(), noise)
  expect_fit(fit, vector_of([1.0, 4.0], [meter, speed]), 6.0, [
    [5.0 / 6.0, -1.0 / 3.0],
    [-1.0 / 3.0, 1.0 / 3.0],
  ])
  expect slopes().apply(fit.state).dimensions() == sighted
}

test "a very precise sighting holds a position and a speed together, under either kind of noise" {
  dimensions = [meter, speed, meter]
  precise = vector_of([1.0, 1.0, 1e-30], dimensions)
  noise: Noise = each(:deviations(precise), :covariance(Matrix.covariance(precise)))
  fit = Matrix(dimensions, [meter, speed], [[1.0, 0.0], [0.0, 1.0], [1.0, 2.0]])
    .fit(vector_of([1.0, 2.0, 10.0], dimensions), noise)
  expect "{fit.state}" == "[2 m, 4 m/s]" and fit.misfit == 5.0
  expect "{fit.covariance}" == "0.8 m^2     -0.4 m^2/s\n-0.4 m^2/s  0.2 m^2/s^2"
}

test "a measurement whose slopes are all 0 counts only in the misfit" {
  fit = plain([[1.0, 0.0], [0.0, 1.0], [0.0, 0.0]])
    .fit(plain_vector([1.0, 2.0, 3.0]), :deviations(plain_vector([1.0, 1.0, 2.0])))
  expect fit.state == plain_vector([1.0, 2.0]) and fit.misfit == 2.25
  expect fit.covariance == Matrix.identity([one, one])
}

test "a variance that's too small for a float is 0" {
  fit = plain([[1.0], [1.0]]).fit(meters([1.0, 1.0]), :deviations(meters([1e-200, 1e-200])))
  expect fit.state == meters([1.0]) and fit.misfit == 0.0 and "{fit.covariance}" == "0 m^2"
}

test "correlated noise is allowed for" {
  noise = plain([[2.0, 1.0], [1.0, 4.0]]).scaled(Quantity(1.0, meter.power(2)))
  fit = plain([[1.0], [1.0]]).fit(meters([10.0, 14.0]), :covariance(noise))
  expect_fit(fit, meters([11.0]), 4.0, [[1.75]])
}

test "a line is fitted through Unix timestamps" {
  (middle, variance) = (1800000004.5, 2.0 / 165.0)
  expect_fit(
    line_through(List.filled_by(10, k => 1.8e9 + F64(k))),
    vector_of([-9e9, 5.0], [meter, speed]),
    0.0,
    [[0.1 + middle * middle * variance, -middle * variance], [-middle * variance, variance]],
  )
}

test "one measurement may be far more precise than the rest, wherever it comes" {
  order = each([0, 1, 2], [0, 2, 1], [1, 0, 2], [1, 2, 0], [2, 0, 1], [2, 1, 0])
  precise = each(1e-10, 1e-200)
  rows: List<List<F64>> = [[1.0, 0.0], [0.0, 1.0], [1.0, 1.0]]
  fit = plain(order.map(i => copy rows[i])).fit(
    meters(order.map(i => [1.0, 1.0, 3.0][i])),
    :deviations(meters(order.map(i => [1.0, 1.0, precise][i]))),
  )
  expect_fit(fit, meters([1.5, 1.5]), 0.5, [[0.5, -0.5], [-0.5, 0.5]])
}

test "nothing overflows or underflows on the way to an ordinary fit" {
  unit = each(5e-324, 1e-300, 1e300, 5e307)
  expect_fit(mean_of(unit, [unit, 3.0 * unit], unit), plain_vector([2.0]), 2.0, [[0.5]])
  expect_fit(mean_of(1.0, [1e308, 1e308], 1e-100), plain_vector([1e308]), 0.0, [[0.5e-200]])
  expect_fit(mean_of(1.0, [0.0, 0.0], 1e154), plain_vector([0.0]), 0.0, [[0.5e308]])
}

test "an unknown that precise measurements decide between them has their variance" {
  precise = each(1e-10, 1e-20, 1e-40, 1e-80)
  (a, b) = (F64(each(1..=9)), F64(each(1..=9)))

  // The second row minus 3 times the first measures the last unknown by itself.
  fit = plain([[a, b, 1.0], [3.0 * a, 3.0 * b, 10.0], [1.0, -1.0, 2.0]])
    .fit(plain_vector([1.0, 3.0, 5.0]), :deviations(plain_vector([precise, precise, 1.0])))

  variance = precise * precise * 10.0 / 49.0
  expect fit.covariance.values()[2][2].is_near(variance, 1e-9 * variance)
  expect fit.state.values()[2].is_near(0.0, 1e-9 * precise)
}

test "a distance under a fitted covariance is some percent off, unless time starts near 0" {
  // Moving the line by 1 m moves each of the 400 sightings by one deviation.
  moved = vector_of([1.0, 0.0], [meter, speed])
  (start, expected, tolerance) = each((1.8e9, 380.1, 0.1), (0.0, 400.0, 1e-9))
  expect line_through(List.filled_by(400, k => start + F64(k))).covariance
    .squared_distance(moved)
    .is_near(expected, tolerance)
}

fn variance(fit: Fit, unknown: Size) -> F64 { fit.covariance.values()[unknown][unknown] }

fn is_right(found: F64, expected: F64) -> Bool { found.is_near(expected, 1e-12 * expected.abs()) }

// A quantity grows by a factor at each step. The last row is a copy of the one before it, with a
// slope for unknown 1 as well.
fn growing(factor: F64, steps: Size) -> Problem {
  var slopes =
    List.filled_by(steps, i => List.filled_by(steps, j => [1.0, -factor].get(i - j) else 0.0))
  slopes.push(copy slopes[steps - 1])
  slopes[steps][1] = 1.0
  Problem {
    slopes,
    measurements: List.filled(steps, 0.0) + [1.0],
    deviations: List.filled(steps + 1, 1.0),
  }
}

fn expect_last_row_counts(factor: F64, steps: Size) {
  order: List<Size> = List.filled_by(steps + 1, i => i)
  fit = growing(factor, steps).fit_in(each(order, order.reversed()))
  squared = factor * factor
  expect is_right(fit.state.values()[1], (squared + 1.0) / (squared + 3.0))
  expect is_right(variance(fit, 1), 2.0 * (squared + 1.0) / (squared + 3.0))
  expect is_right(fit.misfit, 1.0 / (squared + 3.0))
}

test "the last measurement of a growing quantity isn't ignored" {
  (factor, steps) = each((2.0, 40), (2.0, 100), (10.0, 31), (1000.0, 12))
  expect_last_row_counts(factor, steps)
}

test "a growing quantity isn't refused for its last measurement" {
  (factor, steps) = each((2.0, 75), (10.0, 24), (1000.0, 10), (1000.0, 16), (1000.0, 50))
  expect_last_row_counts(factor, steps)
}

test "a fit isn't refused for the order of its rows" {
  fit = Problem {
    slopes: [
      [0.0, 0.0, 0.0, -1.0],
      [1.0, -1.0, 1e16, 0.0],
      [0.0, -1.0, 1e-16, 1e16],
      [1.0, 1e-16, 1e16, -1.0],
      [0.0, 0.0, 0.0, 1.0],
      [0.0, 1.0, 0.0, 0.0],
    ],
    measurements: [0.0; 6],
    deviations: [1.0; 6],
  }.fit_in(each(all_orders(6)))

  expect fit.state.values() == [0.0; 4]
  expect is_right(variance(fit, 1), 5.0 / 7.0) and is_right(variance(fit, 3), 3.0 / 7.0)
}

test "an unknown isn't called precise because a rough measurement's slope is tiny" {
  e = 6e-17
  fit = Problem {
    slopes: [[1.0, 1.0, -1.0, 0.0], [0.0, 0.0, 0.0, e], [e, 0.0, 0.0, 1.0], [1.0, 1.0, 0.0, e]],
    measurements: [0.0, 1.0, 0.0, 0.0],
    deviations: [1e-10, 1.0, 1.0, 1e-10],
  }.fit_in(each(all_orders(4)))

  expect is_right(fit.state.values()[2], -1.0) and is_right(variance(fit, 2), 1.0)
}

test "precise measurements whose slopes differ by very little measure that difference" {
  fit = Problem {
    slopes: [
      [1.0, 0.0, 0.0],
      [0.0, 1.0, 0.0],
      [0.0, 0.0, 1.0],
      [1e-16, 1.0, 0.0],
      [1.0, 1e-16, 1.0],
      [1.0, 0.0, 1.0],
    ],
    measurements: [0.0, 1.0, 0.0, 0.0, 0.0, 0.0],
    deviations: [1.0, 1.0, 1.0, 1e-40, 1e-40, 1e-40],
  }.fit_in(each(all_orders(6)))

  for j, expected in [2e-16, 2e-48, 2e-16] { expect is_right(variance(fit, j), expected) }
  expect is_right(fit.misfit, 1.0)
}

test "equally precise measurements whose slopes differ by very little measure that difference" {
  fit = Problem {
    slopes: [[0.0, 1e-10, 0.0], [1e-10, 1e10, 0.0], [-1.0, 1e-10, 1e10], [-1.0, 0.0, 1e10]],
    measurements: [0.0; 4],
    deviations: [1.0; 4],
  }.fit_in(each(all_orders(4)))

  for j, size in [1e60, 1e20, 1e40] { expect is_right(variance(fit, j), size * 2.0 / 3.0) }
}

test "two unknowns are held to a sum by a very precise measurement, given once or twice" {
  fit = Problem {
    slopes: [[1.0, 0.0], [0.0, 1.0], [1.0, 1.0]],
    measurements: [1.0, 2.0, 6.0],
    deviations: [1.0, 1.0, 1e-30],
  }.fit_in(if each(false, true) { [0, 1, 2, 2] } else { [0, 1, 2] })

  expect fit.state.values() == [2.5, 3.5] and fit.misfit == 4.5
  expect variance(fit, 0) == 0.5 and variance(fit, 1) == 0.5
}

test "very large measurements don't cost a small unknown its digits" {
  large = each(1e25, 1e30, 1e35, 1e300)
  fit = Problem {
    slopes: [[1.0, 0.0], [0.0, 1.0], [1.0, 1.0]],
    measurements: [large, 1.0, large],
    deviations: [1.0; 3],
  }.fit_in(each(all_orders(3)))

  expect is_right(fit.state.values()[0], large) and is_right(fit.state.values()[1], 2.0 / 3.0)
  expect is_right(fit.misfit, 1.0 / 3.0)
}

fn expect_same_as_fractions(problem: Problem) {
  given = plain_vector(problem.deviations)
  expected = exact.fit(problem.slopes, problem.measurements, Matrix.covariance(given).values())
  expect_near(problem.fit(:deviations(given)), expected else panic("the columns are independent"))
}

test "precise measurements whose slopes differ by rounding don't hide the others" {
  expect_same_as_fractions(Problem {
    slopes: [[0.1, 0.7], [0.3, 2.1], [1.0, 0.0]],
    measurements: [1.0, 3.0, 2.0],
    deviations: [1.0.ldexp(-70), 1.0.ldexp(-70), 1.0],
  })
}

test "a fit is right even if its most precise slopes are parallel to 24 digits" {
  precise = 1.0.ldexp(each(-34, -67))
  expect_same_as_fractions(Problem {
    slopes: [[1e12, 1e12 + 1.0], [1e12 - 1.0, 1e12], [1.0, 0.0]],
    measurements: [1.0, 1.0, 1.0],
    deviations: [precise, precise, 1.0],
  })
}

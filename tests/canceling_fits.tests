// Fits whose plain answers are what's left when much larger numbers cancel.

import dimensioned { Fit }
import ./helpers { all_orders, plain, plain_vector }

data Rows { slopes: List<List<F64>>, measurements: List<F64>, deviations: List<F64> }

fn Rows.fit_in(self, order: [Size]) -> Fit {
  plain(order.map(i => copy @slopes[i])).fit(
    plain_vector(order.map(i => @measurements[i])),
    :deviations(plain_vector(order.map(i => @deviations[i]))),
  )
}

fn variance(fit: Fit, unknown: Size) -> F64 { fit.covariance.values()[unknown][unknown] }

fn is_right(found: F64, expected: F64) -> Bool { found.is_near(expected, 1e-12 * expected.abs()) }

// A quantity grows by a factor at each step. The last row is a copy of the one before it, with a
// slope for unknown 1 as well.
fn growing(factor: F64, steps: Size) -> Rows {
  var slopes =
    List.filled_by(steps, i => List.filled_by(steps, j => [1.0, -factor].get(i - j) else 0.0))
  slopes.push(copy slopes[steps - 1])
  slopes[steps][1] = 1.0
  Rows {
    slopes,
    measurements: List.filled(steps, 0.0) + [1.0],
    deviations: List.filled(steps + 1, 1.0),
  }
}

fn expect_last_row_counts(factor: F64, steps: Size) {
  order: List<Size> = List.filled_by(steps + 1, i => i)
  fit = growing(factor, steps).fit_in(each(order, order.reversed()))
  squared = factor * factor
  expect is_right(fit.state.values()[1], (squared + 1.0) / (squared + 3.0))
  expect is_right(variance(fit, 1), 2.0 * (squared + 1.0) / (squared + 3.0))
  expect is_right(fit.misfit, 1.0 / (squared + 3.0))
}

test "the last measurement of a growing quantity isn't ignored" {
  (factor, steps) = each((2.0, 40), (2.0, 100), (10.0, 31), (1000.0, 12))
  expect_last_row_counts(factor, steps)
}

test "a growing quantity isn't refused for its last measurement" {
  (factor, steps) = each((2.0, 75), (10.0, 24), (1000.0, 10), (1000.0, 16), (1000.0, 50))
  expect_last_row_counts(factor, steps)
}

test "a fit isn't refused for the order of its rows" {
  fit = Rows {
    slopes: [
      [0.0, 0.0, 0.0, -1.0],
      [1.0, -1.0, 1e16, 0.0],
      [0.0, -1.0, 1e-16, 1e16],
      [1.0, 1e-16, 1e16, -1.0],
      [0.0, 0.0, 0.0, 1.0],
      [0.0, 1.0, 0.0, 0.0],
    ],
    measurements: [0.0; 6],
    deviations: [1.0; 6],
  }.fit_in(each(all_orders(6)))

  expect fit.state.values() == [0.0; 4]
  expect is_right(variance(fit, 1), 5.0 / 7.0) and is_right(variance(fit, 3), 3.0 / 7.0)
}

test "an unknown isn't called precise because a rough measurement's slope is tiny" {
  e = 6e-17
  fit = Rows {
    slopes: [[1.0, 1.0, -1.0, 0.0], [0.0, 0.0, 0.0, e], [e, 0.0, 0.0, 1.0], [1.0, 1.0, 0.0, e]],
    measurements: [0.0, 1.0, 0.0, 0.0],
    deviations: [1e-10, 1.0, 1.0, 1e-10],
  }.fit_in(each(all_orders(4)))

  expect is_right(fit.state.values()[2], -1.0) and is_right(variance(fit, 2), 1.0)
}

test "precise measurements whose slopes differ by very little measure that difference" {
  fit = Rows {
    slopes: [
      [1.0, 0.0, 0.0],
      [0.0, 1.0, 0.0],
      [0.0, 0.0, 1.0],
      [1e-16, 1.0, 0.0],
      [1.0, 1e-16, 1.0],
      [1.0, 0.0, 1.0],
    ],
    measurements: [0.0, 1.0, 0.0, 0.0, 0.0, 0.0],
    deviations: [1.0, 1.0, 1.0, 1e-40, 1e-40, 1e-40],
  }.fit_in(each(all_orders(6)))

  for j, expected in [2e-16, 2e-48, 2e-16] { expect is_right(variance(fit, j), expected) }
  expect is_right(fit.misfit, 1.0)
}

test "so do measurements with equal deviations" {
  fit = Rows {
    slopes: [[0.0, 1e-10, 0.0], [1e-10, 1e10, 0.0], [-1.0, 1e-10, 1e10], [-1.0, 0.0, 1e10]],
    measurements: [0.0; 4],
    deviations: [1.0; 4],
  }.fit_in(each(all_orders(4)))

  for j, size in [1e60, 1e20, 1e40] { expect is_right(variance(fit, j), size * 2.0 / 3.0) }
}

test "two unknowns are held to a sum by a very precise measurement, given once or twice" {
  fit = Rows {
    slopes: [[1.0, 0.0], [0.0, 1.0], [1.0, 1.0]],
    measurements: [1.0, 2.0, 6.0],
    deviations: [1.0, 1.0, 1e-30],
  }.fit_in(if each(false, true) { [0, 1, 2, 2] } else { [0, 1, 2] })

  expect fit.state.values() == [2.5, 3.5] and fit.misfit == 4.5
  expect variance(fit, 0) == 0.5 and variance(fit, 1) == 0.5
}

test "very large measurements don't cost a small unknown its digits" {
  large = each(1e25, 1e30, 1e35, 1e300)
  fit = Rows {
    slopes: [[1.0, 0.0], [0.0, 1.0], [1.0, 1.0]],
    measurements: [large, 1.0, large],
    deviations: [1.0; 3],
  }.fit_in(each(all_orders(3)))

  expect is_right(fit.state.values()[0], large) and is_right(fit.state.values()[1], 2.0 / 3.0)
  expect is_right(fit.misfit, 1.0 / 3.0)
}

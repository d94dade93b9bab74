// What the tests of fits share. A fit that's written out goes in fit_answers.tests if it has an
// answer, and in fit_refusals.tests if it doesn't. One that's drawn goes in fit_draws.tests.

import dimensioned { Dimension, Fit, Matrix, Noise, Quantity, Vector }
import dimensioned/units { meter }
import ./exact { ExactFit }
import ./helpers { meters, plain, plain_vector, speed }

pub fn vector_of(values: [F64], dimensions: [Dimension]) -> Vector {
  Vector.of(List.filled_by(values.size, i => Quantity(values[i], dimensions[i])))
}

// Two positions that are 2 seconds apart, and a speed.
pub const sighted: List<Dimension> = [meter, meter, speed]

pub fn slopes() -> Matrix {
  Matrix(sighted, [meter, speed], [[1.0, 0.0], [1.0, 2.0], [0.0, 1.0]])
}

pub fn sightings() -> Vector { vector_of([0.0, 10.0, 2.0], sighted) }
pub fn deviations() -> Vector { vector_of([1.0, 1.0, 1.0], sighted) }

// Fits a line to positions that go up by 5 m at each of these times, with deviations of 1 m.
pub fn line_through(times: [F64]) -> Fit {
  Matrix(List.filled(times.size, meter), [meter, speed], times.map(time => [1.0, time])).fit(
    meters(List.filled_by(times.size, k => 5.0 * F64(k))),
    :deviations(meters(List.filled(times.size, 1.0))),
  )
}

// Fits one unknown to two measurements that have the same slope and deviation.
pub fn mean_of(slope: F64, measurements: [F64], deviation: F64) -> Fit {
  plain([[slope], [slope]])
    .fit(plain_vector(measurements), :deviations(plain_vector([deviation; 2])))
}

// A fit of pure numbers.
pub data Problem { slopes: List<List<F64>>, measurements: List<F64>, deviations: List<F64> }

pub fn Problem.fit(self, noise: Noise) -> Fit {
  plain(@slopes).fit(plain_vector(@measurements), noise)
}

// Fits the measurements in this order, under their deviations.
pub fn Problem.fit_in(self, order: [Size]) -> Fit {
  plain(order.map(i => copy @slopes[i])).fit(
    plain_vector(order.map(i => @measurements[i])),
    :deviations(plain_vector(order.map(i => @deviations[i]))),
  )
}

// A misfit that's under `least_misfit` has its digits beside that.
pub fn expect_near(fit: Fit, expected: ExactFit, least_misfit: F64 = 0.0) {
  expect fit.misfit.is_near(expected.misfit, 1e-12 * max(expected.misfit, least_misfit))
  expect fit.covariance == fit.covariance.transposed()

  deviations = List.filled_by(expected.state.size, j => expected.covariance[j][j].sqrt())
  for i, row in fit.covariance.values() {
    value = expected.state[i]
    expect fit.state.values()[i].is_near(value, 1e-12 * (value.abs() + deviations[i]))
    for j, entry in row {
      expect entry.is_near(expected.covariance[i][j], 1e-12 * deviations[i] * deviations[j])
    }
  }
}

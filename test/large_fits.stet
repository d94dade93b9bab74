// Tries a 1000x1000 covariance and a fit to 100,000 measurements, which are too slow for the
// ordinary tests. Each should take a few seconds at most, so the limit here only catches a gross
// slowdown.

import dimensioned { Matrix, Quantity, Vector }
import dimensioned/units { meter, one, second }

fn check_near(name: Str, found: F64, expected: F64) {
  if not found.is_near(expected, 1e-12 * expected.abs()) {
    panic("{name} is {found}, and not {expected}")
  }
}

fn check_time(name: Str, start: MonotonicTime) {
  elapsed = Clock.monotonic() - start
  Console.print("{name} took {elapsed}")
  if elapsed > 20s { panic("{name} is too slow") }
}

fn meters(size: Size, value_at: fn(Size) -> F64) -> Vector {
  Vector.of(List.filled_by(size, i => Quantity(value_at(i), meter)))
}

// The positions of a random walk whose steps have a deviation of 1 m.
fn try_walk(size: Size) {
  covariance = Matrix.filled_by(
    List.filled(size, meter),
    List.filled(size, meter.inverse()),
    (i, j) => F64(min(i, j) + 1),
  )

  start = Clock.monotonic()
  factor = covariance.factor()
  check_time("the factor", start)
  for i, row in factor.values() {
    for j, value in row {
      check_near("the factor", value, if j <= i { 1.0 } else { 0.0 })
    }
  }

  // The steps are 1 m and 3 m by turns.
  path = meters(size, i => F64(2 * i + 1 + i % 2))
  check_near("the distance", covariance.squared_distance(path), 5.0 * F64(size))

  times = Matrix.filled_by(List.filled(size, second), [one], (i, _) => F64(i + 1))
  drift = times.fit(path, :covariance(covariance))
  check_near("the drift", drift.state.values()[0], 2.0)
  check_near("the drift's variance", drift.covariance.values()[0][0], 1.0 / F64(size))
  check_near("the drift's misfit", drift.misfit, F64(size))
}

// A line through Unix timestamps, and four more unknowns. Each measurement is taken twice, and is
// one deviation too high and then one too low. A few are over 10^10 times as precise as the rest.
fn try_sightings(count: Size) {
  state = [-9e9, 5.0, 1.0, -2.0, 3.0, -4.0]
  dimensions = [meter, meter.per(second), meter, meter, meter, meter]
  slopes = Matrix.filled_by(
    List.filled(count, meter),
    dimensions,
    (i, j) => [1.0, 1.8e9 + F64(i / 2)].get(j) else F64(i / 2 % (j + 1)),
  )

  deviations = meters(count, i => if i / 2 % 20_001 == 7 { 1.0.ldexp(-24) } else { 1024.0 })
  truth = slopes.apply(Vector.of(List.filled_by(6, j => Quantity(state[j], dimensions[j]))))
  sizes = deviations.values()
  measurements = truth.plus(meters(count, i => if i % 2 == 0 { sizes[i] } else { -sizes[i] }))

  start = Clock.monotonic()
  fit = slopes.fit(measurements, :deviations(deviations))
  check_time("the fit", start)
  for j, value in fit.state.values() { check_near("unknown {j}", value, state[j]) }
  check_near("the misfit", fit.misfit, F64(count))
}

// These slopes are well conditioned, but if their rows and columns are eliminated in order, the
// last row or column nearly doubles at every step.
fn try_growth(count: Size, unknowns: Size) {
  slopes = Matrix.filled_by(
    List.filled(count, one),
    List.filled(unknowns, one),
    (i, j) => if i == j {
      1.0
    } else if j == count - 1 {
      0.75
    } else if i > j {
      -F64(57 + i * j % 5) / 64.0
    } else {
      0.0
    },
  )

  state = meters(unknowns, j => F64(1 + j % 7))
  fit = slopes.fit(slopes.apply(state), :deviations(meters(count, _ => 1.0)))
  expected = state.values()
  for j, value in fit.state.values() { check_near("unknown {j}", value, expected[j]) }
  for i, row in slopes.transposed().times(slopes).times(fit.covariance).values() {
    for j, value in row {
      if not value.is_near(if i == j { 1.0 } else { 0.0 }, 1e-10) { panic("the covariance is off") }
    }
  }
}

// Each unknown is measured as 0 equally often, and one last measurement, which is 10^30 times as
// precise, says that they add up to their number.
fn try_held_sum(unknowns: Size, repeats: Size) {
  count = unknowns * repeats
  slopes = Matrix.filled_by(
    List.filled(count + 1, one),
    List.filled(unknowns, one),
    (i, j) => if i == count or i % unknowns == j { 1.0 } else { 0.0 },
  )

  start = Clock.monotonic()
  fit = slopes.fit(
    meters(count + 1, i => if i == count { F64(unknowns) } else { 0.0 }),
    :deviations(meters(count + 1, i => if i == count { 1e-30 } else { 1.0 })),
  )
  check_time("the held sum", start)
  check_near("the held sum's misfit", fit.misfit, F64(count))
  for j, row in fit.covariance.values() {
    check_near("unknown {j}", fit.state.values()[j], 1.0)
    check_near("variance {j}", row[j], F64(unknowns - 1) / F64(count))
  }
}

// A quantity doubles at each step. The last row repeats the one before it, with a slope for unknown
// 1 as well.
fn try_doubling(steps: Size) {
  slopes = Matrix.filled_by(
    List.filled(steps + 1, one),
    List.filled(steps, one),
    (i, j) => if i == steps and j == 1 {
      1.0
    } else {
      [1.0, -2.0].get(min(i, steps - 1) - j) else 0.0
    },
  )

  start = Clock.monotonic()
  fit = slopes.fit(
    meters(steps + 1, i => if i == steps { 1.0 } else { 0.0 }),
    :deviations(meters(steps + 1, _ => 1.0)),
  )
  check_time("the doubling", start)
  check_near("unknown 1", fit.state.values()[1], 5.0 / 7.0)
  check_near("its variance", fit.covariance.values()[1][1], 10.0 / 7.0)
  check_near("the doubling's misfit", fit.misfit, 1.0 / 7.0)
}

fn main() {
  try_walk(1000)
  try_sightings(100_000)
  try_growth(400, 400)
  try_growth(301, 300)
  try_held_sum(5, 20_000)
  try_held_sum(300, 2)
  try_doubling(300)
}

// Draws fits and distances that are awkward for floats, and compares them with exact fractions.

import dimensioned { Fit, Matrix, Noise }
import random
import ./exact { ExactFit }
import ./helpers { plain, plain_vector, scales, shuffled_order, whole_number }

type Slopes = dense | sparse | timestamps | powers

fn any_row(kind: Slopes, unknowns: Size, edit rng: random.Rng) -> List<F64> {
  time = F64(rng.below(10))
  List.filled_by(unknowns, j => match kind {
    :dense => whole_number(edit rng)
    :sparse => if rng.below(2) == 0 { 0.0 } else { whole_number(edit rng) }
    :timestamps => [1.0, 1.8e9 + time].get(j) else whole_number(edit rng)
    :powers => (1000.0 + time).powi(j)
  })
}

data Problem { slopes: List<List<F64>>, measurements: List<F64>, deviations: List<F64> }

// The first three measurements may be precise. The third's slopes are a mixture of the other two's,
// and it disagrees with them by far more than its deviation.
fn any_problem(kind: Slopes, precise: F64, edit rng: random.Rng) -> Problem {
  unknowns = 1 + rng.below(4)
  var slopes = List.filled_by(3 + rng.below(4), _ => any_row(kind, unknowns, edit rng))
  (a, b) = (whole_number(edit rng), F64(rng.below(2)))
  slopes[2] = List.filled_by(unknowns, j => a * slopes[0][j] + b * slopes[1][j])
  Problem {
    measurements: slopes.map(_ => 10.0 * rng.float()),

    // These have few digits, so that their squares are exact.
    deviations: List.filled_by(
      slopes.size,
      i => F64(1 + rng.below(9)) * if i < 3 { precise } else { 1.0 },
    ),
    slopes,
  }
}

// A power of two rounds nothing, so the problem is as well posed as before.
fn any_unit(edit rng: random.Rng) -> F64 { 1.0.ldexp(rng.below(201) - 100) }

fn Problem.rearranged(self, edit rng: random.Rng) -> Problem {
  rows = shuffled_order(edit rng, @slopes.size).map(i => (i, any_unit(edit rng)))
  columns = shuffled_order(edit rng, @slopes[0].size).map(j => (j, any_unit(edit rng)))
  Problem {
    slopes: rows.map(((i, unit)) => columns.map(((j, other)) => @slopes[i][j] * unit * other)),
    measurements: rows.map(((i, unit)) => @measurements[i] * unit),
    deviations: rows.map(((i, unit)) => @deviations[i] * unit),
  }
}

// A covariance whose condition number is some 10^12, apart from its deviations.
fn correlated(deviations: [F64], edit rng: random.Rng) -> Matrix {
  shared = deviations.map(_ => (whole_number(edit rng), F64(1 + rng.below(9))))
  plain(List.filled_by(deviations.size, i => List.filled_by(deviations.size, j => {
    own = if i == j { 1.0.ldexp(-33) } else { 0.0 }
    (shared[i].0 * shared[j].0 + shared[i].1 * shared[j].1 + own) * (deviations[i] * deviations[j])
  })))
}

// Returns the noise, and the right answer under it.
fn Problem.with_noise(self, is_correlated: Bool, edit rng: random.Rng) -> (Noise, ExactFit?) {
  covariance = if is_correlated {
    correlated(@deviations, edit rng)
  } else {
    Matrix.covariance(plain_vector(@deviations))
  }

  noise: Noise = if is_correlated {
    :covariance(covariance)
  } else {
    :deviations(plain_vector(@deviations))
  }

  (noise, exact.fit(@slopes, @measurements, covariance.values()))
}

fn Problem.fit(self, noise: Noise) -> Fit { plain(@slopes).fit(plain_vector(@measurements), noise) }

// A misfit that's under `least_misfit` has its digits beside that.
fn expect_near(fit: Fit, expected: ExactFit, least_misfit: F64 = 0.0) {
  expect fit.misfit.is_near(expected.misfit, 1e-12 * max(expected.misfit, least_misfit))
  expect fit.covariance == fit.covariance.transposed()

  deviations = List.filled_by(expected.state.size, j => expected.covariance[j][j].sqrt())
  for i, row in fit.covariance.values() {
    value = expected.state[i]
    expect fit.state.values()[i].is_near(value, 1e-12 * (value.abs() + deviations[i]))
    for j, entry in row {
      expect entry.is_near(expected.covariance[i][j], 1e-12 * deviations[i] * deviations[j])
    }
  }
}

test "a fit is right to twelve digits, at any scale and in any order" {
  (kind, precise) = (each(Slopes.all), 1.0.ldexp(each(0, -34, -130)))
  is_correlated = each(false, true)
  var rng = random.new(each(1..=2))
  for _ in 0..8 {
    problem = any_problem(kind, precise, edit rng).rearranged(edit rng)
    (noise, exact_fit) = problem.with_noise(is_correlated, edit rng)
    if exact_fit is some(expected) {
      expect_near(problem.fit(noise), expected)
    } else {
      expect problem.fit(noise) fails :undecided
    }
  }
}

// The first rows are a triangle with no 0 on its diagonal, so no rounding could make the columns
// dependent. Each later row is an earlier one with one slope drawn again. Slopes, measurements and
// deviations can each be so far apart that the answer is what's left after any number of digits
// cancel.
fn canceling_problem(edit rng: random.Rng) -> Problem {
  (unknowns, large) = [(2, 1e30), (3, 1e16), (4, 1e16), (4, 1e10), (6, 1e7)][rng.below(5)]
  sizes = [1.0, -1.0, 3.0, large, 1.0 / large, 0.0, 0.0]
  var slopes = List.filled_by(unknowns, i => List.filled_by(unknowns, j => if j > i {
    0.0
  } else {
    sizes[rng.below(if i == j { 5 } else { 7 })]
  }))

  for _ in 0..=rng.below(3) {
    var row = copy slopes[rng.below(slopes.size)]
    row[rng.below(unknowns)] = sizes[rng.below(7)]
    slopes.push(row)
  }

  Problem {
    measurements: slopes.map(_ => [0.0, 1.0, rng.float(), 1e35][rng.below(4)]),
    deviations: slopes.map(_ => [1.0, 3.0, 1.0.ldexp(-34), 1.0.ldexp(-130)][rng.below(4)]),
    slopes,
  }
}

test "a fit whose rows include a triangle is answered rightly, however many digits cancel" {
  is_correlated = each(false, true)
  var rng = random.new(each(1..=10))
  for _ in 0..10 {
    problem = canceling_problem(edit rng).rearranged(edit rng)
    (noise, exact_fit) = problem.with_noise(is_correlated, edit rng)
    expect_near(
      problem.fit(noise),
      exact_fit else panic("the columns are independent"),
      least_misfit: 1.0,
    )
  }
}

test "no order, scale or further measurement gets a long chain refused" {
  (steps, growth) = each((4, 1e16), (12, 1e6), (40, 50.0))
  var rng = random.new(each(1..=20))
  var slopes = List.filled_by(steps, i => List.filled_by(steps, j => {
    [1.0, growth * (rng.float() - 0.5), 1.0].get(i - j) else 0.0
  }))

  for _ in 0..3 {
    var row = copy slopes[steps - 1 - rng.below(3)]
    row[rng.below(steps)] += 1.0
    slopes.push(row)

    // The chain starts from 0 and stays there, so all of its measurements are 0.
    problem = Problem {
      measurements: slopes.map(_ => 0.0),
      deviations: slopes.map(_ => any_unit(edit rng)),
      slopes,
    }.rearranged(edit rng)

    expect problem.fit(:deviations(plain_vector(problem.deviations))).state.values()
      == List.filled(steps, 0.0)
  }
}

test "a distance under a nearly singular covariance is right to fifteen digits" {
  var rng = random.new(each(1..=30))
  deviations = List.filled_by(1 + rng.below(6), _ => any_unit(edit rng))
  covariance = correlated(deviations, edit rng)
  values = deviations.map(deviation => deviation * (rng.float() - 0.5))
  expected = exact.squared_distance(covariance.values(), values)
  expect covariance.squared_distance(plain_vector(values)).is_near(expected, 1e-15 * expected)
}

test "slopes with a column that was worked out from the others are refused, at any scale" {
  unknowns = each(2, 3, 4, 6, 20)
  var rng = random.new(u64(unknowns))
  for _ in 0..600 / unknowns {
    (zeros, height) = (rng.below(3), unknowns + rng.below(10))
    mix = List.filled_by(unknowns - 1, _ => rng.float() - 0.5)
    order = shuffled_order(edit rng, unknowns)
    slopes = plain(List.filled_by(height, _ => {
      row = mix.map(_ => if rng.below(3) < zeros { 0.0 } else { rng.float() - 0.5 })
      whole = row + [plain_vector(row).dot(plain_vector(mix)).value]
      order.map(j => whole[j])
    }))

    ones = plain_vector(List.filled(height, 1.0))
    scaled = scales(edit rng, height).times(slopes).times(scales(edit rng, unknowns))
    expect scaled.fit(ones, :deviations(ones)) fails :undecided
  }
}

test "precise measurements whose slopes differ by rounding don't hide the others" {
  slopes: List<List<F64>> = [[0.1, 0.7], [0.3, 2.1], [1.0, 0.0]]
  deviations = plain_vector([1.0.ldexp(-70), 1.0.ldexp(-70), 1.0])
  noise = Matrix.covariance(deviations).values()
  expected = exact.fit(slopes, [1.0, 3.0, 2.0], noise) else panic("the columns are independent")
  expect_near(plain(slopes).fit(plain_vector([1.0, 3.0, 2.0]), :deviations(deviations)), expected)
}

test "a fit is right even if its most precise slopes are parallel to 24 digits" {
  precise = 1.0.ldexp(each(-34, -67))
  problem = Problem {
    slopes: [[1e12, 1e12 + 1.0], [1e12 - 1.0, 1e12], [1.0, 0.0]],
    measurements: [1.0, 1.0, 1.0],
    deviations: [precise, precise, 1.0],
  }

  var rng = random.new(1)
  (noise, expected) = problem.with_noise(false, edit rng)
  expect_near(problem.fit(noise), expected else panic("the columns are independent"))
}

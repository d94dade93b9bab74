// Fits that are drawn at random to be awkward for floats. Most are compared with exact fractions.

import dimensioned { Matrix, Noise }
import random
import ./exact { ExactFit }
import ./fit_helpers { Problem, expect_near }
import ./helpers { any_unit, correlated, plain, plain_vector, scales, shuffled_order, whole_number }

type Slopes = dense | sparse | timestamps | powers

fn any_row(kind: Slopes, unknowns: Size, edit rng: random.Rng) -> List<F64> {
  time = F64(rng.below(10))
  List.filled_by(unknowns, j => match kind {
    :dense => whole_number(edit rng)
    :sparse => if rng.below(2) == 0 { 0.0 } else { whole_number(edit rng) }
    :timestamps => [1.0, 1.8e9 + time].get(j) else whole_number(edit rng)
    :powers => (1000.0 + time).powi(j)
  })
}

// The first three measurements may be precise. The third's slopes are a mixture of the other two's,
// and it disagrees with them by far more than its deviation.
fn any_problem(kind: Slopes, precise: F64, edit rng: random.Rng) -> Problem {
  unknowns = 1 + rng.below(4)
  var slopes = List.filled_by(3 + rng.below(4), _ => any_row(kind, unknowns, edit rng))
  (a, b) = (whole_number(edit rng), F64(rng.below(2)))
  slopes[2] = List.filled_by(unknowns, j => a * slopes[0][j] + b * slopes[1][j])
  Problem {
    measurements: slopes.map(_ => 10.0 * rng.float()),

    // These have few digits, so that their squares are exact.
    deviations: List.filled_by(
      slopes.size,
      i => F64(1 + rng.below(9)) * if i < 3 { precise } else { 1.0 },
    ),
    slopes,
  }
}

fn Problem.rearranged(self, edit rng: random.Rng) -> Problem {
  rows = shuffled_order(edit rng, @slopes.size).map(i => (i, any_unit(edit rng)))
  columns = shuffled_order(edit rng, @slopes[0].size).map(j => (j, any_unit(edit rng)))
  Problem {
    slopes: rows.map(((i, unit)) => columns.map(((j, other)) => @slopes[i][j] * unit * other)),
    measurements: rows.map(((i, unit)) => @measurements[i] * unit),
    deviations: rows.map(((i, unit)) => @deviations[i] * unit),
  }
}

// Returns the noise, and the right answer under it.
fn Problem.with_noise(self, is_correlated: Bool, edit rng: random.Rng) -> (Noise, ExactFit?) {
  covariance = if is_correlated {
    correlated(@deviations, edit rng)
  } else {
    Matrix.covariance(plain_vector(@deviations))
  }

  noise: Noise = if is_correlated {
    :covariance(covariance)
  } else {
    :deviations(plain_vector(@deviations))
  }

  (noise, exact.fit(@slopes, @measurements, covariance.values()))
}

test "a fit is right to twelve digits, at any scale and in any order" {
  (kind, precise) = (each(Slopes.all), 1.0.ldexp(each(0, -34, -130)))
  is_correlated = each(false, true)
  var rng = random.new(each(1..=2))
  for _ in 0..8 {
    problem = any_problem(kind, precise, edit rng).rearranged(edit rng)
    (noise, exact_fit) = problem.with_noise(is_correlated, edit rng)
    if exact_fit is some(expected) {
      expect_near(problem.fit(noise), expected)
    } else {
      expect problem.fit(noise) fails :undecided
    }
  }
}

// The first rows are a triangle with no 0 on its diagonal, so no rounding could make the columns
// dependent. Each later row is an earlier one with one slope drawn again. Slopes, measurements and
// deviations can each be so far apart that the answer is what's left after any number of digits
// cancel.
fn canceling_problem(edit rng: random.Rng) -> Problem {
  (unknowns, large) = [(2, 1e30), (3, 1e16), (4, 1e16), (4, 1e10), (6, 1e7)][rng.below(5)]
  sizes = [1.0, -1.0, 3.0, large, 1.0 / large, 0.0, 0.0]
  var slopes = List.filled_by(unknowns, i => List.filled_by(unknowns, j => if j > i {
    0.0
  } else {
    sizes[rng.below(if i == j { 5 } else { 7 })]
  }))

  for _ in 0..=rng.below(3) {
    var row = copy slopes[rng.below(slopes.size)]
    row[rng.below(unknowns)] = sizes[rng.below(7)]
    slopes.push(row)
  }

  Problem {
    measurements: slopes.map(_ => [0.0, 1.0, rng.float(), 1e35][rng.below(4)]),
    deviations: slopes.map(_ => [1.0, 3.0, 1.0.ldexp(-34), 1.0.ldexp(-130)][rng.below(4)]),
    slopes,
  }
}

test "a fit whose rows include a triangle is answered rightly, however many digits cancel" {
  is_correlated = each(false, true)
  var rng = random.new(each(1..=10))
  for _ in 0..10 {
    problem = canceling_problem(edit rng).rearranged(edit rng)
    (noise, exact_fit) = problem.with_noise(is_correlated, edit rng)
    expect_near(
      problem.fit(noise),
      exact_fit else panic("the columns are independent"),
      least_misfit: 1.0,
    )
  }
}

test "no order, scale or further measurement gets a long chain refused" {
  (steps, growth) = each((4, 1e16), (12, 1e6), (40, 50.0))
  var rng = random.new(each(1..=20))
  var slopes = List.filled_by(steps, i => List.filled_by(steps, j => {
    [1.0, growth * (rng.float() - 0.5), 1.0].get(i - j) else 0.0
  }))

  for _ in 0..3 {
    var row = copy slopes[steps - 1 - rng.below(3)]
    row[rng.below(steps)] += 1.0
    slopes.push(row)

    // The chain starts from 0 and stays there, so all of its measurements are 0.
    problem = Problem {
      measurements: slopes.map(_ => 0.0),
      deviations: slopes.map(_ => any_unit(edit rng)),
      slopes,
    }.rearranged(edit rng)

    expect problem.fit(:deviations(plain_vector(problem.deviations))).state.values()
      == List.filled(steps, 0.0)
  }
}

test "slopes with a column that was worked out from the others are refused, at any scale" {
  unknowns = each(2, 3, 4, 6, 20)
  var rng = random.new(u64(unknowns))
  for _ in 0..600 / unknowns {
    (zeros, height) = (rng.below(3), unknowns + rng.below(10))
    mix = List.filled_by(unknowns - 1, _ => rng.float() - 0.5)
    order = shuffled_order(edit rng, unknowns)
    slopes = plain(List.filled_by(height, _ => {
      row = mix.map(_ => if rng.below(3) < zeros { 0.0 } else { rng.float() - 0.5 })
      whole = row + [plain_vector(row).dot(plain_vector(mix)).value]
      order.map(j => whole[j])
    }))

    ones = plain_vector(List.filled(height, 1.0))
    scaled = scales(edit rng, height).times(slopes).times(scales(edit rng, unknowns))
    expect scaled.fit(ones, :deviations(ones)) fails :undecided
  }
}

test "any numbers at all give a finite fit or a refusal" (numbers: [F64; 12]) {
  fit = plain(List.filled_by(3, i => copy numbers[2 * i..2 * i + 2])).fit(
    plain_vector(numbers[6..9]),
    :deviations(plain_vector(numbers[9..].map(number => number.abs()))),
  ) catch _ {
    return
  }

  expect fit.misfit >= 0.0 and fit.state.values().all(value => value.is_finite())
  expect fit.covariance.values().all(row => row.all(value => value.is_finite()))
}

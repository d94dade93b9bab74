// The numbers of a fit.

import ./basis { Basis, Mixture }
import ./cholesky { Factor }
import ./errors { EstimateError }
import ./grid { Grid }
import ./independence { are_clearly_independent, stays_invertible }
import ./wide { Wide, dot, wide_epsilon }

internal data Solution { state: List<F64>, misfit: F64, covariance: Grid }

internal fn solve(slopes: Grid, measurements: [F64], noise: Factor) -> Solution
    fails EstimateError {
  require slopes.height == measurements.size
  claim if fails EstimateError(e) { e.fault() == :other_numbers }

  if slopes.find_not_finite() is some(at) { fail :slope_not_finite(at) }
  cholesky.check_finite(measurements)
  unknowns = slopes.width
  if measurements.size < unknowns { fail :undecided }

  // The measurements are one more column. What the others can't cancel of it is the misfit.
  var columns = List<List<F64>>(), shifts = List<Int>()
  for j in 0..=unknowns {
    column = List.filled_by(slopes.height, i => if j < unknowns {
      slopes.at(i, j)
    } else {
      measurements[i]
    })

    (scaled, shift) = in_deviations(column, noise)
    columns.push(scaled)
    shifts.push(shift)
  }

  basis = deciding_basis(columns[..unknowns])
  var mixtures = basis.mixtures + [basis.remainder_of(columns, unknowns)]
  picked = basis.picked_from(columns)
  for edit mixture in mixtures { basis.tidy(picked, edit mixture) }
  solution = read_solution(orthogonalized(mixtures, noise), shifts)
  if not (solution.state.all(value => value.is_finite())
      and solution.misfit.is_finite()
      and solution.covariance.is_finite()) {
    fail :overflow
  }

  solution
}

// Divides each value by about its deviation, and all of them by 2 to the power that's returned,
// which brings the largest near 1. Powers of two round nothing, so rows that were parallel still
// are.
fn in_deviations(values: [F64], noise: Factor) -> (List<F64>, Int) {
  var largest: Int? = none
  for i, value in values {
    power = value.frexp().1 - noise.shifts[i]
    if value != 0.0 { largest = max(power, largest else power) }
  }

  shift = largest else 0
  (List.filled_by(values.size, i => values[i].ldexp(-noise.shifts[i] - shift)), shift)
}

fn deciding_basis(columns: [List<F64>]) -> Basis fails EstimateError {
  basis = Basis.of(columns)
  if not are_clearly_independent(columns, basis) { fail :undecided }

  // Other rows may have shown that. But these are the ones that are used, and the work on them has
  // to leave nine digits.
  if not stays_invertible(columns, basis, 1e9 * wide_epsilon) { fail :undecided }
  basis
}

// Whitens the mixtures, and takes from each what it has in common with those before it. All but the
// last are left with a length of 1. This is the modified Gram-Schmidt process.
fn orthogonalized(take mixtures: List<Mixture>, noise: Factor) -> List<Mixture> {
  for edit mixture in mixtures { noise.whiten(edit mixture.values) }
  for k in 0..mixtures.size - 1 {
    mixtures[k].divide(dot(mixtures[k].values, mixtures[k].values).sqrt())
    for later in k + 1..mixtures.size {
      mixtures.edit_two(
        later,
        k,
        (mixture, unit) => mixture.subtract(dot(mixture.values, unit.values), unit),
      )
    }
  }

  mixtures
}

// The last mixture is the measurements minus the slopes times the state. Each of the others'
// weights is an independent way for the state to be off by one deviation.
fn read_solution(mixtures: [Mixture], shifts: [Int]) -> Solution {
  unknowns = mixtures.size - 1
  Mixture { weights, values } = mixtures[unknowns]
  state = List.filled_by(
    unknowns,
    j => weights[j].negated().shifted(shifts[unknowns] - shifts[j]).rounded(),
  )

  // The shifts are undone before anything is squared, so that only the answer can overflow.
  residuals = values.map(value => value.shifted(shifts[unknowns]))
  errors = List.filled_by(
    unknowns,
    j => mixtures[..unknowns].map(unit => unit.weights[j].shifted(-shifts[j])),
  )
  half = List.filled_by(unknowns, i => errors[..=i].map(other => dot(errors[i], other).rounded()))
  Solution {
    state,
    misfit: dot(residuals, residuals).rounded(),
    covariance: Grid.filled_by(unknowns, unknowns, (i, j) => half[max(i, j)][min(i, j)]),
  }
}

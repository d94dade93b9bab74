// Works out a fit in 32 digits, which is enough for nearly all of them.

import ./estimate { Estimate, Problem, Sizes }
import ./wide { Wide, dot, subtract_multiple, wide_places }

// Values to which the slopes' columns have been added, each times its weight. Any columns beyond
// the weights are left out.
data Mixture { weights: List<Wide>, values: List<Wide> }

fn Mixture.divide(edit self, divisor: Wide) {
  for edit weight in @weights { weight = weight.per(divisor) }
  for edit value in @values { value = value.per(divisor) }
}

// Leaves this mixture at right angles to one whose length is 1.
fn Mixture.remove_part_along(edit self, unit: Mixture) {
  part = dot(@values, unit.values)
  subtract_multiple(edit @weights[..unit.weights.size], part, unit.weights)
  subtract_multiple(edit @values, part, unit.values)
}

// Returns none if the columns can't be told apart in that many digits.
internal fn estimate_quickly(problem: Problem) -> Estimate? {
  Problem { slopes, measurements, noise, .. } = problem
  unknowns = slopes.size
  var units = List.filled_by(unknowns, j => Mixture {
    weights: List.filled(j, Wide(0.0)) + [Wide(1.0)],
    values: noise.whiten(slopes[j].values, slopes[j].shift),
  })

  slope_lengths = units.map(unit => log_of_length(unit.values))
  orthogonalize(edit units)

  // Each unit's weights are an independent way for the state to be off by one deviation.
  spreads = List.filled_by(unknowns, j => units.map(unit => unit.weights.get(j) else Wide(0.0)))
  deviations = spreads.map(spread => log_of_length(spread))
  if not deviations.all(deviation => deviation.is_finite()) { return none }

  // This ends as the measurements minus the slopes times the state, so its weights are the state's
  // negatives.
  var rest = Mixture {
    weights: List.filled(unknowns, Wide(0.0)),
    values: noise.whiten(measurements.values, measurements.shift),
  }

  measured_length = log_of_length(rest.values)
  for unit in units { rest.remove_part_along(unit) }
  sizes = Sizes {
    slope_lengths,
    measured_length,
    state: rest.weights.map(weight => weight.high.abs().log2()),
    deviations,
    residual: log_of_length(rest.values),
  }

  // The shifts are undone before anything is squared, so that only the answer can overflow.
  residuals = rest.values.map(value => value.shifted(-measurements.shift))
  Estimate {
    state: List.filled_by(
      unknowns,
      j => rest.weights[j].negated().shifted(problem.state_shift(j)).rounded(),
    ),
    misfit: dot(residuals, residuals).rounded(),
    spreads: List.filled_by(unknowns, j => spreads[j].map(value => value.shifted(slopes[j].shift))),
    bound: problem.error_bound(sizes, wide_places),
  }
}

fn log_of_length(values: [Wide]) -> F64 {
  var total = 0.0
  for value in values { total += value.high * value.high }
  total.log2() / 2.0
}

// Takes from each mixture what it has in common with those before it, and leaves it with a length
// of 1. This is the modified Gram-Schmidt process, whose answers Björck and Paige showed to be
// exact for columns that are off by about as much as the sums are rounded.
fn orthogonalize(edit mixtures: [Mixture]) {
  for k in 0..mixtures.size {
    mixtures[k].divide(dot(mixtures[k].values, mixtures[k].values).sqrt())
    for later in k + 1..mixtures.size {
      mixtures.edit_two(later, k, (mixture, unit) => mixture.remove_part_along(unit))
    }
  }
}

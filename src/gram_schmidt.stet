// Works out a fit in 32 digits, which is enough for nearly all of them.

import ./estimate { Estimate, Problem, Sizes }
import ./wide { Wide, dot, subtract_multiple, wide_places }

// A sum of columns, each times its weight. Any columns beyond the weights are left out.
data Mixture { weights: List<Wide>, values: List<Wide> }

fn Mixture.subtract(edit self, factor: Wide, other: Mixture) {
  subtract_multiple(edit @weights[..other.weights.size], factor, other.weights)
  subtract_multiple(edit @values, factor, other.values)
}

fn Mixture.divide(edit self, divisor: Wide) {
  for edit weight in @weights { weight = weight.per(divisor) }
  for edit value in @values { value = value.per(divisor) }
}

// Returns none if the columns can't be told apart in that many digits.
internal fn estimate_quickly(problem: Problem) -> Estimate? {
  (unknowns, shifts) = (problem.unknowns(), problem.shifts)
  var mixtures = List.filled_by(unknowns + 1, j => whitened_column(problem, j))
  lengths = mixtures.map(mixture => log_of_length(mixture.values))
  orthogonalize(edit mixtures)

  // The last mixture is the measurements minus the slopes times the state. Each of the others'
  // weights is an independent way for the state to be off by one deviation.
  Mixture { weights, values } = mixtures[unknowns]
  spreads = List.filled_by(
    unknowns,
    j => mixtures[..unknowns].map(unit => unit.weights.get(j) else Wide(0.0)),
  )

  deviations = spreads.map(spread => log_of_length(spread))
  if not deviations.all(deviation => deviation.is_finite()) { return none }
  sizes = Sizes {
    lengths,
    state: weights[..unknowns].map(weight => weight.high.abs().log2()),
    deviations,
    residual: log_of_length(values),
  }

  // The shifts are undone before anything is squared, so that only the answer can overflow.
  residuals = values.map(value => value.shifted(shifts[unknowns]))
  Estimate {
    state: List.filled_by(
      unknowns,
      j => weights[j].negated().shifted(shifts[unknowns] - shifts[j]).rounded(),
    ),
    misfit: dot(residuals, residuals).rounded(),
    spreads: List.filled_by(unknowns, j => spreads[j].map(value => value.shifted(-shifts[j]))),
    error: problem.error(sizes, wide_places),
  }
}

fn whitened_column(problem: Problem, j: Size) -> Mixture {
  values = problem.noise.whiten(problem.columns[j], -problem.shifts[j])
  Mixture { weights: List.filled(j, Wide(0.0)) + [Wide(1.0)], values }
}

fn log_of_length(values: [Wide]) -> F64 {
  var total = 0.0
  for value in values { total += value.high * value.high }
  total.log2() / 2.0
}

// Takes from each mixture what it has in common with those before it. All but the last are left
// with a length of 1. This is the modified Gram-Schmidt process, whose answers Björck and Paige
// showed to be exact for columns that are off by about as much as the sums are rounded.
fn orthogonalize(edit mixtures: [Mixture]) {
  for k in 0..mixtures.size - 1 {
    mixtures[k].divide(dot(mixtures[k].values, mixtures[k].values).sqrt())
    for later in k + 1..mixtures.size {
      mixtures.edit_two(
        later,
        k,
        (mixture, unit) => mixture.subtract(dot(mixture.values, unit.values), unit),
      )
    }
  }
}

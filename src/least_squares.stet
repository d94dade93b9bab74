// The numbers of a distance, and of a fit, which makes a distance least. A fit is worked out in
// more and more digits, until its error is known to be small.

import ./errors { EstimateError }
import ./estimate { Estimate, Problem }
import ./gram_schmidt { estimate_quickly }
import ./grid { Grid }
import ./independence { find_clear_square }
import ./normal_equations { estimate_to }
import ./whitening { Whitener }
import ./wide { dot, wide_places }

// As a sum of squares, this can't be negative.
internal fn squared_distance(values: [F64], noise: Whitener) -> F64 fails EstimateError {
  claim if fails EstimateError(e) { e.fault() == :other_numbers }

  check_finite(values)
  errors = noise.whiten(values, shift: 0)
  distance = dot(errors, errors).rounded()
  if not distance.is_finite() { fail :overflow }
  distance
}

fn check_finite(measurements: [F64]) fails EstimateError {
  if measurements.find_where(value => not value.is_finite()) is some(i) {
    fail :measurement_not_finite(i)
  }
}

internal data Solution { state: List<F64>, misfit: F64, covariance: Grid }

internal fn solve(slopes: Grid, measurements: [F64], take noise: Whitener) -> Solution
    fails EstimateError {
  require slopes.height == measurements.size
  claim if fails EstimateError(e) { e.fault() == :other_numbers }

  if slopes.find_not_finite() is some(at) { fail :slope_not_finite(at) }
  check_finite(measurements)
  if measurements.size < slopes.width { fail :undecided }

  problem = Problem(slopes, measurements, noise)

  // Each slope may be off by this share of its size, as one that was added up from the others is.
  rounding = 4.0 * F64(slopes.width) * F64.epsilon()
  shifts = problem.slopes.map(column => column.shift)
  if find_clear_square(slopes, shifts, rounding) is none { fail :undecided }

  most_places = affordable_places(slopes.height, slopes.width)
  solution = read_solution(accurate_estimate(problem, most_places) else fail :undecided)
  if not (solution.state.all(value => value.is_finite())
      and solution.misfit.is_finite()
      and solution.covariance.is_finite()) {
    fail :overflow
  }

  solution
}

// The work grows with the measurements, times the square of the unknowns, times the square of the
// places. This allows 1000 of each 400 digits, which can take 20 minutes.
fn affordable_places(measurements: Size, unknowns: Size) -> Size {
  digits = 1.3e7 / (F64(measurements).sqrt() * F64(unknowns))
  (digits * 10.0.log2()).to_int() else panic("there's a measurement and an unknown")
}

// An estimate's error has to be under 2 to this power, which is about 4e-15.
const tolerance = -48.0

// Each bound is itself an estimate, so this many more places are taken than the last one calls for.
const spare_places = 8

fn accurate_estimate(problem: Problem, most_places: Size) -> Estimate? {
  var places: Size = wide_places, latest = estimate_quickly(problem)
  loop {
    // If the covariance may have no right digits, neither may the bound, so this is only a guess.
    var wanted = 2 * places
    if latest is some(found) {
      missing = max(found.bound.covariance, found.bound.state) - tolerance
      if missing <= 0.0 { return found }
      if found.bound.covariance < 0.0 {
        wanted = places + spare_places + (missing.to_int() else panic("the bound is finite"))
      }
    }

    if places >= most_places { return none }
    places = min(wanted, most_places)
    latest = estimate_to(problem, places)
  }
}

fn read_solution(found: Estimate) -> Solution {
  Estimate { state, misfit, spreads, bound } = found
  half =
    List.filled_by(state.size, i => spreads[..=i].map(other => dot(spreads[i], other).rounded()))
  deviations = List.filled_by(state.size, j => half[j][j].sqrt())
  (state_error, covariance_error) = (bound.state.exp2(), bound.covariance.exp2())
  Solution {
    state: List.filled_by(state.size, j => unless_under(state[j], state_error * deviations[j])),
    misfit: unless_under(misfit, state_error * state_error),
    covariance: Grid.filled_by(state.size, state.size, (row, column) => {
      (i, j) = (max(row, column), min(row, column))
      unless_under(half[i][j], covariance_error * deviations[i] * deviations[j])
    }),
  }
}

// A number that may be nothing but rounding reads better as 0, as a perfect fit's misfit does.
fn unless_under(value: F64, error: F64) -> F64 {
  if value.abs() < error { 0.0 } else { value }
}

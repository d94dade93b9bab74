import ./grid { Grid }
import ./whitening { Whitener }

// Two unknowns are measured as 1 and 2, and their sum as 6.
fn held_sum(noise: Whitener) -> Problem {
  Problem(
    Grid { height: 3, width: 2, values: [1.0, 0.0, 0.0, 1.0, 1.0, 1.0] },
    [1.0, 2.0, 6.0],
    noise,
  )
}

test "an estimate is within its bound, and enough places make that as small as is wanted" {
  deviations = [1.0, 1.0, 1e-60]
  problem = held_sum(
    if each(false, true) {
      Whitener.of_covariance(Grid.filled_by(3, 3, (i, j) => if i == j {
        deviations[i].powi(2)
      } else {
        0.0
      }))
    } else {
      Whitener.of_deviations(deviations)
    }
  )

  expect estimate_to(problem, 150) is none
  places = each(215..=300)
  Estimate { state, misfit, spreads, bound } =
    estimate_to(problem, places) else panic("there are enough places")

  // The precise measurement takes up 200 of the places.
  expect 200.0 < F64(places) + bound.state < 215.0
  expect 200.0 < F64(places) + bound.covariance < 215.0

  expect state[0].is_near(2.5, bound.state.exp2()) and state[1].is_near(3.5, bound.state.exp2())
  expect misfit.sqrt().is_near(4.5.sqrt(), bound.state.exp2())
  expect wide.dot(spreads[0], spreads[1]).rounded().is_near(-0.5, bound.covariance.exp2() / 2.0)
}

test "correlated noise counts against the bound, by its condition number" {
  // The factor is [[1, 0, 0], [1, 1e-5, 0], [0, 0, 1]].
  values: List<F64> = [1.0, 1.0, 0.0, 1.0, 1.0 + 1e-10, 0.0, 0.0, 0.0, 1.0]
  problem = held_sum(Whitener.of_covariance(Grid { height: 3, width: 3, values }))
  expect problem.noise_condition.is_near(6.0.sqrt() * 1e5, 1.0)
  expect (estimate_to(problem, 100) else panic("there are enough places")).bound.covariance.exp2()
    > 6e10.ldexp(-100)
}

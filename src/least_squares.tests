// The last measurement is this large, and the others differ from it by less than a deviation.
fn beside_large(large: F64) -> Problem {
  slopes = Grid { height: 3, width: 2, values: [0.0, 1.0, 1.0, 0.0, 1.0, 1.0] }
  Problem(slopes, [1.0, large, large], Whitener.of_deviations([1.0; 3]))
}

test "an ordinary fit takes no more than 32 digits" {
  expect accurate_estimate(beside_large(1e10), 0) is not none
}

test "a fit is refused only if it needs more places than it's allowed" {
  // 1e100 takes up 333 places, and the tolerance 48 more.
  expect accurate_estimate(beside_large(1e100), 380) is none
  found = accurate_estimate(beside_large(1e100), 395) else panic("there are enough places")
  expect found.state[1].is_near(2.0 / 3.0, 1e-15)
}

expect affordable_places(1000, 1000) > 1330

test "what can't be told from 0 is returned as 0" {
  // The second unknown is 0, and nothing is left over. The columns are at right angles.
  slopes = Grid { height: 3, width: 2, values: [3.0, 5.0, 7.0, 0.0, 5.0, -3.0] }
  noise = Whitener.of_deviations([0.3, each(0.7, 1e-40), 0.3])
  Solution { state, misfit, covariance } = solve(slopes, [3.0, 7.0, 5.0], noise)
  expect state == [1.0, 0.0] and misfit == 0.0 and covariance.at(0, 1) == 0.0
}

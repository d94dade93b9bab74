test "either kind of noise divides each value by its deviation, in 32 digits or to any places" {
  noise = each(
    Whitener.of_deviations([3.0, 0.625]),
    Whitener.of_covariance(Grid { height: 2, width: 2, values: [9.0, 0.0, 0.0, 0.390625] }),
  )
  expect noise.whiten([6.0, -5.0], shift: 1) == [Wide(4.0), Wide(-16.0)]

  whitened = noise.to_places(200).whiten([6.0, -5.0], shift: 1)
  expect whitened == Wholes.of([4.0, -16.0].map(value => fixed.of_float(value, 200)))
}

test "correlated noise takes from each value what those before it predict" {
  // The factor is [[2, 0], [1, 3]].
  noise = Whitener.of_covariance(Grid { height: 2, width: 2, values: [4.0, 2.0, 2.0, 10.0] })
  expect noise.whiten([4.0, -1.0], shift: 0) == [Wide(2.0), Wide(-1.0)]

  whitened = noise.to_places(200).whiten([4.0, -1.0], shift: 0)
  expect whitened == Wholes.of([2.0, -1.0].map(value => fixed.of_float(value, 200)))
}

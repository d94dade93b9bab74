const tiny: F64 = 1.0.ldexp(-80)

test "a sum and a product keep what a float would drop" {
  expect Wide(1.0).plus(Wide(tiny)).minus(Wide(1.0)) == Wide(tiny)
  expect Wide(tiny).plus(Wide(1.0)) == Wide { high: 1.0, low: tiny }

  step = 1.0.ldexp(-40)
  expect Wide(1.0 + step).times(Wide(1.0 - step)) == Wide { high: 1.0, low: -tiny }
}

test "division and square roots are undone to 31 digits" {
  number = Wide(each(1e-100, 0.1, 2.0, 3e100)).per(Wide(7.0))
  divisor = Wide(each(-3.0, 0.7, 1e20)).per(Wide(11.0))
  expect number.low != 0.0 and divisor.low != 0.0

  tolerance = 2.0 * wide_epsilon * number.high
  expect number.per(divisor).times(divisor).minus(number).high.abs() <= tolerance
  expect number.sqrt().times(number.sqrt()).minus(number).high.abs() <= tolerance
}

test "rows of numbers keep their digits too" {
  var row = [Wide(1.0), Wide(2.0)]
  subtract_multiple(edit row, Wide(tiny), [Wide(3.0), Wide(-1.0)])
  expect row == [Wide { high: 1.0, low: -3.0 * tiny }, Wide { high: 2.0, low: tiny }]
  expect dot(row, [Wide(2.0), Wide(-1.0)]) == Wide(-7.0 * tiny)
}

expect Wide { high: 1.0, low: tiny }.shifted(80) == Wide { high: 1.0 / tiny, low: 1.0 }
expect not Wide(1e200).times(Wide(1e200)).rounded().is_finite()
expect "{Wide(0.0).negated().rounded()}" == "0"

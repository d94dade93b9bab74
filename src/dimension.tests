import ../units { hertz, meter, one, radian, second }

expect radian != one
expect meter.per(meter) == one
expect meter.per(second).exponent(:time) == Exponent.whole(-1)

test "a noise density has a fractional exponent, which its square loses" {
  density = meter.per(second).per(hertz.power(1, 2))
  expect "{density}" == "m/s^(1/2)"
  expect density.power(2).times(hertz) == meter.per(second).power(2)
}

test "three cube roots make the whole" {
  root = meter.power(1, 3)
  expect root.times(root).times(root) == meter
}

test "a huge power doesn't overflow" {
  huge = meter.power(Int.max_value()).power(4)
  expect "{huge}" == "m^36893488147419103228"
  expect huge.power(1, 4).power(1, Int.max_value()) == meter
}

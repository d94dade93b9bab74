import ../units { meter, one, radian, second }

expect Quantity(3.0, meter).plus(Quantity(2.0, meter)) == Quantity(5.0, meter)
expect Quantity(3.0, meter).minus(Quantity(2.0, meter)) == Quantity(1.0, meter)
expect "{Quantity(3.0, meter).times(Quantity(2.0, second))}" == "6 m s"
expect "{Quantity(3.0, meter).per(Quantity(2.0, second))}" == "1.5 m/s"
expect "{Quantity(9.0, second).sqrt()}" == "3 s^(1/2)"
expect "{Quantity(0.5, one)}" == "0.5"

expect Quantity(3.0, meter).value_in(meter) == 3.0
expect Quantity(3.0, meter).value_in(second) fails Unlike { left: meter, right: second }

test "even a zero can't be added to another dimension" {
  expect Quantity(1.0, meter).plus(Quantity(0.0, radian)) fails Unlike {
    left: meter,
    right: radian,
  }

  expect "{Unlike { left: meter, right: radian }}" == "the dimensions m and rad differ"
}

test "the numbers follow plain arithmetic, whatever their signs" {
  (a, b) = (each(-6.0, 1.0), each(-4.0, 2.0))
  expect Quantity(a, meter).plus(Quantity(b, meter)).value == a + b
  expect Quantity(a, meter).minus(Quantity(b, meter)).value == a - b
  expect Quantity(a, meter).times(Quantity(b, second)).value == a * b
  expect Quantity(a, meter).per(Quantity(b, second)).value == a / b
}

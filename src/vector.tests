import ../units { meter, one, radian, second }
import ./errors { Position, Shape }

const speed = meter.per(second)

fn state() -> Vector { Vector.of([Quantity(3.0, meter), Quantity(2.0, speed)]) }

expect "{state()}" == "[3 m, 2 m/s]"

expect state().size() == 2
  and state().values() == [3.0, 2.0]
  and state().dimensions() == [meter, speed]

expect state().get(1) == Quantity(2.0, speed) and state().get(2) is none
expect state().as_column().shape() == Shape { rows: 2, columns: 1 }
expect Vector.of([]) fails :empty

test "vectors are added entry by entry" {
  expect "{state().plus(state())}" == "[6 m, 4 m/s]"
  expect "{state().minus(state())}" == "[0 m, 0 m/s]"
  expect state()
    .plus(Vector.of([Quantity(1.0, meter), Quantity(1.0, radian)])) fails :unlike_entries(
      Position { row: 1, column: 0 },
      speed,
      radian,
    )
}

expect "{state().scaled(Quantity(2.0, second))}" == "[6 m s, 4 m]"

expect "{state().outer(Vector.of([Quantity(1.0, one), Quantity(2.0, second)]))}"
  == "3 m    6 m s\n2 m/s  4 m"

test "a mixed vector has no length, but it has a distance under a covariance" {
  expect state().dot(state()) fails :unlike_terms(1, meter.power(2), speed.power(2))

  covariance = Matrix.covariance(Vector.of([Quantity(1.0, meter), Quantity(0.5, speed)]))
  expect "{covariance}" == "1 m^2    0 m^2/s\n0 m^2/s  0.25 m^2/s^2"
  expect state().dot(covariance.inverse().apply(state())) == Quantity(25.0, one)
}

test "a matrix maps a vector with its columns' dimensions, or any one multiple of them" {
  motion = Matrix([meter, speed], [meter, speed], [[1.0, 0.5], [0.0, 1.0]])
  expect "{motion.apply(state())}" == "[4 m, 2 m/s]"
  expect "{motion.apply(state().scaled(Quantity(1.0, second)))}" == "[4 m s, 2 m]"
  expect motion.transposed().apply(state()) fails :unlike_terms(1, meter, speed.per(second))
}

test "a matrix times its inverse leaves a vector unchanged" {
  sensor = Matrix([meter, radian], [meter, speed], [[1.0, 2.0], [1.0, 4.0]])
  reading = Vector.of([Quantity(5.0, meter), Quantity(0.25, radian)])
  expect sensor.times(sensor.inverse()).apply(reading) == reading
  expect sensor.inverse().times(sensor).apply(state()) == state()
}

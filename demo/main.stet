// A Kalman filter tracks a boat that's sailing along a straight channel. Its state is a position
// and a speed, and it's told the range and the bearing of the boat from a lighthouse on the shore.

import dimensioned { Matrix, Quantity, Vector }
import dimensioned/units { meter, one, radian, second }

const speed = meter.per(second)

// How far the lighthouse is from the channel, in meters.
const offset = 100.0

// A range in meters and a bearing in radians, every 2 seconds. The boat really starts at 0 m, and
// moves at 5 m/s.
const sightings: List<(F64, F64)> = [
  (100.9, 0.108),
  (101.2, 0.190),
  (105.1, 0.297),
  (107.2, 0.374),
  (112.3, 0.469),
  (116.2, 0.537),
]

data Estimate { state: Vector, covariance: Matrix }

// The blank is a zero, and gets the only dimension that fits, which is 1/s.
fn motion() -> Matrix {
  Matrix.from_table([[:given(1.0, one), :given(2.0, second)], [:blank, :given(1.0, one)]])
}

fn predict(estimate: Estimate) -> Estimate {
  step = motion()
  drift = Matrix.covariance(Vector.of([Quantity(0.1, meter), Quantity(0.1, speed)]))
  Estimate {
    state: step.apply(estimate.state),
    covariance: step.times(estimate.covariance).times(step.transposed()).plus(drift),
  }
}

fn correct(estimate: Estimate, sighting: Vector) -> Estimate {
  Estimate { state, covariance } = estimate
  position = state.entries()[0].value_in(meter)
  range = position.hypot(offset)
  expected = Vector.of([Quantity(range, meter), Quantity(position.atan2(offset), radian)])

  // How a sighting changes with the state. Its rows are a sighting's, and its columns a state's.
  slopes = Matrix(sighting.dimensions(), state.dimensions(), [
    [position / range, 0.0],
    [offset / (range * range), 0.0],
  ])

  noise = Matrix.covariance(Vector.of([Quantity(1.0, meter), Quantity(0.01, radian)]))
  spread = slopes.times(covariance).times(slopes.transposed()).plus(noise)
  gain = covariance.times(slopes.transposed()).times(spread.inverse())
  Estimate {
    state: state.plus(gain.apply(sighting.minus(expected))),
    covariance: covariance.minus(gain.times(slopes).times(covariance)),
  }
}

fn rounded(quantity: Quantity) -> Text { "{quantity.value.to_fixed(2)} {quantity.dimension}" }

fn show_mistakes(covariance: Matrix) {
  _ = motion().transposed().times(covariance) catch e {
    Console.print("A misplaced transpose: {e}")
  }

  _ = covariance.power(2) catch e { Console.print("A squared covariance: {e}") }
  _ = Matrix.from_table([
    [:given(1.0, one), :given(2.0, second)],
    [:given(0.0, second), :given(1.0, one)],
  ]) catch e {
    Console.print("A mislabeled table: {e}")
  }
}

fn main() {
  Console.print("The motion in one step:\n{motion()}\n")
  var estimate = Estimate {
    state: Vector.of([Quantity(0.0, meter), Quantity(0.0, speed)]),
    covariance: Matrix.covariance(Vector.of([Quantity(10.0, meter), Quantity(10.0, speed)])),
  }

  for index, (range, bearing) in sightings {
    sighting = Vector.of([Quantity(range, meter), Quantity(bearing, radian)])
    estimate = correct(predict(estimate), sighting)
    Console.print("After {2 * (index + 1)} s: {estimate.state.entries().map(rounded).join(", ")}")
  }

  Console.print("The area of uncertainty: {rounded(estimate.covariance.determinant().sqrt())}\n")
  show_mistakes(estimate.covariance)
}

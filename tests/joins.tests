// Compares joins with the tables that would be written out by hand.

import dimensioned { Dimension, Entry, JoinError, Matrix, Quantity, Shape, Vector }
import dimensioned/units { meter, one, radian, second }
import ./by_hand { Table, agrees, all_samples }
import ./helpers { expect_digits, meters, plain, plain_vector, speed }

fn single(value: F64, dimension: Dimension) -> Matrix { Matrix([dimension], [one], [[value]]) }

// Numbers that arithmetic wouldn't leave alone, or that `==` can't tell apart.
fn odd_numbers() -> List<F64> {
  [F64.from_bits(0x7ff8_0000_0000_0123), F64.infinity(), -F64.infinity(), -0.0, 5e-324]
}

fn bits_of(rows: [List<F64>]) -> List<List<u64>> { rows.map(row => row.map(value => value.bits())) }

// The join has to give what `from_table` gives for the whole table, even if that's a conflict.
fn expect_written_out(table: Table, join: fn() -> Matrix fails JoinError) {
  entries = table.map(row => row.map(cell => Entry.given(F64(cell.value), cell.halves.dimension())))
  expected = Matrix.from_table(entries) catch :conflict(conflict) {
    expect join() fails JoinError.conflict(found) and found == conflict
    return
  }

  expect join() == expected and agrees(join(), table)
}

test "one matrix above another is the table of the first's rows and then the second's" {
  (upper, lower, width) = each((1, 1, 1), (2, 1, 1), (1, 2, 2), (2, 1, 2), (1, 1, 3))
  bottoms = all_samples(lower, width)
  for top in all_samples(upper, width) {
    for bottom in bottoms {
      expect_written_out(top.table + bottom.table, () => top.matrix.above(bottom.matrix))
    }
  }
}

test "one matrix beside another is the table of the first's columns and then the second's" {
  (height, near, far) = each((1, 1, 1), (1, 2, 1), (2, 1, 2), (2, 2, 1), (3, 1, 1))
  rights = all_samples(height, far)
  for left in all_samples(height, near) {
    for right in rights {
      table = List.filled_by(height, i => left.table[i] + right.table[i])
      expect_written_out(table, () => left.matrix.beside(right.matrix))
    }
  }
}

test "a second sensor and then a third unknown are joined to the first" {
  positions = Matrix.from_table([
    [:given(1.0, one), :given(0.0, second)],
    [:given(1.0, one), :given(2.0, second)],
  ])
  slopes = positions.above(Matrix.from_table([[:given(0.0, second.inverse()), :given(1.0, one)]]))
  expect "{slopes}" == "1      0 s\n1      2 s\n0 1/s  1"

  measurements = meters([0.0, 10.0]).followed_by(Vector.of([Quantity(2.0, speed)]))
  expect "{measurements}" == "[0 m, 10 m, 2 m/s]"

  deviations = meters([1.0, 1.0]).followed_by(Vector.of([Quantity(1.0, speed)]))
  fit = slopes.fit(measurements, :deviations(deviations))
  state = Vector.of([Quantity(1.0, meter), Quantity(4.0, speed)])
  expect_digits(fit.state.as_column(), state.as_column())
  expect fit.misfit.is_near(6.0, 6e-9)

  squared = second.power(2)
  wider = slopes.beside(Matrix([squared, squared, second], [one], [[0.0], [2.0], [2.0]]))
  expect "{wider}" == "1      0 s  0 s^2\n1      2 s  2 s^2\n0 1/s  1    2 s"

  accelerating = state.followed_by(Vector.of([Quantity(3.0, meter.per(squared))]))
  expect "{wider.apply(accelerating)}" == "[1 m, 15 m, 10 m/s]"
}

test "a covariance is put together from its blocks, in either order" {
  range = single(4.0, meter.power(2))
  shared = single(2.0, meter.times(radian))
  bearing = single(10.0, radian.power(2))
  covariance = range.beside(shared).above(shared.beside(bearing))
  expect "{covariance}" == "4 m^2    2 m rad\n2 m rad  10 rad^2"
  expect range.above(shared).beside(shared.above(bearing)) == covariance
  expect_digits(covariance.factor(), Matrix([meter, radian], [one, one], [[2.0, 0.0], [1.0, 3.0]]))
}

test "sizes that differ are refused, with both shapes" {
  square = plain([[1.0, 2.0], [3.0, 4.0]])
  expect square.above(plain([[5.0, 6.0, 7.0]])) fails :different_widths(
    Shape { rows: 2, columns: 2 },
    Shape { rows: 1, columns: 3 },
  )
  expect square.beside(plain([[5.0], [6.0], [7.0]])) fails :different_heights(
    Shape { rows: 2, columns: 2 },
    Shape { rows: 3, columns: 1 },
  )
}

test "a matrix or a vector may be joined to itself" {
  row = Matrix.from_table([[:given(1.0, one), :given(2.0, second)]])
  expect "{row.above(row)}" == "1  2 s\n1  2 s"
  expect "{row.beside(row)}" == "1  2 s  1  2 s"

  vector = Vector.of([Quantity(1.0, one), Quantity(2.0, second)])
  expect "{vector.followed_by(vector)}" == "[1, 2 s, 1, 2 s]"
}

test "numbers are copied bit for bit" {
  (first, rest) = (odd_numbers(), odd_numbers().reversed())
  expect bits_of(plain([first]).above(plain([rest])).values()) == bits_of([first, rest])
  expect bits_of(plain([first]).beside(plain([rest])).values()) == bits_of([first + rest])
  expect bits_of([plain_vector(first).followed_by(plain_vector(rest)).values()])
    == bits_of([first + rest])
}

test "a NaN and an infinity keep their places and their dimensions" {
  joined = meters([F64.nan()]).followed_by(meters([F64.infinity(), 3.0]))
  expect joined.dimensions() == [meter, meter, meter]
  expect joined.values()[0].is_nan() and joined.values()[1..] == [F64.infinity(), 3.0]
}

fn refusal(join: fn() -> Matrix fails JoinError) -> Text {
  _ = join() catch e { return "{e}" }
  "accepted"
}

test "a refusal reads as a sentence, and is for sizes before dimensions" {
  timed = Matrix.from_table([[:given(1.0, one), :given(2.0, second)]])
  spaced = Matrix.from_table([[:given(3.0, one), :given(4.0, meter)]])
  expect refusal(() => timed.above(spaced))
    == "these dimensions conflict: (1, 1) is m, (0, 1) is s, (0, 0) is 1, (1, 0) is 1. "
      + "The others would make the first s"

  wide = plain([[5.0, 6.0, 7.0]])
  expect refusal(() => timed.above(wide)) == "a 1x2 matrix can't go above a 1x3 one"

  (short, tall) = (timed.transposed(), wide.transposed())
  expect refusal(() => short.beside(tall)) == "a 2x1 matrix can't go beside a 3x1 one"
}

test "a blank that was filled in keeps its dimension, and may be part of a conflict" {
  motion = Matrix.from_table([[:given(1.0, one), :given(2.0, second)], [:blank, :given(1.0, one)]])
  clashing = Matrix([second, meter], [one], [[3.0], [4.0]])
  expect refusal(() => motion.beside(clashing))
    == "these dimensions conflict: (1, 2) is m, (0, 2) is s, (0, 0) is 1, (1, 0) is 1/s. "
      + "The others would make the first 1"
  expect "{motion.beside(Matrix([second, one], [one], [[3.0], [4.0]]))}"
    == "1      2 s  3 s\n0 1/s  1    4"
}

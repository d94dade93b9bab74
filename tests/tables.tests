import dimensioned { Entry, Matrix, Position, RowSize }
import dimensioned/units { meter, one, radian, second }

fn refusal(table: [List<Entry>]) -> Text {
  _ = Matrix.from_table(table) catch e { return "{e}" }
  "accepted"
}

test "blanks get their dimensions from the other entries" {
  motion = Matrix.from_table([[:given(1.0, one), :given(0.5, second)], [:blank, :given(1.0, one)]])
  expect "{motion}" == "1      0.5 s\n0 1/s  1"

  sensor = Matrix.from_table([
    [:given(1.0, one), :given(2.0, second)],
    [:given(3.0, radian.per(meter)), :number(4.0)],
  ])
  expect "{sensor}" == "1        2 s\n3 rad/m  4 s rad/m"
}

test "a table that fits no pattern is refused with a loop" {
  expect refusal([[:given(1.0, one), :given(0.5, second)], [:given(0.0, second), :given(1.0, one)]])
    == "these entries conflict: (1, 1) is 1, (0, 1) is s, (0, 0) is 1, (1, 0) is s. "
      + "The others would make the first s^2"
}

test "a loop can be longer than a rectangle" {
  fine: Entry = :given(1.0, one)
  expect refusal([[fine, fine, :blank], [:blank, fine, fine], [:given(1.0, meter), :blank, fine]])
    == "these entries conflict: (1, 2) is 1, (2, 2) is 1, (2, 0) is m, (0, 0) is 1, (0, 1) is 1, "
      + "(1, 1) is 1. The others would make the first 1/m"
}

test "a blank that nothing decides isn't guessed" {
  expect refusal([[:given(1.0, meter), :blank], [:blank, :given(1.0, second)]])
    == "entry (0, 1) needs a dimension, since the others don't decide it"
  expect Matrix.from_table([[:number(1.0)]]) fails :undetermined(Position { row: 0, column: 0 })
}

test "a table has to be a rectangle with something in it" {
  expect refusal([]) == "there has to be at least one entry"
  expect Matrix.from_table([[], []]) fails :empty
  expect Matrix.from_table([[], [:blank]]) fails :wrong_row_size(RowSize {
    row: 1,
    found: 1,
    expected: 0,
  })

  expect refusal([[:blank, :blank], [:blank]]) == "row 1 has 1 entry, and should have 2"
}

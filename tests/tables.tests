// Makes matrices from tables that are written out, and from every small table.

import dimensioned { Conflict, Entry, Matrix, Position, Quantity, RowSize }
import dimensioned/units { meter, one, radian, second }

fn refusal(table: [List<Entry>]) -> Text {
  _ = Matrix.from_table(table) catch e { return "{e}" }
  "accepted"
}

test "blanks get their dimensions from the other entries" {
  motion = Matrix.from_table([[:given(1.0, one), :given(0.5, second)], [:blank, :given(1.0, one)]])
  expect "{motion}" == "1      0.5 s\n0 1/s  1"

  sensor = Matrix.from_table([
    [:given(1.0, one), :given(2.0, second)],
    [:given(3.0, radian.per(meter)), :number(4.0)],
  ])
  expect "{sensor}" == "1        2 s\n3 rad/m  4 s rad/m"
}

test "a table that fits no pattern is refused with a loop" {
  expect refusal([[:given(1.0, one), :given(0.5, second)], [:given(0.0, second), :given(1.0, one)]])
    == "these dimensions conflict: (1, 1) is 1, (0, 1) is s, (0, 0) is 1, (1, 0) is s. "
      + "The others would make the first s^2"
}

test "a loop can be longer than a rectangle" {
  fine: Entry = :given(1.0, one)
  expect refusal([[fine, fine, :blank], [:blank, fine, fine], [:given(1.0, meter), :blank, fine]])
    == "these dimensions conflict: (1, 2) is 1, (2, 2) is 1, (2, 0) is m, (0, 0) is 1, (0, 1) is 1, "
      + "(1, 1) is 1. The others would make the first 1/m"
}

test "a blank that nothing decides isn't guessed" {
  expect refusal([[:given(1.0, meter), :blank], [:blank, :given(1.0, second)]])
    == "entry (0, 1) needs a dimension, since the others don't decide it"
  expect Matrix.from_table([[:number(1.0)]]) fails :undetermined(Position { row: 0, column: 0 })
}

test "a table has to be a rectangle with something in it" {
  expect refusal([]) == "there has to be at least one entry"
  expect Matrix.from_table([[], []]) fails :empty
  expect Matrix.from_table([[], [:blank]]) fails :wrong_row_size(RowSize {
    row: 1,
    found: 1,
    expected: 0,
  })

  expect refusal([[:blank, :blank], [:blank]]) == "row 1 has 1 entry, and should have 2"
}

// A table of the exponents of length, where none is a blank.
type Exponents = List<List<Int?>>

fn entries_of(exponents: Exponents) -> List<List<Entry>> {
  exponents.map(row => row.map(cell => if cell is some(n) {
    Entry.given(1.0, meter.power(n))
  } else {
    Entry.blank
  }))
}

// Finds the ways to fill in a table, by keeping the first row's exponent at 0 and trying every one
// for the other rows. The range is wide enough for a table of zeros and ones, and to show that a
// free row is free.
fn completions(exponents: Exponents) -> List<Exponents> {
  var choices: List<List<Int>> = [[0]]
  for _ in 1..exponents.size {
    choices = choices.flat_map(
      rows => List.filled_by(2 * exponents.size - 1, n => rows + [n - exponents.size + 1])
    )
  }

  choices.filter_map(rows => completion(exponents, rows))
}

// A column with no given entry stays blank.
fn completion(exponents: Exponents, rows: [Int]) -> Exponents? {
  var columns = List<Int?>.filled(exponents[0].size, none)
  for i, row in exponents {
    for j, cell in row {
      exponent = cell else continue
      if columns[j] is some(column) and column != rows[i] - exponent { return none }
      columns[j] = rows[i] - exponent
    }
  }

  rows.map(row => columns.map(column => column.map(known => row - known)))
}

fn expect_real_loop(conflict: Conflict, exponents: Exponents) {
  positions = conflict.entries.map(entry => entry.position)
  expect positions.size >= 4
    and positions.size % 2 == 0
    and Set.of(positions).size == positions.size

  var implied = 0
  for k, at in positions {
    next = positions[(k + 1) % positions.size]
    expect if k % 2 == 0 { at.column == next.column } else { at.row == next.row }
    exponent = exponents[at.row][at.column] else panic("the loop has a blank")
    expect conflict.entries[k].dimension == meter.power(exponent)
    if k > 0 {
      implied += if k % 2 == 1 { exponent } else { -exponent }
    }
  }

  expect conflict.implied == meter.power(implied)
    and conflict.implied != conflict.entries[0].dimension
}

fn expect_right_answer(exponents: Exponents) {
  found = completions(exponents)
  matrix = Matrix.from_table(entries_of(exponents)) catch e {
    match e {
      :conflict(conflict) => {
        expect found.is_empty()
        expect_real_loop(conflict, exponents)
      }
      :undetermined(at) => {
        fillings = found.map(table => table[at.row][at.column])
        expect fillings.any(filling => filling is none or filling != fillings[0])
      }
      else => panic("{e}")
    }

    return
  }

  expect found.size == 1
  for i, row in found[0] {
    for j, cell in row {
      exponent = cell else panic("a blank was guessed")
      value = if exponents[i][j] is none { 0.0 } else { 1.0 }
      expect matrix.get(i, j) == Quantity(value, meter.power(exponent))
    }
  }
}

test "every small table gets the answer that a search gives" {
  (height, width) = each((1, 3), (3, 1), (2, 4), (4, 2), (3, 3))
  for code in 0..3.pow(height * width) {
    digit_cells: [Int?; 3] = [none, 0, 1]
    expect_right_answer(
      List.filled_by(
        height,
        i => List.filled_by(width, j => digit_cells[code / 3.pow(i * width + j) % 3]),
      )
    )
  }
}

test "a conflict is found around a loop through every row and column" {
  size = 200
  var exponents = List.filled(size, List<Int?>.filled(size, none))
  for i in 0..size {
    exponents[i][i] = i
    exponents[i][(i + 1) % size] = if i == 7 { 0 } else { i }
  }

  _ = Matrix.from_table(entries_of(exponents)) catch :conflict(conflict) {
    expect conflict.entries.size == 2 * size
    expect_real_loop(conflict, exponents)
    return
  }

  panic("the table was accepted")
}

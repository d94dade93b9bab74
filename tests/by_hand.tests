// Matrix arithmetic as it's done by hand, with a dimension written beside every number. It knows
// nothing of patterns, and calls the package only to convert to and from its types.

import dimensioned { Dimension, Matrix, Quantity }
import dimensioned/units { meter, second }

// The exponents of length and time, counted in halves.
pub data Halves { length: Int, time: Int }

pub data Cell { value: Int, halves: Halves }
pub type Table = List<List<Cell>>

pub fn Halves.plus(self, other: Halves) -> Halves {
  Halves { length: @length + other.length, time: @time + other.time }
}

pub fn Halves.minus(self, other: Halves) -> Halves {
  Halves { length: @length - other.length, time: @time - other.time }
}

pub fn Halves.dimension(self) -> Dimension { meter.power(@length, 2).times(second.power(@time, 2)) }

pub fn Cell.quantity(self) -> Quantity { Quantity(F64(@value), @halves.dimension()) }

pub fn Cell.times(self, other: Cell) -> Cell {
  Cell { value: @value * other.value, halves: @halves.plus(other.halves) }
}

// Returns none if the cells don't all have one dimension.
pub fn total(cells: [Cell]) -> Cell? {
  if cells.any(cell => cell.halves != cells[0].halves) { return none }
  Cell { value: cells.sum(cell => cell.value), halves: cells[0].halves }
}

pub fn sum(left: Table, right: Table) -> Table? {
  if left.size != right.size or left[0].size != right[0].size { return none }
  table_of(left.size, left[0].size, (i, j) => total([left[i][j], right[i][j]]))
}

pub fn product(left: Table, right: Table) -> Table? {
  if left[0].size != right.size { return none }
  table_of(
    left.size,
    right[0].size,
    (i, j) => total(List.filled_by(right.size, k => left[i][k].times(right[k][j]))),
  )
}

// Expands along the first row. Returns none if the terms are unlike.
pub fn determinant(table: Table) -> Cell? {
  if table.is_empty() {
    return Cell { value: 1, halves: Halves { length: 0, time: 0 } }
  }

  var terms = List<Cell>()
  for j, cell in table[0] {
    term = cell.times(try determinant(without(table, 0, j)))
    terms.push(Cell { ..term, value: if j % 2 == 0 { term.value } else { -term.value } })
  }

  total(terms)
}

pub fn without(table: Table, row: Size, column: Size) -> Table {
  (table[..row] + table[row + 1..]).map(cells => cells[..column] + cells[column + 1..])
}

fn table_of(height: Size, width: Size, cell_at: fn(Size, Size) -> Cell?) -> Table? {
  var table = Table()
  for i in 0..height {
    table.push([])
    for j in 0..width { table[i].push(try cell_at(i, j)) }
  }

  table
}

// A matrix, and the same entries written out.
pub data Sample { matrix: Matrix, table: Table }

// There are only a few choices, so that the dimensions of two samples often fit together.
const choices: List<Halves> = [
  Halves { length: 0, time: 0 },
  Halves { length: 2, time: -1 },
  Halves { length: 4, time: -2 },
]

// All the lists of `size` dimensions.
pub fn all_sides(size: Size) -> List<List<Halves>> {
  if size == 0 { return [[]] }
  all_sides(size - 1).flat_map(side => choices.map(halves => side + [halves]))
}

pub fn sample(rows: [Halves], columns: [Halves], value_at: fn(Size, Size) -> Int) -> Sample {
  table = List.filled_by(rows.size, i => List.filled_by(columns.size, j => Cell {
    value: value_at(i, j),
    halves: rows[i].minus(columns[j]),
  }))

  matrix = Matrix.filled_by(
    rows.map(row => row.dimension()),
    columns.map(column => column.dimension()),
    (i, j) => F64(table[i][j].value),
  )
  Sample { matrix, table }
}

// A sample for each way of choosing the dimensions of a matrix of this size.
pub fn all_samples(height: Size, width: Size) -> List<Sample> {
  var samples = List<Sample>()
  for rows in all_sides(height) {
    for columns in all_sides(width) {
      samples.push(
        sample(rows, columns, (i, j) => (samples.size + 3 * i * i + i * j + 5 * j) % 7 - 3)
      )
    }
  }

  samples
}

pub fn agrees(matrix: Matrix, table: Table) -> Bool {
  if matrix.shape().rows != table.size or matrix.shape().columns != table[0].size { return false }
  for i, row in table {
    for j, cell in row {
      if matrix.get(i, j) != cell.quantity() { return false }
    }
  }

  true
}

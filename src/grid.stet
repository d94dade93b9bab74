// The numbers of a matrix, without its dimensions.

// The values are stored row by row.
internal data Grid { height: Size, width: Size, values: List<F64> }

internal fn Grid.filled_by(height: Size, width: Size, value_at: fn(Size, Size) -> F64) -> Grid {
  var values = List<F64>()
  values.reserve(height * width)
  for row in 0..height {
    for column in 0..width { values.push(value_at(row, column)) }
  }

  Grid { height, width, values }
}

internal fn Grid.at(self, row: Size, column: Size) -> F64 { @values[row * @width + column] }

internal fn Grid.row(self, row: Size) -> [F64] { @values[row * @width..(row + 1) * @width] }

internal fn Grid.transposed(self) -> Grid {
  Grid.filled_by(@width, @height, (row, column) => @at(column, row))
}

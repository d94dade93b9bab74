// The numbers of a matrix, without its dimensions.

import ./errors { Position }

// The values are stored row by row.
internal data Grid { height: Size, width: Size, values: List<F64> }
  where values.size == height * width

internal fn Grid.filled_by(height: Size, width: Size, value_at: fn(Size, Size) -> F64) -> Grid {
  var values = List<F64>()
  values.reserve(height * width)
  for row in 0..height {
    for column in 0..width { values.push(value_at(row, column)) }
  }

  Grid { height, width, values }
}

internal fn Grid.at(self, row: Size, column: Size) -> F64 { @values[row * @width + column] }

internal fn Grid.row(self, row: Size) -> [F64] { @values[row * @width..(row + 1) * @width] }

internal fn Grid.columns(self) -> List<List<F64>> {
  List.filled_by(@width, column => List.filled_by(@height, row => @at(row, column)))
}

internal fn Grid.is_finite(self) -> Bool { @values.all(value => value.is_finite()) }

// Finds the first NaN or infinity, by rows.
internal fn Grid.find_not_finite(self) -> Position? {
  index = try @values.find_where(value => not value.is_finite())
  Position { row: index / @width, column: index % @width }
}

internal fn Grid.diagonal_sum(self) -> F64 {
  var total = 0.0
  for k in 0..@height { total += @at(k, k) }
  total
}

internal fn Grid.transposed(self) -> Grid {
  Grid.filled_by(@width, @height, (row, column) => @at(column, row))
}

// This grid has each of the block's numbers, moved down by `top` and across by `left`.
internal spec fn Grid.has_block(self, block: Grid, top: Int, left: Int) -> Bool {
  0 <= top <= @height - block.height
    and 0 <= left <= @width - block.width
    and every i in 0..block.height {
      every j in 0..block.width {
        identical(@values[(top + i) * @width + left + j], block.values[i * block.width + j])
      }
    }
}

internal fn Grid.above(self, bottom: Grid) -> Grid {
  require @width == bottom.width
  claim result.has_block(self, 0, 0), result.has_block(bottom, @height, 0)

  Grid { height: @height + bottom.height, width: @width, values: @values + bottom.values }
}

internal fn Grid.beside(self, right: Grid) -> Grid {
  require @height == right.height
  claim result.has_block(self, 0, 0), result.has_block(right, 0, @width)

  width = @width + right.width
  var values = List<F64>()
  values.reserve(@height * width)
  for row in 0..@height {
    invariant values.size == row * width

    values.extend(@row(row))
    values.extend(right.row(row))
  }

  Grid { height: @height, width, values }
}

internal fn Grid.map(self, change: fn(F64) -> F64) -> Grid {
  Grid { height: @height, width: @width, values: @values.map(change) }
}

internal fn Grid.combine(self, other: Grid, merge: fn(F64, F64) -> F64) -> Grid {
  require @height == other.height, @width == other.width

  Grid.filled_by(@height, @width, (row, column) => merge(@at(row, column), other.at(row, column)))
}

internal fn Grid.times(self, right: Grid) -> Grid {
  require @width == right.height

  width = right.width
  var values = List.filled(@height * width, 0.0)
  for row in 0..@height {
    for k, factor in @row(row) {
      add_multiple(edit values[row * width..(row + 1) * width], factor, right.row(k))
    }
  }

  Grid { height: @height, width, values }
}

internal fn Grid.identity(size: Size) -> Grid {
  Grid.filled_by(size, size, (row, column) => if row == column { 1.0 } else { 0.0 })
}

// This takes about log n products, by squaring once for each bit of n after the highest.
internal fn Grid.power(self, n: u64) -> Grid {
  require @height == @width

  if n == 0 { return Grid.identity(@height) }
  var product = copy self
  for bit in reverse 0..63 - Int(n.leading_zeros()) {
    product = product.times(product)
    if (n >> bit) & 1 == 1 { product = product.times(self) }
  }

  product
}

// Working a whole row at a time reads memory in order, and lets the compiler use vectors.
internal fn add_multiple(edit target: [F64], factor: F64, source: [F64]) {
  require target.size == source.size

  for i, value in source { target[i] += factor * value }
}

internal fn unsigned_dot(row: [F64], weights: [F64]) -> F64 {
  var total = 0.0
  for i, value in row { total += value.abs() * weights[i] }
  total
}

// A matrix is a pattern of dimensions and a grid of numbers. Each operation works out the pattern
// first, which refuses what makes no sense, and then does plain arithmetic on the grid.

import unicode
import ../model/powers
import ./cholesky { Cholesky }
import ./dimension { Dimension }
import ./elimination
import ./entries { Entry, fits, is_rectangle, is_undetermined }
import ./errors { EstimateError, JoinError, MatrixError, RowCount, RowSize, Shape, TableError }
import ./fit_dimensions { are_alike, are_deviations_of, is_state_for, is_symmetric, slopes_agree }
import ./grid { Grid }
import ./inference
import ./joins { is_above, is_beside, is_conflict_between }
import ./least_squares
import ./loops { is_conflict, is_implied }
import ./pattern { Pattern, can_multiply }
import ./quantity { Quantity }
import ./vector { Vector, is_outer_product }
import ./whitening { Whitener }

pub type Matrix { internal readonly pattern: Pattern, grid: Grid }
  where grid.height == pattern.rows.size and grid.width == pattern.columns.size

pub Matrix is Equal

// Makes a matrix from its rows of entries. It finds a dimension for each row and column that fits
// all those that are given, and fills in the blanks from them.
pub fn Matrix.from_table(table: [List<Entry>]) -> Matrix fails TableError {
  claim if succeeds { fits(result.pattern, table) }
  claim if succeeds {
    every other: Pattern {
      if fits(other, table) { result.pattern.is_like(other) }
    }
  }

  claim if fails :conflict(conflict) {
    is_conflict(table, conflict.entries) and is_implied(conflict.entries, conflict.implied)
  }

  claim if fails :conflict(_) {
    every other: Pattern { not fits(other, table) }
  }

  claim if fails :undetermined(at) { is_undetermined(table, at) }
  claim if fails :undetermined(_) {
    any other: Pattern { fits(other, table) }
  }

  claim (succeeds or fails :conflict(_) or fails :undetermined(_)) == is_rectangle(table)

  // Only a table too large for any memory could overflow the grid's size.
  claim never panics except [Grid.filled_by, "deep recursion"]
  claim terminates

  first_row = table.first() else fail :empty
  width = first_row.size
  check_row_sizes(table, width)
  if width == 0 { fail :empty }
  Matrix {
    pattern: inference.find_pattern(table, width),
    grid: Grid.filled_by(table.size, width, (row, column) => table[row][column].value()),
  }
}

// Makes a matrix whose entry in row i and column j is `values[i][j]`, with the dimension
// `rows[i]` per `columns[j]`. It maps vectors with the dimensions `columns` to ones with `rows`.
pub fn Matrix.new(rows: [Dimension], columns: [Dimension], values: [List<F64>]) -> Matrix
    fails TableError {
  claim succeeds
    == (rows.size > 0
      and columns.size > 0
      and values.size == rows.size
      and every row in values { row.size == columns.size })
  claim if succeeds { result.pattern.has_ratios(rows, columns) }

  if values.size != rows.size {
    fail :wrong_row_count(RowCount { found: values.size, expected: rows.size })
  }

  check_row_sizes(values, columns.size)
  Matrix.filled_by(rows, columns, (row, column) => values[row][column])
}

// Like `new`, but gets each number by calling `value_at` with its row and column.
pub fn Matrix.filled_by(
  rows: [Dimension],
  columns: [Dimension],
  value_at: fn(Size, Size) -> F64,
) -> Matrix fails TableError {
  claim succeeds == (rows.size > 0 and columns.size > 0)
  claim if succeeds { result.pattern.has_ratios(rows, columns) }

  if rows.is_empty() or columns.is_empty() { fail :empty }
  Matrix {
    pattern: Pattern(rows, columns),
    grid: Grid.filled_by(rows.size, columns.size, value_at),
  }
}

// The matrix that leaves a vector with these dimensions unchanged.
pub fn Matrix.identity(dimensions: [Dimension]) -> Matrix fails TableError {
  claim succeeds == (dimensions.size > 0)
  claim if succeeds { result.pattern.has_ratios(dimensions, dimensions) }

  Matrix.filled_by(dimensions, dimensions, (row, column) => if row == column { 1.0 } else { 0.0 })
}

// The covariance of independent errors with these standard deviations.
pub fn Matrix.covariance(deviations: Vector) -> Matrix {
  claim is_outer_product(result.pattern, deviations, deviations)

  products = deviations.outer(deviations)
  size = deviations.size()
  Matrix {
    ..products,
    grid: Grid.filled_by(size, size, (row, column) => if row == column {
      products.grid.at(row, row)
    } else {
      0.0
    }),
  }
}

fn check_row_sizes<T>(table: [List<T>], expected: Size) fails TableError {
  if table.find_where(row => row.size != expected) is some(row) {
    fail :wrong_row_size(RowSize { row, found: table[row].size, expected })
  }
}

pub fn Matrix.shape(self) -> Shape {
  claim @pattern.has_size(result.rows, result.columns)

  @pattern.shape()
}

// These are the dimensions of the entries in the first column.
pub fn Matrix.row_dimensions(self) -> [Dimension] {
  claim @pattern.has_ratios(result, @column_dimensions())

  @pattern.rows
}

// Only the ratios of rows to columns matter, so they're all scaled to make the first column's 1.
pub fn Matrix.column_dimensions(self) -> [Dimension] { @pattern.columns }

// Rows and columns count from 0. Returns none for a place outside the matrix.
pub fn Matrix.get(self, row: Int, column: Int) -> Quantity? {
  claim (result is not none)
    == (0 <= row < @pattern.rows.size and 0 <= column < @pattern.columns.size)
  claim if result is some(entry) { entry.dimension.exact() == @pattern.entry(row, column) }

  if 0 <= row < @grid.height and 0 <= column < @grid.width { @at(row, column) } else { none }
}

internal fn Matrix.at(self, row: Size, column: Size) -> Quantity {
  Quantity(@grid.at(row, column), @pattern.at(row, column))
}

// This matrix has each of the block's numbers, moved down by `top` and across by `left`.
internal spec fn Matrix.has_numbers_of(self, block: Matrix, top: Int, left: Int) -> Bool {
  @grid.has_block(block.grid, top, left)
}

// The bare numbers, row by row.
pub fn Matrix.values(self) -> List<List<F64>> {
  List.filled_by(@grid.height, row => copy @grid.row(row))
}

pub fn Matrix.transposed(self) -> Matrix {
  claim result.pattern.is_transpose_of(@pattern)

  Matrix { pattern: @pattern.transposed(), grid: @grid.transposed() }
}

// This matrix's rows, and then the other's. It's refused if no pattern fits the entries of both.
pub fn Matrix.above(self, bottom: Matrix) -> Matrix fails JoinError {
  claim if succeeds { is_above(result.pattern, @pattern, bottom.pattern) }
  claim if succeeds {
    result.has_numbers_of(self, 0, 0) and result.has_numbers_of(bottom, @grid.height, 0)
  }

  claim (succeeds or fails :conflict(_)) == (@shape().columns == bottom.shape().columns)
  claim if fails :conflict(conflict) {
    is_conflict_between(conflict, @pattern, bottom.pattern, @grid.height, 0)
  }

  claim if fails {
    every whole: Pattern { not is_above(whole, @pattern, bottom.pattern) }
  }

  Matrix { pattern: joins.above(@pattern, bottom.pattern), grid: @grid.above(bottom.grid) }
}

// This matrix's columns, and then the other's. It's refused if no pattern fits the entries of both.
pub fn Matrix.beside(self, right: Matrix) -> Matrix fails JoinError {
  claim if succeeds { is_beside(result.pattern, @pattern, right.pattern) }
  claim if succeeds {
    result.has_numbers_of(self, 0, 0) and result.has_numbers_of(right, 0, @grid.width)
  }

  claim (succeeds or fails :conflict(_)) == (@shape().rows == right.shape().rows)
  claim if fails :conflict(conflict) {
    is_conflict_between(conflict, @pattern, right.pattern, 0, @grid.width)
  }

  claim if fails {
    every whole: Pattern { not is_beside(whole, @pattern, right.pattern) }
  }

  Matrix { pattern: joins.beside(@pattern, right.pattern), grid: @grid.beside(right.grid) }
}

pub fn Matrix.plus(self, other: Matrix) -> Matrix fails MatrixError {
  claim succeeds == @pattern.is_like(other.pattern)
  claim if succeeds { identical(result.pattern, @pattern) }

  @pattern.check_like(other.pattern)
  Matrix { pattern: @pattern, grid: @grid.combine(other.grid, (a, b) => a + b) }
}

pub fn Matrix.minus(self, other: Matrix) -> Matrix fails MatrixError {
  claim succeeds == @pattern.is_like(other.pattern)
  claim if succeeds { identical(result.pattern, @pattern) }

  @pattern.check_like(other.pattern)
  Matrix { pattern: @pattern, grid: @grid.combine(other.grid, (a, b) => a - b) }
}

// Multiplies every entry by a quantity.
pub fn Matrix.scaled(self, factor: Quantity) -> Matrix {
  claim result.pattern.is_scaled(@pattern, factor.dimension)

  Matrix {
    pattern: @pattern.scaled(factor.dimension),
    grid: @grid.map(value => value * factor.value),
  }
}

// The matrix product. It's refused if one of its entries would be a sum of unlike terms.
pub fn Matrix.times(self, right: Matrix) -> Matrix fails MatrixError {
  claim succeeds == can_multiply(@pattern, right.pattern)
  claim if succeeds { result.pattern.is_product_of(@pattern, right.pattern) }

  Matrix { pattern: @pattern.times(right.pattern), grid: @grid.times(right.grid) }
}

// The product of this matrix and a vector.
pub fn Matrix.apply(self, input: Vector) -> Vector fails MatrixError {
  claim succeeds == can_multiply(@pattern, input.column.pattern)
  claim if succeeds {
    result.column.pattern.is_product_of(@pattern, input.column.pattern)
  }

  vector.product(self, input)
}

// The dimensions of any square matrix allow an inverse, though its numbers may not.
pub fn Matrix.inverse(self) -> Matrix fails MatrixError {
  claim if @pattern.is_square() {
    succeeds or fails :singular or fails :not_finite
  } else {
    fails :not_square(_)
  }

  claim if succeeds { result.pattern.is_inverse_of(@pattern) }

  pattern = @pattern.inverse()
  Matrix { pattern, grid: elimination.inverse(@grid) }
}

// Multiplies a square matrix by itself n times, or its inverse if n is negative. Its whole diagonal
// has to have one dimension, unless n is 1 or -1, which take no product.
pub fn Matrix.power(self, n: Int) -> Matrix fails MatrixError {
  claim if n >= 2 or n == 0 { succeeds == can_multiply(@pattern, @pattern) }
  claim if n <= -2 {
    (succeeds or fails :singular or fails :not_finite) == can_multiply(@pattern, @pattern)
  }

  claim if n == 1 { succeeds == @pattern.is_square() }
  claim if n == -1 {
    (succeeds or fails :singular or fails :not_finite) == @pattern.is_square()
  }

  claim if n != 1 and n != -1 and succeeds { result.pattern.is_power_of(@pattern, n) }
  claim if n == 1 and succeeds { identical(result, self) }
  claim if n == -1 and succeeds { result.pattern.is_inverse_of(@pattern) }

  if n == -1 { return @inverse() }
  if n == 1 and @grid.height == @grid.width { return self }
  pattern = @pattern.power(n)
  count = u64(i128(n).abs())
  Matrix {
    pattern,
    grid: if n < 0 { elimination.inverse(@grid).power(count) } else { @grid.power(count) },
  }
}

// Every square matrix has a determinant. Its value is NaN if an entry is NaN or infinite.
pub fn Matrix.determinant(self) -> Quantity fails MatrixError {
  claim succeeds == @pattern.is_square()
  claim if succeeds {
    result.dimension.exact() == @pattern.diagonal_product(@pattern.rows.size)
  }

  dimension = @pattern.determinant()
  Quantity(elimination.determinant(@grid), dimension)
}

// The lower triangle that gives this covariance when it's multiplied by its own transpose. Row i
// has the dimension of deviation i, so applying it to pure numbers turns them into noise.
pub fn Matrix.factor(self) -> Matrix fails EstimateError {
  claim if fails EstimateError(e) {
    e.fault() == if is_symmetric(@pattern) { :noise_numbers } else { :sizes_or_dimensions }
  }

  claim if succeeds {
    is_symmetric(@pattern) and result.pattern.has_size(@pattern.rows.size, @pattern.rows.size)
  }

  claim if succeeds {
    every i in 0..@pattern.rows.size {
      every j in 0..@pattern.rows.size { result.pattern.entry(i, j) == @pattern.entry(i, i).sqrt() }
    }
  }

  rows = fit_dimensions.deviation_dimensions(@pattern)
  prove every row in rows { row.exact().per(powers.one()) == row.exact() } by {
    powers.dividing_by_one(row.exact())
  }

  factor = Cholesky.of(@grid)
  Matrix {
    pattern: Pattern(rows, List.filled(rows.size, Dimension.one())),
    grid: Grid.filled_by(rows.size, rows.size, (row, column) => factor.at(row, column)),
  }
}

// How far a vector is from zero under this covariance: its dot product with the inverse applied to
// it. That's a pure number, and is known as the squared Mahalanobis distance.
pub fn Matrix.squared_distance(self, input: Vector) -> F64 fails EstimateError {
  spec makes_sense = are_deviations_of(input.dimensions(), @pattern)

  claim if succeeds { makes_sense }
  claim if fails EstimateError(e) and e.fault() != :noise_numbers {
    (e.fault() == :sizes_or_dimensions) == not makes_sense
  }

  deviations = fit_dimensions.deviation_dimensions(@pattern)
  whitener = Whitener.of_covariance(@grid)
  fit_dimensions.check_deviations(input.dimensions(), deviations)
  least_squares.squared_distance(input.values(), whitener)
}

// The errors in some measurements. If they're independent, their standard deviations are enough.
pub type Noise = covariance(Matrix) | deviations(Vector)

spec fn Noise.suits(self, measurements: [Dimension]) -> Bool {
  match self {
    :covariance(matrix) => are_deviations_of(measurements, matrix.pattern)
    :deviations(given) => are_alike(measurements, given.dimensions())
  }
}

// `misfit` is the squared distance of the measurements from what `state` predicts, and `covariance`
// is the state's.
pub data Fit { state: Vector, misfit: F64, covariance: Matrix }

// Finds the state that these slopes take nearest to the measurements, by the squared distance under
// their noise. Row i has the slopes of measurement i, and column j those of unknown j.
pub fn Matrix.fit(self, measurements: Vector, noise: Noise) -> Fit fails EstimateError {
  spec measured = measurements.dimensions()
  spec makes_sense = noise.suits(measured) and slopes_agree(@pattern, measured)

  claim if succeeds {
    makes_sense and is_state_for(result.state.dimensions(), @pattern, measured)
  }

  claim if succeeds {
    is_outer_product(result.covariance.pattern, result.state, result.state)
  }

  claim if fails EstimateError(e) and e.fault() != :noise_numbers {
    (e.fault() == :sizes_or_dimensions) == not makes_sense
  }

  (deviations, whitener) = match noise {
    :covariance(matrix) =>
      (fit_dimensions.deviation_dimensions(matrix.pattern), Whitener.of_covariance(matrix.grid))
    :deviations(given) => (copy given.dimensions(), Whitener.of_deviations(given.values()))
  }

  dimensions = fit_dimensions.state_dimensions(@pattern, measurements.dimensions(), deviations)
  solution = least_squares.solve(@grid, measurements.values(), whitener)
  entries = List.filled_by(dimensions.size, j => Quantity(solution.state[j], dimensions[j]))
  state = Vector.of(entries) catch _ { panic("the slopes have a column") }
  Fit {
    state,
    misfit: solution.misfit,
    covariance: Matrix { ..state.outer(state), grid: solution.covariance },
  }
}

// Writes a line for each row, with the columns lined up.
pub Matrix is Shown {
  fn text(self) -> Text {
    cells = List.filled_by(
      @grid.height,
      row => List.filled_by(@grid.width, column => "{@at(row, column)}"),
    )
    unicode.format_table(cells, []).trim_end()
  }
}

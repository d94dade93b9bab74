// A vector is a matrix with one column, so it follows the same rules and is refused in the same
// ways.

import ../model/powers
import ./dimension { Dimension }
import ./errors { MatrixError, TableError }
import ./matrix { Matrix }
import ./pattern { can_multiply }
import ./quantity { Quantity }

pub type Vector { internal readonly column: Matrix } where column.pattern.columns.size == 1

pub Vector is Equal

// The entries can have any dimensions, but there has to be at least one.
pub fn Vector.of(entries: [Quantity]) -> Vector fails TableError {
  dimensions = entries.map(entry => entry.dimension)
  Vector { column: Matrix.filled_by(dimensions, [Dimension.one()], (row, _) => entries[row].value) }
}

pub fn Vector.size(self) -> Size { @column.shape().rows }

// Entries count from 0. Returns none for an index outside the vector.
pub fn Vector.get(self, index: Int) -> Quantity? {
  claim (result is not none) == (0 <= index < @size())
  claim if result is some(entry) { entry.dimension.exact() == @column.pattern.entry(index, 0) }

  @column.get(index, 0)
}

pub fn Vector.dimensions(self) -> [Dimension] {
  claim result.size == @size()
  claim every i in 0..@size() { result[i].exact() == @column.pattern.entry(i, 0) } by {
    powers.dividing_by_one(@column.pattern.rows[i].exact())
  }

  @column.row_dimensions()
}

// The bare numbers.
pub fn Vector.values(self) -> List<F64> { @column.values().map(row => row[0]) }

pub fn Vector.entries(self) -> List<Quantity> { List.filled_by(@size(), row => @column.at(row, 0)) }

pub fn Vector.as_column(self) -> Matrix { @column }

pub fn Vector.plus(self, other: Vector) -> Vector fails MatrixError {
  claim succeeds == @column.pattern.is_like(other.column.pattern)
  claim if succeeds { identical(result.column.pattern, @column.pattern) }

  Vector { column: @column.plus(other.column) }
}

pub fn Vector.minus(self, other: Vector) -> Vector fails MatrixError {
  claim succeeds == @column.pattern.is_like(other.column.pattern)
  claim if succeeds { identical(result.column.pattern, @column.pattern) }

  Vector { column: @column.minus(other.column) }
}

// Multiplies every entry by a quantity.
pub fn Vector.scaled(self, factor: Quantity) -> Vector { Vector { column: @column.scaled(factor) } }

// The sum of the products of matching entries, which all have to have one dimension.
pub fn Vector.dot(self, other: Vector) -> Quantity fails MatrixError {
  @column.transposed().times(other.column).at(0, 0)
}

// The matrix whose entry (i, j) is this vector's entry i times the other's entry j.
pub fn Vector.outer(self, other: Vector) -> Matrix {
  @column.times(other.column.transposed()) catch _ { panic("a sum of one term can't be refused") }
}

// The product of a matrix and a vector, which Matrix offers as `apply`.
internal fn product(matrix: Matrix, vector: Vector) -> Vector fails MatrixError {
  claim succeeds == can_multiply(matrix.pattern, vector.column.pattern)
  claim if succeeds {
    result.column.pattern.is_product_of(matrix.pattern, vector.column.pattern)
  }

  Vector { column: matrix.times(vector.column) }
}

// Writes a vector as in "[3 m, 0.5 m/s]".
pub Vector is Shown {
  fn text(self) -> Text { "[{@entries().map(entry => "{entry}").join(", ")}]" }
}

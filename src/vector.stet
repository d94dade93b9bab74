// A vector is a matrix with one column, so it follows the same rules and is refused in the same
// ways.

import ../model/powers { Powers }
import ./dimension { Dimension }
import ./errors { MatrixError, TableError }
import ./matrix { Matrix }
import ./pattern { Pattern, can_multiply }
import ./quantity { Quantity }

pub type Vector { internal readonly column: Matrix } where column.pattern.columns.size == 1

pub Vector is Equal

// The dimension of entry i.
internal spec fn Vector.entry(self, i: Int) -> Powers {
  require 0 <= i < @size()

  @column.pattern.entry(i, 0)
}

// The entries can have any dimensions, but there has to be at least one.
pub fn Vector.of(entries: [Quantity]) -> Vector fails TableError {
  claim succeeds == (entries.size > 0)
  claim if succeeds { result.size() == entries.size }
  claim if succeeds {
    every i in 0..entries.size { result.entry(i) == entries[i].dimension.exact() }
  }

  prove every entry in entries {
    entry.dimension.exact().per(powers.one()) == entry.dimension.exact()
  } by {
    powers.dividing_by_one(entry.dimension.exact())
  }

  dimensions = entries.map(entry => entry.dimension)
  Vector { column: Matrix.filled_by(dimensions, [Dimension.one()], (row, _) => entries[row].value) }
}

pub fn Vector.size(self) -> Size { @column.shape().rows }

// Entries count from 0. Returns none for an index outside the vector.
pub fn Vector.get(self, index: Int) -> Quantity? {
  claim (result is not none) == (0 <= index < @size())
  claim if result is some(entry) { entry.dimension.exact() == @entry(index) }

  @column.get(index, 0)
}

pub fn Vector.dimensions(self) -> [Dimension] {
  claim result.size == @size()
  claim every i in 0..@size() { result[i].exact() == @entry(i) } by {
    powers.dividing_by_one(@column.pattern.rows[i].exact())
  }

  @column.row_dimensions()
}

// The bare numbers.
pub fn Vector.values(self) -> List<F64> { @column.values().map(row => row[0]) }

pub fn Vector.entries(self) -> List<Quantity> {
  claim result.size == @size()
  claim every i in 0..@size() { result[i].dimension.exact() == @entry(i) }

  List.filled_by(@size(), row => @column.at(row, 0))
}

pub fn Vector.as_column(self) -> Matrix { @column }

// This vector's entries, and then the other's.
pub fn Vector.followed_by(self, other: Vector) -> Vector {
  claim result.size() == @size() + other.size()
  claim every i in 0..@size() { result.entry(i) == @entry(i) }
  claim every i in 0..other.size() { result.entry(@size() + i) == other.entry(i) }
  claim result.column.has_numbers_of(@column, 0, 0)
  claim result.column.has_numbers_of(other.column, @size(), 0)

  Vector { column: @column.above(other.column) catch _ { panic("one column can't conflict") } }
}

pub fn Vector.plus(self, other: Vector) -> Vector fails MatrixError {
  claim succeeds == @column.pattern.is_like(other.column.pattern)
  claim if succeeds { identical(result.column.pattern, @column.pattern) }

  Vector { column: @column.plus(other.column) }
}

pub fn Vector.minus(self, other: Vector) -> Vector fails MatrixError {
  claim succeeds == @column.pattern.is_like(other.column.pattern)
  claim if succeeds { identical(result.column.pattern, @column.pattern) }

  Vector { column: @column.minus(other.column) }
}

// Multiplies every entry by a quantity.
pub fn Vector.scaled(self, factor: Quantity) -> Vector {
  claim result.size() == @size()
  claim every i in 0..@size() { result.entry(i) == @entry(i).times(factor.dimension.exact()) }

  Vector { column: @column.scaled(factor) }
}

// The sum of the products of matching entries, which all have to have one dimension.
pub fn Vector.dot(self, other: Vector) -> Quantity fails MatrixError {
  claim succeeds
    == (@size() == other.size() and every k in 0..@size() {
      @entry(k).times(other.entry(k)) == @entry(0).times(other.entry(0))
    })

  claim if succeeds {
    every k in 0..@size() { result.dimension.exact() == @entry(k).times(other.entry(k)) }
  }

  @column.transposed().times(other.column).at(0, 0)
}

internal spec fn is_outer_product(pattern: Pattern, left: Vector, right: Vector) -> Bool {
  pattern.has_size(left.size(), right.size()) and every i in 0..left.size() {
    every j in 0..right.size() { pattern.entry(i, j) == left.entry(i).times(right.entry(j)) }
  }
}

// The matrix whose entry (i, j) is this vector's entry i times the other's entry j.
pub fn Vector.outer(self, other: Vector) -> Matrix {
  claim is_outer_product(result.pattern, self, other)

  @column.times(other.column.transposed()) catch _ { panic("a sum of one term can't be refused") }
}

// The product of a matrix and a vector, which Matrix offers as `apply`.
internal fn product(matrix: Matrix, vector: Vector) -> Vector fails MatrixError {
  claim succeeds == can_multiply(matrix.pattern, vector.column.pattern)
  claim if succeeds {
    result.column.pattern.is_product_of(matrix.pattern, vector.column.pattern)
  }

  Vector { column: matrix.times(vector.column) }
}

// Writes a vector as in "[3 m, 0.5 m/s]".
pub Vector is Shown {
  fn text(self) -> Text { "[{@entries().map(entry => "{entry}").join(", ")}]" }
}

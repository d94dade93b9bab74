// The dimensions of a matrix, without its numbers.

import ../model/fractions
import ../model/powers { Powers }
import ./dimension { Dimension }
import ./errors { MatrixError, Position, Shape }

// An entry's dimension is its row's divided by its column's. Multiplying all the rows and columns
// by one dimension would change no entry, so the first column is kept at 1. Then two patterns are
// equal exactly when their entries are.
internal type Pattern {
  internal readonly rows: List<Dimension>,
  internal readonly columns: List<Dimension>,
} where rows.size > 0 and columns.size > 0
  claim @columns[0].exact() == powers.one()

pub Pattern is Equal

// The dimension of the entry in row i and column j. All the claims about patterns are in its terms.
internal spec fn Pattern.entry(self, i: Int, j: Int) -> Powers {
  require 0 <= i < @rows.size, 0 <= j < @columns.size

  @rows[i].exact().per(@columns[j].exact())
}

internal spec fn Pattern.has_size(self, height: Int, width: Int) -> Bool {
  @rows.size == height and @columns.size == width
}

// Each entry is the ratio of one of these rows to one of these columns.
internal spec fn Pattern.has_ratios(self, rows: [Dimension], columns: [Dimension]) -> Bool {
  @has_size(rows.size, columns.size) and every i in 0..rows.size {
    every j in 0..columns.size { @entry(i, j) == rows[i].exact().per(columns[j].exact()) }
  }
}

internal fn Pattern.new(rows: [Dimension], columns: [Dimension]) -> Pattern {
  require rows.size > 0, columns.size > 0
  claim result.has_ratios(rows, columns)

  prove every row in rows {
    every column in columns {
      row.exact().per(columns[0].exact()).per(column.exact().per(columns[0].exact()))
        == row.exact().per(column.exact())
    }
  } by {
    powers.common_divisor_cancels(row.exact(), column.exact(), columns[0].exact())
  }

  shift = columns[0].inverse()
  proof powers.inverse_cancels(columns[0].exact())
  Pattern {
    rows: rows.map(row => row.times(shift)),
    columns: columns.map(column => column.times(shift)),
  }
}

internal fn Pattern.shape(self) -> Shape { Shape { rows: @rows.size, columns: @columns.size } }

internal fn Pattern.at(self, row: Size, column: Size) -> Dimension {
  require row < @rows.size, column < @columns.size
  claim result.exact() == @entry(row, column)

  @rows[row].per(@columns[column])
}

internal spec fn Pattern.is_transpose_of(self, other: Pattern) -> Bool {
  @has_size(other.columns.size, other.rows.size) and every i in 0..@rows.size {
    every j in 0..@columns.size { @entry(i, j) == other.entry(j, i) }
  }
}

internal fn Pattern.transposed(self) -> Pattern {
  claim result.is_transpose_of(self)

  prove every i in 0..@rows.size {
    every j in 0..@columns.size {
      @columns[j].exact().inverse().per(@rows[i].exact().inverse()) == @entry(i, j)
    }
  } by {
    powers.ratio_of_inverses(@columns[j].exact(), @rows[i].exact())
  }

  Pattern(@columns.map(column => column.inverse()), @rows.map(row => row.inverse()))
}

internal spec fn Pattern.is_like(self, other: Pattern) -> Bool {
  @has_size(other.rows.size, other.columns.size) and every i in 0..@rows.size {
    every j in 0..@columns.size { @entry(i, j) == other.entry(i, j) }
  }
}

// Fails unless the two can be added. The first row and column decide all the other entries.
internal fn Pattern.check_like(self, other: Pattern) fails MatrixError {
  claim succeeds == @is_like(other)

  if @shape() != other.shape() { fail :different_shapes(@shape(), other.shape()) }
  if first_difference(@rows, other.rows) is some(row) {
    proof {
      powers.dividing_by_one(@rows[row].exact())
      powers.dividing_by_one(other.rows[row].exact())
    }

    fail :unlike_entries(Position { row, column: 0 }, @at(row, 0), other.at(row, 0))
  }

  if first_difference(@columns, other.columns) is some(column) {
    prove @entry(0, column) != other.entry(0, column) by {
      powers.divisors_cancel(
        @rows[0].exact(),
        @columns[column].exact(),
        other.columns[column].exact(),
      )
    }

    fail :unlike_entries(Position { row: 0, column }, @at(0, column), other.at(0, column))
  }
}

internal fn first_difference(left: [Dimension], right: [Dimension]) -> Size? {
  require left.size == right.size
  claim if result is some(i) {
    i < left.size and left[i].exact() != right[i].exact()
  } else {
    every i in 0..left.size { left[i].exact() == right[i].exact() }
  }

  for i, dimension in left {
    proof dimension.equals_by_value(right[i])
    if dimension != right[i] { return i }
  }

  none
}

internal spec fn Pattern.is_scaled(self, other: Pattern, factor: Dimension) -> Bool {
  @has_size(other.rows.size, other.columns.size) and every i in 0..@rows.size {
    every j in 0..@columns.size { @entry(i, j) == other.entry(i, j).times(factor.exact()) }
  }
}

internal fn Pattern.scaled(self, factor: Dimension) -> Pattern {
  claim result.is_scaled(self, factor)

  prove every i in 0..@rows.size {
    every j in 0..@columns.size {
      @rows[i].exact().times(factor.exact()).per(@columns[j].exact())
        == @entry(i, j).times(factor.exact())
    }
  } by {
    powers.factor_moves_out(@rows[i].exact(), factor.exact(), @columns[j].exact())
  }

  Pattern { rows: @rows.map(row => row.times(factor)), columns: @columns }
}

// The dimension of term k in the sum that makes entry (i, j) of a product.
internal spec fn term(left: Pattern, right: Pattern, i: Int, k: Int, j: Int) -> Powers {
  require 0 <= i < left.rows.size, 0 <= j < right.columns.size
  require 0 <= k < left.columns.size, k < right.rows.size
  claim result
      == left.rows[i].exact()
        .times(right.rows[k].exact().per(left.columns[k].exact()))
        .per(right.columns[j].exact()) by {
    powers.ratios_regroup(
      left.rows[i].exact(),
      left.columns[k].exact(),
      right.rows[k].exact(),
      right.columns[j].exact(),
    )
  }

  left.entry(i, k).times(right.entry(k, j))
}

// A product makes sense if each of its entries is a sum of like terms.
internal spec fn can_multiply(left: Pattern, right: Pattern) -> Bool {
  left.columns.size == right.rows.size and every i in 0..left.rows.size {
    every j in 0..right.columns.size {
      every k in 0..left.columns.size { term(left, right, i, k, j) == term(left, right, i, 0, j) }
    }
  }
}

// Each entry has the dimension of all the terms that are added up to make it.
internal spec fn Pattern.is_product_of(self, left: Pattern, right: Pattern) -> Bool {
  left.columns.size == right.rows.size
    and @has_size(left.rows.size, right.columns.size)
    and every i in 0..@rows.size {
      every j in 0..@columns.size {
        every k in 0..left.columns.size { @entry(i, j) == term(left, right, i, k, j) }
      }
    }
}

// A product makes sense if the rows on the right are the columns on the left, times one factor.
internal fn Pattern.times(self, right: Pattern) -> Pattern fails MatrixError {
  claim succeeds == can_multiply(self, right)
  claim if succeeds { result.is_product_of(self, right) }

  if @columns.size != right.rows.size { fail :different_inner_sizes(@shape(), right.shape()) }
  factor = right.rows[0].per(@columns[0])
  for k, column in @columns {
    invariant every n in 0..k {
      right.rows[n].exact().per(@columns[n].exact()) == factor.exact()
    }

    ratio = right.rows[k].per(column)
    proof ratio.equals_by_value(factor)
    if ratio != factor {
      prove term(self, right, 0, k, 0) != term(self, right, 0, 0, 0) by {
        powers.factors_cancel(
          @rows[0].exact(),
          ratio.exact(),
          factor.exact(),
          right.columns[0].exact(),
        )
      }

      fail :unlike_terms(k, @at(0, 0).times(right.at(0, 0)), @at(0, k).times(right.at(k, 0)))
    }
  }

  Pattern { rows: @rows.map(row => row.times(factor)), columns: copy right.columns }
}

internal spec fn Pattern.is_square(self) -> Bool { @rows.size == @columns.size }

fn Pattern.check_square(self) fails MatrixError {
  if @rows.size != @columns.size { fail :not_square(@shape()) }
}

// An inverse maps vectors back again, so its rows are the original's columns, and vice versa.
internal spec fn Pattern.is_inverse_of(self, other: Pattern) -> Bool {
  @has_size(other.columns.size, other.rows.size) and every i in 0..@rows.size {
    every j in 0..@columns.size {
      @entry(i, j) == other.columns[i].exact().per(other.rows[j].exact())
    }
  }
}

internal fn Pattern.inverse(self) -> Pattern fails MatrixError {
  claim succeeds == @is_square()
  claim if succeeds { result.is_inverse_of(self) } else { fails :not_square(_) }

  @check_square()
  Pattern(@columns, @rows)
}

// The product of the first few entries on the diagonal.
internal spec fn Pattern.diagonal_product(self, count: Int) -> Powers {
  require @is_square(), 0 <= count <= @rows.size

  if count == 0 {
    powers.one()
  } else {
    @diagonal_product(count - 1).times(@entry(count - 1, count - 1))
  }
}

// Each term of a determinant takes one entry from every row and every column, so they all have the
// dimension of the diagonal's.
internal fn Pattern.determinant(self) -> Dimension fails MatrixError {
  claim succeeds == @is_square()
  claim if succeeds { result.exact() == @diagonal_product(@rows.size) }

  @check_square()
  var product = Dimension.one()
  for k in 0..@rows.size { product = product.times(@at(k, k)) }

  product
}

// A matrix can be multiplied by itself exactly when its whole diagonal has one dimension.
fn Pattern.check_squarable(self) fails MatrixError {
  claim succeeds == can_multiply(self, self)
  claim succeeds or fails :not_square(_) or fails :unlike_diagonal(_, _, _)

  @check_square()
  first = @at(0, 0)
  for k in 1..@rows.size {
    other = @at(k, k)
    proof other.equals_by_value(first)
    if other != first {
      prove term(self, self, 0, k, 0) != term(self, self, 0, 0, 0) by {
        powers.factors_cancel(@rows[0].exact(), other.exact(), first.exact(), @columns[0].exact())
      }

      fail :unlike_diagonal(k, first, other)
    }
  }
}

// Each further factor of a matrix multiplies all the entries by the diagonal's dimension.
internal spec fn Pattern.is_power_of(self, base: Pattern, n: Int) -> Bool {
  corner = base.entry(0, 0)
  @has_size(base.rows.size, base.columns.size) and every i in 0..@rows.size {
    every j in 0..@columns.size {
      @entry(i, j) == base.entry(i, j).times(corner.power(fractions.whole(n)).per(corner))
    }
  }
}

internal fn Pattern.power(self, n: Int) -> Pattern fails MatrixError {
  claim succeeds == can_multiply(self, self)
  claim if succeeds { result.is_power_of(self, n) }
  claim succeeds or fails :not_square(_) or fails :unlike_diagonal(_, _, _)

  @check_squarable()
  corner = @at(0, 0)
  @scaled(corner.power(n).per(corner))
}

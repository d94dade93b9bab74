// The dimensions of a matrix, without its numbers.

import ../model/powers { Powers }
import ./dimension { Dimension }
import ./errors { Shape }

// An entry's dimension is its row's divided by its column's. Multiplying all the rows and columns
// by one dimension would change no entry, so the first column is kept at 1. Then two patterns are
// equal exactly when their entries are.
internal type Pattern {
  internal readonly rows: List<Dimension>,
  internal readonly columns: List<Dimension>,
} where rows.size > 0 and columns.size > 0
  claim @columns[0].exact() == powers.one()

pub Pattern is Equal

// The dimension of the entry in row i and column j. All the claims about patterns are in its terms.
internal spec fn Pattern.entry(self, i: Int, j: Int) -> Powers {
  require 0 <= i < @rows.size, 0 <= j < @columns.size

  @rows[i].exact().per(@columns[j].exact())
}

internal spec fn Pattern.has_size(self, height: Int, width: Int) -> Bool {
  @rows.size == height and @columns.size == width
}

internal fn Pattern.new(rows: [Dimension], columns: [Dimension]) -> Pattern {
  require rows.size > 0, columns.size > 0
  claim result.has_size(rows.size, columns.size)
  claim every i in 0..rows.size {
    every j in 0..columns.size {
      result.entry(i, j) == rows[i].exact().per(columns[j].exact())
    }
  } by {
    powers.common_divisor_cancels(rows[i].exact(), columns[j].exact(), columns[0].exact())
  }

  shift = columns[0].inverse()
  proof powers.inverse_cancels(columns[0].exact())
  Pattern {
    rows: rows.map(row => row.times(shift)),
    columns: columns.map(column => column.times(shift)),
  }
}

internal fn Pattern.shape(self) -> Shape { Shape { rows: @rows.size, columns: @columns.size } }

internal fn Pattern.at(self, row: Size, column: Size) -> Dimension {
  require row < @rows.size, column < @columns.size
  claim result.exact() == @entry(row, column)

  @rows[row].per(@columns[column])
}

internal spec fn Pattern.is_transpose_of(self, other: Pattern) -> Bool {
  @has_size(other.columns.size, other.rows.size) and every i in 0..@rows.size {
    every j in 0..@columns.size { @entry(i, j) == other.entry(j, i) }
  }
}

internal fn Pattern.transposed(self) -> Pattern {
  claim result.is_transpose_of(self)

  prove every i in 0..@rows.size {
    every j in 0..@columns.size {
      @columns[j].exact().inverse().per(@rows[i].exact().inverse()) == @entry(i, j)
    }
  } by {
    powers.ratio_of_inverses(@columns[j].exact(), @rows[i].exact())
  }

  Pattern(@columns.map(column => column.inverse()), @rows.map(row => row.inverse()))
}

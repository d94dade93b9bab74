// The tables of entries that users write, and what it means for a pattern to fit one.

import ./dimension { Dimension }
import ./pattern { Pattern }

pub type Entry =
  // A number and its dimension.
  | given(F64, Dimension)
  // A number whose dimension is left blank.
  | number(F64)
  // A zero whose dimension is left blank.
  | blank

internal fn Entry.value(self) -> F64 {
  match self {
    :given(value, _) | :number(value) => value
    :blank => 0.0
  }
}

internal spec fn has_size(table: [List<Entry>], height: Int, width: Int) -> Bool {
  table.size == height and every row in table { row.size == width }
}

// The pattern has every dimension that the table gives.
internal spec fn fits(pattern: Pattern, table: [List<Entry>]) -> Bool {
  has_size(table, pattern.rows.size, pattern.columns.size) and every i in 0..pattern.rows.size {
    every j in 0..pattern.columns.size {
      if table[i][j] is :given(_, dimension) { pattern.entry(i, j) == dimension.exact() }
    }
  }
}

// The tables of entries that users write, and what it means for a pattern to fit one.

import ../model/powers { Powers }
import ./dimension { Dimension }
import ./errors { Position }
import ./pattern { Pattern }

pub type Entry =
  // A number and its dimension.
  | given(F64, Dimension)
  // A number whose dimension is left blank.
  | number(F64)
  // A zero whose dimension is left blank.
  | blank

internal fn Entry.value(self) -> F64 {
  match self {
    :given(value, _) | :number(value) => value
    :blank => 0.0
  }
}

internal spec fn has_size(table: [List<Entry>], height: Int, width: Int) -> Bool {
  table.size == height and every row in table { row.size == width }
}

internal spec fn is_rectangle(table: [List<Entry>]) -> Bool {
  table.size > 0 and table[0].size > 0 and has_size(table, table.size, table[0].size)
}

// The pattern has every dimension that the table gives.
internal spec fn fits(pattern: Pattern, table: [List<Entry>]) -> Bool {
  has_size(table, pattern.rows.size, pattern.columns.size) and every i in 0..pattern.rows.size {
    every j in 0..pattern.columns.size {
      if table[i][j] is :given(_, dimension) { pattern.entry(i, j) == dimension.exact() }
    }
  }
}

// A dimension for each row and column, as mathematics has them. A proof can make one of these
// without running any code.
internal spec data Sides { rows: List<Powers>, columns: List<Powers> }

internal spec fn Sides.fit(self, table: [List<Entry>]) -> Bool {
  has_size(table, @rows.size, @columns.size) and every i in 0..@rows.size {
    every j in 0..@columns.size {
      if table[i][j] is :given(_, dimension) { @rows[i].per(@columns[j]) == dimension.exact() }
    }
  }
}

// The table could still be fitted if this entry had this dimension.
internal spec fn allows(table: [List<Entry>], at: Position, dimension: Powers) -> Bool {
  any sides: Sides {
    sides.fit(table)
      and at.row < sides.rows.size
      and at.column < sides.columns.size
      and sides.rows[at.row].per(sides.columns[at.column]) == dimension
  }
}

// Any dimension at all would fit there.
internal spec fn is_undetermined(table: [List<Entry>], at: Position) -> Bool {
  every dimension: Powers { allows(table, at, dimension) }
}

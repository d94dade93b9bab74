// The dimensions of two matrices that are joined. Each fits a pattern, but together they may not,
// and then they're refused with a loop, as the joined table would be.

import ./dimension { Dimension }
import ./errors { Conflict, JoinError, LoopEntry, Position }
import ./pattern { Pattern, first_difference }

// Both patterns keep their first column at 1, so they fit together only if all their columns match.
internal fn above(top: Pattern, bottom: Pattern) -> Pattern fails JoinError {
  if top.columns.size != bottom.columns.size { fail :different_widths(top.shape(), bottom.shape()) }
  if first_difference(top.columns, bottom.columns) is some(column) {
    corners = [bottom.at(0, column), top.at(0, column), top.at(0, 0), bottom.at(0, 0)]
    fail :conflict(rectangle(top.rows.size, column, corners))
  }

  Pattern(top.rows + bottom.rows, top.columns)
}

// The rows on the right have to be those on the left times one factor, which is then taken out of
// the columns on the right.
internal fn beside(left: Pattern, right: Pattern) -> Pattern fails JoinError {
  if left.rows.size != right.rows.size { fail :different_heights(left.shape(), right.shape()) }
  factor = right.rows[0].per(left.rows[0])
  if first_difference(left.rows, right.rows.map(row => row.per(factor))) is some(row) {
    corners = [right.at(row, 0), right.at(0, 0), left.at(0, 0), left.at(row, 0)]
    fail :conflict(rectangle(row, left.columns.size, corners))
  }

  Pattern(left.rows, left.columns + right.columns.map(column => column.per(factor)))
}

// The loop from (row, column) up to the first row, along that to (0, 0), and down to (row, 0).
// `corners` has the dimensions of those four entries.
fn rectangle(row: Size, column: Size, corners: [Dimension; 4]) -> Conflict {
  Conflict {
    entries: [
      LoopEntry { position: Position { row, column }, dimension: corners[0] },
      LoopEntry { position: Position { row: 0, column }, dimension: corners[1] },
      LoopEntry { position: Position { row: 0, column: 0 }, dimension: corners[2] },
      LoopEntry { position: Position { row, column: 0 }, dimension: corners[3] },
    ],
    implied: corners[1].times(corners[3].per(corners[2])),
  }
}

// The dimensions of two matrices that are joined. Each fits a pattern, but together they may not,
// and then they're refused with a loop, as the joined table would be.

import ../model/powers
import ./dimension { Dimension }
import ./errors { Conflict, JoinError, LoopEntry, Position }
import ./loops { is_real }
import ./pattern { Pattern, first_difference }

// The whole has each of the block's entries, moved down by `top` and across by `left`.
spec fn has_block(whole: Pattern, block: Pattern, top: Int, left: Int) -> Bool {
  require 0 <= top <= whole.rows.size - block.rows.size
  require 0 <= left <= whole.columns.size - block.columns.size

  every i in 0..block.rows.size {
    every j in 0..block.columns.size { whole.entry(top + i, left + j) == block.entry(i, j) }
  }
}

internal spec fn is_above(whole: Pattern, top: Pattern, bottom: Pattern) -> Bool {
  top.columns.size == bottom.columns.size
    and whole.has_size(top.rows.size + bottom.rows.size, top.columns.size)
    and has_block(whole, top, 0, 0)
    and has_block(whole, bottom, top.rows.size, 0)
}

internal spec fn is_beside(whole: Pattern, left: Pattern, right: Pattern) -> Bool {
  left.rows.size == right.rows.size
    and whole.has_size(left.rows.size, left.columns.size + right.columns.size)
    and has_block(whole, left, 0, 0)
    and has_block(whole, right, 0, left.columns.size)
}

// The entry is one of the block's, once that's moved down by `top` and across by `left`.
spec fn is_from(entry: LoopEntry, block: Pattern, top: Int, left: Int) -> Bool {
  (i, j) = (entry.position.row - top, entry.position.column - left)
  0 <= i < block.rows.size
    and 0 <= j < block.columns.size
    and entry.dimension.exact() == block.entry(i, j)
}

// The loop really conflicts, and is made of the first's entries and those of the moved second.
internal spec fn is_conflict_between(
  conflict: Conflict,
  first: Pattern,
  second: Pattern,
  top: Int,
  left: Int,
) -> Bool {
  is_real(conflict) and every entry in conflict.entries {
    is_from(entry, first, 0, 0) or is_from(entry, second, top, left)
  }
}

// Both patterns keep their first column at 1, so they fit together only if all their columns match.
internal fn above(top: Pattern, bottom: Pattern) -> Pattern fails JoinError {
  claim if succeeds { is_above(result, top, bottom) }
  claim (succeeds or fails :conflict(_)) == (top.columns.size == bottom.columns.size)
  claim if fails :conflict(conflict) {
    is_conflict_between(conflict, top, bottom, top.rows.size, 0)
  }

  claim if fails {
    every whole: Pattern { not is_above(whole, top, bottom) }
  }

  if top.columns.size != bottom.columns.size { fail :different_widths(top.shape(), bottom.shape()) }
  if first_difference(top.columns, bottom.columns) is some(column) {
    corners = [bottom.at(0, column), top.at(0, column), top.at(0, 0), bottom.at(0, 0)]
    prove is_lopsided(corners) by {
      (upper, lower) = (top.rows[0].exact(), bottom.rows[0].exact())
      (expected, found) = (top.columns[column].exact(), bottom.columns[column].exact())
      powers.common_divisor_cancels(lower, upper, powers.one())
      powers.common_divisor_cancels(lower, upper, expected)
      powers.division_undoes(lower.per(expected), upper.per(expected))
      powers.divisors_cancel(lower, found, expected)
    }

    prove every whole: Pattern { not is_above(whole, top, bottom) } by {
      if is_above(whole, top, bottom) { rows_keep_their_ratio(whole, top.rows.size, column) }
    }

    fail :conflict(rectangle(top.rows.size, column, corners))
  }

  Pattern(top.rows + bottom.rows, top.columns)
}

// The rows on the right have to be those on the left times one factor, which is then taken out of
// the columns on the right.
internal fn beside(left: Pattern, right: Pattern) -> Pattern fails JoinError {
  claim if succeeds { is_beside(result, left, right) }
  claim (succeeds or fails :conflict(_)) == (left.rows.size == right.rows.size)
  claim if fails :conflict(conflict) {
    is_conflict_between(conflict, left, right, 0, left.columns.size)
  }

  claim if fails {
    every whole: Pattern { not is_beside(whole, left, right) }
  }

  if left.rows.size != right.rows.size { fail :different_heights(left.shape(), right.shape()) }
  factor = right.rows[0].per(left.rows[0])
  if first_difference(left.rows, right.rows.map(row => row.per(factor))) is some(row) {
    corners = [right.at(row, 0), right.at(0, 0), left.at(0, 0), left.at(row, 0)]
    prove is_lopsided(corners) by {
      (l0, l) = (left.rows[0].exact(), left.rows[row].exact())
      (r0, r) = (right.rows[0].exact(), right.rows[row].exact())
      powers.common_divisor_cancels(l, l0, powers.one())
      powers.common_divisor_cancels(r, r0, powers.one())
      if r.per(r0) == l.per(l0) { powers.equal_ratios_cross(r, r0, l, l0) }
      powers.ratio_is_kept(r, l)
    }

    prove every whole: Pattern { not is_beside(whole, left, right) } by {
      if is_beside(whole, left, right) { rows_keep_their_ratio(whole, row, left.columns.size) }
    }

    fail :conflict(rectangle(row, left.columns.size, corners))
  }

  prove every i in 0..right.rows.size {
    every j in 0..right.columns.size {
      left.rows[i].exact().per(right.columns[j].exact().per(factor.exact())) == right.entry(i, j)
    }
  } by {
    powers.common_divisor_cancels(right.rows[i].exact(), right.columns[j].exact(), factor.exact())
  }

  Pattern(left.rows, left.columns + right.columns.map(column => column.per(factor)))
}

// The loop from (row, column) up to the first row, along that to (0, 0), and down to (row, 0).
// `corners` has the dimensions of those four entries.
fn rectangle(row: Size, column: Size, corners: [Dimension; 4]) -> Conflict {
  claim is_real(result) == is_lopsided(corners)

  proof {
    (a, b, c, d) = (corners[0].exact(), corners[1].exact(), corners[2].exact(), corners[3].exact())
    powers.rectangle_leaves(a, b, c, d)
  }

  Conflict {
    entries: [
      LoopEntry { position: Position { row, column }, dimension: corners[0] },
      LoopEntry { position: Position { row: 0, column }, dimension: corners[1] },
      LoopEntry { position: Position { row: 0, column: 0 }, dimension: corners[2] },
      LoopEntry { position: Position { row, column: 0 }, dimension: corners[3] },
    ],
    implied: corners[1].per(corners[2].per(corners[3])),
  }
}

// A rectangle's two rows have one ratio in its last column, and another in its first.
spec fn is_lopsided(corners: [Dimension; 4]) -> Bool {
  corners[0].exact().per(corners[1].exact()) != corners[3].exact().per(corners[2].exact())
}

// No pattern has such a rectangle.
proof fn rows_keep_their_ratio(whole: Pattern, row: Int, column: Int) {
  require 0 <= row < whole.rows.size, 0 <= column < whole.columns.size
  claim whole.entry(row, column).per(whole.entry(0, column))
    == whole.entry(row, 0).per(whole.entry(0, 0))

  (upper, lower) = (whole.rows[0].exact(), whole.rows[row].exact())
  powers.common_divisor_cancels(lower, upper, whole.columns[column].exact())
  powers.common_divisor_cancels(lower, upper, whole.columns[0].exact())
}

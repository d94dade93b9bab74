// Loops of entries. A loop steps along a column, then along a row, and so on until it's back at its
// start. If you multiply and divide by its entries in turn, each row's and column's dimension
// cancels. So if anything is left, no pattern fits those entries.

import ../model/powers { Powers }
import ./dimension { Dimension }
import ./entries { Entry, fits }
import ./errors { LoopEntry }
import ./pattern { Pattern }

internal spec fn is_given(table: [List<Entry>], entry: LoopEntry) -> Bool {
  entry.position.row < table.size
    and entry.position.column < table[entry.position.row].size
    and table[entry.position.row][entry.position.column] is :given(_, dimension)
    and dimension.exact() == entry.dimension.exact()
}

// The entries are all in the table, and lead back to the start by columns and rows in turn.
internal spec fn is_loop(table: [List<Entry>], entries: [LoopEntry]) -> Bool {
  entries.size > 0
    and entries.size % 2 == 0
    and (every entry in entries { is_given(table, entry) })
    and (every k in 0..entries.size / 2 {
      entries[2 * k].position.column == entries[2 * k + 1].position.column
    })
    and (every k in 1..entries.size / 2 {
      entries[2 * k - 1].position.row == entries[2 * k].position.row
    })
    and entries[entries.size - 1].position.row == entries[0].position.row
}

// What's left after multiplying and dividing by the first few pairs of entries.
spec fn leftover(entries: [LoopEntry], pairs: Int) -> Powers {
  require 0 <= 2 * pairs <= entries.size

  if pairs == 0 { return powers.one() }
  step = entries[2 * pairs - 2].dimension.exact().per(entries[2 * pairs - 1].dimension.exact())
  leftover(entries, pairs - 1).times(step)
}

internal spec fn is_conflict(table: [List<Entry>], entries: [LoopEntry]) -> Bool {
  is_loop(table, entries) and leftover(entries, entries.size / 2) != powers.one()
}

// Returns what's left over around a loop, or none if the entries aren't a loop that conflicts.
internal fn discrepancy(table: [List<Entry>], entries: [LoopEntry]) -> Dimension? {
  claim if result is not none { is_conflict(table, entries) }

  if entries.is_empty() or entries.size % 2 != 0 { return none }
  if not entries.all(entry => table_has(table, entry)) { return none }
  var left = Dimension.one()
  for k in 0..entries.size / 2 {
    invariant left.exact() == leftover(entries, k)
    invariant every n in 0..k {
      entries[2 * n].position.column == entries[2 * n + 1].position.column
    }

    invariant every n in 1..k {
      entries[2 * n - 1].position.row == entries[2 * n].position.row
    }

    if entries[2 * k].position.column != entries[2 * k + 1].position.column { return none }
    if k > 0 and entries[2 * k - 1].position.row != entries[2 * k].position.row { return none }
    left = left.times(entries[2 * k].dimension.per(entries[2 * k + 1].dimension))
  }

  if entries[entries.size - 1].position.row != entries[0].position.row { return none }
  one = Dimension.one()
  if left == one { none } else { left }
}

fn table_has(table: [List<Entry>], entry: LoopEntry) -> Bool {
  claim if result { is_given(table, entry) }

  row = table.get(entry.position.row) else return false
  some(:given(_, dimension)) = row.get(entry.position.column) else return false
  dimension == entry.dimension
}

internal proof fn conflict_fits_no_pattern(
  table: [List<Entry>],
  entries: [LoopEntry],
  pattern: Pattern,
) {
  require is_conflict(table, entries)
  claim not fits(pattern, table)

  if fits(pattern, table) {
    only_the_ends_are_left(table, entries, pattern, entries.size / 2)
    powers.inverse_cancels(pattern.rows[entries[0].position.row].exact())
  }
}

proof fn only_the_ends_are_left(
  table: [List<Entry>],
  entries: [LoopEntry],
  pattern: Pattern,
  pairs: Int,
) {
  require is_loop(table, entries), fits(pattern, table), 1 <= pairs <= entries.size / 2
  decreases pairs
  claim leftover(entries, pairs) == pattern.rows[entries[0].position.row].exact()
    .per(pattern.rows[entries[2 * pairs - 1].position.row].exact())

  start = pattern.rows[entries[0].position.row].exact()
  from = entries[2 * pairs - 2].position
  to = entries[2 * pairs - 1].position
  prove from.column == to.column

  powers.common_divisor_cancels(
    pattern.rows[from.row].exact(),
    pattern.rows[to.row].exact(),
    pattern.columns[to.column].exact(),
  )
  powers.ratios_chain(start, pattern.rows[from.row].exact(), pattern.rows[to.row].exact())
  powers.inverse_cancels(start)
  if pairs > 1 { only_the_ends_are_left(table, entries, pattern, pairs - 1) }
}

// Loops of entries. A loop steps along a column, then along a row, and so on until it's back at its
// start. If you multiply and divide by its entries in turn, each row's and column's dimension
// cancels. So if anything is left, no pattern fits those entries.

import ../model/powers { Powers }
import ./dimension { Dimension }
import ./entries { Entry, fits, has_size }
import ./errors { Conflict, LoopEntry }
import ./pattern { Pattern }

internal spec fn is_given(table: [List<Entry>], entry: LoopEntry) -> Bool {
  entry.position.row < table.size
    and entry.position.column < table[entry.position.row].size
    and table[entry.position.row][entry.position.column] is :given(_, dimension)
    and dimension.exact() == entry.dimension.exact()
}

// The entries are all in the table, and lead back to the start by columns and rows in turn.
internal spec fn is_loop(table: [List<Entry>], entries: [LoopEntry]) -> Bool {
  is_closed(entries) and every entry in entries { is_given(table, entry) }
}

spec fn is_closed(entries: [LoopEntry]) -> Bool {
  entries.size > 0
    and entries.size % 2 == 0
    and (every k in 0..entries.size / 2 {
      entries[2 * k].position.column == entries[2 * k + 1].position.column
    })
    and (every k in 1..entries.size / 2 {
      entries[2 * k - 1].position.row == entries[2 * k].position.row
    })
    and entries[entries.size - 1].position.row == entries[0].position.row
}

// What's left after multiplying and dividing by the first few pairs of entries.
spec fn leftover(entries: [LoopEntry], pairs: Int) -> Powers {
  require 0 <= 2 * pairs <= entries.size

  if pairs == 0 { return powers.one() }
  step = entries[2 * pairs - 2].dimension.exact().per(entries[2 * pairs - 1].dimension.exact())
  leftover(entries, pairs - 1).times(step)
}

internal spec fn is_conflict(table: [List<Entry>], entries: [LoopEntry]) -> Bool {
  is_loop(table, entries) and leftover(entries, entries.size / 2) != powers.one()
}

// What's left over is the factor by which the first entry differs from the implied dimension.
internal spec fn is_implied(entries: [LoopEntry], implied: Dimension) -> Bool {
  entries.size > 0
    and leftover(entries, entries.size / 2) == entries[0].dimension.exact().per(implied.exact())
}

// Wherever its entries came from, the loop is closed and conflicts, and `implied` would mend it.
internal spec fn is_real(conflict: Conflict) -> Bool {
  is_closed(conflict.entries)
    and leftover(conflict.entries, conflict.entries.size / 2) != powers.one()
    and is_implied(conflict.entries, conflict.implied)
}

// The pattern has the dimension of every entry but the first.
internal spec fn fits_the_rest(
  pattern: Pattern,
  table: [List<Entry>],
  entries: [LoopEntry],
) -> Bool {
  has_size(table, pattern.rows.size, pattern.columns.size)
    and is_loop(table, entries)
    and every k in 1..entries.size {
      pattern.entry(entries[k].position.row, entries[k].position.column)
        == entries[k].dimension.exact()
    }
}

internal proof fn conflict_fits_no_pattern(
  table: [List<Entry>],
  entries: [LoopEntry],
  pattern: Pattern,
) {
  require is_conflict(table, entries)
  claim not fits(pattern, table)

  if fits(pattern, table) { first_entry_decides(table, entries, pattern) }
}

// If a pattern fits the rest of a loop, the loop conflicts exactly when the first entry doesn't
// fit.
internal proof fn first_entry_decides(
  table: [List<Entry>],
  entries: [LoopEntry],
  pattern: Pattern,
) {
  require fits_the_rest(pattern, table, entries)

  spec given = entries[0].dimension.exact()
  spec implied = pattern.entry(entries[0].position.row, entries[0].position.column)
  claim leftover(entries, entries.size / 2) == given.per(implied)
  claim is_conflict(table, entries) == (given != implied)

  only_the_ends_are_left(table, entries, pattern, entries.size / 2)
  powers.dividing_by_ratio(
    given,
    pattern.rows[entries[0].position.row].exact(),
    pattern.columns[entries[0].position.column].exact(),
  )
  powers.inverse_cancels(given)
  powers.divisors_cancel(given, given, implied)
}

proof fn only_the_ends_are_left(
  table: [List<Entry>],
  entries: [LoopEntry],
  pattern: Pattern,
  pairs: Int,
) {
  require fits_the_rest(pattern, table, entries), 1 <= pairs <= entries.size / 2
  decreases pairs

  spec start =
    entries[0].dimension.exact().times(pattern.columns[entries[0].position.column].exact())
  claim leftover(entries, pairs)
    == start.per(pattern.rows[entries[2 * pairs - 1].position.row].exact())

  from = entries[2 * pairs - 2].position
  to = entries[2 * pairs - 1].position
  prove from.column == to.column

  if pairs == 1 {
    step = entries[0].dimension.exact().per(entries[1].dimension.exact())
    powers.commutes(powers.one(), step)
    powers.one_changes_nothing(step)
    powers.dividing_by_ratio(
      entries[0].dimension.exact(),
      pattern.rows[to.row].exact(),
      pattern.columns[to.column].exact(),
    )
  } else {
    only_the_ends_are_left(table, entries, pattern, pairs - 1)
    powers.common_divisor_cancels(
      pattern.rows[from.row].exact(),
      pattern.rows[to.row].exact(),
      pattern.columns[to.column].exact(),
    )
    powers.ratios_chain(start, pattern.rows[from.row].exact(), pattern.rows[to.row].exact())
  }
}

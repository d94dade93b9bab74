// Finds the pattern of a table, or the reason that it has none.

import ./entries { Entry, fits, has_size }
import ./errors { Conflict, LoopEntry, Position, TableError }
import ./forest { Node }
import ./loops { is_conflict }
import ./pattern { Pattern }

internal fn find_pattern(table: [List<Entry>], width: Size) -> Pattern fails TableError {
  require table.size > 0, width > 0
  proved require has_size(table, table.size, width)
  claim if succeeds { fits(result, table) }
  claim if succeeds {
    every other: Pattern {
      if fits(other, table) { result.is_like(other) }
    }
  }

  claim if fails :conflict(conflict) { is_conflict(table, conflict.entries) }
  claim if fails :conflict(_) {
    every other: Pattern { not fits(other, table) }
  }

  claim succeeds or fails :conflict(_) or fails :undetermined(_)

  nodes = forest.span(table, width)
  dimensions = nodes.map(node => node.dimension)
  pattern = Pattern(dimensions[..table.size], dimensions[table.size..])

  // A conflict is reported first, since filling in more blanks could never mend it.
  if first_misfit(pattern, table) is some(misfit) {
    fail :conflict(conflict_at(misfit, table, nodes))
  }

  if first_undetermined(nodes, table.size) is some(blank) { fail :undetermined(blank) }
  prove every other: Pattern {
    if fits(other, table) { pattern.is_like(other) }
  } by {
    prove table[0].size == other.columns.size
    prove every i in 0..table.size {
      every j in 0..width { pattern.entry(i, j) == other.entry(i, j) }
    } by {
      forest.tree_decides_entry(nodes, table, pattern, other, i, j)
    }
  }

  pattern
}

fn first_misfit(pattern: Pattern, table: [List<Entry>]) -> Position? {
  proved require has_size(table, pattern.rows.size, pattern.columns.size)
  claim if result is none { fits(pattern, table) }

  for row in 0..pattern.rows.size {
    invariant every i in 0..row {
      every j in 0..pattern.columns.size {
        if table[i][j] is :given(_, given) { pattern.entry(i, j) == given.exact() }
      }
    }

    for column in 0..pattern.columns.size {
      :given(_, dimension) = table[row][column] else continue
      expected = pattern.at(row, column)
      if dimension != expected { return Position { row, column } }
    }
  }

  none
}

// An entry's dimension is decided only if a chain of given entries joins its row to its column.
fn first_undetermined(nodes: [Node], height: Size) -> Position? {
  require height <= nodes.size
  claim if result is none {
    every i in 0..height {
      every n in height..nodes.size { nodes[i].root == nodes[n].root }
    }
  }

  for row, node in nodes[..height] {
    if nodes[height..].find_where(other => other.root != node.root) is some(column) {
      return Position { row, column }
    }
  }

  none
}

// The loop is the entry that doesn't fit, and the chain of entries from its column back to its row.
fn conflict_at(misfit: Position, table: [List<Entry>], nodes: [Node]) -> Conflict {
  claim is_conflict(table, result.entries)
  claim every other: Pattern { not fits(other, table) } by {
    loops.conflict_fits_no_pattern(table, result.entries, other)
  }

  cycle = [misfit.row] + forest.path(nodes, table.size + misfit.column, misfit.row)
  entries = List.filled_by(cycle.size - 1, k => entry_between(table, cycle[k], cycle[k + 1]))
  discrepancy =
    loops.discrepancy(table, entries) else panic("a misfit closes a loop that conflicts")
  Conflict { entries, implied: entries[0].dimension.per(discrepancy) }
}

fn entry_between(table: [List<Entry>], a: Size, b: Size) -> LoopEntry {
  position = Position { row: min(a, b), column: max(a, b) - table.size }
  :given(_, dimension) = table[position.row][position.column] else panic("an edge is a given entry")
  LoopEntry { position, dimension }
}

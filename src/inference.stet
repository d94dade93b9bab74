// Finds the pattern of a table, or the reason that it has none.

import ./entries { Entry, fits, has_size }
import ./errors { Conflict, LoopEntry, Position, TableError }
import ./forest { Node, is_edge, is_forest, is_spanning }
import ./loops { is_conflict, is_implied }
import ./pattern { Pattern }

internal fn find_pattern(table: [List<Entry>], width: Size) -> Pattern fails TableError {
  require table.size > 0, width > 0
  proved require has_size(table, table.size, width)
  claim if succeeds { fits(result, table) }
  claim if succeeds {
    every other: Pattern {
      if fits(other, table) { result.is_like(other) }
    }
  }

  claim if fails :conflict(conflict) {
    is_conflict(table, conflict.entries) and is_implied(conflict.entries, conflict.implied)
  }

  claim if fails :conflict(_) {
    every other: Pattern { not fits(other, table) }
  }

  claim succeeds or fails :conflict(_) or fails :undetermined(_)

  nodes = forest.span(table, width)
  dimensions = nodes.map(node => node.dimension)
  pattern = Pattern(dimensions[..table.size], dimensions[table.size..])

  // A conflict is reported first, since filling in more blanks could never mend it.
  if first_misfit(pattern, table) is some(misfit) {
    fail :conflict(conflict_at(misfit, table, nodes, pattern))
  }

  if first_undetermined(nodes, table.size) is some(blank) { fail :undetermined(blank) }
  prove every other: Pattern {
    if fits(other, table) { pattern.is_like(other) }
  } by {
    prove table[0].size == other.columns.size
    prove every i in 0..table.size {
      every j in 0..width { pattern.entry(i, j) == other.entry(i, j) }
    } by {
      forest.tree_decides_entry(nodes, table, pattern, other, i, j)
    }
  }

  pattern
}

spec fn is_misfit(at: Position, pattern: Pattern, table: [List<Entry>]) -> Bool {
  has_size(table, pattern.rows.size, pattern.columns.size)
    and at.row < pattern.rows.size
    and at.column < pattern.columns.size
    and table[at.row][at.column] is :given(_, dimension)
    and dimension.exact() != pattern.entry(at.row, at.column)
}

fn first_misfit(pattern: Pattern, table: [List<Entry>]) -> Position? {
  proved require has_size(table, pattern.rows.size, pattern.columns.size)
  claim if result is some(at) { is_misfit(at, pattern, table) } else { fits(pattern, table) }

  for row in 0..pattern.rows.size {
    invariant every i in 0..row {
      every j in 0..pattern.columns.size {
        if table[i][j] is :given(_, given) { pattern.entry(i, j) == given.exact() }
      }
    }

    for column in 0..pattern.columns.size {
      :given(_, dimension) = table[row][column] else continue
      expected = pattern.at(row, column)
      proof dimension.equals_by_value(expected)
      if dimension != expected { return Position { row, column } }
    }
  }

  none
}

// An entry's dimension is decided only if a chain of given entries joins its row to its column.
fn first_undetermined(nodes: [Node], height: Size) -> Position? {
  require height <= nodes.size
  claim if result is none {
    every i in 0..height {
      every n in height..nodes.size { nodes[i].root == nodes[n].root }
    }
  }

  for row, node in nodes[..height] {
    if nodes[height..].find_where(other => other.root != node.root) is some(column) {
      return Position { row, column }
    }
  }

  none
}

// The pattern's rows and columns have their nodes' ratios.
spec fn is_pattern_of(pattern: Pattern, nodes: [Node], table: [List<Entry>]) -> Bool {
  pattern.rows.size == table.size
    and is_forest(nodes, table, pattern.columns.size)
    and is_spanning(nodes, table)
    and every i in 0..table.size {
      every j in 0..pattern.columns.size {
        pattern.entry(i, j)
          == nodes[i].dimension.exact().per(nodes[table.size + j].dimension.exact())
      }
    }
}

// The loop is the entry that doesn't fit, and the chain of entries from its column back to its row.
fn conflict_at(
  misfit: Position,
  table: [List<Entry>],
  nodes: [Node],
  pattern: Pattern,
) -> Conflict {
  proved require is_pattern_of(pattern, nodes, table), is_misfit(misfit, pattern, table)
  claim is_conflict(table, result.entries), is_implied(result.entries, result.implied)
  claim every other: Pattern { not fits(other, table) } by {
    loops.conflict_fits_no_pattern(table, result.entries, other)
  }

  prove is_edge(table, misfit.row, table.size + misfit.column)
  chain = forest.path(nodes, table, table.size + misfit.column, misfit.row)
  prove every k in 0..chain.size { (chain[k] < table.size) == (k % 2 == 1) } by {
    forest.walk_alternates(nodes, table, chain, k)
  }

  cycle = [misfit.row] + chain
  prove every k in 0..chain.size { is_edge(table, cycle[k], cycle[k + 1]) }
  entries = List.filled_by(chain.size, k => entry_between(table, cycle[k], cycle[k + 1]))
  prove every k in 0..chain.size {
    entries[k].position.row == cycle[if k % 2 == 0 { k } else { k + 1 }]
      and entries[k].position.column + table.size == cycle[if k % 2 == 0 { k + 1 } else { k }]
  }

  prove chain.size % 2 == 0
  prove loops.is_loop(table, entries)
  prove every k in 1..chain.size { forest.is_link(nodes, table, cycle[k], cycle[k + 1]) }
  proof loops.first_entry_decides(table, entries, pattern)
  Conflict { entries, implied: pattern.at(misfit.row, misfit.column) }
}

fn entry_between(table: [List<Entry>], a: Size, b: Size) -> LoopEntry {
  proved require is_edge(table, a, b)
  claim result.position.row == min(a, b), result.position.column == max(a, b) - table.size
  claim loops.is_given(table, result)
  claim never panics

  position = Position { row: min(a, b), column: max(a, b) - table.size }
  :given(_, dimension) = table[position.row][position.column] else panic("an edge is a given entry")
  LoopEntry { position, dimension }
}

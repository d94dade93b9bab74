// Finds the pattern of a table, or the reason that it has none.

import ../model/powers { Powers }
import ./entries { Entry, Sides, allows, fits, has_size, is_undetermined }
import ./errors { Conflict, LoopEntry, Position, TableError }
import ./forest { Node, is_edge, is_forest, is_spanning }
import ./loops { is_conflict, is_implied }
import ./pattern { Pattern }

internal fn find_pattern(table: [List<Entry>], width: Size) -> Pattern fails TableError {
  require table.size > 0, width > 0
  proved require has_size(table, table.size, width)
  claim if succeeds { fits(result, table) }
  claim if succeeds {
    every other: Pattern {
      if fits(other, table) { result.is_like(other) }
    }
  }

  claim if fails :conflict(conflict) {
    is_conflict(table, conflict.entries) and is_implied(conflict.entries, conflict.implied)
  }

  claim if fails :conflict(_) {
    every other: Pattern { not fits(other, table) }
  }

  claim if fails :undetermined(at) { is_undetermined(table, at) }
  claim if fails :undetermined(_) {
    any other: Pattern { fits(other, table) }
  }

  claim succeeds or fails :conflict(_) or fails :undetermined(_)
  claim never panics except ["deep recursion"]
  claim terminates

  nodes = forest.span(table, width)
  dimensions = nodes.map(node => node.dimension)
  pattern = Pattern(dimensions[..table.size], dimensions[table.size..])

  // A conflict is reported first, since filling in more blanks could never mend it.
  if first_misfit(pattern, table) is some(misfit) {
    fail :conflict(conflict_at(misfit, table, nodes, pattern))
  }

  if first_undetermined(nodes, table.size) is some(blank) {
    prove is_undetermined(table, blank) by {
      prove every dimension: Powers { allows(table, blank, dimension) } by {
        separate_trees_allow_anything(table, nodes, pattern, blank, dimension)
      }
    }

    fail :undetermined(blank)
  }

  prove every other: Pattern {
    if fits(other, table) { pattern.is_like(other) }
  } by {
    prove table[0].size == other.columns.size
    prove every i in 0..table.size {
      every j in 0..width { pattern.entry(i, j) == other.entry(i, j) }
    } by {
      forest.tree_decides_entry(nodes, table, pattern, other, i, j)
    }
  }

  pattern
}

spec fn is_misfit(at: Position, pattern: Pattern, table: [List<Entry>]) -> Bool {
  has_size(table, pattern.rows.size, pattern.columns.size)
    and at.row < pattern.rows.size
    and at.column < pattern.columns.size
    and table[at.row][at.column] is :given(_, dimension)
    and dimension.exact() != pattern.entry(at.row, at.column)
}

fn first_misfit(pattern: Pattern, table: [List<Entry>]) -> Position? {
  proved require has_size(table, pattern.rows.size, pattern.columns.size)
  claim if result is some(at) { is_misfit(at, pattern, table) } else { fits(pattern, table) }

  for row in 0..pattern.rows.size {
    for column in 0..pattern.columns.size {
      :given(_, dimension) = table[row][column] else continue
      expected = pattern.at(row, column)
      proof dimension.equals_by_value(expected)
      if dimension != expected { return Position { row, column } }
    }
  }

  none
}

// An entry's dimension is decided only if a chain of given entries joins its row to its column.
fn first_undetermined(nodes: [Node], height: Size) -> Position? {
  require height <= nodes.size
  claim if result is some(at) {
    at.row < height
      and height + at.column < nodes.size
      and nodes[at.row].root != nodes[height + at.column].root
  }

  claim if result is none {
    every i in 0..height {
      every n in height..nodes.size { nodes[i].root == nodes[n].root }
    }
  }

  for row, node in nodes[..height] {
    if nodes[height..].find_where(other => other.root != node.root) is some(column) {
      return Position { row, column }
    }
  }

  none
}

// Multiplying all of one tree's rows and columns by a factor changes none of the given entries. But
// it does change an entry whose column is in another tree.
proof fn separate_trees_allow_anything(
  table: [List<Entry>],
  nodes: [Node],
  pattern: Pattern,
  at: Position,
  wanted: Powers,
) {
  require is_pattern_of(pattern, nodes, table), fits(pattern, table)
  require at.row < table.size, at.column < pattern.columns.size
  require nodes[at.row].root != nodes[table.size + at.column].root
  claim allows(table, at, wanted)

  tree = nodes[at.row].root
  factor = wanted.per(pattern.entry(at.row, at.column))
  sides = Sides {
    rows: range_list(0, table.size).map(i => if nodes[i].root == tree {
      pattern.rows[i].exact().times(factor)
    } else {
      pattern.rows[i].exact()
    }),
    columns: range_list(0, pattern.columns.size).map(j => if nodes[table.size + j].root == tree {
      pattern.columns[j].exact().times(factor)
    } else {
      pattern.columns[j].exact()
    }),
  }

  prove every i in 0..table.size {
    every j in 0..pattern.columns.size {
      if is_edge(table, i, table.size + j) {
        sides.rows[i].per(sides.columns[j]) == pattern.entry(i, j)
      }
    }
  } by {
    powers.common_factor_cancels(pattern.rows[i].exact(), pattern.columns[j].exact(), factor)
  }

  prove sides.fit(table)
  prove sides.rows[at.row].per(sides.columns[at.column]) == wanted by {
    powers.factor_moves_out(
      pattern.rows[at.row].exact(),
      factor,
      pattern.columns[at.column].exact(),
    )
    powers.commutes(pattern.entry(at.row, at.column), factor)
    powers.division_undoes(wanted, pattern.entry(at.row, at.column))
  }
}

// The pattern's rows and columns have their nodes' ratios.
spec fn is_pattern_of(pattern: Pattern, nodes: [Node], table: [List<Entry>]) -> Bool {
  pattern.rows.size == table.size
    and is_forest(nodes, table, pattern.columns.size)
    and is_spanning(nodes, table)
    and every i in 0..table.size {
      every j in 0..pattern.columns.size {
        pattern.entry(i, j)
          == nodes[i].dimension.exact().per(nodes[table.size + j].dimension.exact())
      }
    }
}

// The loop is the entry that doesn't fit, and the chain of entries from its column back to its row.
fn conflict_at(
  misfit: Position,
  table: [List<Entry>],
  nodes: [Node],
  pattern: Pattern,
) -> Conflict {
  proved require is_pattern_of(pattern, nodes, table), is_misfit(misfit, pattern, table)
  claim is_conflict(table, result.entries), is_implied(result.entries, result.implied)
  claim every other: Pattern { not fits(other, table) } by {
    loops.conflict_fits_no_pattern(table, result.entries, other)
  }

  prove is_edge(table, misfit.row, table.size + misfit.column)
  chain = forest.path(nodes, table, table.size + misfit.column, misfit.row)

  // The chain starts at a column, and goes to rows and columns in turn.
  prove every k in 0..chain.size { (chain[k] < table.size) == (k % 2 == 1) }

  cycle = [misfit.row] + chain
  entries = List.filled_by(chain.size, k => entry_between(table, cycle[k], cycle[k + 1]))

  prove loops.is_loop(table, entries)
  proof loops.first_entry_decides(table, entries, pattern)
  Conflict { entries, implied: pattern.at(misfit.row, misfit.column) }
}

fn entry_between(table: [List<Entry>], a: Size, b: Size) -> LoopEntry {
  proved require is_edge(table, a, b)
  claim result.position.row == min(a, b), result.position.column == max(a, b) - table.size
  claim loops.is_given(table, result)
  claim never panics

  position = Position { row: min(a, b), column: max(a, b) - table.size }
  :given(_, dimension) = table[position.row][position.column] else panic("an edge is a given entry")
  LoopEntry { position, dimension }
}

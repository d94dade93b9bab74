// Spreads dimensions through a table. Its rows and columns are the nodes of a graph, and each given
// entry is an edge that fixes the ratio of its two ends. The rows are numbered first, so column j
// is node `table.size + j`.

import ../model/powers { Powers }
import ./dimension { Dimension }
import ./entries { Entry, fits, has_size }
import ./pattern { Pattern }

// A node's dimension follows from its parent's and the entry between them. A root is its own
// parent. Nodes with different roots have no chain of entries between them.
internal data Node { dimension: Dimension, parent: Size, root: Size, depth: Size }

// Each node is a root, or has a given entry that joins it to a parent that's nearer the same root.
internal spec fn is_forest(nodes: [Node], table: [List<Entry>], width: Int) -> Bool {
  has_size(table, table.size, width)
    and nodes.size == table.size + width
    and every n, node in nodes {
      node.root == n
        or (node.parent < nodes.size
          and is_edge(table, n, node.parent)
          and nodes[node.parent].root == node.root
          and nodes[node.parent].depth < node.depth)
    }
}

spec fn is_edge(table: [List<Entry>], a: Int, b: Int) -> Bool {
  row = min(a, b)
  column = max(a, b) - table.size
  0 <= row < table.size and 0 <= column < table[row].size and table[row][column] is :given(_, _)
}

// The search is breadth first, which keeps the loops that are reported short.
internal fn span(table: [List<Entry>], width: Size) -> List<Node> {
  proved require has_size(table, table.size, width)
  claim is_forest(result, table, width)

  height = table.size
  var nodes = List.filled_by(height + width, n => Node {
    dimension: Dimension.one(),
    parent: n,
    root: n,
    depth: 0,
  })

  var is_reached = List.filled(nodes.size, false), queue = Deque<Size>()
  for root in 0..nodes.size {
    invariant every n, node in nodes {
      node.root == n or (is_reached[n] and is_reached[node.parent])
    }

    invariant queue.size == 0

    if is_reached[root] { continue }
    is_reached[root] = true
    queue.push_back(root)
    while queue.pop_front() is some(parent) {
      invariant is_forest(nodes, table, width), is_reached.size == nodes.size
      invariant every n, node in nodes {
        node.root == n or (is_reached[n] and is_reached[node.parent])
      }

      invariant every n in queue { n < nodes.size and is_reached[n] and nodes[n].root == root }
      decreases queue.size + is_reached.count(reached => not reached)

      (first, end) = if parent < height { (height, nodes.size) } else { (0, height) }
      for child in first..end {
        invariant is_forest(nodes, table, width), is_reached.size == nodes.size

        invariant is_reached[parent], nodes[parent].root == root

        if is_reached[child] { continue }
        :given(_, ratio) = table[min(parent, child)][max(parent, child) - height] else continue
        Node { dimension: known, depth, .. } = nodes[parent]
        dimension = if parent < height { known.per(ratio) } else { known.times(ratio) }
        nodes[child] = Node { dimension, parent, root, depth: depth + 1 }
        is_reached[child] = true
        queue.push_back(child)
      }
    }
  }

  nodes
}

// The nodes on the way from one node to another in the same tree, including both.
internal fn path(nodes: [Node], from: Size, to: Size) -> List<Size> {
  var up = List<Size>(), down = List<Size>(), near = from, far = to
  while near != far {
    if nodes[near].depth >= nodes[far].depth {
      up.push(near)
      near = nodes[near].parent
    } else {
      down.push(far)
      far = nodes[far].parent
    }
  }

  up + [near] + down.reversed()
}

// Two patterns that fit a table agree on an entry whose row and column are in the same tree.
internal proof fn tree_decides_entry(
  nodes: [Node],
  table: [List<Entry>],
  a: Pattern,
  b: Pattern,
  i: Int,
  j: Int,
) {
  require fits(a, table), fits(b, table), is_forest(nodes, table, a.columns.size)
  require 0 <= i < table.size, 0 <= j < a.columns.size, nodes[i].root == nodes[table.size + j].root
  claim b.columns.size == a.columns.size and a.entry(i, j) == b.entry(i, j)

  offset_is_roots(nodes, table, a, b, i)
  offset_is_roots(nodes, table, a, b, table.size + j)
  powers.equal_ratios_cross(
    a.rows[i].exact(),
    b.rows[i].exact(),
    a.columns[j].exact(),
    b.columns[j].exact(),
  )
}

// The ratio between the dimensions that two patterns give a node.
spec fn offset(a: Pattern, b: Pattern, n: Int) -> Powers {
  require b.has_size(a.rows.size, a.columns.size), 0 <= n < a.rows.size + a.columns.size

  if n < a.rows.size { return a.rows[n].exact().per(b.rows[n].exact()) }
  a.columns[n - a.rows.size].exact().per(b.columns[n - a.rows.size].exact())
}

proof fn offset_is_roots(nodes: [Node], table: [List<Entry>], a: Pattern, b: Pattern, n: Int) {
  require b.has_size(a.rows.size, a.columns.size), fits(a, table), fits(b, table)
  require is_forest(nodes, table, a.columns.size), 0 <= n < nodes.size
  decreases nodes[n].depth
  claim nodes[n].root < nodes.size and offset(a, b, n) == offset(a, b, nodes[n].root)

  if nodes[n].root != n {
    i = min(n, nodes[n].parent)
    j = max(n, nodes[n].parent) - table.size
    powers.equal_ratios_cross(
      a.rows[i].exact(),
      a.columns[j].exact(),
      b.rows[i].exact(),
      b.columns[j].exact(),
    )
    offset_is_roots(nodes, table, a, b, nodes[n].parent)
  }
}

// Spreads dimensions through a table. Its rows and columns are the nodes of a graph, and each given
// entry is an edge that fixes the ratio of its two ends. The rows are numbered first, so column j
// is node `table.size + j`.

import ../model/powers { Powers }
import ./dimension { Dimension }
import ./entries { Entry, fits, has_size }
import ./pattern { Pattern }

// A node's dimension follows from its parent's and the entry between them. A root is its own
// parent. Nodes with different roots have no chain of entries between them.
internal data Node { dimension: Dimension, parent: Size, root: Size, depth: Size }

// Each node is a root, or has a given entry that joins it to a parent that's nearer the same root.
internal spec fn is_forest(nodes: [Node], table: [List<Entry>], width: Int) -> Bool {
  has_size(table, table.size, width)
    and nodes.size == table.size + width
    and every n, node in nodes {
      (node.root == n and node.depth == 0)
        or (node.root != n
          and node.parent < nodes.size
          and is_link(nodes, table, n, node.parent)
          and nodes[node.parent].root == node.root
          and nodes[node.parent].depth < node.depth)
    }
}

internal spec fn is_edge(table: [List<Entry>], a: Int, b: Int) -> Bool {
  row = min(a, b)
  column = max(a, b) - table.size
  0 <= row < table.size and 0 <= column < table[row].size and table[row][column] is :given(_, _)
}

// An entry joins the two nodes, and has the ratio of their dimensions.
internal spec fn is_link(nodes: [Node], table: [List<Entry>], a: Int, b: Int) -> Bool {
  row = min(a, b)
  column = max(a, b)
  column < nodes.size
    and is_edge(table, a, b)
    and table[row][column - table.size] is :given(_, dimension)
    and dimension.exact() == nodes[row].dimension.exact().per(nodes[column].dimension.exact())
}

// No entry joins two trees.
internal spec fn is_spanning(nodes: [Node], table: [List<Entry>]) -> Bool {
  every a in 0..nodes.size {
    every b in 0..nodes.size {
      if is_edge(table, a, b) { nodes[a].root == nodes[b].root }
    }
  }
}

// The search has followed every entry from the nodes that are done.
spec fn has_followed(
  nodes: [Node],
  table: [List<Entry>],
  is_reached: [Bool],
  is_done: [Bool],
) -> Bool {
  is_reached.size == nodes.size and is_done.size == nodes.size and every a in 0..nodes.size {
    if is_done[a] {
      is_reached[a] and every b in 0..nodes.size {
        if is_edge(table, a, b) { is_reached[b] and nodes[a].root == nodes[b].root }
      }
    }
  }
}

// The search is breadth first, which keeps the loops that are reported short.
internal fn span(table: [List<Entry>], width: Size) -> List<Node> {
  proved require has_size(table, table.size, width)
  claim is_forest(result, table, width), is_spanning(result, table)

  height = table.size
  var nodes = List.filled_by(height + width, n => Node {
    dimension: Dimension.one(),
    parent: n,
    root: n,
    depth: 0,
  })

  var is_reached = List.filled(nodes.size, false), queue = Deque<Size>()

  // A node is done once it has left the queue, and all its entries have been followed.
  spec var is_done = range_list(0, nodes.size).map(_ => false)
  for root in 0..nodes.size {
    invariant every n in 0..nodes.size { is_done[n] == is_reached[n] }
    invariant every n in 0..root { is_reached[n] }
    invariant every n, node in nodes {
      node.root == n or (is_reached[n] and is_reached[node.parent])
    }

    invariant queue.size == 0
    invariant every node in nodes { node.depth <= is_reached.count(reached => reached) }

    if is_reached[root] { continue }
    is_reached[root] = true
    queue.push_back(root)
    while queue.pop_front() is some(parent) {
      invariant is_forest(nodes, table, width), is_reached.size == nodes.size
      invariant every n, node in nodes {
        node.root == n or (is_reached[n] and is_reached[node.parent])
      }

      invariant every n in queue { n < nodes.size and is_reached[n] and nodes[n].root == root }
      invariant has_followed(nodes, table, is_reached, is_done)
      invariant every n in 0..nodes.size {
        if is_reached[n] and not is_done[n] { queue.items().has(n) }
      }

      invariant every n in 0..=root { is_reached[n] }
      invariant every node in nodes { node.depth <= is_reached.count(reached => reached) }
      decreases queue.size + is_reached.count(reached => not reached)

      (first, end) = if parent < height { (height, nodes.size) } else { (0, height) }
      spec waiting = queue.size + is_reached.count(reached => not reached)
      for child in first..end {
        invariant queue.size + is_reached.count(reached => not reached) == waiting
        invariant every node in nodes { node.depth <= is_reached.count(reached => reached) }
        invariant is_forest(nodes, table, width), is_reached.size == nodes.size

        invariant is_reached[parent], nodes[parent].root == root
        invariant every n, node in nodes {
          node.root == n or (is_reached[n] and is_reached[node.parent])
        }

        invariant every n in queue { n < nodes.size and is_reached[n] and nodes[n].root == root }
        invariant has_followed(nodes, table, is_reached, is_done)
        invariant every n in 0..nodes.size {
          if is_reached[n] and not is_done[n] and n != parent { queue.items().has(n) }
        }

        invariant every n in 0..=root { is_reached[n] }
        invariant every n in first..child {
          if is_edge(table, parent, n) { is_reached[n] and nodes[n].root == root }
        }

        if is_reached[child] { continue }
        :given(_, ratio) = table[min(parent, child)][max(parent, child) - height] else continue
        Node { dimension: known, depth, .. } = nodes[parent]
        dimension = if parent < height { known.per(ratio) } else { known.times(ratio) }
        proof powers.ratio_is_kept(known.exact(), ratio.exact())
        nodes[child] = Node { dimension, parent, root, depth: depth + 1 }
        is_reached[child] = true
        queue.push_back(child)
      }

      spec is_done = is_done.with_item_at(parent, true)
    }
  }

  nodes
}

// Each node is linked to the next.
internal spec fn is_walk(nodes: [Node], table: [List<Entry>], walk: [Size]) -> Bool {
  every k in 1..walk.size { is_link(nodes, table, walk[k - 1], walk[k]) }
}

// The nodes on the way from one node to another in the same tree, including both.
// Only the claims need the table.
internal fn path(nodes: [Node], table: [List<Entry>], from: Size, to: Size) -> List<Size> {
  proved require is_forest(nodes, table, nodes.size - table.size)
  proved require from < nodes.size, to < nodes.size, nodes[from].root == nodes[to].root
  claim result.size > 0, result[0] == from, result[result.size - 1] == to
  claim is_walk(nodes, table, result)
  claim never panics
  claim terminates

  var up = List<Size>(), down = List<Size>(), near = from, far = to
  while near != far {
    invariant near < nodes.size, far < nodes.size, nodes[near].root == nodes[far].root
    invariant (up + [near])[0] == from, is_walk(nodes, table, up + [near])
    invariant (down + [far])[0] == to, is_walk(nodes, table, down + [far])
    decreases nodes[near].depth + nodes[far].depth

    if nodes[near].depth >= nodes[far].depth {
      up.push(near)
      near = nodes[near].parent
    } else {
      down.push(far)
      far = nodes[far].parent
    }
  }

  up + [near] + down.reversed()
}

// Two patterns that fit a table agree on an entry whose row and column are in the same tree.
internal proof fn tree_decides_entry(
  nodes: [Node],
  table: [List<Entry>],
  a: Pattern,
  b: Pattern,
  i: Int,
  j: Int,
) {
  require fits(a, table), fits(b, table), is_forest(nodes, table, a.columns.size)
  require 0 <= i < table.size, 0 <= j < a.columns.size, nodes[i].root == nodes[table.size + j].root
  claim b.columns.size == a.columns.size and a.entry(i, j) == b.entry(i, j)

  offset_is_roots(nodes, table, a, b, i)
  offset_is_roots(nodes, table, a, b, table.size + j)
  powers.equal_ratios_cross(
    a.rows[i].exact(),
    b.rows[i].exact(),
    a.columns[j].exact(),
    b.columns[j].exact(),
  )
}

// The ratio between the dimensions that two patterns give a node.
spec fn offset(a: Pattern, b: Pattern, n: Int) -> Powers {
  require b.has_size(a.rows.size, a.columns.size), 0 <= n < a.rows.size + a.columns.size

  if n < a.rows.size { return a.rows[n].exact().per(b.rows[n].exact()) }
  a.columns[n - a.rows.size].exact().per(b.columns[n - a.rows.size].exact())
}

proof fn offset_is_roots(nodes: [Node], table: [List<Entry>], a: Pattern, b: Pattern, n: Int) {
  require b.has_size(a.rows.size, a.columns.size), fits(a, table), fits(b, table)
  require is_forest(nodes, table, a.columns.size), 0 <= n < nodes.size
  decreases nodes[n].depth
  claim nodes[n].root < nodes.size and offset(a, b, n) == offset(a, b, nodes[n].root)

  if nodes[n].root != n {
    i = min(n, nodes[n].parent)
    j = max(n, nodes[n].parent) - table.size
    powers.equal_ratios_cross(
      a.rows[i].exact(),
      a.columns[j].exact(),
      b.rows[i].exact(),
      b.columns[j].exact(),
    )
    offset_is_roots(nodes, table, a, b, nodes[n].parent)
  }
}

// Spreads dimensions through a table. Its rows and columns are the nodes of a graph, and each given
// entry is an edge that fixes the ratio of its two ends. The rows are numbered first, so column j
// is node `table.size + j`.

import ./dimension { Dimension }
import ./entries { Entry }

// A node's dimension follows from its parent's and the entry between them. A root is its own
// parent. Nodes with different roots have no chain of entries between them.
internal data Node { dimension: Dimension, parent: Size, root: Size, depth: Size }

// The search is breadth first, which keeps the loops that are reported short.
internal fn span(table: [List<Entry>], width: Size) -> List<Node> {
  claim result.size == table.size + width

  height = table.size
  var nodes = List.filled_by(height + width, n => Node {
    dimension: Dimension.one(),
    parent: n,
    root: n,
    depth: 0,
  })

  var is_reached = List.filled(nodes.size, false), queue = Deque<Size>()
  for root in 0..nodes.size {
    if is_reached[root] { continue }
    is_reached[root] = true
    queue.push_back(root)
    while queue.pop_front() is some(parent) {
      decreases queue.size + is_reached.count(reached => not reached)

      (first, end) = if parent < height { (height, nodes.size) } else { (0, height) }
      for child in first..end {
        if is_reached[child] { continue }
        :given(_, ratio) = table[min(parent, child)][max(parent, child) - height] else continue
        Node { dimension: known, depth, .. } = nodes[parent]
        dimension = if parent < height { known.per(ratio) } else { known.times(ratio) }
        nodes[child] = Node { dimension, parent, root, depth: depth + 1 }
        is_reached[child] = true
        queue.push_back(child)
      }
    }
  }

  nodes
}

// The nodes on the way from one node to another in the same tree, including both.
internal fn path(nodes: [Node], from: Size, to: Size) -> List<Size> {
  var up = List<Size>(), down = List<Size>(), near = from, far = to
  while near != far {
    if nodes[near].depth >= nodes[far].depth {
      up.push(near)
      near = nodes[near].parent
    } else {
      down.push(far)
      far = nodes[far].parent
    }
  }

  up + [near] + down.reversed()
}

// A grid can be balanced in many ways, and an entry that's near 1 in one of them may be tiny in
// another. If such an entry became a pivot, parts of the inverse would be lost to rounding. So
// pivots are compared as if in the middle of all the balanced grids, which is the same however the
// rows and columns were scaled to start with.

internal data Standing {
  // Two rows are in one block if chains of nonzero entries lead from each to the other. Nothing
  // ties one block's scale to another's, so their rows never compete.
  block: Size,
  // How many rows this one's chains lead to. If one block leads to another, it has the larger
  // reach.
  reach: Size,
  // The row's entries count as if they were multiplied by 2 to this power.
  log_weight: F64,
}

// `gaps[i][j]` is how many powers of two the entry (i, j) is below 1, in a balanced grid with its
// largest term on the diagonal. It's infinite for a zero.
internal fn standings(take gaps: List<List<F64>>) -> List<Standing> {
  chains = shortest_chains(gaps)
  List.filled_by(chains.size, i => {
    // Relative to row j, row i can rise by `chains[i][j]` or fall by `chains[j][i]`.
    var block = i, total = 0.0, count = 0
    for j, rise in chains[i] {
      middle = (rise - chains[j][i]) / 2.0
      if not middle.is_finite() { continue }
      block = min(block, j)
      total += middle
      count += 1
    }

    reach = chains[i].count(gap => gap.is_finite())
    Standing { block, reach, log_weight: total / F64(count) }
  })
}

// The least total gap along any chain (i, a), (a, b) ... (z, j), by Floyd and Warshall's method.
fn shortest_chains(take gaps: List<List<F64>>) -> List<List<F64>> {
  var chains = gaps
  for via in 0..chains.size {
    onward = copy chains[via]
    for edit row in chains { shorten(edit row, row[via], onward) }
  }

  chains
}

fn shorten(edit chains: [F64], first: F64, onward: [F64]) {
  require chains.size == onward.size

  for i, rest in onward {
    chains[i] = if first + rest < chains[i] { first + rest } else { chains[i] }
  }
}

type Order = Int where 1 <= it <= 6

test "no entry ends up above 1, and the matched ones are near it" (size: Order, powers: [i8?; 36]) {
  grid = Grid.filled_by(size, size, (i, j) => powers[i * 6 + j].map(n => (-1.5).ldexp(n)) else 0.0)
  found = balance(grid)
  expect (found is not none) == has_term(grid, [])

  Balance { scale, matched_rows, .. } = found else return
  expect matched_rows.sorted() == List.filled_by(size, i => i)
  for i in 0..size {
    for j in 0..size {
      scaled = grid.at(i, j).ldexp(scale.rows[i] + scale.columns[j]).abs()
      expect scaled <= 1.0 and (matched_rows[j] != i or scaled >= 0.25)
    }
  }
}

// Whether the rows that remain can each have a nonzero entry in a column of their own.
fn has_term(grid: Grid, used: [Int]) -> Bool {
  if used.size == grid.height { return true }
  for column in 0..grid.width {
    if used.has(column) or grid.at(used.size, column) == 0.0 { continue }
    if has_term(grid, used + [column]) { return true }
  }

  false
}

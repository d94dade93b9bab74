// Elimination picks its pivots by size, but it means nothing to say that 2 m is larger than 1 s.
// What can be compared is the terms of the determinant, which all have one dimension. So this finds
// the largest term, by the Hungarian method, and scales the rows and columns until each of its
// factors is near 1 and no entry is larger.

import ./centering { Standing }
import ./grid { Grid, unsigned_dot }
import ./scaling { Scale }

internal data Balance {
  scale: Scale,
  // For each column, the row that has its factor of the largest term.
  matched_rows: List<Size>,
  // For each row, how it competes to be a pivot.
  standings: List<Standing>,
}

// A column stands with the row that it's matched with.
internal fn Balance.column_standing(self, column: Size) -> Standing {
  @standings[@matched_rows[column]]
}

// The columns, with each block's together and ahead of the blocks that it leads to. With their
// matched rows in the same order, there are only zeros below the blocks.
internal fn Balance.columns_by_block(self) -> List<Size> {
  List<Size>.filled_by(@matched_rows.size, column => column).sorted_by(column => {
    Standing { block, reach, .. } = @column_standing(column)
    (-reach, block)
  })
}

// The largest term is a poor guide if the large terms cancel, and the balanced grid can then be
// nearly singular though the grid isn't. Even a very rough inverse shows a better scale. This gives
// each column its row sum in |inverse| |balanced|, which is a step toward the scale with the least
// condition number, and then evens out the rows. Returns none if the sums overflow.
internal fn Balance.refitted(self, balanced: Grid, inverse: Grid) -> Balance? {
  columns = unsigned_times(inverse, unsigned_times(balanced, List.filled(balanced.width, 1.0)))
  rows = unsigned_times(balanced, columns)
  if not (rows + columns).all(size => size.is_finite()) { return none }
  Balance {
    scale: Scale {
      rows: List.filled_by(rows.size, i => @scale.rows[i] - rows[i].frexp().1),
      columns: List.filled_by(columns.size, j => @scale.columns[j] + columns[j].frexp().1),
    },
    matched_rows: @matched_rows,
    // The shifts now hold all that's known of the rows' weights.
    standings: @standings.map(standing => Standing { ..standing, log_weight: 0.0 }),
  }
}

fn unsigned_times(grid: Grid, weights: [F64]) -> List<F64> {
  List.filled_by(grid.height, row => unsigned_dot(grid.row(row), weights))
}

// Logarithms are kept as whole numbers of steps, so that the search's sums are exact. The steps
// have to be fine, since their errors add up along a chain.
const steps_per_doubling = 65_536

fn magnitude_of(value: F64) -> Int? {
  if value == 0.0 { return none }
  (value.abs().log2() * F64(steps_per_doubling)).ceil().to_int() else panic("the value is finite")
}

// Returns none if every term of the determinant has a zero in it. The numbers have to be finite.
internal fn balance(grid: Grid) -> Balance? {
  require grid.height == grid.width

  size = grid.width
  var matching = Matching {
    magnitudes: grid.values.map(magnitude_of),
    row_shifts: List.filled(size, 0),
    column_shifts: List.filled(size, 0),
    rows: List<Size?>.filled(size, none),
  }

  for row in 0..size {
    if not matching.add(row) { return none }
  }

  matched_rows = matching.rows.map(row => row else panic("each row took a column of its own"))
  by_column = centering.standings(matched_rows.map(row => matching.gaps_in_doublings(row)))
  Balance {
    scale: Scale {
      rows: matching.row_shifts.map(shift => shift.floor_div(steps_per_doubling)),
      columns: matching.column_shifts.map(shift => shift.floor_div(steps_per_doubling)),
    },
    matched_rows,
    standings: List.filled_by(
      size,
      row => by_column[matched_rows.find(row) else panic("every row is matched")],
    ),
  }
}

// In the rows that have been added, no shifted magnitude is above 0, and each matched one is 0.
type Matching {
  // The logarithm of each entry's size, or none for a zero.
  magnitudes: List<Int?>,
  // Like the magnitudes, these are counted in steps.
  row_shifts: List<Int>,
  column_shifts: List<Int>,
  // The row that each column is matched with.
  rows: List<Size?>,
}

// How far an entry's shifted magnitude is below 0.
fn Matching.gap(self, row: Size, column: Size) -> Int? {
  magnitude = try @magnitudes[row * @rows.size + column]
  0 - magnitude - @row_shifts[row] - @column_shifts[column]
}

fn Matching.gaps_in_doublings(self, row: Size) -> List<F64> {
  List.filled_by(@rows.size, column => match @gap(row, column) {
    some(gap) => F64(gap) / F64(steps_per_doubling)
    none => F64.infinity()
  })
}

// The cheapest known way to give a column to one of the rows that a search has reached.
data Route {
  gap: Int,
  // The column that the row would give up, or none if it's the new row.
  via: Size?,
}

// Matches one more row, moving others along the cheapest chain that ends at a free column.
fn Matching.add(edit self, new_row: Size) -> Bool {
  size = @rows.size
  var routes = List<Route?>.filled(size, none), is_reached = List.filled(size, false)
  var row = new_row, via: Size? = none
  for _ in 0..size {
    for column in 0..size {
      if is_reached[column] { continue }
      gap = @gap(row, column) else continue
      if routes[column] is some(known) and known.gap <= gap { continue }
      routes[column] = Route { gap, via }
    }

    (nearest, gap) = @nearest_column(routes, is_reached) else return false
    @row_shifts[new_row] += gap
    for column in 0..size {
      if is_reached[column] {
        @row_shifts[@rows[column] else panic("the search only goes on from matched columns")] += gap
        @column_shifts[column] -= gap
      } else if edit routes[column] is some(route) {
        route.gap -= gap
      }
    }

    row = @rows[nearest] else {
      @move_along(routes, nearest, new_row)
      return true
    }

    is_reached[nearest] = true
    via = nearest
  }

  panic("some column is still free")
}

// Returns the column with the smallest gap, and that gap. In a tie, a free column ends the search.
fn Matching.nearest_column(self, routes: [Route?], is_reached: [Bool]) -> (Size, Int)? {
  var nearest: (Size, Int)? = none
  for column, known in routes {
    route = known else continue
    if is_reached[column] { continue }
    (_, least) = nearest else (column, Int.max_value())
    if route.gap < least or (route.gap == least and @rows[column] is none) {
      nearest = (column, route.gap)
    }
  }

  nearest
}

fn Matching.move_along(edit self, routes: [Route?], free_column: Size, new_row: Size) {
  var column = free_column
  while routes[column] is some(route) and route.via is some(previous) {
    @rows[column] = @rows[previous]
    column = previous
  }

  @rows[column] = new_row
}

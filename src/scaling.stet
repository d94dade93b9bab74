// Scaling by powers of two, which brings numbers near 1 and rounds nothing. Throughout the package,
// a number with the *shift* n is multiplied by 2^n, and never divided by it.

import ./grid { Grid }

// The shift that brings the largest of these values near 1, after each has had its own shift.
internal fn evening_shift(values: [F64], shifts: [Int]) -> Int {
  require values.size == shifts.size

  var largest: Int? = none
  for i, value in values {
    power = value.frexp().1 + shifts[i]
    if value != 0.0 { largest = max(power, largest else power) }
  }

  -(largest else 0)
}

// A shift for each row and each column of a grid. An entry gets both its row's and its column's.
internal data Scale { rows: List<Int>, columns: List<Int> }

// Gives the columns these shifts, and then brings each row's largest number near 1.
internal fn Scale.with_even_rows(grid: Grid, take columns: List<Int>) -> Scale {
  Scale { rows: List.filled_by(grid.height, i => evening_shift(grid.row(i), columns)), columns }
}

internal fn Scale.apply(self, grid: Grid) -> Grid {
  Grid.filled_by(grid.height, grid.width, (i, j) => grid.at(i, j).ldexp(@rows[i] + @columns[j]))
}

// Turns the scaled grid's inverse into the grid's own.
internal fn Scale.undo_in_inverse(self, inverse: Grid) -> Grid {
  Grid.filled_by(
    inverse.height,
    inverse.width,
    (i, j) => inverse.at(i, j).ldexp(@columns[i] + @rows[j]),
  )
}

// Turns the factors of the scaled grid's determinant into the grid's own determinant. The power of
// two is kept apart, so that only the final answer can overflow or underflow.
internal fn Scale.undo_in_determinant(self, pivots: [F64]) -> F64 {
  var fraction = 1.0, power = -(@rows.sum() + @columns.sum())
  for pivot in pivots {
    (next_fraction, gained) = (fraction * pivot).frexp()
    fraction = next_fraction
    power += gained
  }

  fraction.ldexp(power)
}

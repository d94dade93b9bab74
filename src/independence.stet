// Decides whether rounding could be all that keeps some columns from being dependent. It couldn't,
// if some square of their rows stays invertible however each of its numbers is rounded.
//
// Any such square is well conditioned at the right scale, but at another it can cancel in any
// number of digits. So each attempt scales the columns by how uncertain the last one left their
// unknowns.

import ./basis { Basis }
import ./grid { Grid, add_multiple }
import ./scaling { Scale }
import ./wide { Wide, largest_size, subtract_multiple, wide_epsilon }

// An attempt brings the scale 12 to 27 powers of ten nearer, and a float's whole range is 632.
// Nearly all columns are settled, one way or the other, in the first two.
const most_attempts = 50

// `Basis.surest` is slow, and only helps on the edge of dependent, so only this many attempts try
// it.
const attempts_with_surest = 4

// From this attempt on, the search takes care not to go round in circles.
const first_careful_attempt = 4

// If an unknown is more uncertain than this, the inverse may have fewer than 12 of its 32 digits.
const most_uncertainty = 1e19

// The basis is of the grid at this scale.
internal type ClearSquare {
  internal readonly basis: Basis,
  internal readonly scale: Scale,
  product: Product,
}

// The basis's inverse in plain floats, with a column for each row in the rows' own order. An entry
// that may be all error becomes 0, since mending only ever shrinks one that should be 0.
internal fn ClearSquare.inverse(self) -> Grid {
  rows = @basis.given_rows()
  size = rows.size
  order = List<Size>.filled_by(size, k => k).sorted_by(k => rows[k])
  errors = Grid
    .filled_by(size, size, (j, k) => @basis.inverse[j][k].high.abs())
    .times(Grid.filled_by(size, size, (k, n) => {
      @product.misses[k][n] + wide_epsilon * @product.sizes[k][n]
    }))

  Grid.filled_by(size, size, (j, i) => {
    value = @basis.inverse[j][order[i]].rounded()
    if value.abs() < 2.0 * errors.at(j, order[i]) { 0.0 } else { value }
  })
}

// Finds rows that stay invertible if each number changes by the share `rounding` of its size. The
// search starts from these shifts.
internal fn find_clear_square(
  grid: Grid,
  take column_shifts: List<Int>,
  rounding: F64,
) -> ClearSquare? {
  for number in 1..=most_attempts {
    scale = Scale.with_even_rows(grid, column_shifts)
    tries_surest = number <= attempts_with_surest
    moves = match take attempt(grid, scale, rounding, tries_surest) {
      :clear(square) => return square
      :too_nearly_dependent => return none
      :unsettled(uncertainties) if number < first_careful_attempt => bold_moves(uncertainties)
      :unsettled(uncertainties) => try careful_moves(uncertainties, rounding)
    }

    for j, move in moves { column_shifts[j] += move }
  }

  none
}

// What an attempt at one scale shows.
type Outcome =
  | clear(ClearSquare)
  // No other scale would find a clear square either.
  | too_nearly_dependent
  // Another scale might. These are the unknowns' uncertainties at this one.
  | unsettled(List<F64>)

fn attempt(grid: Grid, take scale: Scale, rounding: F64, tries_surest: Bool) -> Outcome {
  columns = scale.apply(grid).columns()
  basis = Basis.of(columns)
  uncertainties = basis.uncertainties()
  if is_accurate(uncertainties) {
    product = Product.of(columns, basis)
    if product.stays_invertible(rounding) { return :clear(ClearSquare { basis, scale, product }) }

    // No other rows could do better, if these are all there are.
    if grid.height == grid.width and product.fails_at_any_scale(rounding) {
      return :too_nearly_dependent
    }
  }

  if cancels_within(columns, basis, rounding) { return :too_nearly_dependent }

  if tries_surest and is_accurate(uncertainties) and grid.height > grid.width {
    surest = Basis.surest(columns, uncertainties)
    product = Product.of(columns, surest)
    if product.stays_invertible(rounding) {
      return :clear(ClearSquare { basis: surest, scale, product })
    }
  }

  :unsettled(uncertainties)
}

// Whether a basis with these uncertainties has an inverse that's worth testing.
fn is_accurate(uncertainties: [F64]) -> Bool {
  uncertainties.all(uncertainty => uncertainty < most_uncertainty)
}

// What to add to each column's shift, to bring its unknown's uncertainty near 1.
fn bold_moves(uncertainties: [F64]) -> List<Int> {
  uncertainties.map(uncertainty => uncertainty.frexp().1)
}

// Like `bold_moves`, but returns none if moving is no use.
fn careful_moves(uncertainties: [F64], rounding: F64) -> List<Int>? {
  // If the columns all move about alike, another attempt would pick among much the same rows.
  moves = bold_moves(uncertainties)
  if moves.all(move => (move - moves[0]).abs() <= 2) { return none }
  if is_accurate(uncertainties) { return moves }

  // Columns can pass a huge uncertainty round among themselves forever. It drains away if only
  // those that are too uncertain move, and only by their excess. An uncertainty is too large once
  // it's over 1 / rounding, since rounding could then move its unknown by more than 1.
  bearable = -rounding.frexp().1
  moves.map(move => max(move - bearable, 0))
}

// A basis's rows times its inverse: how far each entry misses the identity's, and what it would be
// if none of its terms canceled.
data Product { misses: List<List<F64>>, sizes: List<List<F64>> }

fn Product.of(columns: [List<F64>], basis: Basis) -> Product {
  size = columns.size
  unsigned = basis.inverse.map(row => row.map(weight => weight.high.abs()))
  var product = Product { misses: [], sizes: [] }
  for k, row in basis.given_rows() {
    var misses = List.filled_by(size, j => Wide(if j == k { 1.0 } else { 0.0 }))
    var sizes = List.filled(size, 0.0)
    for j, column in columns {
      subtract_multiple(edit misses, Wide(column[row]), basis.inverse[j])
      add_multiple(edit sizes, column[row].abs(), unsigned[j])
    }

    product.misses.push(misses.map(miss => miss.high.abs()))
    product.sizes.push(sizes)
  }

  product
}

// Whether the rows stay invertible if each number changes by this share of its size.
//
// The product is then the identity, plus errors that are at most those found here. It's invertible
// if the errors' largest eigenvalue is under 1, and no scaling or reordering of rows or columns
// changes that eigenvalue.
fn Product.stays_invertible(self, share: F64) -> Bool {
  has_eigenvalues_under_one(List.filled_by(@sizes.size, k => {
    List.filled_by(@sizes.size, j => @misses[k][j] + share * @sizes[k][j])
  }))
}

// Whether that test would still fail with a perfect inverse, so that a better scale can't help.
fn Product.fails_at_any_scale(self, share: F64) -> Bool {
  doubt = 2.0 * @misses.sum(row => row.sum()) * @sizes.sum(row => row.sum())
  not has_eigenvalues_under_one(@sizes.map(row => row.map(size => share * max(size - doubt, 0.0))))
}

// For a matrix with no negative entry, that's so exactly when the identity minus it has positive
// pivots.
fn has_eigenvalues_under_one(take rows: List<List<F64>>) -> Bool {
  for k in 0..rows.size {
    // This is written so that a NaN fails it too.
    pivot = 1.0 - rows[k][k]
    if not (pivot > 0.0) { return false }
    for i in k + 1..rows.size {
      rows.edit_two(i, k, (row, known) => {
        multiple = row[k] / pivot
        add_multiple(edit row[k + 1..], multiple, known[k + 1..])
      })
    }
  }

  true
}

// Whether the basis's largest weights mix the columns so that each row cancels to this share of its
// terms. If so, changes of that size really could make the columns dependent.
fn cancels_within(columns: [List<F64>], basis: Basis, share: F64) -> Bool {
  mixtures = List.filled_by(columns.size, k => basis.inverse.map(row => row[k]))
  weights = mixtures.max_by(mixture => largest_size(mixture)) else panic("there's a column")
  least = F64.epsilon() * largest_size(weights)

  var totals = List.filled(columns[0].size, Wide(0.0)), sizes = List.filled(totals.size, 0.0)
  for j, weight in weights {
    // A row with only such weights in it wouldn't cancel, since they may be mostly rounding.
    if weight.high.abs() < least { continue }
    for i, value in columns[j] {
      term = weight.times(Wide(value))
      totals[i] = totals[i].plus(term)
      sizes[i] += term.high.abs()
    }
  }

  every i in 0..totals.size { totals[i].high.abs() <= share * sizes[i] }
}

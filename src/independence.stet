// Decides whether rounding could be all that keeps some columns from being dependent. It couldn't,
// if some square of their rows stays invertible however each of its numbers is rounded.

import ./basis { Basis }
import ./grid { add_multiple }

// Rows that were picked for their precision may be nearly parallel while others aren't, so rows are
// picked again a few times. Each time can overcome a lead of some 15 powers of ten.
const most_attempts = 8

// The basis has to be one of these columns.
internal fn are_clearly_independent(columns: [List<F64>], basis: Basis) -> Bool {
  // Each slope may be off by this share of its size, as one that was added up from the others is.
  rounding = 4.0 * F64(columns.size) * F64.epsilon()
  if stays_invertible(columns, basis, rounding) { return true }

  var latest = copy basis
  for _ in 1..most_attempts {
    even = with_even_rows(columns, latest)
    latest = Basis.of(even) catch _ { return false }
    if stays_invertible(even, latest, rounding) { return true }
  }

  false
}

// Whether the basis's rows stay invertible if each number changes by this share of its size.
//
// Those rows times the weights are the identity, plus errors that are at most those found here. The
// product is invertible if the errors' largest eigenvalue is under 1, and no scaling or reordering
// of rows or columns changes that eigenvalue.
internal fn stays_invertible(columns: [List<F64>], basis: Basis, share: F64) -> Bool {
  picked = basis.picked_from(columns)
  errors = List.filled_by(picked.size, k => basis.mixtures.map(mixture => {
    (miss, size) = mixture.check_row(basis.rows[k], picked[k])
    miss + share * size
  }))

  has_eigenvalues_under_one(errors)
}

// For a matrix with no negative entry, that's so exactly when the identity minus it has positive
// pivots.
fn has_eigenvalues_under_one(take rows: List<List<F64>>) -> Bool {
  for k in 0..rows.size {
    // This is written so that a NaN fails it too.
    pivot = 1.0 - rows[k][k]
    if not (pivot > 0.0) { return false }
    for i in k + 1..rows.size {
      rows.edit_two(i, k, (row, known) => {
        multiple = row[k] / pivot
        add_multiple(edit row[k + 1..], multiple, known[k + 1..])
      })
    }
  }

  true
}

// Scales by powers of two, so that each unknown's uncertainty is about 1, and each row's sizes add
// up to about 1. Then a row that cancels less is picked, precise or not.
fn with_even_rows(columns: [List<F64>], basis: Basis) -> List<List<F64>> {
  uncertainties = basis.uncertainties()
  var sizes = List.filled(columns[0].size, 0.0)
  for j, column in columns {
    for i, value in column { sizes[i] += value.abs() * uncertainties[j] }
  }

  List.filled_by(columns.size, j => List.filled_by(sizes.size, i => {
    columns[j][i].ldexp(uncertainties[j].frexp().1 - sizes[i].frexp().1)
  }))
}

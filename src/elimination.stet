// Determinants and inverses. The grid is balanced and eliminated, and if the pivots turn out to be
// poor, it's balanced another way and eliminated again. If that doesn't help, it's inverted in 32
// digits, so that nothing is called singular just because a pivot canceled.

import ./balancing { Balance }
import ./errors { MatrixError }
import ./grid { Grid }
import ./independence { ClearSquare, find_clear_square }
import ./lu { Lu }
import ./lu_rounding { estimate_error, rounding_for, unavoidable_error }
import ./refinement
import ./scaling { Scale }

internal fn determinant(grid: Grid) -> F64 {
  require grid.height == grid.width

  if not grid.is_finite() { return F64.nan() }
  first = balancing.balance(grid) else return 0.0
  best = best_attempt(grid, first)

  // Nothing can check or mend a determinant afterward, so only a sound attempt is trusted. A poorer
  // one is the last resort, since a determinant is never refused.
  if best is some(found) and found.is_sound { return found.determinant() }
  wide_determinant(grid, first) else best.map(found => found.determinant()) else 0.0
}

internal fn inverse(grid: Grid) -> Grid fails MatrixError {
  require grid.height == grid.width
  claim if fails { fails :singular or fails :not_finite }

  if not grid.is_finite() { fail :not_finite }
  first = balancing.balance(grid) else fail :singular
  checked = plain_inverse(grid, first) else wide_inverse(grid, first) else fail :singular
  if not checked.is_finite() { fail :not_finite }
  checked
}

// An inverse is checked and mended, so unlike a determinant, it can start from an attempt that
// isn't sound. That only has to show that rounding isn't all that keeps the grid invertible.
fn plain_inverse(grid: Grid, first: Balance) -> Grid? {
  best = try best_attempt(grid, first)
  if not best.error.is_finite() { return none }
  checked_inverse(grid, best.balance.scale, best.inverse)
}

// Turns a guess at the scaled grid's inverse into a checked inverse of the grid.
fn checked_inverse(grid: Grid, scale: Scale, guess: Grid) -> Grid? {
  // Scaling can make an entry of the inverse underflow, which only shows in the grid's own scale.
  if refinement.refine(grid, scale.undo_in_inverse(guess)) is some(checked) { return checked }

  // But in that scale, the check can overflow.
  scale.undo_in_inverse(try refinement.refine(scale.apply(grid), guess))
}

// One elimination in plain floats, and how well it went.
type Attempt {
  balance: Balance,
  lu: Lu,
  // The balanced grid's inverse, before it's checked.
  inverse: Grid,
  // This is from `estimate_error`, so it's infinite if the grid may be singular.
  error: F64,
  // Whether that error is near the least that any choice of pivots could give.
  is_sound: Bool,
}

// Returns none if a pivot is 0.
fn Attempt.of(balanced: Grid, take balance: Balance) -> Attempt? {
  lu = try Lu.of(balanced, balance)
  solved = lu.inverse()
  inverse = lu.in_grid_order(solved)
  error = estimate_error(lu, solved)

  // Good pivots on a dense grid are within a few times its size of what's unavoidable.
  is_sound = error < 100.0 * F64(balanced.height) * unavoidable_error(balanced, inverse)
  Attempt { balance, lu, inverse, error, is_sound }
}

fn Attempt.determinant(self) -> F64 {
  sign = sign_of(@lu.row_order) * sign_of(@lu.column_order)
  sign * @balance.scale.undo_in_determinant(@lu.pivots())
}

// Few grids need a second attempt. But a singular one may use them all, since it looks just like
// one that's poorly balanced.
const most_attempts = 8

// Returns the first attempt that's sound, or else the one with the least error. There's none if the
// first has a pivot of 0.
fn best_attempt(grid: Grid, first: Balance) -> Attempt? {
  var best: Attempt? = none, balance = copy first
  for _ in 0..most_attempts {
    balanced = balance.scale.apply(grid)
    latest = Attempt.of(balanced, balance) else break
    if latest.is_sound { return latest }

    next = latest.balance.refitted(balanced, latest.inverse)
    if best is none or (best is some(known) and latest.error < known.error) { best = latest }
    balance = next else break
  }

  best
}

// The attempt in 32 digits. Returns none if rounding the grid's own entries could make it singular.
fn wide_attempt(grid: Grid, first: Balance) -> ClearSquare? {
  find_clear_square(grid, first.scale.columns, rounding_for(grid.width))
}

fn wide_determinant(grid: Grid, first: Balance) -> F64? {
  square = try wide_attempt(grid, first)
  sign_of(square.basis.given_rows()) * square.scale.undo_in_determinant(square.basis.pivots)
}

fn wide_inverse(grid: Grid, first: Balance) -> Grid? {
  square = try wide_attempt(grid, first)
  checked_inverse(grid, square.scale, square.inverse())
}

// Returns 1 for an even permutation, and -1 for an odd one.
fn sign_of(order: [Size]) -> F64 {
  var inversions = 0
  for i, row in order { inversions += order[..i].count(earlier => earlier > row) }
  if inversions % 2 == 0 { 1.0 } else { -1.0 }
}

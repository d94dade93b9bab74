// Well-conditioned matrices whose entries grow exponentially under careless elimination. None has a
// large inverse, so a product that's near the identity shows that the inverse is accurate.

import dimensioned { Matrix }
import random
import ./helpers { expect_identity, inverse_at_another_scale, square, unsigned }

type Family = wilkinson | foster | wright | uneven_wright

fn member_of(family: Family, size: Size) -> Matrix {
  square(size, (i, j) => match family {
    :wilkinson => wilkinson_entry(size, i, j)
    :foster => foster_entry(size, i, j)
    :wright => shooting_entry(size, i, j, 0.95, 0.3)
    :uneven_wright => if i < size / 2 {
      shooting_entry(size, i, j, 0.95, 0.3)
    } else {
      shooting_entry(size, i, j, 0.55, 0.5)
    }
  })
}

// The last column nearly doubles at each step. The entries aren't round, so that they do get
// rounded.
fn wilkinson_entry(size: Size, i: Size, j: Size) -> F64 {
  if i == j { return 1.0 }
  if j == size - 1 { return 0.7 + 0.2 * F64(i).sin() }
  if i > j { -0.9 } else { 0.0 }
}

// An integral equation, by the trapezoid rule.
fn foster_entry(size: Size, i: Size, j: Size) -> F64 {
  weight = if i == 0 or j > i { 0.0 } else if j == 0 or j == i { 0.5 } else { 1.0 }
  (if i == j { 1.0 } else { 0.0 })
    - weight * 2.0 / 3.0
    - if j == size - 1 { 1.0 / 6.0 } else { 0.0 }
}

// A boundary value problem in two variables, where each step multiplies them by
// [[own, other], [other, own]], and the first two rows tie the start to the end.
fn shooting_entry(size: Size, i: Size, j: Size, own: F64, other: F64) -> F64 {
  if i == j or j == i + size - 2 { return 1.0 }
  if j / 2 != i / 2 - 1 { return 0.0 }
  if i % 2 == j % 2 { -own } else { -other }
}

test "a matrix whose entries could grow has an accurate inverse, however it's scaled" {
  upright = member_of(each(Family.all), each(30, 60, 150))
  matrix = if each(false, true) { upright.transposed() } else { upright }
  var rng = random.new(1)
  expect_identity(matrix.inverse().times(matrix), 1e-12)
  expect_identity(inverse_at_another_scale(matrix, edit rng).times(matrix), 1e-12)
}

test "each entry of a shuffled triangle's inverse is as accurate as rounding allows" {
  // The bands are the coefficients of (1 + 0.8 x)^3, so the inverse's are those of its reciprocal.
  size = each(30, 60, 150)
  direction = each(1, -1)
  matrix = square(
    size,
    (i, j) => [1.0, 2.4, 1.92, 0.512].get(direction * (i * 7 % size - j * 7 % size)) else 0.0,
  )
  expected = square(size, (i, j) => {
    band = direction * (i * 7 % size - j * 7 % size)
    if band < 0 { 0.0 } else { F64((band + 1) * (band + 2) / 2) * (-0.8).powi(band) }
  })

  // This is how far each entry could move for a relative change in the matrix's entries.
  sensitivity = unsigned(expected).times(matrix).times(unsigned(expected)).values()

  var rng = random.new(1)
  found = if each(false, true) {
    inverse_at_another_scale(matrix, edit rng)
  } else {
    matrix.inverse()
  }

  for i, row in found.minus(expected).values() {
    for j, error in row {
      expect error.abs() <= 4.0 * F64(size) * F64.epsilon() * sensitivity[i][j]
    }
  }
}

test "growth doesn't get a matrix called singular, or spoil its determinant" {
  matrix = member_of(:wright, 400)
  expect_identity(matrix.inverse().times(matrix), 1e-12)

  // A step's eigenvalues are 0.95 + 0.3 and 0.95 - 0.3, and there are 199 steps.
  expected = (1.0 + 1.25.powi(199)) * (1.0 + 0.65.powi(199))
  expect (matrix.determinant().value / expected).is_near(1.0, 1e-12)
}

test "swapping columns keeps a determinant's sign" {
  size = each(2..=40)
  matrix =
    square(size, (i, j) => if i == j or j == size - 1 { 1.0 } else if i > j { -1.0 } else { 0.0 })
  expect (matrix.determinant().value / 2.0.powi(size - 1)).is_near(1.0, 1e-14)
}

test "an entry of the inverse isn't lost, though balancing makes it underflow" {
  // This takes fourth differences, so its inverse takes running totals four times over.
  size = 560
  matrix = square(size, (i, j) => [1.0, -4.0, 6.0, -4.0, 1.0].get(i - j) else 0.0)
  for i, row in matrix.inverse().values() {
    expect (row[0] / F64((i + 1) * (i + 2) * (i + 3) / 6)).is_near(1.0, 1e-6)
  }
}

// The numbers of inverses and determinants, on matrices that are awkward for floats. Three families
// of those have their own files: filters.tests, growth.tests and nearly_singular.tests.

import dimensioned { Matrix, Shape }
import random
import ./helpers {
  expect_identity, expect_inverts, inverse_at_another_scale, plain, scales, square, whole_number,
}

fn determinant(values: [List<F64>]) -> F64 { plain(values).determinant().value }

expect determinant([[0.0, 2.0], [3.0, 0.0]]) == -6.0
expect determinant([[1.0, 2.0], [2.0, 4.0]]) == 0.0
expect determinant([[1.0, 2.0], [0.0, 0.0]]) == 0.0
expect determinant([[1.0, F64.infinity()], [0.0, 1.0]]).is_nan()
expect plain([[1.0, 2.0]]).determinant() fails :not_square(Shape { rows: 1, columns: 2 })

test "a determinant doesn't overflow on the way to an ordinary answer" {
  expect determinant([
    [1e200, 0.0, 0.0, 0.0],
    [0.0, 1e200, 0.0, 0.0],
    [0.0, 0.0, 1e-200, 0.0],
    [0.0, 0.0, 0.0, 3e-200],
  ]).is_near(3.0, 1e-14)
}

expect plain([[1.0, 2.0]]).inverse() fails :not_square(Shape { rows: 1, columns: 2 })
expect plain([[F64.nan()]]).inverse() fails :not_finite
expect plain([[1e-320]]).inverse() fails :not_finite
expect "{plain([[-2.0, 0.0], [0.0, 4.0]]).inverse()}" == "-0.5  0\n0     0.25"

test "a matrix that only rounding keeps from being singular is refused" {
  expect plain([[1.0, 2.0, 3.0], [4.0, 5.0, 6.0], [7.0, 8.0, 9.0]]).inverse() fails :singular
  expect plain([[0.1, 0.2, 0.3], [0.4, 0.5, 0.6], [0.7, 0.8, 0.9]]).inverse() fails :singular
  expect square(14, (i, j) => 1.0 / F64(i + j + 1)).inverse() fails :singular
}

test "a product through a narrower matrix is singular, however it's scaled" {
  size = each(2, 3, 4, 6, 10, 40)
  var rng = random.new(u64(size))
  for _ in 0..4000 / size {
    // Some are sparse, so that elimination has to fill in zeros.
    zeros = rng.below(3)
    tall = List.filled_by(size, _ => List.filled_by(size - 1, _ => sparse_number(edit rng, zeros)))
    wide = List.filled_by(size - 1, _ => List.filled_by(size, _ => sparse_number(edit rng, zeros)))
    expect scales(edit rng, size)
      .times(plain(tall).times(plain(wide)))
      .times(scales(edit rng, size))
      .inverse() fails :singular
  }
}

fn sparse_number(edit rng: random.Rng, zeros_in_three: Int) -> F64 {
  if rng.below(3) < zeros_in_three { 0.0 } else { whole_number(edit rng) }
}

test "a change of scale doesn't spoil an inverse" {
  size = each(2, 3, 4, 6, 10, 40)
  var rng = random.new(u64(size))
  for _ in 0..2000 / size {
    // This is well conditioned, with its large entries off the diagonal and some tiny or zero ones.
    shift = rng.below(size)
    base = square(size, (i, j) => if (i + shift) % size == j {
      F64(size)
    } else {
      (rng.float() - 0.5) * [0.0, 1e-20, 1.0][rng.below(3)]
    })

    for row in inverse_at_another_scale(base, edit rng).minus(base.inverse()).values() {
      expect row.all(error => error.abs() < 1e-13)
    }
  }
}

test "rows can differ in scale by more than a float's range" {
  inverse = plain([[1e200, 1e200], [1e-200, 2e-200]]).inverse().values()
  for i, row in [[2e-200, -1e200], [-1e-200, 1e200]] {
    for j, expected in row { expect (inverse[i][j] / expected).is_near(1.0, 1e-14) }
  }
}

test "a matrix that's awkward but invertible isn't refused" {
  expect_inverts(plain([[1.0, 1.0], [1.0, 1.0 + 1e-12]]), 1e-3)
  expect_inverts(square(9, (i, j) => 1.0 / F64(i + j + 1)), 1e-4)

  // This one's inverse has entries up to 2^99, and the next one's own entries fall below 1e-300.
  expect_inverts(
    square(100, (i, j) => if i == j { 1.0 } else if i == j - 1 { -2.0 } else { 0.0 }),
    0.0,
  )
  expect_inverts(square(40, (i, j) => (-F64((i - j) * (i - j))).exp()), 1e-14)
}

// The textbook method, which is reliable on a well-conditioned matrix whose entries are of one
// scale.
fn gauss_jordan(values: [List<F64>]) -> List<List<F64>> {
  size = values.size
  var rows =
    List.filled_by(size, i => values[i] + List.filled_by(size, j => if i == j { 1.0 } else { 0.0 }))
  for k in 0..size {
    rows.swap(k, k + (rows[k..].find_max_by(row => row[k].abs()) else panic("row k is there")))
    pivot = rows[k].map(value => value / rows[k][k])
    rows = List.filled_by(size, i => if i == k {
      pivot
    } else {
      List.filled_by(2 * size, j => rows[i][j] - rows[i][k] * pivot[j])
    })
  }

  rows.map(row => copy row[size..])
}

type Family = dense | sparse | banded | constant_diagonals | bell_curve | nearly_triangular

fn member_of(family: Family, size: Size, edit rng: random.Rng) -> Matrix {
  diagonals = List.filled_by(7, _ => rng.float() - 0.5)
  spread = 0.5 + 4.0 * rng.float()
  square(size, (i, j) => {
    noise = rng.float() - 0.5
    match family {
      :dense => noise
      :sparse => if i == j or rng.below(size) < 3 { noise } else { 0.0 }
      :banded => if -2 <= i - j <= 3 { noise } else { 0.0 }
      :constant_diagonals => diagonals.get(i - j + 3) else 0.0
      :bell_curve => (-F64((i - j) * (i - j)) / spread).exp()
      :nearly_triangular => if i == j { 1.0 + noise } else if i > j { noise * 1e-18 } else { noise }
    }
  })
}

test "a scaled matrix's inverse is the one that the textbook gives for the unscaled matrix" {
  family = each(Family.all)
  var rng = random.new(7), compared = 0
  for _ in 0..60 {
    size = 2 + rng.below(30)
    base = member_of(family, size, edit rng)
    expected = gauss_jordan(base.values())
    if not expected.all(row => row.all(value => value.abs() < 1e4)) { continue }

    for row in inverse_at_another_scale(base, edit rng).minus(plain(expected)).values() {
      expect row.all(error => error.abs() < 1e-6)
    }

    compared += 1
  }

  expect compared >= 20
}

test "any numbers at all give a finite inverse or a refusal" (numbers: [F64; 9]) {
  matrix = square(3, (i, j) => numbers[i * 3 + j])
  is_finite = numbers.all(number => number.is_finite())
  expect matrix.determinant().value.is_nan() != is_finite

  inverse = matrix.inverse() catch e {
    expect e is :not_finite or (e is :singular and is_finite)
    return
  }

  expect is_finite and inverse.values().all(row => row.all(value => value.is_finite()))
}

test "a chain of nearly singular blocks is inverted, at any scale" {
  // These are near the limit, so the estimate of rounding takes over 2, 4 and 8 rounds to clear
  // them.
  (size, bits) = each((24, 44), (24, 45), (16, 46))
  var rng = random.new(each(1..=5))

  // Scales that are powers of two leave the matrix exactly as far from singular as it was.
  rows = List.filled_by(size, _ => rng.below(200) - 100)
  columns = List.filled_by(size, _ => rng.below(200) - 100)
  matrix = square(size, (i, j) => chain_entry(i, j, bits).ldexp(rows[i] + columns[j]))

  // Each block multiplies the inverse's corner by 2^bits.
  corner = matrix.inverse().values()[0][size - 1].ldexp(columns[0] + rows[size - 1])
  expect corner.ldexp(-bits * size / 2).is_near(-1.0, 1e-12)
}

// The blocks are [[1, 1], [1, 1 + 2^-bits]], and a 1 joins each to the next.
fn chain_entry(i: Size, j: Size, bits: Int) -> F64 {
  if i == j and i % 2 == 1 { return 1.0 + 1.0.ldexp(-bits) }
  if i / 2 == j / 2 or j == i + 1 { 1.0 } else { 0.0 }
}

test "an inverse isn't refused because some of its entries cancel to 0" {
  var rng = random.new(3)
  for _ in 0..3000 {
    size = 4 + rng.below(5)
    whole =
      square(size, (i, j) => if i == j or rng.below(2) == 0 { F64(rng.below(3) - 1) } else { 0.0 })

    // Its determinant is a whole number, so it's either singular or far from it.
    if whole.determinant().value.abs() > 0.5 {
      expect_identity(inverse_at_another_scale(whole, edit rng).times(whole), 1e-12)
    }
  }
}

test "a NaN or an infinity passes through a product, even beside a zero" {
  odd = plain([[each(F64.nan(), F64.infinity())]])
  expect plain([[0.0]]).times(odd).values()[0][0].is_nan()
  expect odd.times(plain([[0.0]])).values()[0][0].is_nan()
}

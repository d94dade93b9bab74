// Inverts 1000x1000 matrices, which is too slow for the ordinary tests.

import dimensioned { Matrix, MatrixError }
import math { pi }
import dimensioned/units { one }

const size = 1000

fn square(value_at: fn(Size, Size) -> F64) -> Matrix {
  Matrix.filled_by(List.filled(size, one), List.filled(size, one), value_at)
}

fn check_near(name: Str, found: Matrix, expected: Matrix, tolerance: F64) {
  for row in found.minus(expected).values() {
    if not row.all(error => error.abs() <= tolerance) { panic("{name} is off") }
  }
}

fn main() {
  // The sine transform is dense, and is its own inverse.
  scale = (2.0 / F64(size + 1)).sqrt()
  sine =
    square((i, j) => scale * (pi * F64((i + 1) * (j + 1) % (2 * size + 2)) / F64(size + 1)).sin())
  check_near("the sine transform's inverse", sine.inverse(), sine, 1e-12)

  // The inverse of second differences has a formula. Its largest entry is 250.
  differences = square((i, j) => [-1.0, 2.0, -1.0].get(i - j + 1) else 0.0)
  sums = square((i, j) => F64((min(i, j) + 1) * (size - max(i, j))) / F64(size + 1))
  check_near("the inverse of second differences", differences.inverse(), sums, 1e-8)

  // If only rows were swapped, this one's last column would grow to 10^278.
  growing = square((i, j) => if i == j {
    1.0
  } else if j == size - 1 {
    0.7 + 0.2 * F64(i).sin()
  } else if i > j {
    -0.9
  } else {
    0.0
  })

  identity = square((i, j) => if i == j { 1.0 } else { 0.0 })
  check_near(
    "Wilkinson's matrix times its inverse",
    growing.times(growing.inverse()),
    identity,
    1e-12,
  )

  // Plain elimination meets a pivot of 0 in each of these 200 blocks.
  d = 1.00000001
  block = [
    [1.0, d, 1.0, 0.0, 0.0],
    [1.0, 1.0, 1.0, 0.0, 0.0],
    [1.0, 1.0, -1.0, 1.0, 1.0],
    [0.0, 0.0, 1.0, 1.0, 1.0],
    [0.0, 1.0, 1.0, 1.0, d],
  ]

  blocks =
    square((i, j) => if i / 5 == j / 5 { block[i % 5][j % 5] } else { 0.0 }).inverse().values()
  for k in 0..size by 5 {
    if not blocks[k + 3][k].is_near(1e16, 1e10) { panic("the inverse of block {k / 5} is off") }
  }

  // But with a row that repeats another, the sine transform really is singular.
  rows = sine.values()
  _ = square((i, j) => rows[max(i, 1)][j]).inverse() catch MatrixError.singular { return }
  panic("a singular matrix was inverted")
}

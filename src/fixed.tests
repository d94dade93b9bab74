expect of_float(2.75, 1) == Integer.from_int(5)
expect of_float(-2.75, 1) == Integer.from_int(-6)
expect of_float(5e-324, 1074) == Integer.from_int(1)

test "a float comes back unchanged, if it's given enough places" (value: F64) {
  if value.is_finite() { expect to_wide(of_float(value, 3000), 3000) == Wide(value) }
}

expect to_wide(of_float(1.0, 500).sub(of_float(1.0, 400)), 500)
  == Wide { high: 1.0, low: (-1.0).ldexp(-100) }

expect not to_wide(of_float(1.0, 1024), 0).rounded().is_finite()

fn factor_of(rows: [List<F64>], places: Size) -> FixedCholesky? {
  FixedCholesky.of(rows.size, (i, j) => of_float(rows[i][j], 2 * places))
}

test "a factor's inverse is applied" {
  // The factor is [[2], [1, 3], [-1, 0, 0.5]].
  factor = factor_of([[4.0], [2.0, 10.0], [-2.0, -1.0, 1.25]], 100) else panic("it was refused")
  expect factor.solve(i => of_float([2.0, -5.0, 0.5][i], 110))
    == [1.0, -2.0, 3.0].map(value => of_float(value, 10))
}

expect factor_of([[1.0], [2.0, 4.0]], 100) is none
expect factor_of([[1.0], [2.0, 3.0]], 100) is none

test "a matrix that's singular to 300 digits is factored, given enough places" {
  factor = FixedCholesky.of(2, (i, j) => { of_float(1.0, 4000).add(of_float(F64(i * j), 3000)) })
    else panic("it was refused")
  expect factor.solve(i => of_float(F64(i), 2000)) == [of_float(0.0, 0), of_float(1.0, 500)]
}

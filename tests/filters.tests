// The matrices of smoothing filters. They're well conditioned, and their inverses have a formula.
// But that's through heavy cancellation, which elimination in the wrong order spoils.

import dimensioned { Matrix }
import random
import ./helpers { square, unsigned }

// A triangle whose bands are the coefficients of (1 + weight x)^passes, with `feedback` in its far
// corner. Its rows and columns are both listed in `order`.
data Filter { passes: Int, weight: F64, feedback: F64 = 0.0, order: List<Int> }

// The first coefficients of (1 + weight x)^power, for a power of either sign.
fn Filter.bands(self, power: Int) -> List<F64> {
  var bands: List<F64> = [1.0]
  for k in 1..@order.size {
    bands.push(bands[k - 1] * @weight * F64(power - k + 1) / F64(k))
  }

  bands
}

fn Filter.listed(self, value_at: fn(Int, Int) -> F64) -> Matrix {
  square(@order.size, (i, j) => value_at(@order[i], @order[j]))
}

fn Filter.matrix(self) -> Matrix {
  bands = @bands(@passes)
  @listed((i, j) => if j - i == @order.size - 1 { @feedback } else { bands.get(i - j) else 0.0 })
}

fn Filter.determinant(self) -> F64 { 1.0 + @feedback * @bands(-@passes)[@order.size - 1] }

// The feedback changes the triangle's inverse by Sherman and Morrison's formula.
fn Filter.inverse(self) -> Matrix {
  bands = @bands(-@passes)
  gain = @feedback / @determinant()
  @listed((i, j) => (bands.get(i - j) else 0.0) - gain * bands[i] * bands[@order.size - 1 - j])
}

// Visits every row, if the size and the stride have no common factor.
fn strided(size: Size, stride: Int) -> List<Int> { List.filled_by(size, i => i * stride % size) }

fn expect_accurate(filter: Filter) { expect_inverse_of(filter, filter.matrix().inverse()) }

fn expect_inverse_of(filter: Filter, found: Matrix) {
  (matrix, expected) = (filter.matrix(), filter.inverse())

  // A relative change in the matrix's entries could turn one inverse into the other, if they differ
  // by no more than that change times this. An entry that underflows is rounded as coarsely as the
  // smallest normal number is.
  sensitivity = unsigned(expected)
    .times(unsigned(matrix))
    .times(unsigned(found, F64.smallest_normal()))
    .values()
  rounding = 4.0 * F64(filter.order.size) * F64.epsilon()
  for i, row in found.minus(expected).values() {
    for j, error in row { expect error.abs() <= rounding * sensitivity[i][j] }
  }
}

test "a large shuffled triangle is inverted" {
  expect_accurate(Filter { passes: 16, weight: 0.4, order: strided(300, 11) })
}

type Listing = in_order | in_strides | shuffled

fn any_filter(size: Size, listing: Listing, edit rng: random.Rng) -> Filter {
  var order = strided(size, if listing is :in_strides { 2 + rng.below(10) } else { 1 })
  if listing is :shuffled { rng.shuffle(edit order) }

  // The condition number is at most ((1 + weight) / (1 - weight))^passes, which is a million.
  passes = 6 + rng.below(19)
  ratio = 1e6.pow(1.0 / F64(passes))
  sign = if rng.below(2) == 0 { 1.0 } else { -1.0 }
  Filter { passes, weight: sign * (ratio - 1.0) / (ratio + 1.0), order }
}

test "a triangle is inverted accurately, in whatever order it's listed" {
  var rng = random.new(each(1..=4))
  expect_accurate(any_filter(each(31, 401), each(Listing.all), edit rng))
}

test "a triangle with a trace of feedback is inverted" {
  set_time_limit(120s)
  expect_accurate(Filter { passes: 24, weight: 0.3, feedback: 1e-200, order: strided(401, 11) })
}

test "a triangle with a little feedback has the right determinant, and an inverse" {
  filter = Filter { passes: 12, weight: 0.5, feedback: 0.001, order: strided(61, 2) }
  expect filter.matrix().determinant().value.is_near(filter.determinant(), 1e-7)
  expect_accurate(filter)
}

// Converts the matrix to other units, which leaves its determinant as it was.
fn rescaled(matrix: Matrix, shifts: [Int]) -> Matrix {
  values = matrix.values()
  square(values.size, (i, j) => values[i][j].ldexp(shifts[i] - shifts[j]))
}

test "a well-conditioned filter has an accurate determinant and inverse, at any order and scale" {
  (size, listing) = (each(43, 61, 151), each(Listing.all))
  var rng = random.new(u64(size))
  for _ in 0..20 {
    filter = Filter { ..any_filter(size, listing, edit rng), feedback: 0.1.powi(3 + rng.below(12)) }
    shifts = List.filled_by(size, _ => rng.below(200))
    matrix = rescaled(filter.matrix(), shifts)

    // This is what rounding could do at a condition number of a million.
    tolerance = 4e6 * F64(size) * F64.epsilon()
    expect (matrix.determinant().value / filter.determinant()).is_near(1.0, tolerance)
    expect_inverse_of(filter, rescaled(matrix.inverse(), shifts.map(shift => -shift)))
  }
}

test "two filters in a chain have the product of their determinants" {
  var rng = random.new(each(1..=10))
  first = Filter { ..any_filter(61, :shuffled, edit rng), feedback: 1e-3 }
  second = Filter { ..any_filter(61, :shuffled, edit rng), feedback: 1e-6 }
  (upper, lower) = (first.matrix().values(), second.matrix().values())
  chain = square(122, (i, j) => match (i % 2, j % 2) {
    (0, 0) => upper[i / 2][j / 2]
    (1, 1) => lower[i / 2][j / 2]
    (1, 0) => rng.float()
    else => 0.0
  })

  expect (chain.determinant().value / first.determinant()).is_near(second.determinant(), 1e-7)
}

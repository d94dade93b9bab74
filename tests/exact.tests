// Inverses, distances and fits by their textbook formulas, in fractions that never round.

import big { Integer }

// The denominator is positive.
data Ratio { above: Integer, below: Integer }

type Table = List<List<Ratio>>

fn Ratio.new(above: Integer, below: Integer) -> Ratio {
  common = above.magnitude.gcd(below.magnitude).to_integer().mul_int(below.sign())
  Ratio { above: quotient(above, common), below: quotient(below, common) }
}

fn quotient(n: Integer, divisor: Integer) -> Integer {
  (n.div_rem_floor(divisor) else panic("a division by zero")).quotient
}

fn Ratio.of(value: F64) -> Ratio {
  (fraction, power) = value.frexp()
  digits = Integer.from_float(fraction.ldexp(53)) else panic("the value isn't finite")
  Ratio(digits.shl(max(power, 0)), Integer.from_int(1).shl(53 + max(-power, 0)))
}

fn Ratio.rounded(self) -> F64 { @above.divide_to_float(@below) else panic("an overflow") }

fn Ratio.plus(self, other: Ratio) -> Ratio {
  Ratio(@above.mul(other.below).add(other.above.mul(@below)), @below.mul(other.below))
}

fn Ratio.minus(self, other: Ratio) -> Ratio { @plus(Ratio { ..other, above: other.above.neg() }) }

fn Ratio.times(self, other: Ratio) -> Ratio {
  Ratio(@above.mul(other.above), @below.mul(other.below))
}

fn Ratio.per(self, other: Ratio) -> Ratio {
  Ratio(@above.mul(other.below), @below.mul(other.above))
}

fn table_of(values: [List<F64>]) -> Table { values.map(row => row.map(value => Ratio.of(value))) }

fn rounded(table: Table) -> List<List<F64>> { table.map(row => row.map(ratio => ratio.rounded())) }

fn transposed(table: Table) -> Table {
  List.filled_by(table[0].size, j => table.map(row => row[j]))
}

fn product(left: Table, right: Table) -> Table {
  left.map(row => transposed(right).map(column => {
    var total = Ratio.of(0.0)
    for k, ratio in row { total = total.plus(ratio.times(column[k])) }
    total
  }))
}

// Returns the inverse and the determinant, or none if the table is singular.
fn eliminate(table: Table) -> (Table, Ratio)? {
  size = table.size
  var determinant = Ratio.of(1.0)
  var rows = List.filled_by(
    size,
    i => table[i] + List.filled_by(size, j => Ratio.of(if i == j { 1.0 } else { 0.0 })),
  )
  for k in 0..size {
    found = try rows[k..].find_where(row => not row[k].above.is_zero())
    rows.swap(k, k + found)
    determinant = determinant.times(rows[k][k]).times(Ratio.of(if found == 0 { 1.0 } else { -1.0 }))
    pivot = rows[k].map(ratio => ratio.per(rows[k][k]))
    rows = rows.map(row => List.filled_by(2 * size, j => row[j].minus(row[k].times(pivot[j]))))
    rows[k] = pivot
  }

  (rows.map(row => copy row[size..]), determinant)
}

fn inverse(table: Table) -> Table? { (try eliminate(table)).0 }

pub fn inverse_and_determinant(values: [List<F64>]) -> (List<List<F64>>, F64)? {
  (table, determinant) = try eliminate(table_of(values))
  (rounded(table), determinant.rounded())
}

fn weights_of(covariance: [List<F64>]) -> Table {
  inverse(table_of(covariance)) else panic("the covariance is singular")
}

fn weighted_square(column: Table, weights: Table) -> F64 {
  product(transposed(column), product(weights, column))[0][0].rounded()
}

pub fn squared_distance(covariance: [List<F64>], values: [F64]) -> F64 {
  weighted_square(transposed(table_of([copy values])), weights_of(covariance))
}

pub data ExactFit { state: List<F64>, misfit: F64, covariance: List<List<F64>> }

// Returns none if the slopes' columns are dependent.
pub fn fit(slope_values: [List<F64>], measurements: [F64], noise: [List<F64>]) -> ExactFit? {
  (slopes, weights) = (table_of(slope_values), weights_of(noise))
  measured = transposed(table_of([copy measurements]))
  weighted = product(transposed(slopes), weights)
  covariance = try inverse(product(weighted, slopes))
  state = product(covariance, product(weighted, measured))
  predicted = product(slopes, state)
  residuals: Table = List.filled_by(measured.size, i => [measured[i][0].minus(predicted[i][0])])
  ExactFit {
    state: rounded(transposed(state))[0],
    misfit: weighted_square(residuals, weights),
    covariance: rounded(covariance),
  }
}

expect fit([[1.0], [1.0]], [10.0, 14.0], [[2.0, 1.0], [1.0, 4.0]])
  == ExactFit { state: [11.0], misfit: 4.0, covariance: [[1.75]] }

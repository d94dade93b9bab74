// Laws that tie several operations together. This file is only here for its proofs.

import ../model/fractions
import ../model/powers
import ./dimension { Dimension }
import ./errors { EstimateError, MatrixError }
import ./matrix { Matrix, Noise }
import ./pattern { Pattern, can_multiply, term }
import ./vector { Vector }

// A matrix times its inverse leaves a vector's dimensions unchanged. It takes any vector whose
// dimensions are those of the matrix's rows, times one factor.
pub fn times_inverse(matrix: Matrix, input: Vector) -> Vector fails MatrixError {
  claim if succeeds { result.column.pattern.is_like(input.column.pattern) }
  claim if matrix.pattern.is_square()
      and is_multiple_of(input.column.pattern, matrix.pattern.rows) {
    succeeds or fails :singular or fails :not_finite
  }

  inverse = matrix.inverse()
  proof inverse_cancels(matrix.pattern, inverse.pattern)
  product = matrix.times(inverse)
  proof identity_takes_multiples(product.pattern, matrix.pattern.rows, input.column.pattern)
  output = product.apply(input)
  proof identity_changes_nothing(
    product.pattern, matrix.pattern.rows, input.column.pattern, output.column.pattern,
  )
  output
}

// The same holds in the other order, for a vector with the dimensions of the columns.
pub fn inverse_times(matrix: Matrix, input: Vector) -> Vector fails MatrixError {
  claim if succeeds { result.column.pattern.is_like(input.column.pattern) }
  claim if matrix.pattern.is_square()
      and is_multiple_of(input.column.pattern, matrix.pattern.columns) {
    succeeds or fails :singular or fails :not_finite
  }

  inverse = matrix.inverse()
  proof inverse_cancels(matrix.pattern, inverse.pattern)
  product = inverse.times(matrix)
  proof identity_takes_multiples(product.pattern, matrix.pattern.columns, input.column.pattern)
  output = product.apply(input)
  proof identity_changes_nothing(
    product.pattern, matrix.pattern.columns, input.column.pattern, output.column.pattern,
  )
  output
}

// A factor times its transpose has the covariance's dimensions, and that product is never refused.
pub fn factor_times_transpose(covariance: Matrix) -> Matrix fails EstimateError | MatrixError {
  claim if succeeds { result.pattern.is_like(covariance.pattern) }
  claim never fails MatrixError(_)

  factor = covariance.factor()
  transpose = factor.transposed()
  spec size = covariance.pattern.rows.size
  prove every i in 0..size {
    every j in 0..size {
      every k in 0..size {
        term(factor.pattern, transpose.pattern, i, k, j) == covariance.pattern.entry(i, j)
      }
    }
  } by {
    deviations_multiply(covariance.pattern, i, j)
  }

  factor.times(transpose)
}

proof fn deviations_multiply(covariance: Pattern, i: Int, j: Int) {
  require covariance.is_square(), 0 <= i < covariance.rows.size, 0 <= j < covariance.rows.size
  require covariance.entry(i, j) == covariance.entry(j, i)
  claim covariance.entry(i, i).sqrt().times(covariance.entry(j, j).sqrt()) == covariance.entry(i, j)

  (rows, columns) = (covariance.rows, covariance.columns)
  powers.roots_multiply(covariance.entry(i, i), covariance.entry(j, j))
  powers.divisors_swap(rows[i].exact(), columns[i].exact(), rows[j].exact(), columns[j].exact())
  powers.root_of_square(covariance.entry(i, j))
}

// The slopes times the fitted state have the measurements' dimensions, and that product is never
// refused.
pub fn slopes_times_state(slopes: Matrix, measurements: Vector, noise: Noise) -> Vector
    fails EstimateError | MatrixError {
  claim if succeeds { result.column.pattern.is_like(measurements.column.pattern) }
  claim never fails MatrixError(_)

  state = slopes.fit(measurements, noise).state
  slopes.apply(state)
}

pub proof fn like_vectors_read_alike(a: Vector, b: Vector) {
  claim if a.column.pattern.is_like(b.column.pattern) { a.dimensions() == b.dimensions() }

  if a.column.pattern.is_like(b.column.pattern) {
    prove every i in 0..a.size() { a.dimensions()[i] == b.dimensions()[i] } by {
      a.dimensions()[i].equals_by_value(b.dimensions()[i])
    }
  }
}

spec fn is_multiple_of(vector: Pattern, dimensions: [Dimension]) -> Bool {
  vector.has_size(dimensions.size, 1) and every k in 0..dimensions.size {
    vector.rows[k].exact().per(dimensions[k].exact())
      == vector.rows[0].exact().per(dimensions[0].exact())
  }
}

spec fn is_identity(pattern: Pattern, dimensions: [Dimension]) -> Bool {
  pattern.has_size(dimensions.size, dimensions.size) and every i in 0..dimensions.size {
    every j in 0..dimensions.size {
      pattern.entry(i, j) == dimensions[i].exact().per(dimensions[j].exact())
    }
  }
}

proof fn inverse_cancels(a: Pattern, inverse: Pattern) {
  require a.is_square(), inverse.is_inverse_of(a)

  spec size = a.rows.size
  claim every i in 0..size {
    every j in 0..size {
      every k in 0..size {
        term(a, inverse, i, k, j) == a.rows[i].exact().per(a.rows[j].exact())
      }
    }
  } by {
    powers.ratios_chain(a.rows[i].exact(), a.columns[k].exact(), a.rows[j].exact())
  }

  claim every i in 0..size {
    every j in 0..size {
      every k in 0..size {
        term(inverse, a, i, k, j) == a.columns[i].exact().per(a.columns[j].exact())
      }
    }
  } by {
    powers.ratios_chain(a.columns[i].exact(), a.rows[k].exact(), a.columns[j].exact())
  }
}

proof fn identity_takes_multiples(identity: Pattern, dimensions: [Dimension], input: Pattern) {
  require is_identity(identity, dimensions)
  claim if is_multiple_of(input, dimensions) { can_multiply(identity, input) }

  if is_multiple_of(input, dimensions) {
    prove every i in 0..dimensions.size {
      every k in 0..dimensions.size {
        term(identity, input, i, k, 0) == term(identity, input, i, 0, 0)
      }
    } by {
      powers.ratios_regroup(
        dimensions[i].exact(),
        dimensions[k].exact(),
        input.rows[k].exact(),
        input.columns[0].exact(),
      )
      powers.ratios_regroup(
        dimensions[i].exact(),
        dimensions[0].exact(),
        input.rows[0].exact(),
        input.columns[0].exact(),
      )
    }
  }
}

proof fn identity_changes_nothing(
  identity: Pattern,
  dimensions: [Dimension],
  input: Pattern,
  output: Pattern,
) {
  require is_identity(identity, dimensions), output.is_product_of(identity, input)
  claim output.is_like(input)

  prove every i in 0..input.rows.size {
    every j in 0..input.columns.size { output.entry(i, j) == input.entry(i, j) }
  } by {
    prove output.entry(i, j) == term(identity, input, i, i, j)
    powers.commutes(identity.entry(i, i), input.entry(i, j))
    powers.inverse_cancels(dimensions[i].exact())
    powers.one_changes_nothing(input.entry(i, j))
  }
}

// The first power is the matrix itself, and each one after it is one more product. Between them,
// these two say that `is_power_of` means what it should, for negative powers too.
internal proof fn first_power_is_itself(base: Pattern) {
  claim base.is_power_of(base, 1)

  powers.first_power(base.entry(0, 0))
  powers.inverse_cancels(base.entry(0, 0))
  prove every i in 0..base.rows.size {
    every j in 0..base.columns.size { base.entry(i, j).times(powers.one()) == base.entry(i, j) }
  } by {
    powers.one_changes_nothing(base.entry(i, j))
  }
}

internal proof fn next_power_is_a_product(base: Pattern, power: Pattern, next: Pattern, n: Int) {
  require can_multiply(base, base), power.is_power_of(base, n), next.is_power_of(base, n + 1)
  claim next.is_product_of(power, base)

  corner = base.entry(0, 0)
  factor = corner.power(fractions.whole(n)).per(corner)
  powers.next_power(corner, n)
  powers.factor_moves_out(corner.power(fractions.whole(n)), corner, corner)
  prove every i in 0..base.rows.size {
    every j in 0..base.rows.size {
      every k in 0..base.rows.size { next.entry(i, j) == term(power, base, i, k, j) }
    }
  } by {
    prove term(base, base, i, k, j) == term(base, base, i, 0, j)
    powers.factor_moves_out(base.rows[i].exact(), corner, base.columns[j].exact())
    powers.factors_swap(base.entry(i, k), factor, base.entry(k, j))
    powers.factors_swap(base.entry(i, j), corner, factor)
    powers.associates(base.entry(i, j), factor, corner)
  }
}

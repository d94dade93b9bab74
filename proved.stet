// This file is only here for its proofs. `stet add` leaves out a module that nothing imports, but
// it always copies this one, and so src/laws.stet too.

import ./src/errors { MatrixError }
import ./src/laws
import ./src/matrix { Matrix }
import ./src/vector { Vector }

// A matrix times its inverse leaves a vector's dimensions unchanged, as a caller would compare
// them.
pub fn times_inverse(matrix: Matrix, input: Vector) -> Vector fails MatrixError {
  claim if succeeds { result.dimensions() == input.dimensions() }

  output = laws.times_inverse(matrix, input)
  proof laws.like_vectors_read_alike(output, input)
  output
}

// The same holds in the other order.
pub fn inverse_times(matrix: Matrix, input: Vector) -> Vector fails MatrixError {
  claim if succeeds { result.dimensions() == input.dimensions() }

  output = laws.inverse_times(matrix, input)
  proof laws.like_vectors_read_alike(output, input)
  output
}

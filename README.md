# dimensioned

Vectors and matrices whose entries have different physical dimensions. Each row and column has a
dimension, and each entry has the ratio of the two. Sums, products, inverses, determinants and powers
carry the dimensions along, and fail when they make no sense, as a misplaced transpose often does.

Add the package to your program with `stet add DIR local/dimensioned`, where DIR is this folder.

```stet
import local/dimensioned { Matrix, Quantity, Vector }
import local/dimensioned/units { meter, one, second }

fn main() {
  speed = meter.per(second)
  state = Vector.of([Quantity(10.0, meter), Quantity(3.0, speed)])

  // The blank becomes 0 1/s, which is the only dimension that fits.
  motion = Matrix.from_table([
    [:given(1.0, one), :given(2.0, second)],
    [:blank, :given(1.0, one)],
  ])

  Console.print("{motion.power(5).apply(state)}")  // [40 m, 3 m/s]
  Console.print("{motion.inverse().apply(state)}")  // [4 m, 3 m/s]

  covariance = Matrix.covariance(Vector.of([Quantity(2.0, meter), Quantity(0.5, speed)]))
  moved = motion.times(covariance).times(motion.transposed())
  Console.print("{moved.determinant()}")  // 1 m^4/s^2

  // entry (0, 0) of the product would add m^2 (term 0) to m^2/s^2 (term 1)
  _ = motion.transposed().times(covariance) catch e { Console.print("{e}") }
}
```

demo/main.stet is a whole tracking filter. Build it with `stet build demo/main.stet -o tmp/demo`, and
run `tmp/demo`.

## What it has
| Type | Make one with | Then use |
|-|-|-|
| `Dimension` | `meter`, `second`, `radian` and the others in units.stet | `times`, `per`, `inverse`, `power(2)`, `power(1, 2)`, `exponent(:time)` |
| `Quantity` | `Quantity(3.0, meter)` | `plus`, `minus`, `times`, `per`, `sqrt`, `value_in(meter)` |
| `Vector` | `Vector.of(quantities)` | `plus`, `minus`, `scaled`, `dot`, `outer`, `get`, `size`, `entries`, `dimensions`, `values`, `as_column` |
| `Matrix` | `Matrix.from_table(entries)`, `Matrix(rows, columns, numbers)`, `filled_by`, `identity`, `covariance` | `plus`, `minus`, `scaled`, `times`, `apply`, `transposed`, `inverse`, `determinant`, `power`, `get`, `shape`, `row_dimensions`, `column_dimensions`, `values` |

Numbers are F64s in SI units, and nothing is converted. Rows and columns count from 0. All four types
can be printed and compared with `==`.

An entry of a table is `:given(number, dimension)`, `:number(number)` to leave its dimension blank, or
`:blank` for a zero. Making a matrix can fail with a `TableError`:
- `:conflict` has a loop of your entries that no pattern fits, and the dimension that the first would
  need if the others were right.
- `:undetermined` names a blank that the other entries don't decide, as in a table with only its
  diagonal. Give that entry a dimension, or use a constructor that takes the rows and columns.

An operation can fail with a `MatrixError`, which says which dimensions or sizes clashed. A power
needs the whole diagonal to have one dimension, so a motion can be squared, but a covariance of meters
and radians can't. An inverse is refused as `:singular` if rounding could be all that keeps the matrix
from being singular.

A product or an inverse of 6x6 matrices takes a few microseconds, and of 1000x1000 ones about a second.

## What's proved
These hold for every call that finishes. They're about dimensions, and not about the numbers.
- Multiplying and dividing dimensions, and raising them to powers, is exact for fractions of any size.
  Two dimensions are equal exactly when their exponents are.
- A matrix that's made from a table has every dimension that the table gives, and no other way of
  filling in the blanks would fit.
- A sum or a product of matrices, or of a matrix and a vector, is accepted exactly when the sizes fit
  and it adds only like terms. Each entry of the result has the dimension of its terms. A transpose
  keeps each entry's dimension.
- An inverse is never refused for a square matrix's dimensions. A matrix times its inverse, in either
  order, accepts a vector that fits it and leaves that vector's dimensions unchanged (src/laws.stet).
- A matrix can be squared, or raised to a higher power, exactly when its product with itself makes
  sense. The power has the dimensions of the repeated product.
- Every square matrix has a determinant, whose dimension is the product of the diagonal's.
- A table is refused for a conflict only if no pattern fits it. That rests on a check, made on every
  such refusal, that the loop is made of your own entries and does conflict.

## What's only tested
- That a loop is always found when no pattern fits, and that a blank that's called undetermined really
  is. All small tables are compared with a brute-force search.
- All the numbers, and when a matrix counts as singular. They're compared with arithmetic by hand,
  Cramer's rule and textbook elimination, with rows and columns scaled by up to 10^60.
- The units' definitions, the other constructors, scaling, dot and outer products, arithmetic on
  quantities, printing, and the details that a refusal gives.

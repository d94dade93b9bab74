# dimensioned

Vectors and matrices whose entries have different physical dimensions. Each row and column has a
dimension, and each entry has the ratio of the two. Sums, products, inverses, determinants and powers
carry the dimensions along, and fail when they make no sense, as a misplaced transpose often does.

Add the package to your program with `stet add DIR local/dimensioned`, where DIR is this folder.

```stet
import local/dimensioned { Matrix, Quantity, Vector }
import local/dimensioned/units { meter, one, second }

fn main() {
  speed = meter.per(second)
  state = Vector.of([Quantity(10.0, meter), Quantity(3.0, speed)])

  // The blank becomes 0 1/s, which is the only dimension that fits.
  motion = Matrix.from_table([
    [:given(1.0, one), :given(2.0, second)],
    [:blank, :given(1.0, one)],
  ])

  Console.print("{motion.power(5).apply(state)}")  // [40 m, 3 m/s]
  Console.print("{motion.inverse().apply(state)}")  // [4 m, 3 m/s]

  covariance = Matrix.covariance(Vector.of([Quantity(2.0, meter), Quantity(0.5, speed)]))
  moved = motion.times(covariance).times(motion.transposed())
  Console.print("{moved.determinant()}")  // 1 m^4/s^2

  // entry (0, 0) of the product would add m^2 (term 0) to m^2/s^2 (term 1)
  _ = motion.transposed().times(covariance) catch e { Console.print("{e}") }
}
```

demo/main.stet is a whole tracking filter. Build it with `stet build demo/main.stet -o tmp/demo`, and
run `tmp/demo`.

## What it has
| Type | Make one with | Then use |
|-|-|-|
| `Dimension` | `meter`, `second`, `radian` and the others in units.stet | `times`, `per`, `inverse`, `power(2)`, `power(1, 2)`, `exponent(:time)` |
| `Quantity` | `Quantity(3.0, meter)` | `plus`, `minus`, `times`, `per`, `sqrt`, `value_in(meter)` |
| `Vector` | `Vector.of(quantities)` | `plus`, `minus`, `scaled`, `dot`, `outer`, `get`, `size`, `entries`, `dimensions`, `values`, `as_column` |
| `Matrix` | `Matrix.from_table(entries)`, `Matrix(rows, columns, numbers)`, `filled_by`, `identity`, `covariance` | `plus`, `minus`, `scaled`, `times`, `apply`, `transposed`, `inverse`, `determinant`, `power`, `get`, `shape`, `row_dimensions`, `column_dimensions`, `values` |

Numbers are F64s in SI units, and nothing is converted. Rows and columns count from 0. All four types
can be printed and compared with `==`.

An entry of a table is `:given(number, dimension)`, `:number(number)` to leave its dimension blank, or
`:blank` for a zero. Making a matrix can fail with a `TableError`:
- `:conflict` has a loop of your entries that no pattern fits, and the dimension that the first would
  need if the others were right.
- `:undetermined` names a blank that the other entries don't decide, as in a table with only its
  diagonal. Give that entry a dimension, or use a constructor that takes the rows and columns.

An operation can fail with a `MatrixError`, which says which dimensions or sizes clashed. A power
needs the whole diagonal to have one dimension, so a motion can be squared, but a covariance of meters
and radians can't. An inverse is refused as `:singular` if rounding could be all that keeps the matrix
from being singular, or if it can't be found accurately.

A product, an inverse or a determinant of 6x6 matrices takes a few microseconds, and of 1000x1000 ones
under a second. A singular matrix can take five times as long, and the rare inverse that has to be
mended (see below) some tens of times.

## What's proved
These are about dimensions, and not about the numbers. A program that adds the package gets the proofs
too, and `stet prove deps` checks them.

Tables:
- A matrix that's made from a table has every dimension that the table gives, and no other way of
  filling in the blanks would fit.
- A table that fits no pattern is always refused with a loop. The loop is made of your own entries, it
  does conflict, and the dimension that it implies is the one that would mend it.
- A table that has an entry, and whose rows are of one length, is refused in only two cases: no pattern
  fits it, or some pattern does but the blank that's named could have any dimension at all.
- Making a matrix from a table always ends, and doesn't panic. That leaves out running out of memory
  or stack, and counting the entries of a table too large for any memory.

Everything else is proved for the calls that return or are refused, and not against panics:
- Multiplying and dividing dimensions, and raising them to powers, is exact for fractions of any size.
  Two dimensions are equal exactly when their exponents are.
- Quantities can be added exactly when their dimensions are equal. Their sums, products, ratios and
  square roots have the right dimensions.
- `Vector.of`, `Matrix(rows, columns, numbers)`, `filled_by` and `identity` give each entry the
  dimension that you asked for, and refuse only what's empty or the wrong size. `filled_by` is proved
  only with the closures that the package itself passes.
- A sum, a product or a dot product of matrices and vectors is accepted exactly when the sizes fit and
  it adds only like terms. Each entry of the result has the dimension of its terms.
- A transpose keeps each entry's dimension, and scaling multiplies each by the factor's. An entry of an
  outer product or a covariance has the product of two entries' dimensions.
- An inverse is never refused for a square matrix's dimensions. A matrix times its inverse, in either
  order, accepts a vector that fits it and leaves that vector's dimensions unchanged (proved.stet and
  src/laws.stet). That says nothing of a matrix that's refused for its numbers.
- A matrix can be squared, or raised to a higher power, exactly when its product with itself makes
  sense. The power has the dimensions of the repeated product. The power 1 of a square matrix is that
  matrix, and the power -1 has its inverse's dimensions.
- Every square matrix has a determinant, whose dimension is the product of the diagonal's.

## What's checked on every call
These checks are tested, and not proved.
- Each determinant's rounding error is estimated. If it's much more than rounding the matrix's own
  entries could cause, the work is done again at a better scale, and the best of up to eight attempts
  is used (src/elimination.stet). A determinant is never refused, so if `inverse` calls a matrix
  singular, its determinant may be nothing but rounding.
- Each inverse is found in the same way, and is multiplied by its matrix before it's returned. If any
  entry is off by much more than rounding could cause, the inverse is mended or refused
  (src/refinement.stet). That can't see what underflows, so where entries differ by some 300 powers of
  ten, a tiny one may be wrong in every digit.

The products that a negative power takes after the inverse have no check.

## What's only tested
- All the numbers, and when a matrix counts as singular. They're compared with arithmetic by hand,
  Cramer's rule, textbook elimination and formulas, with rows and columns scaled by up to 10^60. The
  tests include matrices whose entries grow during elimination, ones whose determinants' largest terms
  cancel, and a few that are 1000x1000.
- That a conflict's loop repeats no entry.
- That a determinant's other terms have the same dimension as the diagonal's.
- The derived units' definitions, comparing matrices with `==`, printing, and the details of refusals
  other than conflicts and undetermined blanks.

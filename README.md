# dimensioned

Vectors and matrices whose entries have different physical dimensions. Each row and column has a
dimension, and each entry has the ratio of the two. Sums, products, inverses, determinants and powers
carry the dimensions along, and fail when they make no sense, as a misplaced transpose often does. It
also fits a state to noisy measurements.

Add the package to your program with `stet add DIR local/dimensioned`, where DIR is this folder.

```stet
import local/dimensioned { Matrix, Quantity, Vector }
import local/dimensioned/units { meter, one, second }

fn main() {
  speed = meter.per(second)
  state = Vector.of([Quantity(10.0, meter), Quantity(3.0, speed)])

  // The blank becomes 0 1/s, which is the only dimension that fits.
  motion = Matrix.from_table([
    [:given(1.0, one), :given(2.0, second)],
    [:blank, :given(1.0, one)],
  ])

  Console.print("{motion.power(5).apply(state)}")  // [40 m, 3 m/s]
  Console.print("{motion.inverse().apply(state)}")  // [4 m, 3 m/s]

  covariance = Matrix.covariance(Vector.of([Quantity(2.0, meter), Quantity(0.5, speed)]))
  moved = motion.times(covariance).times(motion.transposed())
  Console.print("{moved.determinant()}")  // 1 m^4/s^2

  // entry (0, 0) of the product would add m^2 (term 0) to m^2/s^2 (term 1)
  _ = motion.transposed().times(covariance) catch e { Console.print("{e}") }
}
```

demo/main.stet is a whole tracking filter. Build it with `stet build demo/main.stet -o tmp/demo`, and
run `tmp/demo`.

## Fitting a state to measurements
```stet
import local/dimensioned { Matrix, Quantity, Vector }
import local/dimensioned/units { meter, one, second }

fn main() {
  // Two positions, 2 seconds apart, and a speed. The state is the first position and the speed.
  speed = meter.per(second)
  measurements = Vector.of([Quantity(0.0, meter), Quantity(10.0, meter), Quantity(2.0, speed)])
  deviations = Vector.of([Quantity(1.0, meter), Quantity(1.0, meter), Quantity(1.0, speed)])
  slopes = Matrix.from_table([
    [:given(1.0, one), :given(0.0, second)],
    [:given(1.0, one), :given(2.0, second)],
    [:blank, :given(1.0, one)],
  ])

  // If the errors are correlated, pass :covariance(matrix) instead.
  fit = slopes.fit(measurements, :deviations(deviations))
  Console.print("{fit.state}, with a misfit of {fit.misfit}")  // [1 m, 4 m/s], with a misfit of 6

  // How far is another state from that one?
  other = Vector.of([Quantity(2.0, meter), Quantity(5.0, speed)])
  Console.print(fit.covariance.squared_distance(other.minus(fit.state)).to_fixed(2))  // 11.00

  // The factor turns independent pure numbers, with deviations of 1, into noise.
  noise = fit.covariance.factor().apply(Vector.of([Quantity(0.3, one), Quantity(-1.2, one)]))
  Console.print("{noise.dimensions()}")  // [m, m/s]
}
```

A distance and a misfit are pure numbers, so they're plain F64s. All three operations fail with an
`EstimateError`, which has a case for each reason, and names the entry or measurement at fault
(src/errors.stet). A covariance may be a millionth away from symmetric, as a running filter's is.

### How accurate they are
The work is done in 32 digits, or more where a fit needs them, and rounded at the end.
- **A factor or a distance** is right to about 15 digits. Each entry of a factor has that many beside
  its row's deviation. A covariance is refused as `:not_positive_definite` if changing its numbers by
  a part in 10^15 might make it so. For two entries, that's a correlation within 2e-15 of 1 or -1.
- **A fit** that's returned is right to nine digits, and in practice to 14, in its state, its covariance
  and its misfit. An unknown that's near 0 has those digits beside its deviation, an entry of the
  covariance beside its two deviations, and a misfit under 1 beside 1. That holds however precise or
  large the measurements are, and however they repeat or contradict each other.
- **A state is `:undecided`** if changing the slopes by a part in 10^15 for each unknown might make their
  columns dependent. A line through Unix timestamps needs them to span some 20 microseconds. Very near
  this limit or the covariance's, a change of scale or order can tip the result.
- **A fit is also `:undecided` if it would take too long,** which is when it needs more than 13 million
  digits, divided by its unknowns and by the square root of its measurements. That's 400 digits for 1000
  of each, which can take 20 minutes, and a measurement that's 10^100 times as precise as the rest needs
  about 130.
- **Your own rounding isn't undone.** The answers are for the numbers as given, so near those limits
  they can hang on the last digits. A fitted covariance is rounded too, and a distance is right for that
  rounded covariance. So it can be some percent off without a refusal: a line through 400 Unix
  timestamps a second apart gives 380 where the fit itself implies 400. With ten timestamps, it's refused
  as a covariance. Count time from the first sighting to avoid both.
- **Numbers some 300 powers of ten apart** may give a wrong answer or refusal. That counts slopes and
  measurements after they're divided by their deviations, and the answer's own numbers.

A 1000x1000 factor takes 0.5 to 1 s, and a fit of 6 unknowns to 100,000 measurements with deviations
0.1 s, on a processor with AVX2. Each distance, and each fit under a covariance, factors it again. A
fit's time grows with the square of its unknowns, and 1000 of them take some 10 s. If 32 digits are too
few, as with a deviation of 1e-30 beside others of 1, it takes several times as long. Beyond that, its
time grows with the square of the digits.

## Joining two sensors for one fit
```stet
import local/dimensioned { Matrix, Quantity, Vector }
import local/dimensioned/units { meter, one, second }

fn main() {
  // One sensor sees two positions, 2 seconds apart.
  position_slopes = Matrix.from_table([
    [:given(1.0, one), :given(0.0, second)],
    [:given(1.0, one), :given(2.0, second)],
  ])
  positions = Vector.of([Quantity(0.0, meter), Quantity(10.0, meter)])
  position_deviations = Vector.of([Quantity(1.0, meter), Quantity(1.0, meter)])

  // The other sees a speed.
  speed_slopes = Matrix.from_table([[:given(0.0, second.inverse()), :given(1.0, one)]])
  speeds = Vector.of([Quantity(2.0, meter.per(second))])
  speed_deviations = Vector.of([Quantity(1.0, meter.per(second))])

  slopes = position_slopes.above(speed_slopes)
  deviations = position_deviations.followed_by(speed_deviations)
  fit = slopes.fit(positions.followed_by(speeds), :deviations(deviations))
  Console.print("{fit.state}, with a misfit of {fit.misfit}")  // [1 m, 4 m/s], with a misfit of 6

  // To add an acceleration to the unknowns, put its column beside the others.
  squared = second.power(2)
  column = Vector.of([Quantity(0.0, squared), Quantity(2.0, squared), Quantity(2.0, second)])
  Console.print("{slopes.beside(column.as_column()).shape()}")  // 3x3
}
```

Any vector can follow another, but `above` and `beside` can fail with a `JoinError`:
- `:different_widths` and `:different_heights` have both shapes.
- `:conflict` means that no pattern fits the entries of both, as with `[[1, 2 s]]` above `[[3, 4 m]]`.
  It has a loop of four entries, at their positions in the joined table, as `from_table` would give.

Joining two halves of a 1000x1000 matrix takes some 5 ms.

## What it has
| Type | Make one with | Then use |
|-|-|-|
| `Dimension` | `meter`, `second`, `radian` and the others in units.stet | `times`, `per`, `inverse`, `power(2)`, `power(1, 2)`, `exponent(:time)` |
| `Quantity` | `Quantity(3.0, meter)` | `plus`, `minus`, `times`, `per`, `sqrt`, `value_in(meter)` |
| `Vector` | `Vector.of(quantities)` | `plus`, `minus`, `scaled`, `dot`, `outer`, `followed_by`, `get`, `size`, `entries`, `dimensions`, `values`, `as_column` |
| `Matrix` | `Matrix.from_table(entries)`, `Matrix(rows, columns, numbers)`, `filled_by`, `identity`, `covariance` | `plus`, `minus`, `scaled`, `times`, `apply`, `transposed`, `above`, `beside`, `inverse`, `determinant`, `power`, `factor`, `squared_distance`, `fit`, `get`, `shape`, `row_dimensions`, `column_dimensions`, `values` |

Numbers are F64s in SI units, and nothing is converted. Rows and columns count from 0. All four types
can be printed and compared with `==`.

An entry of a table is `:given(number, dimension)`, `:number(number)` to leave its dimension blank, or
`:blank` for a zero. Making a matrix can fail with a `TableError`:
- `:conflict` has a loop of your entries that no pattern fits, and the dimension that the first would
  need if the others were right.
- `:undetermined` names a blank that the other entries don't decide, as in a table with only its
  diagonal. Give that entry a dimension, or use a constructor that takes the rows and columns.

The arithmetic can fail with a `MatrixError`, which says which dimensions or sizes clashed. A power
needs the whole diagonal to have one dimension, so a motion can be squared, but a covariance of meters
and radians can't. An inverse is refused as `:singular` if changing its entries by about a part in 10^15
might make the matrix singular (in 10^14, at 1000x1000), or if it can't be found accurately. Only very
near that limit can a change of scale or order tip the result.

A product, an inverse or a determinant of 6x6 matrices takes a few microseconds, and of 1000x1000 ones
under a second. A singular matrix can take ten times as long, and the rare inverse that has to be
mended (see below) some tens of times.

## What's proved
The proofs are about dimensions. Apart from a join's copying, no number is proved right, and neither is
any refusal for a matrix's numbers, such as `:singular` or `:undecided`. A program that adds the package
gets the proofs too, and `stet prove deps` checks them.

A *pattern* is a dimension for each row and each column. It *fits* a table if every dimension that the
table gives is its row's divided by its column's.

Tables:
- A matrix that's made from a table has every dimension that the table gives, and no other way of
  filling in the blanks would fit.
- A table that fits no pattern is always refused with a loop of your own entries, which do conflict.
  The dimension that it suggests for the first of them would mend that loop, though the table may have
  others.
- The only other tables that are refused are empty, have rows of different lengths, or have a blank that
  could have any dimension at all. The refusal names such a blank.
- Making a matrix from a table always ends, and doesn't panic unless the table is too large for the
  memory or the stack.

The rest say what a call returns or refuses. They don't rule out a panic.

Arithmetic:
- Multiplying and dividing dimensions, and raising them to powers, is exact for fractions of any size.
  Two dimensions are equal exactly when their exponents are.
- Quantities can be added exactly when their dimensions are equal. Their sums, products, ratios and
  square roots have the right dimensions.
- `Vector.of`, `Matrix(rows, columns, numbers)`, `filled_by` and `identity` give each entry the
  dimension that you asked for, and refuse only what's empty or the wrong size. `filled_by` is proved
  only with the closures that the package itself passes.
- A sum, a product or a dot product of matrices and vectors is accepted exactly when the sizes fit and
  it adds only like terms. Each entry of the result has the dimension of its terms.
- A transpose keeps each entry's dimension, and scaling multiplies each by the factor's. An entry of an
  outer product or a covariance has the product of two entries' dimensions.
- An inverse is never refused for a square matrix's dimensions. A matrix times its inverse, in either
  order, accepts a vector that fits it and leaves that vector's dimensions unchanged (proved.stet and
  src/laws.stet).
- A matrix can be squared, or raised to a higher power, exactly when its product with itself makes
  sense. The power has the dimensions of the repeated product. The power 1 of a square matrix is that
  matrix, and the power -1 has its inverse's dimensions.
- Every square matrix has a determinant, whose dimension is the product of the diagonal's.

Factors, distances and fits:
- Sizes or dimensions that make no sense are always refused, though a fault in the noise's numbers may
  be reported first. Those that make sense are never the reason for a refusal.
- Each row of a factor has its deviation's dimension. A factor can always be multiplied by its
  transpose, and that gives the covariance's dimensions.
- The slopes can always be applied to the fitted state, and that gives the measurements' dimensions.
  Each entry of the state's covariance has the product of two unknowns' dimensions.

Joins:
- A join has the first's entries and then the second's, each in its place with its number and its
  dimension, and no others. Putting numbers into a matrix or a vector, and reading them out, is only
  tested.
- Two matrices are refused only if their sizes don't match, or no pattern fits the entries of both. In
  the second case you get a loop that conflicts, as you do for a table.

## What's checked on every call
These checks are tested, and not proved.
- Each determinant's rounding error is estimated. If it's much more than rounding the matrix's own
  entries could cause, the work is done again at up to eight scales (src/elimination.stet), and then in
  32 digits. A determinant is never refused, so if `inverse` calls a matrix singular, its determinant
  may be nothing but rounding.
- Each inverse is found in the same way, and is multiplied by its matrix before it's returned. If any
  entry is off by much more than rounding could cause, the inverse is mended or refused
  (src/refinement.stet). That can't see what underflows, so where entries differ by some 300 powers of
  ten, a tiny one may be wrong in every digit.
- A covariance is factored once with its diagonal lowered by the most that rounding could have added,
  and is refused if that fails (src/cholesky.stet).
- A fit is refused unless it finds one row of slopes for each unknown, such that no rounding could make
  those rows dependent (src/independence.stet). A matrix gets the same search before it's called singular.
- Each fit's error is bounded, from the sizes of its columns and of its answer (src/estimate.stet). Until
  that bound is under 4e-15, the fit is worked out again in more digits (src/least_squares.stet).

The products that a negative power takes after the inverse have no check.

## What's only tested
- The numbers, and when a matrix counts as singular. They're compared with arithmetic by hand,
  Cramer's rule, textbook elimination and formulas, with rows and columns scaled by up to 10^60. The
  tests include matrices whose entries grow during elimination, ones whose determinants' largest terms
  cancel, ones that are nearly singular in several ways at once, and a few that are 1000x1000.
- The numbers of a factor, a distance and a fit, and when they're refused for their numbers. Distances
  and fits are compared with exact fractions, in shuffled orders and at scales of up to 10^30, with
  precisions up to 10^39 apart, rows that nearly repeat, and measurements of over 10^35 deviations. The
  order of the checks, and the entry that each names, are only tested too.
- That a fit's error bound is right, and that the search for independent rows finds them if they exist.
- That a conflict's loop repeats no entry, and that a join's is the one that `from_table` would give.
- That one vector can always follow another, and that a join keeps the very bits of a NaN.
- That a determinant's other terms have the same dimension as the diagonal's.
- The derived units' definitions, comparing matrices with `==`, printing, and the details of refusals
  other than conflicts and undetermined blanks.

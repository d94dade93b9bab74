# dimensioned

This package has vectors and matrices whose entries have different physical dimensions, such as the
meters and meters per second in a tracking filter. Each row and column has a dimension, and each entry
has the ratio of the two. Sums, products, inverses, determinants and powers carry the dimensions along.
They fail when they make no sense, as a misplaced transpose often does. The package can also fit a state
to noisy measurements.

## A first program
Add the package to your program with `stet add DIR local/dimensioned`, where DIR is this folder. This
program moves a position and a speed forward in time. The comments show what it prints.

```stet
import local/dimensioned { Matrix, Quantity, Vector }
import local/dimensioned/units { meter, one, second }

fn main() {
  speed = meter.per(second)
  state = Vector.of([Quantity(10.0, meter), Quantity(3.0, speed)])

  // The blank becomes 0 1/s, which is the only dimension that fits.
  motion = Matrix.from_table([
    [:given(1.0, one), :given(2.0, second)],
    [:blank, :given(1.0, one)],
  ])

  Console.print("{motion.power(5).apply(state)}")  // [40 m, 3 m/s]
  Console.print("{motion.inverse().apply(state)}")  // [4 m, 3 m/s]

  covariance = Matrix.covariance(Vector.of([Quantity(2.0, meter), Quantity(0.5, speed)]))
  moved = motion.times(covariance).times(motion.transposed())
  Console.print("{moved.determinant()}")  // 1 m^4/s^2

  // entry (0, 0) of the product would add m^2 (term 0) to m^2/s^2 (term 1)
  _ = motion.transposed().times(covariance) catch e { Console.print("{e}") }
}
```

demo/main.stet is a whole tracking filter. Build it with `stet build demo/main.stet -o tmp/demo`, and
run `tmp/demo`.

## The four types
| Type | Make one with | Then use |
|-|-|-|
| `Dimension` | `meter`, `second`, `radian` and the others in units.stet | `times`, `per`, `inverse`, `power(2)`, `power(1, 2)`, `exponent(:time)` |
| `Quantity` | `Quantity(3.0, meter)` | `plus`, `minus`, `times`, `per`, `sqrt`, `value_in(meter)` |
| `Vector` | `Vector.of(quantities)` | `plus`, `minus`, `scaled`, `dot`, `outer`, `followed_by`, `get`, `size`, `entries`, `dimensions`, `values`, `as_column` |
| `Matrix` | `Matrix.from_table(entries)`, `Matrix(rows, columns, numbers)`, `filled_by`, `identity`, `covariance` | `plus`, `minus`, `scaled`, `times`, `apply`, `transposed`, `above`, `beside`, `inverse`, `determinant`, `power`, `factor`, `squared_distance`, `fit`, `get`, `shape`, `row_dimensions`, `column_dimensions`, `values` |

There are eight base dimensions, which are the SI's seven and angle. A count, such as of pixels, is a
pure number, whose dimension is `one`. Exponents are exact fractions. Numbers are F64s in SI units, and
nothing is converted. Rows and columns count from 0. All four types can be printed and compared with `==`.

Arithmetic on vectors and matrices can fail with a `MatrixError`, which says which dimensions or sizes
clashed. A power needs the whole diagonal to have one dimension, so a motion can be squared, but a
covariance of meters and radians can't.

## Writing a table
`Matrix.from_table` takes a list of rows, and works out the dimensions that you leave blank. An entry is
`:given(number, dimension)`, or `:number(number)` to leave its dimension blank, or `:blank` for a zero.

```stet
import local/dimensioned { Matrix }
import local/dimensioned/units { meter, one, radian, second }

fn main() {
  sensor = Matrix.from_table([
    [:given(1.0, one), :given(2.0, second)],
    [:given(3.0, radian.per(meter)), :number(4.0)],
  ])

  // 1        2 s
  // 3 rad/m  4 s rad/m
  Console.print("{sensor}")

  // these dimensions conflict: (1, 1) is 1, (0, 1) is s, (0, 0) is 1, (1, 0) is s.
  // The others would make the first s^2
  _ = Matrix.from_table([
    [:given(1.0, one), :given(2.0, second)],
    [:given(0.0, second), :given(1.0, one)],
  ]) catch e {
    Console.print("{e}")
  }
}
```

Making a matrix or a vector fails with a `TableError` if it's empty, or its rows differ in length. A
table can be refused for two more reasons:
- `:conflict` means that no dimensions for the rows and columns fit all your entries. It has a loop of
  entries that can't all be right, and the dimension that the first would need if the others were.
- `:undetermined` names a blank that the other entries don't decide, as in a table with only its
  diagonal. Give that entry a dimension, or use a constructor that takes the rows and columns.

## Fitting a state to measurements
`fit` finds the state that best explains some measurements, by least squares. You call it on the
*slopes*, which have a row for each measurement and a column for each unknown. You also give it the
noise, as the measurements' standard deviations or as their covariance. It returns the state, the state's
covariance, and the *misfit*, which is the measurements' squared distance from what that state predicts.

```stet
import local/dimensioned { Matrix, Quantity, Vector }
import local/dimensioned/units { meter, one, second }

fn main() {
  // Two positions, 2 seconds apart, and a speed. The state is the first position and the speed.
  speed = meter.per(second)
  measurements = Vector.of([Quantity(0.0, meter), Quantity(10.0, meter), Quantity(2.0, speed)])
  deviations = Vector.of([Quantity(1.0, meter), Quantity(1.0, meter), Quantity(1.0, speed)])
  slopes = Matrix.from_table([
    [:given(1.0, one), :given(0.0, second)],
    [:given(1.0, one), :given(2.0, second)],
    [:blank, :given(1.0, one)],
  ])

  // If the errors are correlated, pass :covariance(matrix) instead.
  fit = slopes.fit(measurements, :deviations(deviations))
  Console.print("{fit.state}, with a misfit of {fit.misfit}")  // [1 m, 4 m/s], with a misfit of 6

  // How far is another state from that one?
  other = Vector.of([Quantity(2.0, meter), Quantity(5.0, speed)])
  Console.print(fit.covariance.squared_distance(other.minus(fit.state)).to_fixed(2))  // 11.00

  // The factor turns independent pure numbers, with deviations of 1, into noise.
  noise = fit.covariance.factor().apply(Vector.of([Quantity(0.3, one), Quantity(-1.2, one)]))
  Console.print("{noise.dimensions()}")  // [m, m/s]
}
```

A distance and a misfit are pure numbers, so they're plain F64s. `fit`, `squared_distance` and `factor`
can fail with an `EstimateError`, which has a case for each reason, and names the entry or measurement at
fault (src/errors.stet). A covariance may be a millionth away from symmetric, as a running filter's is.

## Joining two sensors for one fit
`above` and `beside` join two matrices, and `followed_by` joins two vectors.

```stet
import local/dimensioned { Matrix, Quantity, Vector }
import local/dimensioned/units { meter, one, second }

fn main() {
  // One sensor sees two positions, 2 seconds apart.
  position_slopes = Matrix.from_table([
    [:given(1.0, one), :given(0.0, second)],
    [:given(1.0, one), :given(2.0, second)],
  ])
  positions = Vector.of([Quantity(0.0, meter), Quantity(10.0, meter)])
  position_deviations = Vector.of([Quantity(1.0, meter), Quantity(1.0, meter)])

  // The other sees a speed.
  speed_slopes = Matrix.from_table([[:given(0.0, second.inverse()), :given(1.0, one)]])
  speeds = Vector.of([Quantity(2.0, meter.per(second))])
  speed_deviations = Vector.of([Quantity(1.0, meter.per(second))])

  slopes = position_slopes.above(speed_slopes)
  deviations = position_deviations.followed_by(speed_deviations)
  fit = slopes.fit(positions.followed_by(speeds), :deviations(deviations))
  Console.print("{fit.state}, with a misfit of {fit.misfit}")  // [1 m, 4 m/s], with a misfit of 6

  // To add an acceleration to the unknowns, put its column beside the others.
  squared = second.power(2)
  column = Vector.of([Quantity(0.0, squared), Quantity(2.0, squared), Quantity(2.0, second)])
  Console.print("{slopes.beside(column.as_column()).shape()}")  // 3x3
}
```

Any vector can follow another, but `above` and `beside` can fail with a `JoinError`:
- `:different_widths` and `:different_heights` have both shapes.
- `:conflict` means that the entries of the two can't all be right, as with `[[1, 2 s]]` above
  `[[3, 4 m]]`. It has the loop of four entries that `from_table` would give for the joined table, so
  their positions count from the first matrix's corner.

## Three things that may surprise you
- **A `const` of yours can't hold a fractional exponent.** `const drift = meter.per(second.power(1, 2))`
  doesn't compile, and the message is about a `Frozen` that you never wrote. Return it from a function
  instead.
- **A join copies both sides.** Growing a vector by one entry 10,000 times takes seconds, so collect a
  long list first, and make it as one table or with one `Vector.of`.
- **A power that overflows may have NaNs in its other entries.** `[[2, 0], [0, 1]]` to the 2048th has
  NaNs in place of its two zeros.

## Accuracy and limits
Two limits apply to all of the numerical work:
- **Numbers that are some 300 powers of ten apart** may give a wrong answer or refusal. That counts the
  answer's own numbers, and a fit's slopes and measurements after they're divided by their deviations.
  For example, underflow can make a tiny entry of an inverse 0, or wrong in every digit.
- **A change of scale or order can tip a refusal,** but only very near one of the limits below.

### Inverses and determinants
- **An inverse is refused as `:singular`** if changing the matrix's entries by about a part in 10^15 might
  make it singular, or if the inverse can't be found accurately. At 1000x1000, that's a part in 10^14.
- **A determinant is never refused for its numbers.** If `inverse` calls a matrix singular, its
  determinant may be nothing but rounding, in place of 0.

### Factors, distances and fits
These are worked out in 32 digits, or more where a fit needs them, and are rounded at the end.
- **A factor or a distance** is right to about 15 digits. Each entry of a factor has that many beside
  its row's deviation.
- **A fit** that's returned is right to nine digits, and in practice to 14, in its state, its covariance
  and its misfit. An unknown that's near 0 has those digits beside its deviation, an entry of the
  covariance beside its two deviations, and a misfit under 1 beside 1. That holds however precise or
  large the measurements are, and however they repeat or contradict each other.
- **A covariance is refused as `:not_positive_definite`** if changing its numbers by a part in 10^15
  might make it so. For two entries, that's a correlation within 2e-15 of 1 or -1.
- **A fit is refused as `:undecided`** if changing the slopes by a part in 10^15 for each unknown might
  make their columns dependent. A line through Unix timestamps needs them to span some 20 microseconds.
  Very precise measurements may have slopes that differ only by rounding, so long as other measurements
  keep the columns apart.
- **A fit is also `:undecided` if it would take too long.** The most digits that it may be worked out in
  is 13 million, divided by the number of unknowns and by the square root of the number of measurements.
  That's 400 digits for 1000 of each. A measurement that's 10^100 times as precise as the rest needs
  about 130.
- **Your own rounding isn't undone.** The answers are for the numbers as given, so near those limits
  they can hang on the last digits. A fitted covariance is rounded too, and a distance is right for that
  rounded covariance. So it can be some percent off without a refusal: a line through 400 Unix
  timestamps a second apart gives 380 where the fit itself implies 400. With ten timestamps, it's refused
  as a covariance. Count time from the first sighting to avoid both.

## Speed
These times are for a processor with AVX2.
- A product, an inverse or a determinant of 6x6 matrices takes a few microseconds, and of 1000x1000 ones
  under a second. A singular matrix can take ten times as long, and the rare inverse that has to be
  mended some tens of times.
- Joining two halves of a 1000x1000 matrix takes some 5 ms.
- A 1000x1000 factor takes 0.5 to 1 s. Each distance, and each fit under a covariance, factors it again.
- A fit of 6 unknowns to 100,000 measurements with deviations takes 0.1 s. Its time grows with the square
  of the unknowns, and 1000 of them take some 10 s.
- If 32 digits are too few for a fit, as with a deviation of 1e-30 beside others of 1, it takes several
  times as long. Beyond that, its time grows with the square of the digits, and a 1000x1000 fit that's
  near its limit can take 20 minutes.

## What's proved
The proofs are about dimensions. Apart from a join's copying, no number is proved right, and neither is
any refusal for a matrix's numbers, such as `:singular` or `:undecided`. A program that adds the package
gets the proofs too, and `stet prove deps` checks them. The proofs say what a call returns or refuses.
Except for making a matrix from a table, they don't rule out a panic.

A *pattern* is a dimension for each row and each column. It *fits* a table if every dimension that the
table gives is its row's divided by its column's.

### Tables
- A matrix that's made from a table has every dimension that the table gives, and no other way of
  filling in the blanks would fit.
- A table that fits no pattern is always refused with a loop of your own entries, which do conflict.
  The dimension that it suggests for the first of them would mend that loop, though the table may have
  others.
- The only other tables that are refused are empty, have rows of different lengths, or have a blank that
  could have any dimension at all. The refusal names such a blank.
- Making a matrix from a table always ends, and doesn't panic unless the table is too large for the
  memory or the stack.

### Arithmetic
- Multiplying and dividing dimensions, and raising them to powers, is exact for fractions of any size.
  Two dimensions are equal exactly when their exponents are.
- Quantities can be added exactly when their dimensions are equal. Their sums, products, ratios and
  square roots have the right dimensions.
- `Vector.of`, `Matrix(rows, columns, numbers)`, `filled_by` and `identity` give each entry the
  dimension that you asked for, and refuse only what's empty or the wrong size. `filled_by` is proved
  only with the closures that the package itself passes.
- A sum, a product or a dot product of matrices and vectors is accepted exactly when the sizes fit and
  it adds only like terms. Each entry of the result has the dimension of its terms.
- A transpose keeps each entry's dimension, and scaling multiplies each by the factor's. An entry of an
  outer product or a covariance has the product of two entries' dimensions.
- An inverse is never refused for a square matrix's dimensions. A matrix times its inverse, in either
  order, accepts a vector that fits it and leaves that vector's dimensions unchanged (proved.stet and
  src/laws.stet).
- A matrix can be squared, or raised to a higher power, exactly when its product with itself makes
  sense. The power has the dimensions of the repeated product. The power 1 of a square matrix is that
  matrix, and the power -1 has its inverse's dimensions.
- Every square matrix has a determinant, whose dimension is the product of the diagonal's.

### The dimensions of factors, distances and fits
- Sizes or dimensions that make no sense are always refused, though a fault in the noise's numbers may
  be reported first. Those that make sense are never the reason for a refusal.
- Each row of a factor has its deviation's dimension. A factor can always be multiplied by its
  transpose, and that gives the covariance's dimensions.
- The slopes can always be applied to the fitted state, and that gives the measurements' dimensions.
  Each entry of the state's covariance has the product of two unknowns' dimensions.

### Joins
- A join has the first's entries and then the second's, each in its place with its number and its
  dimension, and no others. Putting numbers into a matrix or a vector, and reading them out, is only
  tested.
- Two matrices are refused only if their sizes don't match, or no pattern fits the entries of both. In
  the second case you get a loop that conflicts, as you do for a table.

## What's checked on every call
These checks are tested, and not proved.
- Each determinant's rounding error is estimated. If it's much more than rounding the matrix's own
  entries could cause, the work is done again at up to eight scales, and then in 32 digits
  (src/elimination.stet).
- Each inverse is multiplied by its matrix before it's returned. If any entry is off by much more than
  rounding could cause, the inverse is mended or refused (src/refinement.stet). The products that a
  negative power takes after the inverse have no check.
- A covariance is factored once with its diagonal lowered by the most that rounding could have added,
  and is refused if that fails (src/cholesky.stet).
- A fit is refused unless it finds one row of slopes for each unknown, such that no rounding could make
  those rows dependent (src/independence.stet). A matrix gets the same search before it's called singular.
- Each fit's error is bounded, from the sizes of its columns and of its answer (src/estimate.stet). Until
  that bound is under 4e-15, the fit is worked out again in more digits (src/least_squares.stet).

## What's only tested
- The numbers of the arithmetic are only tested, and so is when a matrix counts as singular.
  They're compared with arithmetic by hand, Cramer's rule, textbook elimination and formulas, with rows
  and columns scaled by up to 10^60. The tests include matrices whose entries grow during elimination,
  ones whose determinants' largest terms cancel, ones that are nearly singular in several ways at once,
  and a few that are 1000x1000.
- So are the numbers of a factor, a distance and a fit, and when they're refused for their numbers.
  Distances and fits are compared with exact fractions, in shuffled orders and at scales of up to 10^30,
  with precisions up to 10^39 apart, rows that nearly repeat, and measurements of over 10^35 deviations.
- Tests check that a fit's error bound is right, and that the search for independent rows finds them if
  they exist. They also check the order of a fit's refusals, and the entry that each one names.
- Tests check that a conflict's loop repeats no entry, and that a join's is the one that `from_table`
  would give.
- Tests check that one vector can always follow another, that a join keeps the very bits of a NaN, and
  that a determinant's other terms have the same dimension as the diagonal's.
- The derived units' definitions, comparing matrices with `==`, and printing are only tested. So are the
  details of refusals other than conflicts and undetermined blanks.

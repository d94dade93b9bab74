# Notes

## Open questions about the spec
None.

## Rules that must always hold
1. Exponents are exact. They never round or overflow, and two ways of writing one dimension are equal.
2. A matrix that's made from a table has every dimension that I gave it, and its blanks get the only
   dimensions that could fit.
3. A table that fits no pattern is refused, with a loop of my own entries that really conflict.
4. No sum or product ever adds unlike dimensions, and none that makes sense is refused. So a matrix can
   be squared exactly when its dimensions permit it.
5. Sums, products, inverses and determinants have the dimensions that I'd get by hand. So a matrix times
   its inverse leaves a vector's dimensions unchanged.
6. A factor, distance or fit is refused for its dimensions exactly when they make no sense. The slopes
   times the fitted state have the measurements' dimensions, and a factor times its transpose has the
   covariance's.
7. Joining never loses, changes or reorders an entry, in its number or its dimension.
8. I never get rounding noise in place of an inverse, an invertible matrix's determinant, a factor, a
   distance or a fit. A fit is right to nine digits, for the numbers as given, in its state, its
   covariance and its misfit. An unknown that's near 0 has those digits beside its deviation, an entry
   of the covariance beside its two deviations, and a misfit under 1 beside 1.
9. No inverse, factor, distance or fit is refused just for the scale or the order of my rows and
   columns, measurements or unknowns, except at the very edge of a limit in README.md.

The owner has accepted the limits that README.md puts on rules 8 and 9: on numbers that are very far
apart, on a determinant that may be only rounding, and on a fit's time.

## Other rules that a user would notice
- Only the ratios of rows to columns matter, so `row_dimensions` and `column_dimensions` are scaled to
  make the first column's 1. They may differ from those that were passed in, by one common factor.
- A zero has a dimension like any other number, so 0 m can't be added to 1 s.
- Any square matrix has the powers 1 and -1, if its numbers allow. The power 0 needs a matrix that can
  be squared, since otherwise the identities on its left and its right differ.
- NaNs and infinities pass through sums and products as they do for floats. They make a determinant
  NaN. An inverse is refused if it or the matrix has one.
- A negative power may be off by about as much as rounding the matrix's own entries would cause.
- A fractional exponent's denominator has to be positive, so write `power(-1, 2)`. Any other panics.
- A covariance has to be square, have like dimensions at (i, j) and (j, i), be finite, have a positive
  diagonal, be nearly symmetric, and be clearly positive definite. It's refused for the first of those
  that fails, at the first entry by rows. The mean of (i, j) and (j, i) is what's used.
- A distance or a fit checks its noise, then sizes, then dimensions, then that the slopes are finite,
  and then that the measurements are. Only then can a fit be undecided, and either be refused because
  its answer overflows.
- A fit compares every measurement's dimension with its deviation's before it compares any with the
  slopes. There, measurement 0 sets the state's dimensions, and the first that disagrees is named.
- An answer that's too small for a float is returned as 0, and isn't refused. So is a number in a fit
  that's smaller than the bound on its own error.
- A join checks sizes before dimensions. A blank that `from_table` filled in keeps its dimension in a
  join, and may be part of a conflict.

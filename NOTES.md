# Notes

## Open questions about the spec
- **What should fill a blank that the other entries don't decide?** A table with only its diagonal
  given fits many patterns. A guess could hide the very mistake that the package is for, so such a
  table is refused, and the refusal names an entry that needs a dimension.
- **Is an angle a dimension?** SI says that a radian is a pure number, but the spec lists radians
  beside meters. Here angle is a base dimension, so a bearing can't be added to a pure number.
- **Is it the entry that's left blank, or only its dimension?** Both are accepted. A number with no
  dimension keeps its value, and a wholly blank entry is zero.
- **Must an inverse be right when its working outruns a float's range?** Today it may not be. The
  inverse of `[[1e179, 1e-137, 1e-103], [1e-129, 1e40, 0], [0, 1e-119, 1e-254]]` has 2e-213 where 1e-213
  is right. A 1100x1100 triangle with 1e100 on its diagonal and -1e100 below is refused as `:singular`,
  though its inverse's entries are under 1e232. Numbers with a wider exponent would mend both, but
  would be several times slower. A tracking filter comes nowhere near this range.
- **Should a determinant be refused when it may be only rounding?** It's returned, since a singular
  matrix has a determinant too, and nearly 0 is the answer that's expected. But then nothing tells the
  caller that even its sign may be wrong, short of asking for the inverse.

## Rules that must always hold
1. Exponents are exact. They never round or overflow, and two ways of writing one dimension are equal.
2. A matrix that's made from a table has every dimension that I gave it, and its blanks get the only
   dimensions that could fit.
3. A table that fits no pattern is refused, with a loop of my own entries that really conflict.
4. No sum or product ever adds unlike dimensions, and none that makes sense is refused. Sums,
   products, inverses and determinants have the dimensions that I'd get by hand.
5. A matrix times its inverse leaves a vector's dimensions unchanged.
6. A matrix can be squared exactly when its dimensions permit it.
7. I never get rounding noise in place of an inverse, or of an invertible matrix's determinant. A matrix
   isn't called singular just because of the scale or the order of its rows and columns. (The open
   questions above give the limits of this.)

## Other rules that a user would notice
- Only the ratios of rows to columns matter, so `row_dimensions` and `column_dimensions` are scaled to
  make the first column's 1. They may differ from those that were passed in, by one common factor.
- A zero has a dimension like any other number, so 0 m can't be added to 1 s.
- A table that has both a conflict and an undetermined blank is refused for the conflict.
- An empty vector or matrix is refused, and so is a table whose rows differ in length.
- Any square matrix has the powers 1 and -1, if its numbers allow. The power 0 needs a matrix that can
  be squared, since otherwise the identities on its left and its right differ.
- NaNs and infinities pass through sums and products as they do for floats. They make a determinant
  NaN. An inverse is refused if it or the matrix has one.
- A singular matrix's determinant may be a rounding error instead of exactly 0.
- If the entries of a matrix, or of its inverse, differ by some 300 powers of ten, underflow may make
  tiny entries of the inverse 0, or wrong in every digit.
- `:singular` also covers a matrix whose inverse exists but can't be found accurately.
- A fractional exponent's denominator has to be positive, so write `power(-1, 2)`. Any other panics.
- There are eight base dimensions: the SI's seven, and angle. A count such as pixels is a pure number.

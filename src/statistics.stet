// The rules for the dimensions in a factor, a distance and a fit.

import ./dimension { Dimension }
import ./errors { EstimateError, Position }
import ./pattern { Pattern }

// The dimensions of a covariance's deviations. If the first row matches the first column, so does
// every other.
internal fn deviation_dimensions(covariance: Pattern) -> List<Dimension> fails EstimateError {
  if covariance.rows.size != covariance.columns.size { fail :not_square(covariance.shape()) }
  for column in 0..covariance.columns.size {
    (here, there) = (covariance.at(0, column), covariance.at(column, 0))
    if here != there {
      fail :asymmetric_dimensions(Position { row: 0, column }, here, there)
    }
  }

  List.filled_by(covariance.rows.size, i => covariance.at(i, i).power(1, 2))
}

// The reasons for which a table or an operation is refused. Rows and columns count from 0.

import ./dimension { Dimension }

pub data Shape { rows: Size, columns: Size }

pub Shape is Shown {
  fn text(self) -> Text { "{@rows}x{@columns}" }
}

pub data Position { row: Size, column: Size }

pub Position is Shown {
  fn text(self) -> Text { "({@row}, {@column})" }
}

// Why a matrix couldn't be made.
pub type TableError =
  // With no entries, there's nothing for rows and columns to give a dimension to.
  | empty
  | wrong_row_count(RowCount)
  | wrong_row_size(RowSize)
  | conflict(Conflict)
  // The given entries leave this one's dimension open. A guess could hide a mistake.
  | undetermined(Position)

pub data RowCount { found: Size, expected: Size }
pub data RowSize { row: Size, found: Size, expected: Size }

// A loop of given entries that can't all be right. The first and second are in one column, the
// second and third in one row, and so on, until the last is in the first one's row. `implied` is
// the dimension that the first would need, if all the others were right.
pub data Conflict { entries: List<LoopEntry>, implied: Dimension }

pub data LoopEntry { position: Position, dimension: Dimension }

pub Conflict is Shown {
  fn text(self) -> Text {
    listed = @entries.map(entry => "{entry.position} is {entry.dimension}").join(", ")
    "these dimensions conflict: {listed}. The others would make the first {@implied}"
  }
}

pub TableError is Shown {
  fn text(self) -> Text {
    match self {
      :empty => "there has to be at least one entry"
      :wrong_row_count(count) =>
        "the table has {count.found.with_noun("row", "rows")}, and should have {count.expected}"
      :wrong_row_size(size) => "row {size.row} has {size.found.with_noun("entry", "entries")}, and should have {size.expected}"
      :conflict(conflict) => "{conflict}"
      :undetermined(at) => "entry {at} needs a dimension, since the others don't decide it"
    }
  }
}

// Why an operation on matrices was refused.
pub type MatrixError =
  | different_shapes(Shape, Shape)
  | different_inner_sizes(Shape, Shape)
  | not_square(Shape)
  // A sum would add these two dimensions at this position.
  | unlike_entries(Position, Dimension, Dimension)
  // A product's first entry would add up terms with these dimensions. They belong to its term 0,
  // and to the term with this number.
  | unlike_terms(Size, Dimension, Dimension)
  // A matrix can't be multiplied by itself, since its diagonal has these two dimensions. They're in
  // row 0, and in the row with this number.
  | unlike_diagonal(Size, Dimension, Dimension)
  // There's no inverse, or rounding errors are too large to tell.
  | singular
  // The matrix or its inverse has a NaN or an infinity.
  | not_finite

pub MatrixError is Shown {
  fn text(self) -> Text {
    match self {
      :different_shapes(left, right) => "a {left} matrix can't be added to a {right} one"
      :different_inner_sizes(left, right) => "a {left} matrix can't be multiplied by a {right} one"
      :not_square(shape) => "a {shape} matrix isn't square"
      :unlike_entries(at, left, right) => "entry {at} of the sum would add {left} to {right}"
      :unlike_terms(term, first, other) =>
        "entry (0, 0) of the product would add {first} (term 0) to {other} (term {term})"
      :unlike_diagonal(row, first, other) => "a power needs one dimension on the diagonal, but (0, 0) is {first} and ({row}, {row}) is {other}"
      :singular => "the matrix is singular, or too nearly so to invert"
      :not_finite => "the matrix or its inverse has an entry that isn't finite"
    }
  }
}

// Why two matrices couldn't be joined.
pub type JoinError =
  | different_widths(Shape, Shape)
  | different_heights(Shape, Shape)
  // No pattern fits the entries of both. The loop's positions are those in the joined table.
  | conflict(Conflict)

pub JoinError is Shown {
  fn text(self) -> Text {
    match self {
      :different_widths(top, bottom) => "a {top} matrix can't go above a {bottom} one"
      :different_heights(left, right) => "a {left} matrix can't go beside a {right} one"
      :conflict(conflict) => "{conflict}"
    }
  }
}

// Why a factor, a distance or a fit was refused. The cases are in the order they're checked in.
pub type EstimateError =
  // The first six are about a covariance.
  | not_square(Shape)
  // The entry at (i, j) has the first dimension, and the one at (j, i) has the second.
  | asymmetric_dimensions(Position, Dimension, Dimension)
  | covariance_not_finite(Position)
  | diagonal_not_positive(Position)
  // The numbers at (i, j) and (j, i) differ by more than a running filter drifts.
  | asymmetric_numbers(Position)
  // It isn't positive definite, or rounding could be all that makes it so.
  | not_positive_definite
  // This standard deviation isn't positive and finite.
  | bad_deviation(Size)
  // The slopes don't have one row for each measurement.
  | wrong_slope_count(RowCount)
  // The number of measurements isn't the noise's size. Here and below, the entries of a distance's
  // vector count as measurements.
  | wrong_measurement_count(RowCount)
  // This measurement has the first dimension, and its deviation has the second.
  | unlike_deviation(Size, Dimension, Dimension)
  // This measurement has the first dimension, but its slopes give it the second, from the state
  // that measurement 0 implies.
  | unlike_slopes(Size, Dimension, Dimension)
  | slope_not_finite(Position)
  | measurement_not_finite(Size)
  // There are fewer measurements than unknowns, or the slopes' columns are dependent, or rounding
  // could be all that keeps them from it. Or it would take too long to find nine digits.
  | undecided
  // The answer is too large for a float.
  | overflow

// Claims use this to say which refusals a call can end in.
internal type Fault = sizes_or_dimensions | noise_numbers | other_numbers

internal spec fn EstimateError.fault(self) -> Fault {
  match self {
    :not_square(_) | :wrong_slope_count(_) | :wrong_measurement_count(_) => :sizes_or_dimensions
    :asymmetric_dimensions(_, _, _) => :sizes_or_dimensions
    :unlike_deviation(_, _, _) | :unlike_slopes(_, _, _) => :sizes_or_dimensions
    :covariance_not_finite(_) | :diagonal_not_positive(_) | :asymmetric_numbers(_) => :noise_numbers
    :not_positive_definite | :bad_deviation(_) => :noise_numbers
    :slope_not_finite(_) | :measurement_not_finite(_) | :undecided | :overflow => :other_numbers
  }
}

pub EstimateError is Shown {
  fn text(self) -> Text {
    match self {
      :not_square(shape) => "a covariance has to be square, and this one is {shape}"
      :asymmetric_dimensions(at, here, there) =>
        "the covariance's entry {at} is {here}, but {at.mirrored()} is {there}"
      :covariance_not_finite(at) => "the covariance's entry {at} isn't finite"
      :diagonal_not_positive(at) => "the covariance's entry {at} isn't positive"
      :asymmetric_numbers(at) => "the covariance's entries {at} and {at.mirrored()} differ"
      :not_positive_definite => "the covariance isn't positive definite, or is too nearly singular"
      :bad_deviation(index) => "deviation {index} isn't positive and finite"
      :wrong_slope_count(count) =>
        "the slopes have {count.found.with_noun("row", "rows")}, and should have {count.expected}"
      :wrong_measurement_count(count) => "the noise is for {count.expected.with_noun("measurement", "measurements")}, not {count.found}"
      :unlike_deviation(index, found, expected) =>
        "measurement {index} is {found}, but its deviation is {expected}"
      :unlike_slopes(index, found, expected) =>
        "measurement {index} is {found}, but its slopes and measurement 0 make it {expected}"
      :slope_not_finite(at) => "slope {at} isn't finite"
      :measurement_not_finite(index) => "measurement {index} isn't finite"
      :undecided => "the measurements don't decide the state"
      :overflow => "the answer is too large for a float"
    }
  }
}

fn Position.mirrored(self) -> Position { Position { row: @column, column: @row } }

// The reasons for which a table or an operation is refused. Rows and columns count from 0.

pub data Shape { rows: Size, columns: Size }

pub Shape is Shown {
  fn text(self) -> Text { "{@rows}x{@columns}" }
}

// Why a matrix couldn't be made.
pub type TableError =
  // With no entries, there's nothing for rows and columns to give a dimension to.
  | empty
  | wrong_row_count(RowCount)
  | wrong_row_size(RowSize)

pub data RowCount { found: Size, expected: Size }
pub data RowSize { row: Size, found: Size, expected: Size }

pub TableError is Shown {
  fn text(self) -> Text {
    match self {
      :empty => "there has to be at least one entry"
      :wrong_row_count(count) =>
        "the table has {count.found.with_noun("row", "rows")}, and should have {count.expected}"
      :wrong_row_size(size) => "row {size.row} has {size.found.with_noun("entry", "entries")}, and should have {size.expected}"
    }
  }
}

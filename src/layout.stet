// Which arrangement of the screen fits the terminal.

// At its least size, each has room for the longest words, and for one row of each trace.
pub table Layout | least_columns: Size | least_rows: Size | gauge_rows: Size | message_rows: Size {
  wide           | 80                  | 14               | 1                | 2
  medium         | 56                  | 18               | 1                | 4
  narrow         | 40                  | 21               | 2                | 4
}

// Returns none if there's no room for the traces.
pub fn Layout.fitting(columns: Size, rows: Size) -> Layout? {
  Layout.all.first_where(layout => columns >= layout.least_columns and rows >= layout.least_rows)
}

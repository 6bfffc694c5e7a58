// Which arrangement of the screen fits the terminal.

// At its least size, each has room for the longest words, and for one row of each trace.
pub table Layout | least_columns: Size | least_rows: Size | gauge_rows: Size | verdict_rows: Size
    | message_rows: Size {
  wide   | 80 | 15 | 1 | 1 | 3
  medium | 56 | 20 | 1 | 2 | 6
  narrow | 40 | 23 | 2 | 3 | 6
}

// Returns none if there's no room for the traces.
pub fn Layout.fitting(columns: Size, rows: Size) -> Layout? {
  Layout.all.first_where(layout => columns >= layout.least_columns and rows >= layout.least_rows)
}

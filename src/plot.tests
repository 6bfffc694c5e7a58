fn one_bump(shape: Shape, spoke: Spoke, reading: Int) -> Trace {
  readings = all_spokes.map(other => if other == spoke { reading } else { 0 })
  Trace { shape, readings, tolerance: 100 }
}

fn drawn(shown: Trace, size: (Int, Int), position: F64 = 0.0) -> Frame {
  var frame = Frame.new(size)
  draw_trace(edit frame, shown, shown.range_needed(), position)
  frame
}

fn has_red(frame: Frame) -> Bool {
  frame.runs().any(row => row.any(run => run.style.color == bad_color))
}

test "a bar rises from the middle, at its spoke's distance from the gauge" {
  expect drawn(one_bump(:bars, 2, 200), (32, 3)).text().lines() == [
    "⡀⡀⡀⡀⡀⡀⡀⡀⡀⡀⡀⡀⡀⡀⡀⡀│⡀⣿⡀⡀⡀⡀⡀⡀⡀⡀⡀⡀⡀⡀⡀", "⠤⠤⠤⠤⠤⠤⠤⠤⠤⠤⠤⠤⠤⠤⠤⠤⠤⠤⠿⠤⠤⠤⠤⠤⠤⠤⠤⠤⠤⠤⠤⠤",
    "⠂⠂⠂⠂⠂⠂⠂⠂⠂⠂⠂⠂⠂⠂⠂⠂│⠂⠂⠂⠂⠂⠂⠂⠂⠂⠂⠂⠂⠂⠂⠂",
  ]
}

test "a trace is red exactly when a reading is out of tolerance" (spoke: Spoke, eighths: u8) {
  (shape, columns) = (each(Shape.all), each(33, 80, 211))
  position = F64(eighths) / 8.0
  sign = if spoke % 3 == 0 { -1 } else { 1 }
  expect not has_red(drawn(one_bump(shape, spoke, 100 * sign), (columns, 4), position))
  expect has_red(drawn(one_bump(shape, spoke, 101 * sign), (columns, 4), position))
}

test "a line has no gap from one edge to the other" (spoke: Spoke, reading: i16) {
  var layer = Layer { columns: 80, rows: 5, range: Range { low: -40_000, high: 40_000 } }
  layer.line(one_bump(:line, spoke, reading), 3.25)
  for column in 0..80 {
    expect layer.cells.any((at, _) => at.0 == column and 0 <= at.1 < 5)
  }
}

test "the range has room for the trace, and for its band when that's off center" {
  expect one_bump(:line, 0, 0).range_needed() == Range { low: -150, high: 150 }
  expect one_bump(:line, 0, -401).range_needed() == Range { low: -450, high: 150 }
  expect Trace { ..one_bump(:line, 0, 0), middle: -400 }.range_needed()
    == Range { low: -500, high: 150 }
}

test "80 columns name neighboring spokes, with the chosen one at the gauge" {
  var frame = Frame.new((80, 2))
  draw_spoke_names(edit frame, 9, 9.0)
  expect frame.text().lines()[1].find_bytes("R10") == 39
  expect frame.text().contains("L31") and frame.text().contains("R2 ")
}

test "names stay apart on the narrowest screen that has them all" {
  var frame = Frame.new((64, 2))
  draw_spoke_names(edit frame, 0, 0.25)
  expect frame.text().contains("L31 L1 ")
}

// The two rows of spokes' names under the traces.
import ./stand { Stand, column_of, in_one_line, name_of }
import ./wheel { Spoke, all_spokes }

// Returns the two rows above the gauge's readings: the left spokes' names, and the right ones'.
fn name_rows(screen: Str) -> List<Text> {
  lines = screen.lines()
  gauge = lines.find_where(line => line.starts_with("Gauge at")) else panic("there's no gauge")
  [lines[gauge - 2], lines[gauge - 1]]
}

// Returns the names on each row, once the wheel has come to rest after these keys.
fn names_after(keys: Str, size: (Int, Int)) -> List<Text> {
  var stand = Stand.new(size)
  _ = stand.press(keys)
  name_rows(stand.wait(8)).map(row => in_one_line(row))
}

test "a name that would cross the screen's edge is left out" {
  expect names_after("c", (80, 24)) == [
    "L27 L29 L31 L1 L3 L5 L7 L9 L11 L13 L15 L17 L19 L21 L23 L25",
    "R28 R30 R32 R2 R4 R6 R8 R10 R12 R14 R16 R18 R20 R22 R24",
  ]
}

test "a narrow screen has no piece of a name at either end" {
  expect names_after("6c", (40, 24)) == ["L29 L1 L5 L9 L13 L17 L21", "R30 R2 R6 R10 R14 R18 R22"]
}

// Returns each word on a row, with the column of its second character.
fn words_in(row: Str) -> List<(Int, Text)> {
  var words = List<(Int, Text)>(), start = 0
  for word in row.split(' ') {
    if not word.is_empty() { words.push((start + 1, word)) }
    start += word.size + 1
  }

  words
}

fn expect_names(edit stand: Stand) {
  frame = stand.frame()
  for side, row in name_rows(frame.text()) {
    // Under 64 columns there's room for every second name on a side.
    named = all_spokes.filter(spoke => {
      is_skipped = frame.columns < 64 and spoke / 2 % 2 != stand.app.rotation.spoke / 2 % 2
      spoke % 2 == side and not is_skipped
    })

    placed = named.map(spoke => (column_of(spoke, stand.app, frame.columns), name_of(spoke)))
    on_screen = placed.filter(((column, name)) => 1 <= column <= frame.columns + 1 - name.size)
    expect words_in(row) == on_screen.sorted()
  }
}

type Columns = Int where 40 <= it <= 200

test "each word under the traces is the whole name of its spoke, and none that fits is lost" (
  columns: Columns,
  ticks: u8,
  chosen: Spoke,
) {
  set_time_limit(120s)
  var stand = Stand.new((columns, 24))
  for _ in 0..ticks { stand.app.tick() }
  expect_names(edit stand)

  // The wheel takes a few ticks to bring a chosen spoke to the gauge, and then stands still.
  stand.app.move_by(i8(chosen))
  for _ in 0..9 {
    expect_names(edit stand)
    stand.app.tick()
  }
}

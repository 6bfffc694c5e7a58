// The two rows of spokes' names under the traces.
import ./stand { Stand }

// Returns the two rows above the gauge's readings: the left spokes' names, and the right ones'.
fn name_rows(screen: Str) -> List<Text> {
  lines = screen.lines()
  gauge = lines.find_where(line => line.starts_with("Gauge at")) else panic("there's no gauge")
  [lines[gauge - 2], lines[gauge - 1]]
}

// Returns the names on each row, once the wheel has come to rest after these keys.
fn names_after(keys: Str, size: (Int, Int)) -> List<Text> {
  var stand = Stand.new(size)
  _ = stand.press(keys)
  name_rows(stand.wait(8)).map(row => row.words().list().join(" "))
}

test "a name that would cross the screen's edge is left out" {
  expect names_after("c", (80, 24)) == [
    "L27 L29 L31 L1 L3 L5 L7 L9 L11 L13 L15 L17 L19 L21 L23 L25",
    "R28 R30 R32 R2 R4 R6 R8 R10 R12 R14 R16 R18 R20 R22 R24",
  ]
}

test "a narrow screen has no piece of a name at either end" {
  expect names_after("6c", (40, 24)) == ["L29 L1 L5 L9 L13 L17 L21", "R30 R2 R6 R10 R14 R18 R22"]
}

// What an apprentice can see on screens of every size.
import ./app { App }
import ./inspection
import ./key_codes { page_down }
import ./lessons { Lesson }
import ./message
import ./readings
import ./sample_wheels { five_reasons }
import ./stand { Stand, in_one_line, least_sizes, least_sizes_for_words, name_of }
import ./units
import ./verdict
import ./wheel { Nipple }

// A trace's top rows may have nothing but the gauge's line.
fn has_trace_under(screen: Str, heading: Str) -> Bool {
  lines = screen.lines()
  row = lines.find_where(line => line.starts_with(heading)) else return false
  below = lines[row + 1..].first_where(line => line.trim() != "│") else return false
  below.char_list().any(char => char is '\u{2801}'..='\u{28ff}')
}

fn expect_readings(words: Str, app: App) {
  (wheel, spoke) = (app.wheel(), app.rotation.spoke)
  unmarked = words.replace("✓ ", "").replace("✗ ", "")
  expect unmarked.contains("Wobble ↑left {readings.worst(at => wheel.wobble(at))} ")
  expect unmarked.contains("Hop ↑high {readings.worst(at => wheel.hop(at))} ")
  expect unmarked.contains("Center {units.sideways(wheel.offset())} ")
  expect unmarked.contains("Tension {readings.tension_spread(wheel)} ")

  unlabeled = words.replace("wobble ", "").replace("hop ", "").replace("tension ", "")
  expect unlabeled.contains(
    "Gauge at {name_of(spoke)} {units.sideways(wheel.wobble(spoke))} · "
      + "{units.radial(wheel.hop(spoke))} · {units.percent(wheel.tension(spoke))}%"
  )
}

fn is_at_least(sizes: [(Int, Int)], columns: Int, rows: Int) -> Bool {
  sizes.any(size => columns >= size.0 and rows >= size.1)
}

fn expect_usable(edit stand: Stand, columns: Int, rows: Int) {
  stand.session.resize((columns, rows))
  screen = stand.press("")
  words = in_one_line(screen)
  has_traces = ["Wobble", "Hop", "Tension"].all(heading => has_trace_under(screen, heading))
  if is_at_least(least_sizes, columns, rows) { expect has_traces }

  expect words.contains("Too small") != has_traces
  if has_traces { expect_readings(words, stand.app) }
  if has_traces or is_at_least(least_sizes_for_words, columns, rows) {
    expect words.contains("Error {readings.error_text(stand.app.wheel())} ")
    expect words.contains(verdict.reasons(stand.app.wheel()))
    said = message.words(stand.app)
    expect words.contains(in_one_line(said.text)) and words.contains("q quit")
    if said.warning is some(warning) { expect words.contains(warning) }
  }
}

type Columns = Int where 16 <= it <= 100

test "a screen has the traces and every reading, or says that it's too small" (
  lesson: Lesson,
  nipples: [Nipple; 32],
  is_coached: Bool,
  columns: Columns,
) {
  set_time_limit(120s)
  var stand = Stand.holding(lesson, nipples)
  if is_coached { stand.app.ask_coach() }
  for rows in 2..=24 { expect_usable(edit stand, columns, rows) }
}

test "the smallest screens have room for five reasons, with any briefing or with advice" {
  set_time_limit(120s)
  var stand = Stand.holding(each(Lesson.all), five_reasons)
  expect verdict.reasons(stand.app.wheel())
    == "21 spokes dangerously slack, 11 spokes overtight, wobble, hop, off center"
  _ = stand.press(each("", "c]"))
  for (columns, rows) in least_sizes + least_sizes_for_words {
    expect_usable(edit stand, columns, rows)
    expect_usable(edit stand, columns - 1, rows)
    expect_usable(edit stand, columns, rows - 1)
  }
}

test "the smallest screens without traces have room for a briefing that's marked" {
  var stand = Stand.new()
  expect stand.press("{each(1..=7)}t").contains("At the start")
  for (columns, rows) in least_sizes_for_words { expect_usable(edit stand, columns, rows) }
}

test "at 80 by 7, the gauge's line gives way to a marked briefing, and then comes back" {
  var stand = Stand.new((80, 7))
  expect stand.press(" ").contains("Gauge at L1 ")

  marked = in_one_line(stand.press("t"))
  expect marked.contains("At the start (press c for advice now): {Lesson.loose_spoke.briefing()}")
  expect not marked.contains("Gauge at")

  lines = stand.press("ttt").lines()
  expect lines[2].starts_with("Gauge at L1 ") and lines[2].contains("tension 127%")
  expect lines[3].starts_with(" FAIL ") and lines[4].starts_with("This wheel has a fault that ")
}

test "the smallest screens have room for five reasons, with a warning and then with its cost" {
  set_time_limit(120s)
  nipples: [Nipple; 32] = [
    5, 4, -5, 4, -6, -6, 6, 5, 4, 2, -3, 6, -3, 2, -3, 5,
    3, 5, 1, -3, 4, 0, 4, -3, 0, 4, -3, 5, 1, -3, 0, -1,
  ]
  var stand = Stand.holding(:slack, nipples)
  advised = stand.press("c")
  expect advised.contains("Warning: ") and advised.contains("overtight, wobble, hop, off center")
  (keys, words) = each(("", "Warning: "), ("]", "Warning: "), ("t", "the cost was as expected"))
  expect stand.press(keys).contains(words)
  for (columns, rows) in least_sizes + least_sizes_for_words {
    expect_usable(edit stand, columns, rows)
  }
}

test "a narrow screen has every reason, even when there are five" {
  var stand = Stand.holding(:slack, [8, 0, 8, -10, 0, -10, -10, -10], (each(40, 56, 80), 24))
  expect inspection.faults(stand.app.wheel()).size == 5
  expect in_one_line(stand.press("")).contains(verdict.reasons(stand.app.wheel()))
}

test "a narrow screen still has the whole of the advice, and the key to quit" {
  screen = Stand.new((50, 24)).press("c")
  expect screen.contains("519.") and screen.contains("quit") and screen.contains("Simplified model")
}

test "a narrow screen keeps the wobble, the error and the tension at the gauge" {
  screen = Stand.new((each(60, 40), 24)).press("6")
  expect screen.contains("Wobble ↑left  ✗ 0.88 mm at L5") and screen.contains("Error 1,749")
  expect screen.contains("100%")
}

test "a screen with no room for the traces says so, and keeps the verdict and the advice" {
  screen = Stand.new(each((60, 14), (80, 12), (40, 12), (80, 7))).press("c")
  expect screen.contains(" FAIL ") and screen.contains("519.")
  expect screen.contains("Too small for the traces")
}

test "a screen of any size can be drawn, and says that the model is simplified if two words fit" (
  columns: u8,
  rows: u8,
) {
  keys = each("t", "7c", "?", "?{page_down}")
  screen = Stand.new((Int(columns), Int(rows) / 4)).press(keys)
  expect screen.contains("Simplified model") or columns < 16 or rows / 4 == 0
}

test "small screens say that the model is simplified, with help open or closed" {
  size = (each(16, 17, 20, 60, 79), each(1, 2, 3, 20, 23))
  expect Stand.new(size).press(each("", "?", "?{page_down}")).contains("Simplified model")
}

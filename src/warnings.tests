// What the coach says that its advice will cost, and what it says once the turn is made.
import ./inspection { passes }
import ./lessons { Lesson }
import ./score
import ./stand { Stand, name_of }
import ./wheel { Nipple, Wheel, all_spokes }

const right = "\x1b[C"

// Brings the spoke with this number to the gauge, and types these keys.
fn Stand.press_at(edit self, number: Int, keys: Str) {
  _ = @press(right.repeat((number - 1 - @app.rotation.spoke).floor_mod(32)) + keys)
}

test "advice that makes a neighbor slack says so first, and isn't called good afterward" {
  var stand = Stand.new()
  stand.press_at(12, "llll")
  advised = stand.press("c")
  expect advised.contains("FAIL  1 spoke dangerously slack")
  expect advised.contains("\nWarning: expect R12 slack.\nCoach: tighten R10 ")

  followed = stand.press("t")
  expect followed.contains("FAIL  2 spokes dangerously slack")
  expect followed.contains("R12 went slack") and not followed.contains("good")
}

// All that's out of tolerance, in the words that a warning would use for it.
fn troubles(wheel: Wheel) -> Set<Text> {
  var found = Set<Text>()
  for spoke in all_spokes {
    if wheel.tension(spoke) < 800 { found.add("{name_of(spoke)} slack") }
    if wheel.tension(spoke) > 1200 { found.add("{name_of(spoke)} overtight") }
    if wheel.wobble(spoke).abs() > 300 { found.add("wobble") }
    if wheel.hop(spoke).abs() > 300 { found.add("hop") }
  }

  if wheel.offset().abs() > 500 { found.add("off center") }
  found
}

// Reads the list that follows `opening`, in which "L1 L5 slack, hop." is three costs.
fn costs_after(words: Str, opening: Str) -> List<Text> {
  (_, some(rest)) = words.cut_text(opening) else return []
  var costs = List<Text>()
  for item in rest.cut('.').0.replace(" went ", " ").split_text(", ") {
    if item.starts_with("L") or item.starts_with("R") {
      (names, some(state)) = item.cut_last(' ') else panic("{item} is only a name")
      for name in names.words() { costs.push("{name} {state}") }
    } else {
      costs.push(item)
    }
  }

  costs.sorted()
}

fn heading_rows(screen: Str) -> List<Int?> {
  ["Wobble", "Hop", "Tension", "Gauge at"].map(heading => {
    screen.lines().find_where(line => line.starts_with(heading))
  })
}

// Asks the coach, and presses the key that the screen gives. Checks all that's said against the
// wheel itself, and returns what the turn cost.
fn Stand.follow_coach(edit self) -> List<Text> {
  (before, unadvised) = (@app.wheel(), @press(""))
  advised = @press("c")
  advice = advised.words().list().join(" ")
  (_, some(rest)) = advice.cut_text(" Press ") else panic("there's no advice")
  followed = @press(rest.first_bytes(1))
  report = followed.words().list().join(" ")

  costs = troubles(@app.wheel()).difference(troubles(before)).keys().sorted()
  expect costs_after(advice, "Warning: expect ") == costs
  expect advice.contains("Warning") != costs.is_empty() and not report.contains("Warning")
  expect costs_after(report, "Coach: the cost was as expected: ") == costs

  fall = "from {score.error(before).with_commas()} to {score.error(@app.wheel()).with_commas()}."
  expect advice.contains("the error will fall {fall}")
  if not report.contains(" PASS ") {
    expect report.contains("The error fell {fall} Carry on, or press c to ask again.")
    expect report.contains("good") == costs.is_empty()
  }

  expect heading_rows(advised) == heading_rows(unadvised)
  expect heading_rows(followed) == heading_rows(advised)
  costs
}

// Three or four quarter turns take a spoke to the edge of its tolerance, where costs are common.
type Roughly = Int where -4 <= it <= 4

test "whoever follows the coach is warned of all that goes wrong, and of nothing else" (
  lesson: Lesson,
  nipples: [Roughly; 32],
  extra_columns: u8,
) {
  set_time_limit(120s)
  var stand =
    Stand.holding(lesson, nipples.map(nipple => Nipple(nipple)), (40 + extra_columns % 50, 24))
  for _ in 0..8 {
    if passes(stand.app.wheel()) { return }
    _ = stand.follow_coach()
  }
}

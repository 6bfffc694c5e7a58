// What the coach says that its advice will cost, and what it says once the turn is made.
import ./inspection { passes }
import ./key_codes { right }
import ./lessons { Lesson }
import ./sample_wheels { Roughly }
import ./score
import ./stand { Coached, Stand, heading_rows, in_one_line, least_sizes, name_of }
import ./wheel { Nipple, Wheel, all_spokes }

test "advice that makes a neighbor slack says so first, and isn't called good afterward" {
  var stand = Stand.new()
  stand.press_at(12, "llll")
  advised = stand.press("c")
  expect advised.contains("FAIL  1 spoke dangerously slack")
  expect advised.contains("\nWarning: expect R12 slack.\nCoach: tighten R10 ")

  followed = stand.press("t")
  expect followed.contains("FAIL  2 spokes dangerously slack")
  expect followed.contains("R12 went slack") and not followed.contains("good")
}

// All that's out of tolerance, in the words that a warning would use for it.
fn out_of_tolerance(wheel: Wheel) -> Set<Text> {
  var found = Set<Text>()
  for spoke in all_spokes {
    if wheel.tension(spoke) < 800 { found.add("{name_of(spoke)} slack") }
    if wheel.tension(spoke) > 1200 { found.add("{name_of(spoke)} overtight") }
    if wheel.wobble(spoke).abs() > 300 { found.add("wobble") }
    if wheel.hop(spoke).abs() > 300 { found.add("hop") }
  }

  if wheel.offset().abs() > 500 { found.add("off center") }
  found
}

// Reads the list that follows `opening`, in which "L1 L5 slack, hop." is three costs.
fn costs_after(words: Str, opening: Str) -> List<Text> {
  (_, some(rest)) = words.cut_text(opening) else return []
  var costs = List<Text>()
  for item in rest.cut('.').0.replace(" went ", " ").split_text(", ") {
    if item.starts_with("L") or item.starts_with("R") {
      (names, some(state)) = item.cut_last(' ') else panic("{item} is only a name")
      for name in names.words() { costs.push("{name} {state}") }
    } else {
      costs.push(item)
    }
  }

  costs.sorted()
}

// Makes the advised turn by hand, and checks all that's said against the wheel itself. Returns what
// the turn cost.
fn Stand.checked_turn(edit self) -> List<Text> {
  (before, unadvised) = (@app.wheel(), @press(""))
  Coached { advised, turned: some(followed) } = @ask_and_turn() else panic("there's no advice")
  (advice, report) = (in_one_line(advised), in_one_line(followed))

  costs = out_of_tolerance(@app.wheel()).difference(out_of_tolerance(before)).keys().sorted()
  expect costs_after(advice, "Warning: expect ") == costs
  expect advice.contains("Warning") != costs.is_empty() and not report.contains("Warning")
  expect costs_after(report, "Coach: the cost was as expected: ") == costs

  fall = "from {score.error(before).with_commas()} to {score.error(@app.wheel()).with_commas()}."
  expect advice.contains("the error will fall {fall}")
  if not report.contains(" PASS ") {
    expect report.contains("The error fell {fall} Carry on, or press c to ask again.")
    expect report.contains("good") == costs.is_empty()
  }

  expect heading_rows(advised) == heading_rows(unadvised)
  expect heading_rows(followed) == heading_rows(advised)
  costs
}

test "whoever follows the coach is warned of all that goes wrong, and of nothing else" (
  lesson: Lesson,
  nipples: [Roughly; 32],
  extra_columns: u8,
) {
  set_time_limit(120s)
  var stand =
    Stand.holding(lesson, nipples.map(nipple => Nipple(nipple)), (40 + extra_columns % 50, 24))
  for _ in 0..8 {
    if passes(stand.app.wheel()) { return }
    _ = stand.checked_turn()
  }
}

test "advice that costs nothing has no warning, and is called good" {
  var stand = Stand.new()
  expect stand.press("c").contains("wobble, hop\nCoach: tighten R10 ")
  expect stand.checked_turn().is_empty()
  expect stand.press("").contains("Coach: good. The error fell from 678 to 519.\nCarry on")
}

test "a spoke that goes overtight is a cost, though another already is" {
  var stand = Stand.new(each([(80, 24)] + least_sizes))
  stand.press_at(11, "tttt")
  stand.press_at(26, "tttt")
  advice = in_one_line(stand.press("c"))
  expect advice.contains(" 1 spoke overtight") and not advice.contains("Too small")
  expect advice.contains("Warning: expect L11 overtight. Coach: tighten R10 a quarter turn")
  expect advice.contains("from 1,175 to 994.")
  expect stand.checked_turn() == ["L11 overtight"]
}

// The coach is about to advise a turn that adds a wobble.
fn stand_before_a_wobble() -> Stand {
  var stand = Stand.new()
  _ = stand.press("7")
  stand.press_at(7, "ttt")
  stand.press_at(31, "ttt")
  expect stand.press("c").contains("Coach: loosen L3 ")
  _ = stand.press("l")
  stand
}

test "a warning stays with its advice while the wheel moves, and goes with it" {
  var stand = stand_before_a_wobble()
  warned = "\nWarning: expect wobble.\nCoach: loosen L7 "
  advised = stand.press("c")
  expect advised.contains(warned) and advised.contains("from 2,951 to 2,790.")
  expect stand.press(each(right, " ")).contains(warned)

  after = stand.press(each("t", "p", "R"))
  expect not after.contains("Warning") and not after.contains("Coach")
}

test "a warned turn is still expected if the wheel was moved away and back" {
  expect stand_before_a_wobble()
    .press("c][l")
    .contains("\nCoach: the cost was as expected: wobble.\nThe error fell from 2,951 to 2,790.")
}

test "only the 34th turn of the slack lesson has a cost" {
  set_time_limit(120s)
  var stand = Stand.new()
  first = stand.press("5c")
  expect first.contains("mainly for the tension") and first.contains("✗ 67%  ")
  for number in 1..=64 {
    expect not passes(stand.app.wheel())
    if number == 34 {
      advised = stand.press("c")
      expect advised.contains("tighten L3 ") and advised.contains("from 2,206 to 2,188.")
    }

    expect stand.checked_turn() == if number == 34 { ["L1 slack"] } else { [] }
    if number == 1 { expect stand.press("").contains("✗ 66% to ") }
  }

  expect passes(stand.app.wheel())
}

// Drawn wheels seldom have costs like these, so a search found them.
const rare_costs: List<(Lesson, [Nipple; 32], Text)> = [
  (
    :off_center,
    [
      0, 0, 3, 0, 2, 0, 2, 0, -1, 0, 2, 0, 2, -3, 1, 0,
      2, 2, 2, 3, 2, 0, 2, 0, 1, 1, 1, -2, 3, 0, 2, 0,
    ],
    "wobble, hop",
  ),
  (
    :off_center,
    [
      0, -3, 0, -3, -1, -2, -3, -3, 0, -3, 0, -3, 0, -3, -1, -3,
      0, 0, 0, 1, 0, -3, -2, -3, -1, -3, 0, 0, 0, -2, 0, -3,
    ],
    "wobble, off center",
  ),
  (
    :slack,
    [
      1, 0, 0, 0, 0, 0, 0, -3, 0, 0, 3, -3, -3, 0, 0, 0,
      0, 0, 1, 0, 1, 3, 0, 0, 0, 0, 0, 0, 2, 0, 0, 0,
    ],
    "R8 R12 slack, L11 overtight",
  ),
]

test "several costs are all given, even on the smallest screens with traces" {
  (lesson, nipples, costs) = each(rare_costs)
  var stand = Stand.holding(lesson, nipples, each(least_sizes))
  expect in_one_line(stand.press("c")).contains("Warning: expect {costs}. Coach: ")
  _ = stand.checked_turn()
}

test "a screen that's too small for all the words never has advice without its warning" {
  set_time_limit(120s)
  (lesson, nipples, costs) = rare_costs[2]
  var stand = Stand.holding(lesson, nipples)
  _ = stand.press("c")
  columns = each(16, 25, 40, 56, 80)
  for rows in 1..=24 {
    stand.session.resize((columns, rows))
    words = in_one_line(stand.press(""))
    expect words.contains("Warning: expect {costs}.") or not words.contains("Coach")
  }
}

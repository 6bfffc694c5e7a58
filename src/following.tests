// Following the coach with f.
import ./key_codes { escape, right, up }
import ./lessons { Lesson }
import ./sample_wheels { Roughly }
import ./stand { Stand, in_one_line, least_sizes, name_of }
import ./wheel { Direction, Nipple, Turn }

// Presses f, and checks that it makes just this turn and stops there. Returns the screen.
fn Stand.expect_follows(edit self, direction: Direction, name: Str) -> Text {
  before = @app.wheel()
  screen = @press("f")
  spoke = @app.rotation.spoke
  expect name_of(spoke) == name and screen.contains("Gauge at {name} ")
  expect not @app.rotation.is_spinning
  expect before.turned(Turn { spoke, direction }) == some(@app.wheel())
  screen
}

test "f makes the coach's turn without c, and five of them pass the first lesson" {
  var stand = Stand.new()
  expect stand.expect_follows(:tighten, "R10")
    .contains("\nCoach: good. The error fell from 678 to 519.")
  passed = stand.press("ffff")
  expect passed.contains(" PASS ") and passed.contains("Error 95 ")
  expect stand.card().starts_with("Grade: Pass 5 turns and 5 hints.")
}

test "on a wheel that passes, f turns nothing and counts nothing" {
  var stand = Stand.new()
  _ = stand.press("2")
  for _ in 0..4 { _ = stand.expect_follows(:loosen, "R24") }
  passed = stand.app.wheel()
  for _ in 0..2 {
    screen = stand.press("f")
    expect screen.contains("nothing that you have to turn") and stand.app.wheel() == passed
    expect screen.contains(" PASS ") and screen.contains("Error 95 ")
  }

  expect stand.card().starts_with("Grade: Pass 4 turns and 4 hints.")
  spinning = stand.press(" f")
  expect stand.app.rotation.is_spinning and stand.press("c") == spinning
}

test "f goes back to the advised spoke, and advice that's on show isn't a second hint" {
  var stand = Stand.new()
  expect stand.press("3c{right.repeat(3)} ").contains("Error 390 ")
  _ = stand.wait(each(0, 20))
  expect stand.expect_follows(:loosen, "L9").contains("Error 315 ")
  expect stand.card().contains(" 1 turn and 1 hint.")
  expect stand.expect_follows(:tighten, "R10").contains("Error 244 ")
  expect stand.card().contains(" 2 turns and 2 hints.")
}

test "after some other turn, f follows new advice for the wheel as it is now" {
  var stand = Stand.new()
  strayed = stand.press("c{right}{right}t")
  expect strayed.contains("Gauge at R12") and strayed.contains("Error 635 ")
  expect stand.expect_follows(:tighten, "R10").contains("Error 483 ")
  expect stand.card().contains(" 2 turns and 2 hints.")
}

test "a turn by f can be turned back, and its hint outlasts a restart" {
  var stand = Stand.new()
  expect stand.press("2ft").contains("Error 519 ") and stand.app.wheel() == stand.app.work.start
  expect stand.card().contains(" 2 turns and 1 hint.")
  _ = stand.press("R")
  expect stand.card().contains(" 0 turns and 1 hint.")
}

test "f does nothing behind help, a card or the question of a job's number" {
  var stand = Stand.new()
  for key in ["?", "h", "j"] {
    dialog = stand.press(key)
    expect stand.press("f") == dialog
    expect stand.press(escape).contains("Error 678 ")
  }

  expect stand.card().contains(" 0 turns and 0 hints.")
}

test "fifteen presses of f pass job 12" {
  var stand = Stand.new()
  expect stand.press("j12\r").contains("Error 1,908 ")
  expect stand.expect_follows(:loosen, "L7").contains("The error fell from 1,908 to 1,713.")
  expect stand.press("f".repeat(13)).contains(" FAIL ")
  passed = stand.expect_follows(:tighten, "R8")
  expect passed.contains(" PASS ") and passed.contains("Error 304 ")
}

test "holding f down stops at each warning, and leaves that turn to the apprentice" {
  set_time_limit(120s)
  var stand = Stand.new()
  held = stand.press("j34\r" + "f".repeat(each(2, 60)))
  expect held.contains("Error 2,477 ") and held.contains("Gauge at L19 ")
  expect held.contains("Warning: expect L21 slack.")

  turned = stand.press("t")
  expect turned.contains("Error 2,430 ") and turned.contains("L21 went slack")
  stopped = stand.press("fffff")
  expect stopped.contains("Error 2,372 ") and stopped.contains("Warning: expect L7 slack.")
  expect stand.card().contains(" 3 turns and 4 hints.")
}

// In the first lesson, these keys leave R12 where the coach's next turn will make it slack.
const weaken_r12 = right.repeat(11) + "llll"

test "at a turn with a cost, f does just what c does, and t, l or an arrow makes the turn" {
  var stand = Stand.new(each(least_sizes))
  _ = stand.press(weaken_r12)
  before = stand.app.wheel()
  warned = stand.press(each("f", "c"))
  expect in_one_line(warned).contains("Warning: expect R12 slack. Coach: tighten R10 ")
  expect stand.press(each("f", "fff", "] f")) == warned
  expect stand.app.wheel() == before and stand.card().contains(" 4 turns and 1 hint.")

  expect in_one_line(stand.press(each("t", up))).contains("R12 went slack")
  expect stand.card().contains(" 5 turns and 1 hint.")
}

test "f warns again if the warning has gone from the screen" {
  var stand = Stand.new()
  expect stand.press("{weaken_r12}f21f").contains("Warning: expect R12 slack.")
  expect stand.card().contains(" 4 turns and 2 hints.")
}

const other_keys: List<Text> = ["", "c", "c] ", " ", "]", "t", "cl", "c1", "cR"]

test "on any wheel and after other keys, f does what c and then t or l would" (
  lesson: Lesson,
  nipples: [Roughly; 32],
  choices: [u8; 4],
) {
  set_time_limit(120s)
  held = nipples.map(nipple => Nipple(nipple))
  var by_f = Stand.holding(lesson, held), by_hand = Stand.holding(lesson, held)
  for choice in choices {
    keys = other_keys[choice % other_keys.size]
    _ = by_hand.press(keys)
    coached = by_hand.ask_and_turn(stops_at_warning: true)
    expect by_f.press("{keys}f") == (coached.turned else coached.advised)
    expect by_f.app.work == by_hand.app.work and by_f.app.rotation == by_hand.app.rotation
  }
}

test "in the slack lesson, f stops for just the 34th turn's warning, and counts it once" {
  set_time_limit(120s)
  var stand = Stand.new()
  _ = stand.press("5")
  for press in 1..=65 {
    screen = stand.press(if press == 35 { "ft" } else { "f" })
    expect screen.contains("Warning: expect L1 slack.") == (press == 34)
    expect screen.contains("L1 went slack") == (press == 35)
    expect screen.contains(" PASS ") == (press == 65)
  }

  expect stand.card().starts_with("Grade: Pass 64 turns and 64 hints. The coach takes 64 turns")
}

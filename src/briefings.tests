// What a lesson's briefing says once its wheel has been turned.
import ./lessons { Lesson }
import ./stand { Stand, in_one_line }

const right = "\x1b[C"
const at_the_start = "At the start (press c for advice now):"

const new_fault =
  "This wheel has a fault that it didn't start with. Press c for the coach, or R to "
    + "start again."

// The words between the verdict and the line of keys, on a screen that's at least 80 by 15.
fn message_on(screen: Str) -> Text {
  lines = screen.lines()
  verdict = lines.find_where(line => line.starts_with(" FAIL ") or line.starts_with(" PASS "))
    else panic("there's no verdict")
  in_one_line(lines[verdict + 1..].join(" ").cut_text("space spin").0)
}

test "a briefing is marked as the starting wheel's while the wheel differs from that" {
  var stand = Stand.new()
  briefing = Lesson.loose_spoke.briefing()
  turned = stand.press("ctt")
  expect turned.contains("Error 381 ") and turned.contains("\n{at_the_start}\nOne spoke ")
  expect message_on(turned) == "{at_the_start} {briefing}"

  restored = stand.press("ll")
  expect restored.contains("Error 678 ") and message_on(restored) == briefing
}

test "the first lesson doesn't say to tighten its spoke once that's overtight" {
  screen = Stand.new().press("c" + "t".repeat(13))
  expect screen.contains("tension 133%") and screen.contains("Error 264 ")
  expect message_on(screen) == new_fault
}

test "the second lesson doesn't say to loosen its spoke once that's slack" {
  var stand = Stand.new()
  slack = stand.press("2c" + "l".repeat(11))
  expect slack.contains("Gauge at R24") and slack.contains("tension 73%")
  expect message_on(slack) == new_fault

  passed = stand.press("t")
  expect passed.contains(" PASS ") and passed.contains("Error 95 ")
  expect message_on(passed).starts_with("This wheel is ready to ride.")
}

test "the last lesson doesn't say that the rim sits left once it's too far right" {
  var stand = Stand.new()
  expect message_on(stand.press("7l")) == "{at_the_start} {Lesson.off_center.briefing()}"

  screen = stand.press("R" + "l{right}t{right}".repeat(3 * 16))
  expect screen.contains("Center ✗ 1.12 mm right") and screen.contains("Error 1,723 ")
  expect message_on(screen) == new_fault
}

test "a job's briefing is the same whatever is done to its wheel" {
  var stand = Stand.new()
  briefing = message_on(stand.press("j12\r"))
  expect message_on(stand.press(each("t", "tttttt", "llllll"))) == briefing
}

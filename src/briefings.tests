// What a lesson's briefing says once its wheel has been turned.
import ./key_codes { right }
import ./lessons { Lesson }
import ./stand { Stand, heading_rows, in_one_line, least_sizes }
import ./verdict
import ./wheel { Nipple, Spoke, Wheel, all_spokes }

const at_the_start = "At the start (press c for advice now):"

const new_fault =
  "This wheel has a fault that it didn't start with. Press c for the coach, or R to "
    + "start again."

// The words between the verdict and the line of keys, on a screen that's at least 80 by 15.
fn message_on(screen: Str) -> Text {
  lines = screen.lines()
  verdict = lines.find_where(line => line.starts_with(" FAIL ") or line.starts_with(" PASS "))
    else panic("there's no verdict")
  in_one_line(lines[verdict + 1..].join(" ").cut_text("space spin").0)
}

test "a briefing is marked as the starting wheel's while the wheel differs from that" {
  var stand = Stand.new()
  briefing = Lesson.loose_spoke.briefing()
  turned = stand.press("ctt")
  expect turned.contains("Error 381 ") and turned.contains("\n{at_the_start}\nOne spoke ")
  expect message_on(turned) == "{at_the_start} {briefing}"

  restored = stand.press("ll")
  expect restored.contains("Error 678 ") and message_on(restored) == briefing
}

test "a briefing comes back when a new fault is mended, and is marked until a restart" {
  var stand = Stand.new()
  briefing = Lesson.loose_spoke.briefing()
  overtight = stand.press("tttt")
  expect overtight.contains("tension 127%") and overtight.contains("Error 854 ")
  expect message_on(overtight) == new_fault

  mended = stand.press("l")
  expect mended.contains("tension 120%") and mended.contains("Error 778 ")
  expect message_on(mended) == "{at_the_start} {briefing}"
  expect message_on(stand.press("21")) == "{at_the_start} {briefing}"

  restarted = stand.press("R")
  expect restarted.contains("Error 678 ") and message_on(restarted) == briefing
}

test "the first lesson doesn't say to tighten its spoke once that's overtight" {
  screen = Stand.new().press("c" + "t".repeat(13))
  expect screen.contains("tension 133%") and screen.contains("Error 264 ")
  expect message_on(screen) == new_fault
}

test "the second lesson doesn't say to loosen its spoke once that's slack" {
  var stand = Stand.new()
  slack = stand.press("2c" + "l".repeat(11))
  expect slack.contains("Gauge at R24") and slack.contains("tension 73%")
  expect message_on(slack) == new_fault

  passed = stand.press("t")
  expect passed.contains(" PASS ") and passed.contains("Error 95 ")
  expect message_on(passed).starts_with("This wheel is ready to ride.")
}

test "the last lesson doesn't say that the rim sits left once it's too far right" {
  var stand = Stand.new()
  expect message_on(stand.press("7l")) == "{at_the_start} {Lesson.off_center.briefing()}"

  screen = stand.press("R" + "l{right}t{right}".repeat(3 * 16))
  expect screen.contains("Center ✗ 1.12 mm right") and screen.contains("Error 1,723 ")
  expect message_on(screen) == new_fault
}

test "a job's briefing is the same whatever is done to its wheel" {
  var stand = Stand.new()
  briefing = message_on(stand.press("j12\r"))
  expect message_on(stand.press(each("t", "tttttt", "llllll"))) == briefing
}

// What a briefing asks of a spoke: 1 to tighten it, -1 to loosen it, or 0 for neither.
fn asked_of(lesson: Lesson, spoke: Spoke) -> Int {
  toward_the_right = if spoke % 2 == 0 { -1 } else { 1 }
  match lesson {
    :loose_spoke if spoke == 9 => 1
    :tight_spoke if spoke == 23 => -1
    :wobble if 6 <= spoke <= 11 => toward_the_right
    :high_spot if 21 <= spoke <= 26 => 1
    :slack => 1
    :off_center => toward_the_right
    else => 0
  }
}

fn Stand.with_nudges(lesson: Lesson, size: (Int, Int), nudge: fn(Spoke) -> Int) -> Stand {
  start = lesson.starting_wheel()
  nipples = all_spokes.map(spoke => Nipple((start.nipples[spoke] + nudge(spoke)).clamp(-10, 8)))
  Stand.holding(lesson, nipples, size)
}

test "however long a briefing is obeyed, it never asks for more of an overtight or a slack spoke" {
  set_time_limit(120s)
  (lesson, times) = (each(Lesson.all), each(0..=16))
  var stand = Stand.with_nudges(lesson, (80, 24), spoke => times * asked_of(lesson, spoke))
  if not in_one_line(stand.press("")).contains(lesson.briefing()) { return }

  for spoke in all_spokes {
    expect asked_of(lesson, spoke) * (stand.app.wheel().tension(spoke) - 1000) <= 200
  }
}

// The faults that a briefing has to have been written for.
fn faults_to_allow_for(wheel: Wheel) -> Set<Text> {
  var found = Set<Text>()
  for spoke in all_spokes {
    if wheel.tension(spoke) < 800 { found.add("{spoke} slack") }
    if wheel.tension(spoke) > 1200 { found.add("{spoke} overtight") }
  }

  if wheel.offset() > 500 { found.add("left") }
  if wheel.offset() < -500 { found.add("right") }
  found
}

// These are small, so that many wheels have just one new fault, or none.
type Laps = Int where -2 <= it <= 2
type Turns = Int where -5 <= it <= 5

test "a failing lesson has the whole of the right message for its wheel, on any screen with traces" (
  lesson: Lesson,
  laps: [Laps; 2],
  chosen: Spoke,
  turns: Turns,
) {
  set_time_limit(120s)
  var stand = Stand.with_nudges(lesson, (80, 24), spoke => {
    laps[spoke % 2] + if spoke == chosen { turns } else { 0 }
  })

  if stand.press("").contains(" PASS ") { return }

  (start, wheel) = (lesson.starting_wheel(), stand.app.wheel())
  expected = if not faults_to_allow_for(start).has_all(faults_to_allow_for(wheel)) {
    new_fault
  } else if wheel != start {
    "{at_the_start} {lesson.briefing()}"
  } else {
    lesson.briefing()
  }

  for size in least_sizes {
    stand.session.resize(size)
    expect in_one_line(stand.press("")).contains("{verdict.reasons(wheel)} {expected} space spin")
  }
}

test "every marked briefing is whole on the smallest screens, and the traces don't move for it" {
  lesson = each(Lesson.all)
  var stand = Stand.new(each(least_sizes))
  before = stand.press("{Int(lesson) + 1}")
  after = stand.press("t")
  expect in_one_line(after).contains("{at_the_start} {lesson.briefing()} space spin")
  expect after.lines().has(at_the_start) and heading_rows(after) == heading_rows(before)
}

// The lessons: their starting wheels, and then working through them on the screen.
import ./coach
import ./inspection { faults, passes }
import ./key_codes { right }
import ./score
import ./stand { Stand, in_one_line, shown_error }
import ./wheel { Direction, Turn }

fn after_turning(start: Wheel, spokes: [Spoke], direction: Direction) -> Wheel {
  var wheel = start
  for spoke in spokes {
    wheel = wheel.turned(Turn { spoke, direction }) else panic("no thread")
  }

  wheel
}

test "each lesson starts with the faults that it teaches" {
  expect faults(Lesson.loose_spoke.starting_wheel()) == [:slack, :wobble, :hop]
  expect faults(Lesson.tight_spoke.starting_wheel()) == [:overtight, :wobble, :hop]
  expect faults(Lesson.wobble.starting_wheel()) == [:wobble]
  expect faults(Lesson.high_spot.starting_wheel()) == [:hop]
  expect faults(Lesson.slack.starting_wheel()) == [:slack]
  expect faults(Lesson.neglected.starting_wheel()) == [:slack, :overtight, :wobble, :hop]
  expect faults(Lesson.off_center.starting_wheel()) == [:off_center]
}

test "the lessons go from one loose spoke to an off-center rear wheel" {
  expect Lesson.loose_spoke.previous() is none and Lesson.off_center.next() is none
  expect Lesson.loose_spoke.starting_wheel().nipples.count(nipple => nipple != 0) == 1
  expect Lesson.off_center.starting_wheel().hub == :rear
}

test "doing as the briefing says passes the lesson" {
  left_spokes = all_spokes.filter(spoke => side_of(spoke) is :left)
  right_spokes = all_spokes.filter(spoke => side_of(spoke) is :right)
  expect passes(after_turning(Lesson.loose_spoke.starting_wheel(), [9; 6], :tighten))
  expect passes(after_turning(Lesson.tight_spoke.starting_wheel(), [23; 5], :loosen))

  eased = after_turning(Lesson.wobble.starting_wheel(), [8, 10, 8, 10], :loosen)
  expect passes(after_turning(eased, [7, 9, 7, 9], :tighten))

  bulge: List<Spoke> = [22, 23, 24, 25]
  expect passes(after_turning(Lesson.high_spot.starting_wheel(), bulge + bulge, :tighten))
  expect passes(after_turning(Lesson.slack.starting_wheel(), all_spokes + all_spokes, :tighten))

  loosened = after_turning(Lesson.off_center.starting_wheel(), left_spokes, :loosen)
  expect passes(after_turning(loosened, right_spokes, :tighten))
}

test "in a lesson, each piece of advice brings the wheel nearer to tolerance, until it passes" {
  var wheel = each(Lesson.all).starting_wheel()
  while coach.advise(wheel) is some(advice) {
    expect score.excess(advice.outcome) < score.excess(wheel)
    wheel = advice.outcome
  }

  expect passes(wheel)
}

test "each lesson opens by its number, with its whole briefing on 80 by 24" {
  lesson = each(Lesson.all)
  screen = Stand.new().press("{Int(lesson) + 1}")
  expect screen.contains(lesson.title) and screen.contains("Simplified model")
  expect in_one_line(screen).contains(lesson.briefing())
  expect screen.contains("FAIL") and not screen.contains("…")
}

test "n and p go through the lessons, and stop at the ends" {
  var stand = Stand.new()
  expect stand.press("pn").contains("One tight spoke")
  expect stand.press("n".repeat(9)).contains("An off-center rear wheel")
  expect stand.press("p").contains("A hard winter")
}

test "a lesson's work is kept until R restarts that lesson" {
  var stand = Stand.new()
  fresh = stand.press("")
  expect stand.press("{right}]]]]tttttt").contains("Press n for the next lesson")
  expect stand.press("ntR").starts_with(" ✓  2  3 ")
  expect stand.press("1r").contains(" PASS ")
  expect stand.press("R") == fresh
}

test "the straight, slack wheel fails with its reason, and passes after two laps of tightening" {
  var stand = Stand.new()
  expect stand.press("5").contains("FAIL  32 spokes dangerously slack, though the rim is true")
  expect stand.press("t{right}".repeat(32)).contains("FAIL  32 spokes dangerously slack")
  expect stand.press("t{right}".repeat(32)).contains(" PASS ")
}

test "the off-center wheel shows where the hub is, until it's centered" {
  var stand = Stand.new()
  screen = stand.press("7")
  expect screen.contains("FAIL  off center") and screen.contains("hub's middle ⠁")
  expect screen.contains("Center ✗ 1.28 mm left") and screen.contains("of 80 kgf L, 120 kgf R")
  centered = stand.press("ll]".repeat(16) + right + "t]".repeat(16))
  expect centered.contains("It's perfect.\nPress 1 to go back") and not centered.contains("hub")
}

test "only a wheel that passes gets a check mark, or is called ready to ride" {
  // These pass, and then fail for just one reason each.
  (is_passing, run) = each(
    (true, [Nipple(3); 32]),
    (false, [Nipple(4); 32]),
    (false, [Nipple(-4); 32]),
    (false, Lesson.wobble.starting_wheel().nipples),
    (false, Lesson.high_spot.starting_wheel().nipples),
    (false, Lesson.off_center.starting_wheel().nipples),
  )

  var stand = Stand.holding(:tight_spoke, run)
  screen = stand.press("")
  expect screen.contains("ready to ride") == is_passing
  expect screen.starts_with(" 1  {if is_passing { "✓" } else { "2" }}  3  4  5  6  7 ")
}

test "an apprentice who does just what the screen says passes every lesson" {
  set_time_limit(120s)
  var stand = Stand.new(), screen = stand.press("")
  for _ in Lesson.all {
    while screen.contains(" FAIL ") {
      before = shown_error(screen)
      screen = stand.ask_and_turn().turned else panic("there's no advice")
      expect shown_error(screen) < before and not screen.contains("…")
      expect screen.contains("ready to ride") == screen.contains(" PASS ")
    }

    expect stand.press("c").contains("nothing that you have to turn")
    screen = stand.press("n")
  }

  expect screen.starts_with(" ✓ ".repeat(7))
  expect stand.press("1").contains("You've finished your apprenticeship!\nPress h")
}

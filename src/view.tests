import extra/tui { Color }
import ./app { Hint }
import ./key_codes { down, escape, left, page_down, right, up }
import ./score
import ./stand { Stand, in_one_line, name_of }
import ./wheel { Nipple, Spoke }

test "the first screen has three traces, and says that the model is simplified" {
  screen = Stand.new().press("")
  for words in ["Wobble", "Hop", "Tension", "One loose spoke", "Simplified model", "q quit"] {
    expect screen.contains(words)
  }
}

test "the wheel spins from the start, until Space stops it, and Space starts it again" {
  var stand = Stand.new()
  expect stand.wait(16).contains("Gauge at L3")
  stopped = stand.press(" ")
  expect stand.wait(16) == stopped and stand.session.next_timeout() is none
  _ = stand.press(" ")
  expect stand.wait(8).contains("Gauge at R4")
}

test "the arrows choose the next spoke, and the brackets the next on the same side" {
  var stand = Stand.new()
  expect stand.press(left).contains("Gauge at R32") and not stand.app.rotation.is_spinning
  expect stand.press("]]").contains("Gauge at R4")
  expect stand.press("{right}[").contains("Gauge at L3")
}

test "a turn stops the wheel, and changes the spoke at the gauge" {
  var stand = Stand.new()
  _ = stand.wait(8)
  expect stand.press(each("t", up)).contains("tension 107% (107 kgf)")
  expect stand.wait(16).contains("Gauge at R2")
  expect stand.press(each("l", down).repeat(2)).contains("tension 93% (93 kgf)")
}

test "turning a spoke back restores the whole screen" {
  var stand = Stand.new()
  _ = stand.press(each(" ", "{right}]]]]"))
  before = stand.wait(8)
  turns = each(1, 2, 8)
  expect stand.press("t".repeat(turns)) != before
  expect stand.press("l".repeat(turns)) == before
}

test "the verdict follows each turn" {
  var stand = Stand.new()
  expect stand.press("{right}]]]]").contains("FAIL  1 spoke dangerously slack, wobble, hop")
  expect stand.press("tttt").contains("FAIL  1 spoke dangerously slack, wobble\n")
  passed = stand.press("t")
  expect passed.contains(" PASS ") and not passed.contains("FAIL") and not passed.contains("✗")
  expect stand.press("ttt").contains("Error 0 ")
  expect stand.press("tttt").contains("FAIL  1 spoke overtight, wobble\n")
}

test "a nipple at the end of its thread says so, and stays there" {
  var stand = Stand.new()
  expect stand.press("t".repeat(9)).contains("L1 won't go any tighter")
  expect stand.app.wheel().nipples[0] == 8 and not stand.press("l").contains("won't")
  expect stand.press("l".repeat(18)).contains("L1 won't go any looser")
  expect stand.app.wheel().nipples[0] == -10
}

test "each lesson opens by its number, with its whole briefing on 80 by 24" {
  lesson = each(Lesson.all)
  screen = Stand.new().press("{Int(lesson) + 1}")
  expect screen.contains(lesson.title) and screen.contains("Simplified model")
  expect in_one_line(screen).contains(lesson.briefing())
  expect screen.contains("FAIL") and not screen.contains("…")
}

test "n and p go through the lessons, and stop at the ends" {
  var stand = Stand.new()
  expect stand.press("pn").contains("One tight spoke")
  expect stand.press("n".repeat(9)).contains("An off-center rear wheel")
  expect stand.press("p").contains("A hard winter")
}

test "the straight, slack wheel fails with its reason, and passes after two laps of tightening" {
  var stand = Stand.new()
  expect stand.press("5").contains("FAIL  32 spokes dangerously slack, though the rim is true")
  expect stand.press("t{right}".repeat(32)).contains("FAIL  32 spokes dangerously slack")
  expect stand.press("t{right}".repeat(32)).contains(" PASS ")
}

test "the off-center wheel shows where the hub is, until it's centered" {
  var stand = Stand.new()
  screen = stand.press("7")
  expect screen.contains("FAIL  off center") and screen.contains("hub's middle ⠁")
  expect screen.contains("Center ✗ 1.28 mm left") and screen.contains("of 80 kgf L, 120 kgf R")
  centered = stand.press("ll]".repeat(16) + right + "t]".repeat(16))
  expect centered.contains("It's perfect.\nPress 1 to go back") and not centered.contains("hub")
}

test "a lesson's work is kept until R restarts that lesson" {
  var stand = Stand.new()
  fresh = stand.press("")
  expect stand.press("{right}]]]]tttttt").contains("Press n for the next lesson")
  expect stand.press("ntR").starts_with(" ✓  2  3 ")
  expect stand.press("1r").contains(" PASS ")
  expect stand.press("R") == fresh
}

test "the coach brings its spoke to the gauge, and the turn does what was promised" {
  var stand = Stand.new()
  advised = stand.press("c")
  expect advised.contains("Coach: tighten R10 a quarter turn, mainly for the tension.")
  expect advised.contains("Press t, and the error will fall from 678 to 519.")
  expect advised.contains("Gauge at R10") and advised.contains("Error 678 ")

  _ = stand.wait(20)
  followed = stand.press("t")
  expect followed.contains("The error fell from 678 to 519.") and followed.contains("Error 519 ")
}

test "advice doesn't say to press a key that would turn another spoke" {
  expect Stand.new().press("c" + each(" ", right)).contains("Stop at R10 and press t")
}

test "advice goes away, with no praise, when the wheel changes in some other way" {
  expect not Stand.new().press("c" + each("l", "{right}t", "n", "R")).contains("Coach")
}

// The error in the title bar.
fn shown_error(screen: Str) -> Int {
  (_, some(rest)) = screen.cut_text("Error ") else panic("there's no error on the screen")
  rest.cut(' ').0.replace(",", "").to_int() else panic("the error isn't a number")
}

test "an apprentice who does just what the screen says passes every lesson" {
  set_time_limit(120s)
  var stand = Stand.new(), screen = stand.press("")
  for _ in Lesson.all {
    while screen.contains(" FAIL ") {
      before = shown_error(screen)
      screen = stand.ask_and_turn().turned else panic("there's no advice")
      expect shown_error(screen) < before and not screen.contains("…")
      expect screen.contains("ready to ride") == screen.contains(" PASS ")
    }

    expect stand.press("c").contains("nothing that you have to turn")
    screen = stand.press("n")
  }

  expect screen.starts_with(" ✓ ".repeat(7))
  expect stand.press("1").contains("You've finished your apprenticeship!\nPress h")
}

test "on any wheel, the advice says which turn its key will make, and what that will do" (
  lesson: Lesson,
  nipples: [Nipple; 32],
) {
  var stand = Stand.holding(lesson, nipples)
  (before, screen) = (stand.app.wheel(), stand.press("c"))
  :advice(Hint { advice, .. }) = copy stand.app.message else {
    expect screen.contains(" PASS ") and screen.contains("nothing that you have to turn")
    return
  }

  (word, key) = if advice.turn.direction is :tighten { ("tighten", "t") } else { ("loosen", "l") }
  followed = stand.press(key)
  expect before.turned(advice.turn) == some(stand.app.wheel())
  (from, to) = (shown_error(screen), shown_error(followed))
  expect (from, to) == (score.error(before), score.error(stand.app.wheel()))
  expect screen.contains(
    "Coach: {word} {name_of(advice.turn.spoke)} a quarter turn, "
      + "mainly for the {advice.main_benefit(before).name}.\n"
      + "Press {key}, and the error will fall from {from.with_commas()} to {to.with_commas()}."
  )
}

test "the gauge's line of readings is for the spoke that it names" (
  nipples: [Nipple; 32],
  spoke: Spoke,
) {
  var stand = Stand.holding(:off_center, nipples, (100, 24))
  screen = stand.press(right.repeat(spoke))
  reading = readings.gauge_reading(stand.app.wheel(), spoke)
  expect screen.contains("Gauge at {name_of(spoke).pad_end(3)}  {reading}\n")
}

test "only a wheel that passes gets a check mark, or is called ready to ride" {
  // These pass, and then fail for just one reason each.
  (is_passing, run) = each(
    (true, [Nipple(3); 32]),
    (false, [Nipple(4); 32]),
    (false, [Nipple(-4); 32]),
    (false, Lesson.wobble.starting_wheel().nipples),
    (false, Lesson.high_spot.starting_wheel().nipples),
    (false, Lesson.off_center.starting_wheel().nipples),
  )

  var stand = Stand.holding(:tight_spoke, run)
  screen = stand.press("")
  expect screen.contains("ready to ride") == is_passing
  expect screen.starts_with(" 1  {if is_passing { "✓" } else { "2" }}  3  4  5  6  7 ")
}

test "only a wheel with no error is called perfect" {
  var stand = Stand.new()
  expect stand.press("cttttttt").contains("ready to ride. For a perfect one, chase the error")
  expect stand.press("t").contains("It's perfect.\nPress n for the next lesson: One tight spoke.")
}

test "the apprenticeship isn't finished while any one lesson's wheel fails" {
  unfinished = each(Lesson.all)
  var stand = Stand.new()
  for lesson in Lesson.all {
    if lesson != unfinished { stand.hold(lesson, [0; 32]) }
  }

  step = if unfinished is :off_center {
    "n for the next lesson"
  } else {
    "{Int(unfinished) + 1} to go back and finish"
  }

  expect stand.press("").contains("Press {step}: {unfinished.title}.")
}

test "the verdict is red for a failure, and green for a pass" {
  (keys, word, color) = each(("", " FAIL ", Color.red), ("cttttt", " PASS ", Color.green))
  var stand = Stand.new()
  _ = stand.press(keys)
  runs = stand.frame().runs().flat_map(row => row)
  expect runs.filter(run => run.text == word).map(run => run.style.color) == [color]
}

test "q quits" {
  var stand = Stand.new()
  _ = stand.press("q")
  expect stand.session.has_quit()
}

test "after any keys, the verdict is the wheel's and the model is called simplified" (
  choices: List<u8>,
) {
  set_time_limit(300s)
  var stand = Stand.new()
  for choice in choices {
    events = stand.session.active_events()
    stand.session.send_event(events[choice % events.size])
    screen = stand.wait(1)
    if stand.session.has_quit() { return }

    expect screen.contains("Simplified model")
    if stand.app.dialog is none {
      is_passing = passes(stand.app.wheel())
      expect screen.contains(" PASS ") == is_passing and screen.contains(" FAIL ") != is_passing
      expect screen.contains("✗") != is_passing and not screen.contains("…")
    }
  }
}

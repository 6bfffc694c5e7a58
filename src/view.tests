// The keys that move the wheel and turn its spokes, and what any key leaves on the screen.
import ./key_codes { down, left, right, up }
import ./stand { Stand }

test "the first screen has three traces, and says that the model is simplified" {
  screen = Stand.new().press("")
  for words in ["Wobble", "Hop", "Tension", "One loose spoke", "Simplified model", "q quit"] {
    expect screen.contains(words)
  }
}

test "the wheel spins from the start, until Space stops it, and Space starts it again" {
  var stand = Stand.new()
  expect stand.wait(16).contains("Gauge at L3")
  stopped = stand.press(" ")
  expect stand.wait(16) == stopped and stand.session.next_timeout() is none
  _ = stand.press(" ")
  expect stand.wait(8).contains("Gauge at R4")
}

test "the arrows choose the next spoke, and the brackets the next on the same side" {
  var stand = Stand.new()
  expect stand.press(left).contains("Gauge at R32") and not stand.app.rotation.is_spinning
  expect stand.press("]]").contains("Gauge at R4")
  expect stand.press("{right}[").contains("Gauge at L3")
}

test "a turn stops the wheel, and changes the spoke at the gauge" {
  var stand = Stand.new()
  _ = stand.wait(8)
  expect stand.press(each("t", up)).contains("tension 107% (107 kgf)")
  expect stand.wait(16).contains("Gauge at R2")
  expect stand.press(each("l", down).repeat(2)).contains("tension 93% (93 kgf)")
}

test "turning a spoke back restores the whole screen" {
  var stand = Stand.new()
  _ = stand.press(each(" ", "{right}]]]]"))
  before = stand.wait(8)
  turns = each(1, 2, 8)
  expect stand.press("t".repeat(turns)) != before
  expect stand.press("l".repeat(turns)) == before
}

test "q quits" {
  var stand = Stand.new()
  _ = stand.press("q")
  expect stand.session.has_quit()
}

test "after any keys, the verdict is the wheel's and the model is called simplified" (
  choices: List<u8>,
) {
  set_time_limit(300s)
  var stand = Stand.new()
  for choice in choices {
    events = stand.session.active_events()
    stand.session.send_event(events[choice % events.size])
    screen = stand.wait(1)
    if stand.session.has_quit() { return }

    expect screen.contains("Simplified model")
    if stand.app.dialog is none {
      is_passing = passes(stand.app.wheel())
      expect screen.contains(" PASS ") == is_passing and screen.contains(" FAIL ") != is_passing
      expect screen.contains("✗") != is_passing and not screen.contains("…")
    }
  }
}

// What the coach says that its advice will cost, and what it says once the turn is made.
import ./stand { Stand }

const right = "\x1b[C"

// Brings the spoke with this number to the gauge, and types these keys.
fn Stand.press_at(edit self, number: Int, keys: Str) {
  _ = @press(right.repeat((number - 1 - @app.rotation.spoke).floor_mod(32)) + keys)
}

test "advice that makes a neighbor slack says so first, and isn't called good afterward" {
  var stand = Stand.new()
  stand.press_at(12, "llll")
  advised = stand.press("c")
  expect advised.contains("FAIL  1 spoke dangerously slack")
  expect advised.contains("\nWarning: expect R12 slack.\nCoach: tighten R10 ")

  followed = stand.press("t")
  expect followed.contains("FAIL  2 spokes dangerously slack")
  expect followed.contains("R12 went slack") and not followed.contains("good")
}

// The coach's advice on the screen. Its costs are in warnings.tests, and its choice of turn is in
// coach.tests.
import ./app { Hint }
import ./key_codes { right }
import ./lessons { Lesson }
import ./score
import ./stand { Stand, name_of, shown_error }
import ./wheel { Nipple }

test "the coach brings its spoke to the gauge, and the turn does what was promised" {
  var stand = Stand.new()
  advised = stand.press("c")
  expect advised.contains("Coach: tighten R10 a quarter turn, mainly for the tension.")
  expect advised.contains("Press t, and the error will fall from 678 to 519.")
  expect advised.contains("Gauge at R10") and advised.contains("Error 678 ")

  _ = stand.wait(20)
  followed = stand.press("t")
  expect followed.contains("The error fell from 678 to 519.") and followed.contains("Error 519 ")
}

test "advice doesn't say to press a key that would turn another spoke" {
  expect Stand.new().press("c" + each(" ", right)).contains("Stop at R10 and press t")
}

test "advice goes away, with no praise, when the wheel changes in some other way" {
  expect not Stand.new().press("c" + each("l", "{right}t", "n", "R")).contains("Coach")
}

test "on any wheel, the advice says which turn its key will make, and what that will do" (
  lesson: Lesson,
  nipples: [Nipple; 32],
) {
  var stand = Stand.holding(lesson, nipples)
  (before, screen) = (stand.app.wheel(), stand.press("c"))
  :advice(Hint { advice, .. }) = copy stand.app.message else {
    expect screen.contains(" PASS ") and screen.contains("nothing that you have to turn")
    return
  }

  (word, key) = if advice.turn.direction is :tighten { ("tighten", "t") } else { ("loosen", "l") }
  followed = stand.press(key)
  expect before.turned(advice.turn) == some(stand.app.wheel())
  (from, to) = (shown_error(screen), shown_error(followed))
  expect (from, to) == (score.error(before), score.error(stand.app.wheel()))
  expect screen.contains(
    "Coach: {word} {name_of(advice.turn.spoke)} a quarter turn, "
      + "mainly for the {advice.main_benefit(before).name}.\n"
      + "Press {key}, and the error will fall from {from.with_commas()} to {to.with_commas()}."
  )
}

// What becomes of the coach's advice when a turn is refused.
import ./stand { Stand, dialog_words, heading_rows, in_one_line, least_sizes }

const right = "\x1b[C"

test "advice outlasts a refused turn, and following it isn't a second hint" {
  var stand = Stand.new()
  refused = stand.press("cllcl")
  expect refused.contains("Coach: tighten R10 a quarter turn") and refused.contains("Error 1,059 ")
  expect refused.contains("R10 won't go any looser")

  followed = stand.press(each("f", "ct", "t"))
  expect followed.contains("The error fell from 1,059 to 858.") and not followed.contains("won't")
  expect dialog_words(stand.press("h")).contains(" 3 turns and 2 hints.")
}

test "a warning, its advice and a refusal are all whole, and the traces don't move" {
  var stand = Stand.new(each([(80, 24)] + least_sizes))
  _ = stand.press("j34\r{right.repeat(9)}llllllc")
  advised = stand.wait(8)
  refused = stand.press("l")
  words = in_one_line(refused)
  expect words.contains("Error 2,869 ") and heading_rows(refused) == heading_rows(advised)
  expect words.contains("Warning: expect R12 slack. Coach: tighten R10 a quarter turn, mainly for ")
  expect words.contains(". R10 won't go any looser. Its nipple would fall off. space spin")

  expect in_one_line(stand.press("t")).contains("R12 went slack")
  expect dialog_words(stand.press("h")).contains(" 7 turns and 1 hint.")
}

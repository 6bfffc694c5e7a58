// A turn that's refused at the end of its thread, and what becomes of the coach's advice then.
import ./key_codes { left, right }
import ./lessons { Lesson }
import ./sample_wheels { Roughly }
import ./stand { Stand, heading_rows, in_one_line, least_sizes, least_sizes_for_words, name_of }
import ./wheel { Nipple, Spoke }

test "a nipple at the end of its thread says so, and stays there" {
  var stand = Stand.new()
  expect stand.press("t".repeat(9)).contains("L1 won't go any tighter")
  expect stand.app.wheel().nipples[0] == 8 and not stand.press("l").contains("won't")
  expect stand.press("l".repeat(18)).contains("L1 won't go any looser")
  expect stand.app.wheel().nipples[0] == -10
}

test "advice outlasts a refused turn, and following it isn't a second hint" {
  var stand = Stand.new()
  refused = stand.press("cllcl")
  expect refused.contains("Coach: tighten R10 a quarter turn") and refused.contains("Error 1,059 ")
  expect refused.contains("R10 won't go any looser")

  followed = stand.press(each("f", "ct", "t"))
  expect followed.contains("The error fell from 1,059 to 858.") and not followed.contains("won't")
  expect stand.card().contains(" 3 turns and 2 hints.")
}

test "a warning, its advice and a refusal are all whole, and the traces don't move" {
  var stand = Stand.new(each([(80, 24)] + least_sizes))
  _ = stand.press("j34\r{right.repeat(9)}llllllc")
  advised = stand.wait(8)
  refused = stand.press("l")
  words = in_one_line(refused)
  expect words.contains("Error 2,869 ") and heading_rows(refused) == heading_rows(advised)
  expect words.contains("Warning: expect R12 slack. Coach: tighten R10 a quarter turn, mainly for ")
  expect words.contains(". R10 won't go any looser. Its nipple would fall off. space spin")

  expect in_one_line(stand.press("t")).contains("R12 went slack")
  expect stand.card().contains(" 7 turns and 1 hint.")
}

test "a refusal stays until the next c, f or turn, or until a wheel is opened" {
  var stand = Stand.new()
  advised = stand.press("cllc")
  expect stand.press("l] hh??").contains("R10 won't go any looser")

  key = each("c", "f", "t", "1", "R")
  after = stand.press(key)
  expect not after.contains("won't")
  if key == "c" { expect after == advised }
}

test "a refusal is the whole message when no advice is on show" {
  var stand = Stand.new()
  expect stand.press("ttttttttt").contains("\nL1 won't go any tighter. Its nipple would strip.\n\n")
}

test "a refusal takes the place of the coach's praise, and c takes it away" {
  var stand = Stand.new()
  followed = stand.press("t".repeat(8) + right.repeat(9) + "llf")
  expect followed.contains("\nCoach: good. The error fell from 1,755 to 1,552.")

  refused = stand.press(left.repeat(9) + "t")
  expect refused.contains("\nL1 won't go any tighter. Its nipple would strip.\n\n")
  expect not refused.contains("Coach")

  advised = stand.press("c")
  expect advised.contains("\nCoach: tighten R10 ") and not advised.contains("won't")
  expect stand.card().contains(" 11 turns and 2 hints.")
}

test "a refusal at any spoke changes only the advice's last line, wherever the advice is whole" (
  lesson: Lesson,
  nipples: [Roughly; 32],
  stuck: Spoke,
  is_tight: Bool,
) {
  set_time_limit(120s)
  var held = nipples.map(nipple => Nipple(nipple))
  held[stuck] = if is_tight { 8 } else { -10 }
  var stand = Stand.holding(lesson, held)
  (_, some(advised)) = in_one_line(stand.press("c")).cut_text(" FAIL ") else return

  (key, refusal) = if is_tight {
    ("t", "tighter. Its nipple would strip.")
  } else {
    ("l", "looser. Its nipple would fall off.")
  }

  stand.app.move_by(i8(stuck - stand.app.rotation.spoke))
  _ = stand.press(key)
  expected = "{advised.cut_text(" Press ").0} {name_of(stuck)} won't go any {refusal} space spin"
  for size in least_sizes + least_sizes_for_words {
    stand.session.resize(size)
    expect in_one_line(stand.press("")).contains(expected)
  }
}

import ./key_codes { right }
import ./lessons { Lesson }
import ./stand { Stand }

test "the rim is only called true when tension is all that's wrong" {
  expect reasons(Wheel { hub: :front, nipples: [4; 32] })
    == "32 spokes overtight, though the rim is true"
  expect reasons(Lesson.wobble.starting_wheel()) == "wobble"
  expect reasons(Lesson.high_spot.starting_wheel()) == "hop"
  expect reasons(Lesson.off_center.starting_wheel()) == "off center"
}

test "a straight rim on slack spokes fails, with the reason given" {
  expect reasons(Wheel { hub: :front, nipples: [-5; 32] })
    == "32 spokes dangerously slack, though the rim is true"
}

test "the words give each of a wheel's faults, and no other" (wheel: Wheel) {
  words = reasons(wheel)
  slack = all_spokes.count(spoke => wheel.tension(spoke) < 800)
  expect words.starts_with("{slack} spoke") or slack == 0
  expect words.contains("dangerously slack") == (slack > 0)
  overtight = all_spokes.count(spoke => wheel.tension(spoke) > 1200)
  expect words.contains("overtight") == (overtight > 0)
  expect words.contains("{overtight.with_noun("spoke")} overtight") or overtight == 0
  expect words.contains("wobble") == all_spokes.any(at => wheel.wobble(at).abs() > 300)
  expect words.contains("hop") == all_spokes.any(at => wheel.hop(at).abs() > 300)
  expect words.contains("off center") == (wheel.offset().abs() > 500)
  expect " FAIL  {words}".size <= 80
}

test "the verdict follows each turn" {
  var stand = Stand.new()
  expect stand.press("{right}]]]]").contains("FAIL  1 spoke dangerously slack, wobble, hop")
  expect stand.press("tttt").contains("FAIL  1 spoke dangerously slack, wobble\n")
  passed = stand.press("t")
  expect passed.contains(" PASS ") and not passed.contains("FAIL") and not passed.contains("✗")
  expect stand.press("ttt").contains("Error 0 ")
  expect stand.press("tttt").contains("FAIL  1 spoke overtight, wobble\n")
}

test "the verdict is red for a failure, and green for a pass" {
  (keys, word, color) = each(("", " FAIL ", Color.red), ("cttttt", " PASS ", Color.green))
  var stand = Stand.new()
  _ = stand.press(keys)
  runs = stand.frame().runs().flat_map(row => row)
  expect runs.filter(run => run.text == word).map(run => run.style.color) == [color]
}

import ./lessons { Lesson }

test "a length that's just out of tolerance doesn't read as the tolerance" {
  expect [0, 1, 300, 301, -301, 1200].map(length => millimeters(length))
    == ["0.00 mm", "0.01 mm", "0.30 mm", "0.31 mm", "0.31 mm", "1.20 mm"]
}

test "nor does a tension" {
  expect [799, 800, 1000, 1200, 1201].map(tension => percent(tension)) == [79, 80, 100, 120, 121]
}

test "the gauge gives each reading's direction, and the tension for that side of that hub" {
  var wheel = Wheel { hub: :rear }
  wheel.nipples[1] = 1
  expect gauge_reading(wheel, 1)
    == "wobble 0.08 mm right · hop 0.05 mm low · tension 107% (128 kgf)"
  expect gauge_reading(Wheel { hub: :rear }, 0)
    == "wobble 0.00 mm · hop 0.00 mm · tension 100% (80 kgf)"
}

test "the gauge's readings are those at its own spoke" {
  var wheel = Wheel { hub: :front }
  wheel.nipples[9] = -8
  expect [9, 10, 25].map(spoke => gauge_reading(wheel, Spoke(spoke))) == [
    "wobble 0.80 mm left · hop 0.40 mm high · tension 47% (47 kgf)",
    "wobble 0.68 mm left · hop 0.35 mm high · tension 93% (93 kgf)",
    "wobble 0.08 mm right · hop 0.08 mm low · tension 100% (100 kgf)",
  ]
}

test "the rim is only called true when tension is all that's wrong" {
  expect reasons(Wheel { hub: :front, nipples: [4; 32] })
    == "32 spokes overtight, though the rim is true"
  expect reasons(Lesson.wobble.starting_wheel()) == "wobble"
  expect reasons(Lesson.high_spot.starting_wheel()) == "hop"
  expect reasons(Lesson.off_center.starting_wheel()) == "off center"
}

test "a straight rim on slack spokes fails, with the reason given" {
  expect reasons(Wheel { hub: :front, nipples: [-5; 32] })
    == "32 spokes dangerously slack, though the rim is true"
}

test "the words give each of a wheel's faults, and no other" (wheel: Wheel) {
  words = reasons(wheel)
  slack = all_spokes.count(spoke => wheel.tension(spoke) < 800)
  expect words.starts_with("{slack} spoke") or slack == 0
  expect words.contains("dangerously slack") == (slack > 0)
  overtight = all_spokes.count(spoke => wheel.tension(spoke) > 1200)
  expect words.contains("overtight") == (overtight > 0)
  expect words.contains("{overtight.with_noun("spoke")} overtight") or overtight == 0
  expect words.contains("wobble") == all_spokes.any(at => wheel.wobble(at).abs() > 300)
  expect words.contains("hop") == all_spokes.any(at => wheel.hop(at).abs() > 300)
  expect words.contains("off center") == (wheel.offset().abs() > 500)
  expect " FAIL  {words}".size <= 80
}

import ./key_codes { right }
import ./stand { Stand, name_of }
import ./wheel { Nipple }

test "the gauge gives each reading's direction, and the tension for that side of that hub" {
  var wheel = Wheel { hub: :rear }
  wheel.nipples[1] = 1
  expect gauge_reading(wheel, 1)
    == "wobble 0.08 mm right · hop 0.05 mm low · tension 107% (128 kgf)"
  expect gauge_reading(Wheel { hub: :rear }, 0)
    == "wobble 0.00 mm · hop 0.00 mm · tension 100% (80 kgf)"
}

test "the gauge's readings are those at its own spoke" {
  var wheel = Wheel { hub: :front }
  wheel.nipples[9] = -8
  expect [9, 10, 25].map(spoke => gauge_reading(wheel, Spoke(spoke))) == [
    "wobble 0.80 mm left · hop 0.40 mm high · tension 47% (47 kgf)",
    "wobble 0.68 mm left · hop 0.35 mm high · tension 93% (93 kgf)",
    "wobble 0.08 mm right · hop 0.08 mm low · tension 100% (100 kgf)",
  ]
}

test "the gauge's line of readings is for the spoke that it names" (
  nipples: [Nipple; 32],
  spoke: Spoke,
) {
  var stand = Stand.holding(:off_center, nipples, (100, 24))
  screen = stand.press(right.repeat(spoke))
  reading = gauge_reading(stand.app.wheel(), spoke)
  expect screen.contains("Gauge at {name_of(spoke).pad_end(3)}  {reading}\n")
}

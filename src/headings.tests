// The headings above the traces, each with its mark and its worst reading.
import ./lessons { Lesson }
import ./sample_wheels { Slightly }
import ./stand { Stand }
import ./units { percent }
import ./wheel { Nipple, all_spokes }

test "each heading gives the worst reading, and says whether it passes" {
  screen = Stand.new().press("")
  expect screen.contains("✗ 0.80 mm at R10  max 0.30 mm") and screen.contains("✗ 0.40 mm at R10")
  expect screen.contains("Center ✓ 0.20 mm left  max 0.50 mm")
  expect screen.contains("✗ 47% to 107%  allowed 80% to 120% of 100 kgf")
}

// The words that follow a heading's name, up to its limit.
fn status_after(screen: Str, name: Str) -> Text {
  (_, some(rest)) = screen.cut_text(name) else panic("there's no heading {name}")
  rest.trim_start().cut_text("  ").0
}

// Returns a length in hundredths of a millimeter, rounded up, as the screen should write it.
fn written(microns: Int) -> Text { "{(F64((microns.abs() + 9) / 10) / 100.0).to_fixed(2)} mm" }

fn mark(is_within: Bool) -> Str {
  if is_within { "✓" } else { "✗" }
}

fn expect_worst(status: Str, readings: [Int]) {
  worst = readings.map(reading => reading.abs()).max() else panic("a wheel has spokes")
  (length, place) = status.cut_text(" at ")
  expect length == "{mark(worst <= 300)} {written(worst)}" and (place is none) == (worst == 0)
  if place is some(name) {
    expect readings[(name[1..].to_int() else 0) - 1].abs() == worst
  }
}

test "each heading has the mark and the worst reading of its own measurement" (
  lesson: Lesson,
  nipples: [Slightly; 32],
) {
  var stand = Stand.holding(lesson, nipples.map(nipple => Nipple(nipple)), (120, 24))
  (screen, wheel) = (stand.press(""), stand.app.wheel())
  expect_worst(status_after(screen, "Wobble ↑left"), all_spokes.map(at => wheel.wobble(at)))
  expect_worst(status_after(screen, "Hop ↑high"), all_spokes.map(at => wheel.hop(at)))

  offset = wheel.offset()
  side = if offset > 0 { " left" } else if offset < 0 { " right" } else { "" }
  expect status_after(screen, "Center") == "{mark(offset.abs() <= 500)} {written(offset)}{side}"

  tensions = all_spokes.map(spoke => wheel.tension(spoke)).sorted()
  (low, high) = (percent(tensions[0]), percent(tensions[31]))
  spread = if low == high { "{low}%" } else { "{low}% to {high}%" }
  is_safe = tensions[0] >= 800 and tensions[31] <= 1200
  expect status_after(screen, "Tension") == "{mark(is_safe)} {spread}"
}

// The traces, the gauge's line across them, and the hub's label.
//
// These tests read the dots back off the whole screen, as an apprentice would: they find a trace by
// its heading, and a spoke by its name. They use none of the drawing code to say what's right.
import extra/tui { Color, Frame }
import ./key_codes { right }
import ./lessons { Lesson }
import ./sample_wheels { Slightly }
import ./stand { Stand, column_of, least_sizes, name_of }
import ./wheel { Nipple, Spoke }

// One braille dot, counted from the top left of its trace.
data Dot { x: Int, y: Int, style: Style }

// What a trace should show of one wheel. Up is positive, and `values` has one for each spoke.
data Expected { values: List<Int>, middle: Int, tolerance: Int }

table Panel | heading: Str   | next_heading: Str {
  wobble    | "Wobble ↑left" | "Hop"
  hop       | "Hop ↑high"    | "Tension"
  tension   | "Tension"      | "Gauge at"
}

fn Panel.expected(self, wheel: Wheel) -> Expected {
  match self {
    :wobble => Expected {
      values: all_spokes.map(at => wheel.offset() + wheel.wobble(at)),
      middle: wheel.offset(),
      tolerance: 300,
    }
    :hop => Expected { values: all_spokes.map(at => wheel.hop(at)), middle: 0, tolerance: 300 }
    :tension => Expected {
      values: all_spokes.map(at => wheel.tension(at) - 1000),
      middle: 0,
      tolerance: 200,
    }
  }
}

fn Expected.is_out(self, spoke: Int) -> Bool {
  (@values[spoke.floor_mod(32)] - @middle).abs() > @tolerance
}

fn row_starting(frame: Frame, words: Str) -> Int {
  frame.text().lines().find_where(line => line.starts_with(words)) else panic("no row has {words}")
}

// The column that a spoke's name is centered on, if it's named.
fn column_named(frame: Frame, spoke: Spoke) -> Int? {
  row = row_starting(frame, "Gauge at") - 2 + spoke % 2
  start = "{frame.text().lines()[row]} ".find_bytes("{name_of(spoke)} ") else return none
  start + 1
}

// Unicode numbers a braille cell's dots in this order, as (across, down).
const braille_dots = [(0, 0), (0, 1), (0, 2), (1, 0), (1, 1), (1, 2), (0, 3), (1, 3)]

fn dots_in(rows: [List<Run>]) -> List<Dot> {
  var dots = List<Dot>()
  for row, runs in rows {
    var column = 0
    for run in runs {
      for char in run.text.chars {
        for bit, (across, down) in braille_dots {
          if char is '\u{2800}'..='\u{28ff}' and (Int(char) >> bit) % 2 == 1 {
            dots.push(Dot { x: 2 * column + across, y: 4 * row + down, style: run.style })
          }
        }

        column += 1
      }
    }
  }

  dots
}

// The values at a trace's top and bottom dots.
data Scale { high: Int, low: Int, height: Int }

// A scale goes in steps of half a tolerance, and at least three each way. It has room for all
// that's drawn of the wheel, both as it is and as the lesson began.
fn scale_for(now: Expected, start: Expected, height: Int) -> Scale {
  step = now.tolerance / 2
  var high = 3 * step, low = -3 * step
  for shown in [now, start] {
    for value in shown.values + [shown.middle - shown.tolerance, shown.middle + shown.tolerance] {
      while value > high { high += step }
      while value < low { low -= step }
    }
  }

  Scale { high, low, height }
}

// Whether a dot is the nearest one to a value.
fn Scale.shows(self, dot: Dot, value: Int) -> Bool {
  span = @high - @low
  2 * (dot.y * span - (@high - value) * (@height - 1)).abs() <= span
}

// Whether a dot is within half a dot of the stretch between these values.
fn Scale.is_among(self, dot: Dot, values: [Int]) -> Bool {
  span = @high - @low
  values.any(value => 2 * (dot.y * span - (@high - value) * (@height - 1)) <= span)
    and values.any(value => 2 * (dot.y * span - (@high - value) * (@height - 1)) >= -span)
}

fn expect_bar(dots: [Dot], scale: Scale, shown: Expected, spoke: Spoke, column: Int) {
  (bar, value) = (dots.filter(dot => dot.x / 2 == column), shown.values[spoke])
  expect bar.any(dot => scale.shows(dot, 0)) and bar.any(dot => scale.shows(dot, value))
  expect bar.all(dot => scale.is_among(dot, [0, value]))
  color: Color = if shown.is_out(spoke) { :red } else if spoke % 2 == 0 { :cyan } else { :magenta }
  expect bar.all(dot => dot.style.color == color)
}

// A name is in the nearest column to its spoke, so the spoke may be one dot to either side.
fn expect_line(near: [Dot], scale: Scale, shown: Expected, spoke: Spoke) {
  around = [spoke - 1, spoke, spoke + 1]
  expect near.any(dot => scale.shows(dot, shown.values[spoke]))
  expect near.all(dot => scale.is_among(dot, around.map(at => shown.values[at.floor_mod(32)])))

  is_red = near.any(dot => dot.style.color == :red)
  if shown.is_out(spoke) { expect is_red }
  if is_red { expect around.any(at => shown.is_out(at)) }
}

fn expect_trace(frame: Frame, panel: Panel, app: App) {
  top = row_starting(frame, panel.heading) + 1
  end = row_starting(frame, panel.next_heading) - if panel is :tension { 2 } else { 0 }
  dots = dots_in(frame.runs()[top..end])
  shown = panel.expected(app.wheel())
  scale = scale_for(shown, panel.expected(app.exercise.starting_wheel()), 4 * (end - top))

  var readings = List<Dot>()
  for dot in dots {
    if dot.style.dim {
      expect [-1, 1].any(side => scale.shows(dot, shown.middle + side * shown.tolerance))
    } else if dot.style.color == :blue {
      expect panel is :wobble and scale.shows(dot, 0)
    } else {
      readings.push(dot)
    }
  }

  width = 2 * frame.columns
  for spoke in all_spokes {
    // A spoke at the screen's very edge may have no name, but it still has its readings.
    column = column_of(spoke, app, frame.columns)
    if 0 < column < frame.columns - 1 { expect column_named(frame, spoke) == column }
    if panel is :tension {
      expect_bar(readings, scale, shown, spoke, column)
    } else {
      near = readings.filter(dot => (dot.x - 2 * column + 1).floor_mod(width) <= 2)
      expect_line(near, scale, shown, spoke)
    }
  }
}

fn expect_traces(edit stand: Stand) {
  frame = stand.frame()
  for panel in Panel.all { expect_trace(frame, panel, stand.app) }
}

test "in each lesson, every trace shows each spoke's reading above its name, as the wheel spins" {
  var stand = Stand.new(each((80, 24), (131, 50)))
  _ = stand.press("{each(1..=7)}")
  expect_traces(edit stand)
  _ = stand.wait(13)
  expect_traces(edit stand)
}

test "a spoke whose name is left out still has its readings" {
  var stand = Stand.new()
  _ = stand.press("c")
  _ = stand.wait(8)
  expect column_named(stand.frame(), 25) is none and column_of(25, stand.app, 80) == 0
  expect_traces(edit stand)
}

test "the traces show the wheel in the stand, however it's been turned and wherever it faces" (
  lesson: Lesson,
  nipples: [Nipple; 32],
  ticks: u8,
  extra_columns: u8,
) {
  var stand = Stand.holding(lesson, nipples, (64 + extra_columns % 70, 40))
  stand.app.spin_or_stop()
  for _ in 0..ticks { stand.app.tick() }
  expect_traces(edit stand)
}

test "the gauge's line is above the marked name of the spoke that a key would turn" (spoke: Spoke) {
  var stand = Stand.new(each((56, 20), (80, 24)))
  stand.app.move_by(i8(spoke))
  for _ in 0..8 { stand.app.tick() }
  frame = stand.frame()
  gauges = frame.text().lines().filter_map(line => line.char_list().find('│'))
  expect column_named(frame, spoke) == frame.columns / 2
  expect gauges.all(column => column == column_named(frame, spoke))

  // Readings are drawn over the gauge's line, and on a short screen they can hide all of it.
  expect not gauges.is_empty() or frame.rows < 24

  names = frame.runs()[row_starting(frame, "Gauge at") - 2..].first_items(2).flat_map(row => row)
  expect names.filter(run => run.style.reverse).map(run => run.text) == [name_of(spoke)]
}

test "both edges of each allowed band are drawn" {
  frame = Stand.new((80, 50)).frame()
  panel = each(Panel.all)
  rows = row_starting(frame, panel.heading) + 1
  dots = dots_in(frame.runs()[rows..row_starting(frame, panel.next_heading)])
  expect Set.of(dots.filter(dot => dot.style.dim).map(dot => dot.y)).size == 2
}

const hub_label = "hub's middle"

fn wobble_rows(frame: Frame) -> List<List<Run>> {
  frame.runs()[row_starting(frame, "Wobble") + 1..row_starting(frame, "Hop")]
}

// All that's on a trace's row but its dots and the gauge's line.
fn words_on(row: [Run]) -> Text {
  var words = ""
  for run in row {
    for char in run.text.chars {
      words.push_char(if Int(char) < 128 { char } else { ' ' })
    }
  }

  words.trim()
}

// Each column of dots has some of the line, which touches that of the column before.
fn expect_unbroken(dots: [Dot], columns: Int) {
  var heights = List.filled(2 * columns, List<Int>())
  for dot in dots {
    if dot.style.color is :red | :green { heights[dot.x].push(dot.y) }
  }

  for x in 1..heights.size {
    expect heights[x].any(y => heights[x - 1].any(before => (y - before).abs() <= 1))
  }
}

test "the wobble trace doesn't cut the hub's label, as a job's wheel is taken once around" {
  set_time_limit(120s)
  var stand = Stand.new()
  _ = stand.press("j{each(8, 12, 16, 19, 58)}\r")
  for _ in 0..32 {
    _ = stand.press(right)

    // The wheel comes to rest in four ticks.
    for _ in 0..=4 {
      rows = wobble_rows(stand.frame())
      for row in rows {
        if not words_on(row).is_empty() { expect words_on(row) == hub_label }
      }

      expect_unbroken(dots_in(rows), 80)
      stand.app.tick()
    }
  }

  expect stand.press("7").contains(hub_label)
}

// A turn more or less on each left spoke takes the rim off center, but within reach of its wobble.
type Lean = Int where -1 <= it <= 1

test "the hub's label is whole and on its line, or there's no room for it, and it hides no reading" (
  lesson: Lesson,
  nipples: [Slightly; 32],
  lean: Lean,
  ticks: u8,
  extra_size: (u8, u8),
) {
  set_time_limit(120s)
  held = all_spokes.map(spoke => Nipple(nipples[spoke] + if spoke % 2 == 0 { lean } else { 0 }))
  var stand = Stand.holding(lesson, held)
  stand.app.spin_or_stop()
  for _ in 0..ticks { stand.app.tick() }
  for (columns, rows) in least_sizes {
    stand.session.resize((columns + extra_size.0 % 70, rows + extra_size.1 % 30))
    frame = stand.frame()
    expect_unbroken(dots_in(wobble_rows(frame)), frame.columns)
    for row in wobble_rows(frame) {
      hub_line = row.filter(run => run.style.color == :blue)
      if words_on(row).is_empty() {
        // The label needs a space and a dot of its line after it.
        expect hub_line.all(run => run.text.char_count() < hub_label.size + 2)
      } else {
        expect words_on(row) == hub_label
        expect hub_line.any(run => run.text.contains(hub_label) and not dots_in([[run]]).is_empty())
      }
    }
  }
}

test "the hub is marked when the rim is off center to the right, too" {
  nipples = List.filled_by(32, spoke => Nipple(if spoke % 2 == 0 { -1 } else { 2 }))
  screen = Stand.holding(:loose_spoke, nipples).press("")
  expect screen.contains("Center ✗ 1.20 mm right") and screen.contains("hub's middle")
}

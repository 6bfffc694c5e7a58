// Runs the whole view with no terminal, for the tests of what's on the screen.
import extra/term_ui as ui
import extra/tui { Frame }
import ./app { App }
import ./key_codes
import ./lessons { Lesson }
import ./view
import ./wheel { Nipple, Spoke }

pub fn name_of(spoke: Spoke) -> Text { "{if spoke % 2 == 0 { "L" } else { "R" }}{spoke + 1}" }

pub fn in_one_line(text: Str) -> Text { text.words().list().join(" ") }

pub data Stand { app: App, session: ui.Session }

pub fn Stand.new(size: (Int, Int) = (80, 24)) -> Stand {
  var stand = Stand { app: App.new(), session: ui.Session.new(size) }
  _ = stand.frame()
  stand
}

pub fn Stand.holding(lesson: Lesson, nipples: [Nipple], size: (Int, Int) = (80, 24)) -> Stand {
  var stand = Stand.new(size)
  stand.hold(lesson, nipples)
  stand
}

// Opens a lesson, and goes once around its wheel to turn each nipple to its position.
pub fn Stand.hold(edit self, lesson: Lesson, nipples: [Nipple]) {
  @app.open(:lesson(lesson))
  for spoke, nipple in nipples {
    while @app.wheel().nipples[spoke] < nipple { @app.turn(:tighten) }
    while @app.wheel().nipples[spoke] > nipple { @app.turn(:loosen) }
    @app.move_by(1)
  }
}

// The nearest column to a spoke, when one lap fills the screen and the gauge is in the middle.
pub fn column_of(spoke: Spoke, app: App, columns: Int) -> Int {
  position = (8.0 * app.rotation.position()).to_int() else panic("a wheel moves in eighths")
  (columns / 2 + ((8 * spoke - position) * columns + 128).floor_div(256)).floor_mod(columns)
}

pub fn Stand.frame(edit self) -> Frame {
  @session.render((edit provider) => with ui.View = edit provider { view.show(edit @app) })
}

// Returns the text on the screen after these keys are typed.
pub fn Stand.press(edit self, keys: Str) -> Text {
  @session.send_keys(keys, uses_alt: false)
  @frame().text()
}

// Brings the spoke with this number to the gauge, and types these keys.
pub fn Stand.press_at(edit self, number: Int, keys: Str) {
  _ = @press(key_codes.right.repeat((number - 1 - @app.rotation.spoke).floor_mod(32)) + keys)
}

// The screen after c, and the one after the advised turn, if that was made.
pub data Coached { advised: Text, turned: Text? = none }

// Asks the coach, and presses the key that the screen gives, unless the wheel passes. This never
// presses f, so f can be compared with it.
pub fn Stand.ask_and_turn(edit self, stops_at_warning: Bool = false) -> Coached {
  advised = @press("c")
  if advised.contains(" PASS ") { return Coached { advised } }
  if stops_at_warning and advised.contains("Warning: ") { return Coached { advised } }

  (_, some(rest)) = advised.cut_text("\nPress ") else panic("there's no advice")
  Coached { advised, turned: @press(rest.first_bytes(1)) }
}

// Hands the wheel in after these keys, and closes its card again. Returns all that the card says
// but how to close it.
pub fn Stand.card(edit self, after: Str = "") -> Text {
  screen = @press("{after}h")
  expect screen.contains("Simplified model")
  _ = @press(key_codes.escape)
  dialog_words(screen).strip_suffix(" Press Esc or h to go back.") else panic("it's cut short")
}

pub fn Stand.wait(edit self, ticks: Int) -> Text {
  for _ in 0..ticks {
    @session.advance(view.tick)
    _ = @frame()
  }

  @frame().text()
}

// The smallest screens that README.md promises traces on, and then those for just the words.
pub const least_sizes: List<(Int, Int)> = [(80, 15), (56, 20), (40, 23)]
pub const least_sizes_for_words: List<(Int, Int)> = [(80, 7), (40, 13)]

// The error in the title bar.
pub fn shown_error(screen: Str) -> Int {
  (_, some(rest)) = screen.cut_text("Error ") else panic("there's no error on the screen")
  rest.cut(' ').0.replace(",", "").to_int() else panic("the error isn't a number")
}

pub fn heading_rows(screen: Str) -> List<Int?> {
  ["Wobble", "Hop", "Tension", "Gauge at"].map(heading => {
    screen.lines().find_where(line => line.starts_with(heading))
  })
}

// The words inside a dialog's border, in one line.
pub fn dialog_words(screen: Str) -> Text {
  rows = screen.lines().map(line => line.char_list())
  top = rows.find_where(row => row.has('╭')) else panic("there's no dialog")
  bottom = rows.find_where(row => row.has('╰')) else panic("the dialog has no bottom")
  (some(left), some(right)) =
    (rows[bottom].find('╰'), rows[bottom].find('╯')) else panic("it's cut")
  var words = ""
  for row in rows[top + 1..bottom] {
    for char in row[left + 1..right] { words.push_char(char) }
    words.push(' ')
  }

  in_one_line(words)
}

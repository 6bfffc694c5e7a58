// What the screen shows, and what each key does.
import extra/term_ui as ui
import extra/tui { Run, Style }
import ./app { App }
import ./card
import ./colors { gauge_style, good_color }
import ./help
import ./inspection { passes }
import ./job_prompt
import ./layout { Layout }
import ./lessons { Lesson }
import ./message
import ./readings
import ./traces
import ./verdict
import ./wheel { spoke_name }

// The wheel spins once in about twenty seconds.
pub const tick = 80ms

const key_hints = [
  ("space", "spin"),
  ("←→", "spoke"),
  ("t", "tighten"),
  ("l", "loosen"),
  ("c", "coach"),
  ("n", "next"),
  ("?", "help"),
  ("q", "quit"),
]

// This runs again after every key or timer, so change the state only inside a handler, such as
// `if ui.is_pressed(…)` or `if ui.every(…)`.
pub fn show(edit app: App) {
  ui.with_size((columns, rows) => {
    title_bar(app, columns)
    if Layout.fitting(columns, rows) is some(layout) {
      with_traces(app, layout)
    } else {
      words_only(app)
    }

    key_line()
  })

  handle_keys(edit app)
  dialog(edit app)
  model_notice()

  // The wheel waits behind a card or a question, so that the same spoke is at the gauge afterward.
  is_waiting = app.dialog is some(:card(_) | :job_prompt(_))
  if app.rotation.is_moving() and not is_waiting and ui.every("spin", tick) { app.tick() }
}

// Each dialog handles its own keys, and closes itself.
fn dialog(edit app: App) {
  match app.dialog {
    none => {}
    some(:help) => help.show(edit app)
    some(:card(shown)) => card.show(edit app, shown)
    some(:job_prompt(entry)) => job_prompt.show(edit app, entry)
  }
}

// The gauge's line, the verdict and the message keep their heights whatever they say, so that the
// traces don't jump.
fn with_traces(app: App, layout: Layout) {
  traces.show(app, layout)
  ui.column(height: :fixed(layout.gauge_rows), () => gauge_line(app, is_brief: layout is :medium))
  ui.column(height: :fixed(layout.verdict_rows), () => verdict.show(app.wheel()))
  ui.column(height: :fixed(layout.message_rows), () => message.words(app).show())
}

// The headings get whatever rows are left. When the message is long, so does the gauge's line,
// which has first pick of them.
fn words_only(app: App) {
  ui.label("Too small for the traces. Try 80 by 24.", style: Style { reverse: true })
  words = message.words(app)
  in_spare_rows(() => {
    in_spare_rows(() => traces.show_headings(app.wheel()))
    if words.is_long { gauge_line(app) }
  })

  if not words.is_long { gauge_line(app) }
  verdict.show(app.wheel())
  words.show()
}

// Draws `children` in the rows that their siblings leave, which may be none. A column that fills
// would still take a row for its content, and cut the message short. `with_size` doesn't, since its
// height doesn't depend on its children.
fn in_spare_rows(children: fn()) { ui.with_size((_, _) => children()) }

fn handle_keys(edit app: App) {
  if ui.is_pressed(:char(' ')) { app.spin_or_stop() }
  if ui.is_pressed(:left) { app.move_by(-1) }
  if ui.is_pressed(:right) { app.move_by(1) }
  if ui.is_pressed(:char('[')) { app.move_by(-2) }
  if ui.is_pressed(:char(']')) { app.move_by(2) }
  if ui.is_pressed(:char('t')) or ui.is_pressed(:up) { app.turn(:tighten) }
  if ui.is_pressed(:char('l')) or ui.is_pressed(:down) { app.turn(:loosen) }
  if ui.is_pressed(:char('c')) { app.ask_coach() }
  if ui.is_pressed(:char('f')) { app.follow_coach() }
  if app.exercise.next() is some(next) and ui.is_pressed(:char('n')) { app.open(next) }
  if app.exercise.previous() is some(previous) and ui.is_pressed(:char('p')) { app.open(previous) }
  for lesson in Lesson.all {
    if ui.is_pressed(:char(digit_for(lesson))) { app.open(:lesson(lesson)) }
  }

  // This throws work away, and r is next to t, so it takes a capital.
  if ui.is_pressed(:char('R')) { app.restart() }
  if ui.is_pressed(:char('j')) { app.ask_for_job() }
  if ui.is_pressed(:char('h')) { app.hand_in() }
  if ui.is_pressed(:char('?')) { app.open_help() }
  if ui.is_pressed(:char('q')) { ui.quit() }
}

fn digit_for(lesson: Lesson) -> Char { Char(u8('1') + u8(Int(lesson))) }

// A lesson's number turns into a check mark while its wheel passes.
fn lesson_tab(app: App, lesson: Lesson) -> Run {
  is_open = app.exercise == :lesson(lesson)
  if passes(app.wheel_for(lesson)) {
    Run { text: " ✓ ", style: Style { color: good_color, reverse: is_open } }
  } else {
    Run { text: " {digit_for(lesson)} ", style: Style { dim: not is_open, reverse: is_open } }
  }
}

const notice = "Simplified model"

// This floats above everything, even help, in a corner that the title bar leaves for it.
fn model_notice() {
  ui.overlay(:top_right, () => ui.label(notice, style: Style { italic: true }))
}

fn title_bar(app: App, columns: Size) {
  // On a narrow screen, the tabs would leave no room for a job's number.
  has_tabs = app.exercise is :lesson(_) or columns >= Layout.wide.least_columns
  ui.row(gap: 2, () => {
    ui.row(width: :fill, gap: 1, () => {
      if has_tabs {
        ui.styled_text(Lesson.all.map(lesson => lesson_tab(app, lesson)), wraps: false)
      }

      ui.label(app.exercise.title(), style: Style { bold: true }, width: :fill)
    })

    ui.label("Error {readings.error_text(app.wheel())}")
    ui.label("", width: :fixed(notice.size))
  })
}

fn gauge_line(app: App, is_brief: Bool = false) {
  spoke = app.rotation.spoke
  runs: List<Run> = [
    Run { text: "Gauge at {spoke_name(spoke).pad_end(3)}  ", style: gauge_style },
    Run { text: readings.gauge_reading(app.wheel(), spoke, is_brief) },
  ]

  ui.styled_text(runs)
}

fn key_line() {
  var runs = List<Run>()
  for (key, action) in key_hints {
    runs.push(Run { text: key, style: Style { bold: true } })
    runs.push(Run { text: " {action}  ", style: Style { dim: true } })
  }

  ui.styled_text(runs)
}

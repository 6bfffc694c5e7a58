// The help page, which has every key, and says what the model leaves out.
import extra/term_ui as ui
import extra/tui { Run, Style }
import ./app { App }

const keys = [
  ("space", "spin the wheel, or stop it"),
  ("← →", "bring the next spoke to the gauge, or with [ ] the next on its side"),
  ("t ↑", "tighten that spoke a quarter turn"),
  ("l ↓", "loosen it a quarter turn"),
  ("c", "ask the coach for a turn"),
  ("f", "follow the coach for one turn, but never a turn that has a cost."),
  ("", "After a warning, make that turn yourself with t, l or an arrow"),
  ("h", "hand this wheel in for a grade"),
  ("n p", "next or previous lesson or job, or 1 to 7 to pick a lesson"),
  ("j", "take on a customer's wheel, by its job number"),
  ("R", "restart this lesson or job"),
  ("q", "quit"),
]

const about_the_model = "The model is simplified. Every quarter turn has the same effect, spokes "
  + "don't twist or stick, and the rim has no dents. A real wheel is less forgiving, so use its "
  + "maker's tensions."

const about_the_screen = "The rim is unrolled across the screen. Tightening a spoke pulls the rim "
  + "near it toward that spoke's side (L or R) and toward the hub. To pass, center the rim and "
  + "keep every trace between its dotted lines. The error adds up all four measurements, and is 0 "
  + "on a perfect wheel."

pub fn show(edit app: App) {
  ui.dialog("help", "Wheel truing stand", width: :at_most(78), gap: 1, () => {
    // A small screen shows only the top of the page at first, so these two go there.
    ui.column(() => {
      ui.text("Press Esc or ? to go back. Page Up and Page Down scroll.", style: Style {
        dim: true,
      })

      ui.text(about_the_model)
    })

    ui.column(() => {
      for (key, action) in keys {
        ui.styled_text([
          Run { text: key.pad_end(7), style: Style { bold: true } },
          Run { text: action },
        ])
      }
    })

    ui.text(about_the_screen)
    if ui.is_pressed(:escape) or ui.is_pressed(:char('?')) { app.close_dialog() }
    if ui.is_pressed(:char('q')) { ui.quit() }
  })
}

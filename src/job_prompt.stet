// The dialog that asks for a job's number.
import extra/term_ui as ui
import extra/tui { Run, Style }
import ./app { App }
import ./colors { bad_color }
import ./dialog_keys
import ./job_entry { JobEntry }
import ./jobs { last_job }

pub fn show(edit app: App, entry: JobEntry) {
  ui.dialog("job", "Take on a job", width: :at_most(50), () => {
    ui.styled_text([
      Run { text: "Job number, 1 to {last_job}: " },
      Run { text: entry.digits, style: Style { bold: true } },
      Run { text: "_", style: Style { dim: true } },
    ])

    ui.text(entry.refusal?.message else " ", style: Style { color: bad_color, bold: true })
    ui.text(
      "Enter opens it, and Esc cancels. Enter alone opens the lowest job not yet opened.",
      style: Style { dim: true },
    )

    for digit in 0..=9 {
      if ui.is_pressed(:char(Char(u8('0') + u8(digit)))) { app.type_digit(digit) }
    }

    // Some terminals send Ctrl-H for Backspace.
    if ui.is_pressed(:backspace) or ui.is_pressed(:char('h'), mods: :ctrl) { app.erase_digit() }
    if ui.is_pressed(:enter) { app.open_typed_job() }
    if ui.is_pressed(:escape) { app.close_dialog() }
    dialog_keys.ignore_the_rest()
  })
}

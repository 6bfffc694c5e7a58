// Types into the built program, PROGRAM, on a terminal of its own, and checks what it draws.
import exec
import net
import settings
import tasks
import extra/tui

// Plays the program's output on `screen`, which is a terminal emulator, until that shows `text`.
fn wait_for(terminal: net.Conn, edit screen: tui.Pane, text: Str) {
  while not screen.frame(0).text().contains(text) {
    output = tasks.limit_waits(10s, () => terminal.next()) catch _ { none }
    _ = screen.push(output else panic("it didn't show {text}, but {screen.frame(0).text()}"))
  }
}

fn play(columns: tui.Dimension, rows: tui.Dimension) {
  program = settings.program("PROGRAM") else panic("PROGRAM isn't set")
  options = exec.Start {
    input: :terminal,
    output: :terminal,
    rows,
    columns,
    input_permit: exec.any_input(),
  }

  :started(child) = exec.start(program, options) else panic("it didn't start")
  terminal = Exec.stream(child, :input) else panic("it has no terminal")
  var screen = tui.Pane.new(columns, rows, 0)
  wait_for(terminal, edit screen, "Simplified model")

  // The wheel spins by itself, and then the coach leads the way through the first lesson.
  wait_for(terminal, edit screen, "Gauge at R2")
  terminal.add("c".bytes)
  wait_for(terminal, edit screen, "Coach: tighten R10")
  terminal.add("ttttt".bytes)
  wait_for(terminal, edit screen, " PASS ")

  // The longest lesson is typed all at once.
  terminal.add("5".bytes)
  wait_for(terminal, edit screen, "32 spokes dangerously slack")
  terminal.add("t\x1b[C".repeat(64).bytes)
  wait_for(terminal, edit screen, " PASS ")
  terminal.add("h".bytes)
  wait_for(terminal, edit screen, "64 turns and 0 hints")

  // So is the last job's number, and it's handed in as it came.
  terminal.add("hj9999\rh".bytes)
  wait_for(terminal, edit screen, "Grade: Fail")

  // Holding f down passes a job, and then does no more.
  terminal.add("hj12\r{"f".repeat(100)}h".bytes)
  wait_for(terminal, edit screen, "15 turns and 15 hints")

  // It stops at a warning, which is drawn however quickly the presses come.
  terminal.add("hj34\r{"f".repeat(60)}".bytes)
  wait_for(terminal, edit screen, "Warning: expect L21 slack.")

  // Esc doesn't swallow the key that comes with it.
  terminal.add("h\x1bj7\x1bj12\r".bytes)
  wait_for(terminal, edit screen, "Job 12, rear wheel")
  terminal.add("h\x1bq".bytes)

  // Read to the end, since it can't end while the terminal's buffer is full.
  while tasks.limit_waits(10s, () => terminal.next()) is some(output) { _ = screen.push(output) }
  if not exec.wait_for_end(child) is :exited(0) { panic("it didn't end cleanly") }

  printed = screen.frame(0).text()
  expected = "Lesson 5: Pass, turns 64, hints 0\nJob 12: Pass, turns 15, hints 15\n"
    + "Job 34: Fail, turns 0, hints 1\nJob 9999: Fail, turns 0, hints 0"
  if printed.trim() != expected { panic("it printed {printed}") }
}

fn main() {
  play(80, 24)
  play(400, 120)
}

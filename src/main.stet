// truing-stand
//
// Runs the truing stand on the whole terminal until the apprentice quits, and then prints the
// result of each wheel that was handed in.
import cli
import io
import screen_io { ScreenIo }
import terminal
import extra/term_ui as ui
import ./app { App }
import ./results
import ./view

// Teaches you to true a bicycle wheel, on a simplified model of one.
data Options is cli.Cli {}

// How long the program has to finish after a signal such as SIGTERM.
const time_to_stop = 5s

// The stand is worked by keys alone, so the mouse is left for selecting text. No key uses Alt, so
// Esc and a quick second key are two keys.
const screen_options = ui.Options { uses_mouse: false, uses_alt: false }

// Takes over the terminal, runs the view until it ends, and then puts the terminal back.
fn run_on_screen(edit app: App) -> ui.Ending {
  (ending, received) = terminal.full_screen(time_to_stop, screen => with ScreenIo = screen.io() {
    ui.run(edit app, screen_options, (edit draft, edit provider) => with ui.View = edit provider {
      view.show(edit draft)
    })
  })

  // If a signal stopped the program, it exits by that signal once main has returned.
  if received is some(signal) { Signals.exit_with_signal(signal) }
  ending
}

fn main() -> u8 {
  _ = cli.read<Options>("truing-stand") catch e { return cli.report(e) }
  var app = App.new()
  ending = run_on_screen(edit app) catch e {
    return io.report(1, "truing-stand: can't use the terminal: {e}")
  }

  for line in results.lines(app) { Console.print(line) }

  match ending {
    :quit => 0
    :interrupted => 130  // as a shell reports Ctrl-C
  }
}

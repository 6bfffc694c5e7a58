// The three traces, each under a heading, and the spokes' names below them.
import extra/term_ui as ui
import extra/tui { Run, Style }
import ./app { App }
import ./inspection { hop_tolerance, tension_tolerance, wobble_tolerance }
import ./plot { Trace }
import ./wheel { Wheel, all_spokes, perfect_tension }

// This is where the rim really is, so an off-center rim and its band are drawn off center.
fn wobble_trace(wheel: Wheel) -> Trace {
  readings = all_spokes.map(at => wheel.wobble(at))
  Trace { shape: :line, readings, middle: wheel.offset(), tolerance: wobble_tolerance }
}

fn hop_trace(wheel: Wheel) -> Trace {
  Trace { shape: :line, readings: all_spokes.map(at => wheel.hop(at)), tolerance: hop_tolerance }
}

fn tension_trace(wheel: Wheel) -> Trace {
  readings = all_spokes.map(spoke => wheel.tension(spoke) - perfect_tension)
  Trace { shape: :bars, readings, tolerance: tension_tolerance }
}

pub fn show(app: App) {
  heading("Wobble", "↑left")
  draw(app, wobble_trace, share: 5)
  heading("Hop", "↑high")
  draw(app, hop_trace, share: 4)
  heading("Tension", "↑tight")
  draw(app, tension_trace, share: 4)
  ui.canvas(height: :fixed(2), (edit frame) => {
    plot.draw_spoke_names(edit frame, app.rotation.spoke, app.rotation.position())
  })
}

fn heading(name: Str, axis: Str) {
  runs: List<Run> = [
    Run { text: "{name} ", style: Style { bold: true } },
    Run { text: axis, style: Style { dim: true } },
  ]

  ui.styled_text(runs, wraps: false)
}

// The scale never zooms in past the lesson's first, or a trace would grow as the wheel improved.
fn draw(app: App, trace_of: fn(Wheel) -> Trace, share: u16) {
  shown = trace_of(app.wheel)
  range = shown.range_needed().union(trace_of(app.lesson.starting_wheel()).range_needed())
  ui.canvas(height: :weighted(share), (edit frame) => {
    plot.draw_trace(edit frame, shown, range, app.rotation.position())
  })
}

// The three traces, each under a heading, and the spokes' names below them.
import extra/term_ui as ui
import extra/tui { Run, Style }
import ./app { App }
import ./colors { bad_color, good_color }
import ./inspection {
  Fault, has_fault, hop_tolerance, offset_tolerance, tension_tolerance, wobble_tolerance,
}
import ./layout { Layout }
import ./plot { Trace }
import ./readings
import ./units { millimeters, percent }
import ./wheel { Wheel, all_spokes, perfect_tension }

// This is where the rim really is, so an off-center rim and its band are drawn off center.
fn wobble_trace(wheel: Wheel) -> Trace {
  readings = all_spokes.map(at => wheel.wobble(at))
  Trace { shape: :line, readings, middle: wheel.offset(), tolerance: wobble_tolerance }
}

fn hop_trace(wheel: Wheel) -> Trace {
  Trace { shape: :line, readings: all_spokes.map(at => wheel.hop(at)), tolerance: hop_tolerance }
}

fn tension_trace(wheel: Wheel) -> Trace {
  readings = all_spokes.map(spoke => wheel.tension(spoke) - perfect_tension)
  Trace { shape: :bars, readings, tolerance: tension_tolerance }
}

pub fn show(app: App, layout: Layout) {
  if layout is :narrow {
    centering_heading(app.wheel())
    wobble_heading(app.wheel())
  } else {
    ui.row(() => {
      wobble_heading(app.wheel(), has_limit: layout is :wide)
      ui.spacer()
      centering_heading(app.wheel(), has_limit: layout is :wide)
    })
  }

  draw(app, wobble_trace, height_weight: 5)
  hop_heading(app.wheel())
  draw(app, hop_trace, height_weight: 4)
  tension_heading(app.wheel())
  draw(app, tension_trace, height_weight: 4)
  ui.canvas(height: :fixed(2), (edit frame) => {
    plot.draw_spoke_names(edit frame, app.rotation.spoke, app.rotation.position())
  })
}

pub fn show_headings(wheel: Wheel) {
  wobble_heading(wheel)
  hop_heading(wheel)
  tension_heading(wheel)
  centering_heading(wheel)
}

fn wobble_heading(wheel: Wheel, has_limit: Bool = true) {
  status = check(wheel, [:wobble], readings.worst(at => wheel.wobble(at)))
  heading(
    "Wobble ↑left ",
    status,
    if has_limit { "max {millimeters(wobble_tolerance)}" } else { "" },
  )
}

fn centering_heading(wheel: Wheel, has_limit: Bool = true) {
  status = check(wheel, [:off_center], units.sideways(wheel.offset()))
  heading("Center", status, if has_limit { "max {millimeters(offset_tolerance)}" } else { "" })
}

fn hop_heading(wheel: Wheel) {
  status = check(wheel, [:hop], readings.worst(at => wheel.hop(at)))
  heading("Hop ↑high    ", status, "max {millimeters(hop_tolerance)}")
}

fn tension_heading(wheel: Wheel) {
  status = check(wheel, [:slack, :overtight], readings.tension_spread(wheel))
  (low, high) = (perfect_tension - tension_tolerance, perfect_tension + tension_tolerance)
  limit = "allowed {percent(low)}% to {percent(high)}% of {readings.target_tension(wheel.hub)}"
  heading("Tension      ", status, limit)
}

// A measurement, with a mark as well as a color for whether the wheel has any of these faults.
fn check(wheel: Wheel, faults: [Fault], measurement: Str) -> Run {
  if faults.any(fault => has_fault(wheel, fault)) {
    Run { text: " ✗ {measurement}", style: Style { color: bad_color, bold: true } }
  } else {
    Run { text: " ✓ {measurement}", style: Style { color: good_color } }
  }
}

fn heading(name: Str, status: Run, limit: Str) {
  runs: List<Run> = [
    Run { text: name, style: Style { bold: true } },
    status,
    Run { text: "  {limit}", style: Style { dim: true } },
  ]

  ui.styled_text(runs, wraps: false)
}

// The scale never zooms in past the starting wheel's, or a trace would grow as the wheel improved.
fn draw(app: App, trace_of: fn(Wheel) -> Trace, height_weight: u16) {
  shown = trace_of(app.wheel())
  range = shown.range_needed().union(trace_of(app.work.start).range_needed())
  ui.canvas(height: :weighted(height_weight), (edit frame) => {
    plot.draw_trace(edit frame, shown, range, app.rotation.position())
  })
}

// A wheel's measurements in words, for the gauge's line, the headings and the card.
import ./score
import ./units { millimeters, percent, radial, sideways }
import ./wheel { Hub, Microns, Spoke, Wheel, all_spokes, side_of, spoke_name, target_kgf }

pub fn gauge_reading(wheel: Wheel, spoke: Spoke, is_brief: Bool = false) -> Text {
  (wobble, hop) = (sideways(wheel.wobble(spoke)), radial(wheel.hop(spoke)))
  percentage = percent(wheel.tension(spoke))
  if is_brief { return "{wobble} · {hop} · {percentage}%" }

  kgf = (percentage * target_kgf(wheel.hub, side_of(spoke)) + 50) / 100
  "wobble {wobble} · hop {hop} · tension {percentage}% ({kgf} kgf)"
}

// Names the spoke where a measurement is largest, unless it's zero all the way around.
pub fn worst(measure: fn(Spoke) -> Microns) -> Text {
  spoke = all_spokes.max_by(at => measure(at).abs()) else panic("a wheel has spokes")
  if measure(spoke) == 0 { return millimeters(0) }
  "{millimeters(measure(spoke))} at {spoke_name(spoke)}"
}

pub fn target_tension(hub: Hub) -> Text {
  (left, right) = (target_kgf(hub, :left), target_kgf(hub, :right))
  if left == right { "{left} kgf" } else { "{left} kgf L, {right} kgf R" }
}

// The lowest tension and the highest, as percentages.
pub fn tension_range(wheel: Wheel) -> (Int, Int) {
  percents = all_spokes.map(spoke => percent(wheel.tension(spoke)))
  (some(low), some(high)) = (percents.min(), percents.max()) else panic("a wheel has spokes")
  (low, high)
}

pub fn tension_spread(wheel: Wheel) -> Text {
  (low, high) = tension_range(wheel)
  if low == high { "{low}%" } else { "{low}% to {high}%" }
}

pub fn error_text(wheel: Wheel) -> Text { score.error(wheel).with_commas() }

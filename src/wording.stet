// Measurements in words.
import ./app { App }
import ./inspection { Fault, faults, is_overtight, is_slack }
import ./plot { spoke_name }
import ./score
import ./wheel {
  Hub, Microns, Permille, Spoke, Wheel, all_spokes, perfect_tension, side_of, target_kgf,
}

// Numbers are rounded away from perfect, so one that's out of tolerance never looks as if it's in.
pub fn millimeters(length: Microns) -> Text {
  hundredths = length.abs().ceil_div(10)
  "{hundredths / 100}.{(hundredths % 100).zero_pad(2)} mm"
}

pub fn percent(tension: Permille) -> Int {
  if tension < perfect_tension { tension / 10 } else { tension.ceil_div(10) }
}

pub fn sideways(length: Microns) -> Text { with_direction(length, "left", "right") }

pub fn radial(length: Microns) -> Text { with_direction(length, "high", "low") }

fn with_direction(length: Microns, positive: Str, negative: Str) -> Text {
  if length == 0 { return millimeters(0) }
  "{millimeters(length)} {if length > 0 { positive } else { negative }}"
}

pub fn gauge_reading(wheel: Wheel, spoke: Spoke, is_brief: Bool = false) -> Text {
  (wobble, hop) = (sideways(wheel.wobble(spoke)), radial(wheel.hop(spoke)))
  share = percent(wheel.tension(spoke))
  if is_brief { return "{wobble} · {hop} · {share}%" }

  kgf = (share * target_kgf(wheel.hub, side_of(spoke)) + 50) / 100
  "wobble {wobble} · hop {hop} · tension {share}% ({kgf} kgf)"
}

// Names the spoke where a measurement is largest, unless it's zero all the way around.
pub fn worst(measure: fn(Spoke) -> Microns) -> Text {
  spoke = all_spokes.max_by(at => measure(at).abs()) else panic("a wheel has spokes")
  if measure(spoke) == 0 { return millimeters(0) }
  "{millimeters(measure(spoke))} at {spoke_name(spoke)}"
}

pub fn target_tension(hub: Hub) -> Text {
  (left, right) = (target_kgf(hub, :left), target_kgf(hub, :right))
  if left == right { "{left} kgf" } else { "{left} kgf L, {right} kgf R" }
}

// The lowest tension and the highest, as percentages.
pub fn tension_range(wheel: Wheel) -> (Int, Int) {
  percents = all_spokes.map(spoke => percent(wheel.tension(spoke)))
  (some(low), some(high)) = (percents.min(), percents.max()) else panic("a wheel has spokes")
  (low, high)
}

pub fn tension_spread(wheel: Wheel) -> Text {
  (low, high) = tension_range(wheel)
  if low == high { "{low}%" } else { "{low}% to {high}%" }
}

// Why a wheel passes or fails. All five reasons together fit on a line of 80 columns.
pub fn reasons(wheel: Wheel) -> Text {
  found = faults(wheel)
  if found.is_empty() { return "straight, round, centered and safely tight" }

  listed = found.map(fault => reason(wheel, fault)).join(", ")
  is_rim_true = found.all(fault => fault is :slack | :overtight)
  if is_rim_true { "{listed}, though the rim is true" } else { listed }
}

pub fn reason(wheel: Wheel, fault: Fault) -> Text {
  match fault {
    :slack => "{spokes_where(spoke => is_slack(wheel, spoke))} dangerously slack"
    :overtight => "{spokes_where(spoke => is_overtight(wheel, spoke))} overtight"
    :wobble => "wobble"
    :hop => "hop"
    :off_center => "off center"
  }
}

fn spokes_where(is_counted: fn(Spoke) -> Bool) -> Text {
  all_spokes.count(spoke => is_counted(spoke)).with_noun("spoke")
}

pub fn error_text(wheel: Wheel) -> Text { score.error(wheel).with_commas() }

// What's printed at the end: a line for each wheel that was handed in.
pub fn results(app: App) -> List<Text> {
  app.cards.entry_list().sorted_by(entry => entry.key.sort_key()).map(entry => {
    (card, work) = (entry.value, entry.value.work)
    "{entry.key.label()}: {card.grade_title()}, turns {work.turns}, hints {work.hints}"
  })
}

// The line that says whether a wheel passes, and why.
import extra/term_ui as ui
import extra/tui { Color, Run, Style }
import ./colors { bad_color, good_color }
import ./inspection { Fault, faults, is_overtight, is_slack, passes }
import ./wheel { Spoke, Wheel, all_spokes }

pub fn show(wheel: Wheel) {
  (word, color): (Str, Color) = if passes(wheel) {
    ("PASS", good_color)
  } else {
    ("FAIL", bad_color)
  }

  ui.styled_text([
    Run { text: " {word} ", style: Style { color, bold: true, reverse: true } },
    Run { text: " {reasons(wheel)}", style: Style { color, bold: true } },
  ])
}

// Why a wheel passes or fails. All five reasons together fit on a line of 80 columns.
pub fn reasons(wheel: Wheel) -> Text {
  found = faults(wheel)
  if found.is_empty() { return "straight, round, centered and safely tight" }

  listed = found.map(fault => reason(wheel, fault)).join(", ")
  is_rim_true = found.all(fault => fault is :slack | :overtight)
  if is_rim_true { "{listed}, though the rim is true" } else { listed }
}

pub fn reason(wheel: Wheel, fault: Fault) -> Text {
  match fault {
    :slack => "{spokes_where(spoke => is_slack(wheel, spoke))} dangerously slack"
    :overtight => "{spokes_where(spoke => is_overtight(wheel, spoke))} overtight"
    :wobble => "wobble"
    :hop => "hop"
    :off_center => "off center"
  }
}

fn spokes_where(is_counted: fn(Spoke) -> Bool) -> Text {
  all_spokes.count(spoke => is_counted(spoke)).with_noun("spoke")
}

// The card that a wheel gets when it's handed in.
import extra/term_ui as ui
import extra/tui { Run, Style }
import ./app { App, Card }
import ./colors { bad_color, good_color }
import ./dialog_keys
import ./grades { Grade, misses, next_up }
import ./readings
import ./score { Measure, deviation }
import ./units { millimeters, percent }
import ./verdict
import ./wheel { Wheel, all_spokes, perfect_tension }

pub fn show(edit app: App, card: Card) {
  ui.dialog("card", app.exercise.title(), width: :at_most(78), gap: 1, () => {
    ui.column(() => summary(card))
    if next_up(card.grade) is some(next) { ui.column(() => shortfall(card.work.wheel, next)) }
    ui.text("Press Esc or h to go back.", style: Style { dim: true })
    if ui.is_pressed(:escape) or ui.is_pressed(:char('h')) { app.close_dialog() }
    if ui.is_pressed(:char('q')) { ui.quit() }
    dialog_keys.ignore_the_rest()
  })
}

fn summary(card: Card) {
  style = Style { color: if card.grade is none { bad_color } else { good_color }, bold: true }
  ui.text("Grade: {card.grade_title()}", style: style)
  if card.grade is none { ui.text(verdict.reasons(card.work.wheel), style: style) }
  ui.text(
    "{card.work.turns.with_noun("turn")} and {card.work.hints.with_noun("hint")}. "
      + "The coach takes {card.coach_turns.with_noun("turn")} to pass the starting wheel."
  )
}

fn shortfall(wheel: Wheel, next: Grade) {
  ui.text("Short of {next.title}:", style: Style { bold: true })
  for measure in misses(wheel, next) {
    ui.styled_text([
      Run { text: measure.name.pad_end(11), style: Style { bold: true } },
      Run { text: miss_text(wheel, measure, next.limit(measure)) },
    ])
  }
}

// The worst reading, and the limit that it misses. Tension can miss at both ends.
fn miss_text(wheel: Wheel, measure: Measure, limit: Int) -> Text {
  if measure is not :tension {
    worst = all_spokes.map(at => deviation(wheel, measure, at).abs()).max()
      else panic("a wheel has spokes")
    return "{millimeters(worst)} against {millimeters(limit)}"
  }

  (low, high) = readings.tension_range(wheel)
  (least, most) = (percent(perfect_tension - limit), percent(perfect_tension + limit))
  var ends = List<Text>()
  if low < least { ends.push("down to {low}% against {least}%") }
  if high > most { ends.push("up to {high}% against {most}%") }
  ends.join(", and ")
}

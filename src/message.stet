// The message under the verdict. `App.message` says which one is on show, and this has its words.
import extra/term_ui as ui
import extra/tui { Run, Style }
import ./app { App, Hint }
import ./briefings
import ./coach { Advice }
import ./colors { bad_color }
import ./harm { Cost }
import ./inspection { passes }
import ./lessons { Lesson }
import ./readings { error_text }
import ./score
import ./verdict { reason }
import ./wheel { Spoke, Turn, Wheel, spoke_name }

pub data Words {
  // The line that goes above advice that has a cost.
  warning: Text? = none,
  text: Text,
  // Whether it may all take a third row of 80 columns.
  is_long: Bool = false,
}

const hand_in_prompt = "Press h to hand this in."

pub fn words(app: App) -> Words {
  match app.message {
    :briefing | :advice_followed(_, _) if passes(app.wheel()) => Words { text: what_next(app) }
    :briefing => {
      briefing = briefings.for_wheel(app.exercise, app.work)
      Words { text: briefing.text, is_long: briefing.is_marked }
    }
    :refusal(turn) => Words { text: refusal_text(turn) }
    :advice(hint) => advice_words(app, hint)
    :no_advice_needed => Words {
      text: "Coach: this wheel passes, so there's nothing that you have to turn.\n{hand_in_prompt}",
    }
    :advice_followed(before, cost) => followed_words(before, app.wheel(), cost)
  }
}

// A warning comes first, so that a screen that cuts the message short can't show advice without it.
pub fn Words.show(self) {
  var runs = List<Run>()
  if @warning is some(warning) {
    runs.push(Run { text: "{warning}\n", style: Style { color: bad_color, bold: true } })
  }

  runs.push(Run { text: @text })
  ui.styled_text(runs)
}

fn refusal_text(turn: Turn) -> Text {
  match turn.direction {
    :tighten => "{spoke_name(turn.spoke)} won't go any tighter. Its nipple would strip."
    :loosen => "{spoke_name(turn.spoke)} won't go any looser. Its nipple would fall off."
  }
}

fn advice_words(app: App, hint: Hint) -> Words {
  proved require app.message == :advice(hint)

  Hint { advice, cost, refused } = hint

  // With a warning above it, the smallest screens have no row for a refusal as well as the prompt.
  last_line = if refused is some(turn) { refusal_text(turn) } else { advice_prompt(app, advice) }
  text = "Coach: {advice.turn.direction.name} {spoke_name(advice.turn.spoke)} a quarter turn, "
    + "mainly for the {advice.main_benefit(app.wheel()).name}.\n{last_line}"
  if cost.is_nothing() { return Words { text } }
  Words { warning: warning_text(app.wheel(), cost), text, is_long: true }
}

fn advice_prompt(app: App, advice: Advice) -> Text {
  (wheel, turn) = (app.wheel(), advice.turn)
  key = if turn.direction is :tighten { "t" } else { "l" }

  // The key would turn some other spoke if the apprentice has moved the wheel since asking.
  is_at_gauge = app.rotation.spoke == turn.spoke and not app.rotation.is_spinning
  prompt = if is_at_gauge {
    "Press {key}"
  } else {
    "Stop at {spoke_name(turn.spoke)} and press {key}"
  }

  "{prompt}, and the error will fall from {error_text(wheel)} to {error_text(advice.outcome)}."
}

// The longest fits in one row of 80 columns, or two of 40.
fn warning_text(wheel: Wheel, cost: Cost) -> Text { "Warning: expect {cost_text(wheel, cost)}." }

fn followed_words(before: Wheel, after: Wheel, cost: Cost) -> Words {
  fall = "The error fell from {error_text(before)} to {error_text(after)}."
  prompt = "Carry on, or press c to ask again."
  if cost.is_nothing() { return Words { text: "Coach: good. {fall}\n{prompt}" } }

  report = "Coach: the cost was as expected: {cost_text(after, cost, verb: "went ")}."
  Words { text: "{report}\n{fall} {prompt}", is_long: true }
}

// A list such as "L11 L15 slack, R12 overtight, wobble".
fn cost_text(wheel: Wheel, cost: Cost, verb: Str = "") -> Text {
  var items = List<Text>()
  if not cost.slack.is_empty() { items.push("{names(cost.slack)} {verb}slack") }
  if not cost.overtight.is_empty() { items.push("{names(cost.overtight)} {verb}overtight") }
  for fault in cost.rim { items.push(reason(wheel, fault)) }
  items.join(", ")
}

fn names(spokes: [Spoke]) -> Text { spokes.map(spoke => spoke_name(spoke)).join(" ") }

fn what_next(app: App) -> Text {
  :lesson(lesson) = app.exercise else {
    onward = if app.exercise.next() is none { "" } else { " Press n for the next job." }
    return "{praise(app.wheel())}\n{hand_in_prompt}{onward}"
  }

  unfinished = Lesson.all.first_where(other => not passes(app.wheel_for(other)))
    else return "Every wheel is ready to ride. You've finished your apprenticeship!\n"
      + "{hand_in_prompt} Press j for a customer's wheel."

  step = if lesson.next() is some(next) {
    "n for the next lesson: {next.title}"
  } else {
    "{Int(unfinished) + 1} to go back and finish: {unfinished.title}"
  }

  "{praise(app.wheel())}\nPress {step}. {hand_in_prompt}"
}

fn praise(wheel: Wheel) -> Text {
  if score.error(wheel) == 0 { return "This wheel is ready to ride. It's perfect." }
  "This wheel is ready to ride. For a perfect one, chase the error down to 0."
}

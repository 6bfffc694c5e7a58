// Measurements and messages in words.
import ./app { App }
import ./coach { Advice }
import ./harm { Cost }
import ./inspection { Fault, faults, is_overtight, is_slack, passes }
import ./lessons { Lesson }
import ./plot { spoke_name }
import ./score
import ./wheel {
  Hub, Microns, Permille, Spoke, Turn, Wheel, all_spokes, perfect_tension, side_of, target_kgf,
}

// Numbers are rounded away from perfect, so one that's out of tolerance never looks as if it's in.
pub fn millimeters(length: Microns) -> Text {
  hundredths = length.abs().ceil_div(10)
  "{hundredths / 100}.{(hundredths % 100).zero_pad(2)} mm"
}

pub fn percent(tension: Permille) -> Int {
  if tension < perfect_tension { tension / 10 } else { tension.ceil_div(10) }
}

pub fn sideways(length: Microns) -> Text { with_direction(length, "left", "right") }

pub fn radial(length: Microns) -> Text { with_direction(length, "high", "low") }

fn with_direction(length: Microns, positive: Str, negative: Str) -> Text {
  if length == 0 { return millimeters(0) }
  "{millimeters(length)} {if length > 0 { positive } else { negative }}"
}

pub fn gauge_reading(wheel: Wheel, spoke: Spoke, is_brief: Bool = false) -> Text {
  (wobble, hop) = (sideways(wheel.wobble(spoke)), radial(wheel.hop(spoke)))
  share = percent(wheel.tension(spoke))
  if is_brief { return "{wobble} · {hop} · {share}%" }

  kgf = (share * target_kgf(wheel.hub, side_of(spoke)) + 50) / 100
  "wobble {wobble} · hop {hop} · tension {share}% ({kgf} kgf)"
}

// Names the spoke where a measurement is largest, unless it's zero all the way around.
pub fn worst(measure: fn(Spoke) -> Microns) -> Text {
  spoke = all_spokes.max_by(at => measure(at).abs()) else panic("a wheel has spokes")
  if measure(spoke) == 0 { return millimeters(0) }
  "{millimeters(measure(spoke))} at {spoke_name(spoke)}"
}

pub fn target_tension(hub: Hub) -> Text {
  (left, right) = (target_kgf(hub, :left), target_kgf(hub, :right))
  if left == right { "{left} kgf" } else { "{left} kgf L, {right} kgf R" }
}

// The lowest tension and the highest, as percentages.
pub fn tension_range(wheel: Wheel) -> (Int, Int) {
  percents = all_spokes.map(spoke => percent(wheel.tension(spoke)))
  (some(low), some(high)) = (percents.min(), percents.max()) else panic("a wheel has spokes")
  (low, high)
}

pub fn tension_spread(wheel: Wheel) -> Text {
  (low, high) = tension_range(wheel)
  if low == high { "{low}%" } else { "{low}% to {high}%" }
}

// Why a wheel passes or fails. All five reasons together fit on a line of 80 columns.
pub fn reasons(wheel: Wheel) -> Text {
  found = faults(wheel)
  if found.is_empty() { return "straight, round, centered and safely tight" }

  listed = found.map(fault => reason(wheel, fault)).join(", ")
  is_rim_true = found.all(fault => fault is :slack | :overtight)
  if is_rim_true { "{listed}, though the rim is true" } else { listed }
}

fn reason(wheel: Wheel, fault: Fault) -> Text {
  match fault {
    :slack => "{spokes_where(spoke => is_slack(wheel, spoke))} dangerously slack"
    :overtight => "{spokes_where(spoke => is_overtight(wheel, spoke))} overtight"
    :wobble => "wobble"
    :hop => "hop"
    :off_center => "off center"
  }
}

fn spokes_where(is_counted: fn(Spoke) -> Bool) -> Text {
  all_spokes.count(spoke => is_counted(spoke)).with_noun("spoke")
}

const hand_in_prompt = "Press h to hand this in."

pub fn message(app: App) -> Text {
  if app.refused is some(turn) and app.message is not :advice(_) { return refusal_text(turn) }

  match app.message {
    :briefing => if passes(app.wheel()) { what_next(app) } else { briefing(app) }
    :advice(advice) => advice_text(app, advice)
    :no_advice_needed =>
      "Coach: this wheel passes, so there's nothing that you have to turn.\n" + hand_in_prompt
    :advice_followed(before) => if passes(app.wheel()) {
      what_next(app)
    } else {
      followed_text(app, before)
    }
  }
}

fn refusal_text(turn: Turn) -> Text {
  match turn.direction {
    :tighten => "{spoke_name(turn.spoke)} won't go any tighter. Its nipple would strip."
    :loosen => "{spoke_name(turn.spoke)} won't go any looser. Its nipple would fall off."
  }
}

const at_the_start = "At the start (press c for advice now):"

// A job's briefing says nothing of what's wrong, so it holds for any wheel.
fn briefing(app: App) -> Text {
  :lesson(lesson) = app.exercise else return app.exercise.briefing()
  if lesson.would_mislead(app.wheel()) {
    "This wheel has a fault that it didn't start with. Press c for the coach, or R to start again."
  } else if app.wheel() != app.work.start {
    "{at_the_start}\n{lesson.briefing()}"
  } else {
    lesson.briefing()
  }
}

// Whether the message may take a third row of 80 columns.
pub fn is_long(app: App) -> Bool {
  not app.cost().is_nothing() or message(app).starts_with(at_the_start)
}

pub fn error_text(wheel: Wheel) -> Text { score.error(wheel).with_commas() }

fn advice_text(app: App, advice: Advice) -> Text {
  proved require app.message == :advice(advice)

  // With a warning above it, the smallest screens have no row for a refusal as well as the prompt.
  last_line = if app.refused is some(turn) {
    refusal_text(turn)
  } else {
    advice_prompt(app, advice)
  }

  "Coach: {advice.turn.direction.name} {spoke_name(advice.turn.spoke)} a quarter turn, "
    + "mainly for the {advice.main_benefit(app.wheel()).name}.\n{last_line}"
}

fn advice_prompt(app: App, advice: Advice) -> Text {
  (wheel, turn) = (app.wheel(), advice.turn)
  key = if turn.direction is :tighten { "t" } else { "l" }

  // The key would turn some other spoke if the apprentice has moved the wheel since asking.
  is_at_gauge = app.rotation.spoke == turn.spoke and not app.rotation.is_spinning
  prompt = if is_at_gauge {
    "Press {key}"
  } else {
    "Stop at {spoke_name(turn.spoke)} and press {key}"
  }

  "{prompt}, and the error will fall from {error_text(wheel)} to {error_text(advice.outcome)}."
}

// The line that goes above advice that has a cost.
pub fn warning(app: App) -> Text? {
  cost = app.cost()
  if app.message is not :advice(_) or cost.is_nothing() { return none }
  warning_text(app.wheel(), cost)
}

// The longest fits in one row of 80 columns, or two of 40.
fn warning_text(wheel: Wheel, cost: Cost) -> Text { "Warning: expect {cost_text(wheel, cost)}." }

fn followed_text(app: App, before: Wheel) -> Text {
  (wheel, cost) = (app.wheel(), app.cost())
  fall = "The error fell from {error_text(before)} to {error_text(wheel)}."
  prompt = "Carry on, or press c to ask again."
  if cost.is_nothing() { return "Coach: good. {fall}\n{prompt}" }
  "Coach: the cost was as expected: {cost_text(wheel, cost, verb: "went ")}.\n{fall} {prompt}"
}

// A list such as "L11 L15 slack, R12 overtight, wobble".
fn cost_text(wheel: Wheel, cost: Cost, verb: Str = "") -> Text {
  var items = List<Text>()
  if not cost.slack.is_empty() { items.push("{names(cost.slack)} {verb}slack") }
  if not cost.overtight.is_empty() { items.push("{names(cost.overtight)} {verb}overtight") }
  for fault in cost.rim { items.push(reason(wheel, fault)) }
  items.join(", ")
}

fn names(spokes: [Spoke]) -> Text { spokes.map(spoke => spoke_name(spoke)).join(" ") }

fn what_next(app: App) -> Text {
  :lesson(lesson) = app.exercise else {
    onward = if app.exercise.next() is none { "" } else { " Press n for the next job." }
    return "{praise(app.wheel())}\n{hand_in_prompt}{onward}"
  }

  unfinished = Lesson.all.first_where(other => not passes(app.wheel_for(other)))
    else return "Every wheel is ready to ride. You've finished your apprenticeship!\n"
      + "{hand_in_prompt} Press j for a customer's wheel."

  step = if lesson.next() is some(next) {
    "n for the next lesson: {next.title}"
  } else {
    "{Int(unfinished) + 1} to go back and finish: {unfinished.title}"
  }

  "{praise(app.wheel())}\nPress {step}. {hand_in_prompt}"
}

fn praise(wheel: Wheel) -> Text {
  if score.error(wheel) == 0 { return "This wheel is ready to ride. It's perfect." }
  "This wheel is ready to ride. For a perfect one, chase the error down to 0."
}

// What's printed at the end: a line for each wheel that was handed in.
pub fn results(app: App) -> List<Text> {
  app.cards.entry_list().sorted_by(entry => entry.key.sort_key()).map(entry => {
    (card, work) = (entry.value, entry.value.work)
    "{entry.key.label()}: {card.grade_title()}, turns {work.turns}, hints {work.hints}"
  })
}

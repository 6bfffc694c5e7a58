// The coach. It tries every safe quarter turn on a copy of the wheel, and goes by what the gauges
// would read, so it knows nothing that the apprentice couldn't find out.
import ./coach_proof/never_stuck { has_no_good_turn, is_good_turn }
import ./harm { harm_of, is_too_far }
import ./inspection { passes }
import ./score { Measure, described_error, error, error_part, excess, squares }
import ./wheel { Direction, Turn, Wheel, spoke_count }

pub data Advice {
  turn: Turn,
  // The wheel that the turn would give.
  outcome: Wheel,
}

// The turn can be made, and it lowers the error.
pub spec fn Advice.helps(self, wheel: Wheel) -> Bool {
  wheel.turned(@turn) == some(@outcome) and described_error(@outcome) < described_error(wheel)
}

// The turn doesn't loosen a slack spoke, or tighten an overtight one.
pub spec fn Advice.is_safe(self, wheel: Wheel) -> Bool {
  match @turn.direction {
    :loosen => wheel.tension(@turn.spoke) >= 800
    :tighten => wheel.tension(@turn.spoke) <= 1200
  }
}

// No safe turn that lowers the error does less harm.
pub spec fn Advice.does_least_harm(self, wheel: Wheel) -> Bool {
  opaque

  every other: Turn {
    if is_good_turn(wheel, other) and wheel.turned(other) is some(after) {
      harm_of(wheel, @turn, @outcome).severity <= harm_of(wheel, other, after).severity
    }
  }
}

// Returns a quarter turn that lowers the error, or none if the wheel needs no more work.
pub fn advise(wheel: Wheel) -> Advice? {
  // **Advice helps.**
  claim if result is some(advice) { advice.helps(wheel) }

  // **Advice is safe.**
  claim if result is some(advice) { advice.is_safe(wheel) }

  // **Advice does no needless harm.**
  claim if result is some(advice) { advice.does_least_harm(wheel) }

  // **Never stuck.** The coach leaves a finished wheel alone, and has advice for every other.
  claim (result is none) == passes(wheel)
  claim never panics
  claim terminates

  if passes(wheel) { return none }

  helpful = helpful_turns(wheel)
  proof if helpful.is_empty() { never_stuck.wheel_with_no_good_turn_passes(wheel) }

  // Among the least harmful, mending what's out of tolerance comes before polishing what passes.
  least_harmful(wheel, helpful).min_by(advice => (excess(advice.outcome), error(advice.outcome)))
}

// **Following the coach ends in a pass,** from any wheel. Returns the wheel that it ends with,
// and how many turns that took.
pub fn after_all_advice(start: Wheel) -> (Wheel, Int) {
  claim passes(result.0)
  claim (result.1 == 0) == passes(start)
  claim never panics
  claim terminates

  // Each turn takes at least a point off the error, so their count can't overflow.
  proof score.error_fits_an_int(start)
  var wheel = start, turns = 0
  while advise(wheel) is some(advice) {
    invariant 0 <= turns <= described_error(start) - described_error(wheel)
    decreases described_error(wheel)

    (wheel, turns) = (advice.outcome, turns + 1)
  }

  (wheel, turns)
}

pub fn turns_to_pass(start: Wheel) -> Int { after_all_advice(start).1 }

// Returns advice to make this turn, if it's safe and it lowers the error.
fn try_turn(wheel: Wheel, turn: Turn, present_error: Int) -> Advice? {
  proved require present_error == described_error(wheel)

  claim (result is not none) == is_good_turn(wheel, turn)
  claim if result is some(advice) { advice.turn == turn and advice.helps(wheel) }

  // Such a turn can straighten the rim, but it's a bad habit to teach.
  if is_too_far(wheel, turn) { return none }
  outcome = try wheel.turned(turn)
  if error(outcome) < present_error { Advice { turn, outcome } } else { none }
}

spec fn has_every_good_turn(wheel: Wheel, choices: [Advice]) -> Bool {
  opaque

  every turn: Turn {
    if is_good_turn(wheel, turn) {
      any advice in choices { advice.turn == turn }
    }
  }
}

fn helpful_turns(wheel: Wheel) -> List<Advice> {
  claim every advice in result { advice.helps(wheel) and not is_too_far(wheel, advice.turn) }
  claim if result.is_empty() { has_no_good_turn(wheel) }
  claim has_every_good_turn(wheel, result)

  present_error = error(wheel)
  var helpful = List<Advice>()
  for spoke in 0..spoke_count {
    invariant every turn: Turn {
      if turn.spoke < spoke and is_good_turn(wheel, turn) {
        any advice in helpful { advice.turn == turn }
      }
    }

    if try_turn(wheel, Turn { spoke, direction: :tighten }, present_error) is some(advice) {
      helpful.push(advice)
    }

    if try_turn(wheel, Turn { spoke, direction: :loosen }, present_error) is some(advice) {
      helpful.push(advice)
    }
  }

  helpful
}

fn least_harmful(wheel: Wheel, choices: [Advice]) -> List<Advice> {
  proved require has_every_good_turn(wheel, choices)
  proved require every advice in choices { advice.helps(wheel) }

  claim every advice in result { choices.has(advice) and advice.does_least_harm(wheel) }
  claim result.is_empty() == choices.is_empty()

  gentlest = choices.min_by(advice => advice.severity(wheel)) else return []
  least = gentlest.severity(wheel)
  choices.filter(advice => advice.severity(wheel) == least)
}

fn Advice.severity(self, wheel: Wheel) -> Int { harm_of(wheel, @turn, @outcome).severity }

// Returns the measurement that the advice is mainly for. Of those whose part of the error falls,
// it's the one that comes furthest toward its tolerance, or else the one whose part falls most.
pub fn Advice.main_benefit(self, wheel: Wheel) -> Measure {
  proved require @helps(wheel)

  // **The named measurement gains.**
  claim error_part(@outcome, result) < error_part(wheel, result)
  claim never panics

  gaining = Measure.all.filter(measure => @gain(wheel, measure) > 0)
  gaining.max_by(measure => (@gain(wheel, measure, measure.tolerance), @gain(wheel, measure)))
    else panic("the error falls, so one of its parts does")
}

fn Advice.gain(self, wheel: Wheel, measure: Measure, allowance: Size = 0) -> Int {
  squares(wheel, measure, allowance) - squares(@outcome, measure, allowance)
}

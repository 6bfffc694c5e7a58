// The coach. It tries every quarter turn on a copy of the wheel, and goes by what the gauges would
// read, so it knows nothing that the apprentice couldn't find out.
import ./inspection { is_overtight, is_slack, passes }
import ./score { Measure, described_error, error, error_part, exact_error, excess, squares }
import ./wheel { Direction, Turn, Wheel, spoke_count }

pub data Advice {
  turn: Turn,
  // The wheel that the turn would give.
  outcome: Wheel,
}

// The turn can be made, and it lowers the error.
pub spec fn Advice.helps(self, wheel: Wheel) -> Bool {
  wheel.turned(@turn) == some(@outcome) and described_error(@outcome) < described_error(wheel)
}

// Returns a quarter turn that lowers the error, or none if the wheel needs no more work.
pub fn advise(wheel: Wheel) -> Advice? {
  // **Advice helps.**
  claim if result is some(advice) { advice.helps(wheel) }

  // The coach never spoils a finished wheel, and never calls a failing one finished.
  claim (result is none) == passes(wheel)

  if passes(wheel) { return none }

  // Safety comes first, and then what's out of tolerance, so that the coach doesn't polish a trace
  // that already passes.
  best = helpful_turns(wheel).min_by(advice => {
    (is_risky(wheel, advice.turn), excess(advice.outcome), error(advice.outcome))
  })

  best else panic("some turn helps every failing wheel, as coach.tests works out")
}

// Such a turn can straighten the rim, but it's a bad habit to teach.
fn is_risky(wheel: Wheel, turn: Turn) -> Bool {
  match turn.direction {
    :loosen => is_slack(wheel, turn.spoke)
    :tighten => is_overtight(wheel, turn.spoke)
  }
}

fn helpful_turns(wheel: Wheel) -> List<Advice> {
  claim every advice in result { advice.helps(wheel) }

  present_error = error(wheel)
  var helpful = List<Advice>()
  for spoke in 0..spoke_count {
    for direction in Direction.all {
      turn = Turn { spoke, direction }
      if wheel.turned(turn) is some(outcome) and error(outcome) < present_error {
        helpful.push(Advice { turn, outcome })
      }
    }
  }

  helpful
}

// Returns the measurement that the advice is mainly for. Of those whose part of the error falls,
// it's the one that comes furthest toward its tolerance, or else the one whose part falls most.
pub fn Advice.main_benefit(self, wheel: Wheel) -> Measure {
  proved require @helps(wheel)

  // **The named measurement gains.**
  claim error_part(@outcome, result) < error_part(wheel, result)
  claim never panics

  gaining = Measure.all.filter(measure => @gain(wheel, measure) > 0)
  prove any measure in Measure.all { @gain(wheel, measure) > 0 } by {
    prove exact_error(@outcome) < exact_error(wheel)
    prove @gain(wheel, :wobble) > 0
      or @gain(wheel, :hop) > 0
      or @gain(wheel, :centering) > 0
      or @gain(wheel, :tension) > 0
  }

  gaining.max_by(measure => (@gain(wheel, measure, measure.tolerance), @gain(wheel, measure)))
    else panic("the error falls, so one of its parts does")
}

fn Advice.gain(self, wheel: Wheel, measure: Measure, allowance: Size = 0) -> Int {
  squares(wheel, measure, allowance) - squares(@outcome, measure, allowance)
}

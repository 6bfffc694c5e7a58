// The coach. It tries every quarter turn on a copy of the wheel, and goes by what the gauges would
// read, so it knows nothing that the apprentice couldn't find out.
import ./inspection { is_overtight, is_slack, passes }
import ./score { Measure, error, excess, squares }
import ./wheel { Direction, Turn, Wheel, spoke_count }

pub data Advice {
  turn: Turn,
  // The wheel that the turn would give.
  outcome: Wheel,
}

// Returns a quarter turn that lowers the error, or none if the wheel needs no more work.
pub fn advise(wheel: Wheel) -> Advice? {
  // **Advice helps.** The turn can be made, and it lowers the error.
  claim if result is some(advice) {
    wheel.turned(advice.turn) == some(advice.outcome) and error(advice.outcome) < error(wheel)
  }

  // The coach never spoils a finished wheel, and never calls a failing one finished.
  claim (result is none) == passes(wheel)

  if passes(wheel) { return none }

  // Safety comes first, and then what's out of tolerance, so that the coach doesn't polish a trace
  // that already passes.
  best = helpful_turns(wheel).min_by(advice => {
    (is_risky(wheel, advice.turn), excess(advice.outcome), error(advice.outcome))
  })

  best else panic("some turn helps every failing wheel, as coach.tests works out")
}

// Such a turn can straighten the rim, but it's a bad habit to teach.
fn is_risky(wheel: Wheel, turn: Turn) -> Bool {
  match turn.direction {
    :loosen => is_slack(wheel, turn.spoke)
    :tighten => is_overtight(wheel, turn.spoke)
  }
}

fn helpful_turns(wheel: Wheel) -> List<Advice> {
  claim every advice in result {
    wheel.turned(advice.turn) == some(advice.outcome) and error(advice.outcome) < error(wheel)
  }

  present_error = error(wheel)
  var helpful = List<Advice>()
  for spoke in 0..spoke_count {
    for direction in Direction.all {
      turn = Turn { spoke, direction }
      if wheel.turned(turn) is some(outcome) and error(outcome) < present_error {
        helpful.push(Advice { turn, outcome })
      }
    }
  }

  helpful
}

// Returns the measurement that gains most from the advice.
pub fn Advice.main_benefit(self, wheel: Wheel) -> Measure {
  Measure.all.max_by(measure => {
    out_of_tolerance =
      squares(wheel, measure, measure.tolerance) - squares(@outcome, measure, measure.tolerance)
    (out_of_tolerance, squares(wheel, measure) - squares(@outcome, measure))
  }) else panic("there are measures")
}

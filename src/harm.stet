// What a quarter turn spoils. Even one that lowers the error can take a reading out of tolerance.
import ./inspection { Fault, has_fault, is_overtight, is_slack }
import ./wheel { Turn, Wheel }

pub table Harm      | severity: Int {
  harmless          | 0
  new_rim_fault     | 1
  new_tension_fault | 2
  turned_too_far    | 3
}

// Returns the worst thing that a turn did to a wheel.
pub fn harm_of(before: Wheel, turn: Turn, after: Wheel) -> Harm {
  claim (result is :turned_too_far) == match turn.direction {
    :loosen => after.tension(turn.spoke) < 800
    :tighten => after.tension(turn.spoke) > 1200
  }

  claim if result is not :turned_too_far {
    (result is :harmless) == every fault: Fault { not is_new(fault, before, after) }
  }

  claim if result is not :turned_too_far {
    (result is :new_tension_fault)
      == (is_new(:slack, before, after) or is_new(:overtight, before, after))
  }

  if is_too_far(after, turn) {
    :turned_too_far
  } else if is_new(:slack, before, after) or is_new(:overtight, before, after) {
    :new_tension_fault
  } else if Fault.all.any(fault => is_new(fault, before, after)) {
    :new_rim_fault
  } else {
    :harmless
  }
}

// Whether the turn's spoke is out of tolerance, in the direction that the turn takes it.
pub fn is_too_far(wheel: Wheel, turn: Turn) -> Bool {
  match turn.direction {
    :loosen => is_slack(wheel, turn.spoke)
    :tighten => is_overtight(wheel, turn.spoke)
  }
}

fn is_new(fault: Fault, before: Wheel, after: Wheel) -> Bool {
  has_fault(after, fault) and not has_fault(before, fault)
}

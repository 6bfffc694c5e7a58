// What a quarter turn spoils. Even one that lowers the error can take a reading out of tolerance.
import ./inspection {
  Fault, faults, has_fault, is_newly_overtight, is_newly_slack, is_overtight, is_slack,
}
import ./wheel { Spoke, Turn, Wheel, all_spokes }

pub table Harm      | severity: Int {
  harmless          | 0
  new_rim_fault     | 1
  new_tension_fault | 2
  turned_too_far    | 3
}

// Returns the worst thing that a turn did to a wheel.
pub fn harm_of(before: Wheel, turn: Turn, after: Wheel) -> Harm {
  claim (result is :turned_too_far) == match turn.direction {
    :loosen => after.tension(turn.spoke) < 800
    :tighten => after.tension(turn.spoke) > 1200
  }

  claim if result is not :turned_too_far {
    (result is :harmless) == every fault: Fault { not is_new(fault, before, after) }
  }

  claim if result is not :turned_too_far {
    (result is :new_tension_fault)
      == (is_new(:slack, before, after) or is_new(:overtight, before, after))
  }

  if is_too_far(after, turn) {
    :turned_too_far
  } else if is_new(:slack, before, after) or is_new(:overtight, before, after) {
    :new_tension_fault
  } else if Fault.all.any(fault => is_new(fault, before, after)) {
    :new_rim_fault
  } else {
    :harmless
  }
}

// Whether the turn's spoke is out of tolerance, in the direction that the turn takes it.
pub fn is_too_far(wheel: Wheel, turn: Turn) -> Bool {
  match turn.direction {
    :loosen => is_slack(wheel, turn.spoke)
    :tighten => is_overtight(wheel, turn.spoke)
  }
}

// What a turn takes out of tolerance, which the apprentice is warned of. A Harm only ranks turns,
// and overlooks one more slack spoke on a wheel that already has some. This lists every one.
pub data Cost { slack: List<Spoke> = [], overtight: List<Spoke> = [], rim: List<Fault> = [] }

pub fn Cost.is_nothing(self) -> Bool {
  @slack.is_empty() and @overtight.is_empty() and @rim.is_empty()
}

// It has all that went out of tolerance between these two wheels, and nothing else.
pub spec fn Cost.is_exact(self, before: Wheel, after: Wheel) -> Bool {
  (every spoke: Spoke {
    @slack.has(spoke) == (after.tension(spoke) < 800 <= before.tension(spoke))
      and @overtight.has(spoke) == (before.tension(spoke) <= 1200 < after.tension(spoke))
  })
    and every fault: Fault {
      @rim.has(fault)
        == (fault is :wobble | :hop | :off_center
          and faults(after).has(fault)
          and not faults(before).has(fault))
    }
}

pub fn cost_of(before: Wheel, after: Wheel) -> Cost {
  claim result.is_exact(before, after)

  // **No surprises.** If there's nothing to warn of, the verdict gains no reason of any kind.
  claim if result.is_nothing() {
    every fault in faults(after) { faults(before).has(fault) }
  }

  Cost {
    slack: all_spokes.filter(spoke => is_newly_slack(before, after, spoke)),
    overtight: all_spokes.filter(spoke => is_newly_overtight(before, after, spoke)),
    rim: Fault.all.filter(
      fault => fault is not :slack | :overtight and is_new(fault, before, after)
    ),
  }
}

fn is_new(fault: Fault, before: Wheel, after: Wheel) -> Bool {
  has_fault(after, fault) and not has_fault(before, fault)
}

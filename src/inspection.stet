// The tolerances, and whether a wheel meets them.
import ./wheel { Microns, Permille, Side, Spoke, Wheel, all_spokes, perfect_tension, spoke_count }

// Each of these is allowed in either direction.
pub const wobble_tolerance: Microns = 300
pub const hop_tolerance: Microns = 300
pub const offset_tolerance: Microns = 500
pub const tension_tolerance: Permille = 200

// A reason to fail a wheel. Those that could hurt a rider come first.
pub type Fault = slack | overtight | wobble | hop | off_center

pub fn is_slack(wheel: Wheel, spoke: Spoke) -> Bool {
  wheel.tension(spoke) < perfect_tension - tension_tolerance
}

pub fn is_overtight(wheel: Wheel, spoke: Spoke) -> Bool {
  wheel.tension(spoke) > perfect_tension + tension_tolerance
}

pub fn is_newly_slack(before: Wheel, after: Wheel, spoke: Spoke) -> Bool {
  is_slack(after, spoke) and not is_slack(before, spoke)
}

pub fn is_newly_overtight(before: Wheel, after: Wheel, spoke: Spoke) -> Bool {
  is_overtight(after, spoke) and not is_overtight(before, spoke)
}

// The side of the hub that the rim is too far toward, or none if its centering passes.
pub fn off_center_side(wheel: Wheel) -> Side? {
  offset = wheel.offset()
  if offset > offset_tolerance { :left } else if offset < -offset_tolerance { :right } else { none }
}

pub fn has_fault(wheel: Wheel, fault: Fault) -> Bool {
  match fault {
    :slack => all_spokes.any(spoke => is_slack(wheel, spoke))
    :overtight => all_spokes.any(spoke => is_overtight(wheel, spoke))
    :wobble => all_spokes.any(at => wheel.wobble(at).abs() > wobble_tolerance)
    :hop => all_spokes.any(at => wheel.hop(at).abs() > hop_tolerance)
    :off_center => wheel.offset().abs() > offset_tolerance
  }
}

pub fn faults(wheel: Wheel) -> List<Fault> {
  // **Reasons.** Every true reason is given, and no other.
  claim result.has(:slack) == any spoke in all_spokes { wheel.tension(spoke) < 800 }
  claim result.has(:overtight) == any spoke in all_spokes { wheel.tension(spoke) > 1200 }
  claim result.has(:wobble) == any at in all_spokes { not -300 <= wheel.wobble(at) <= 300 }
  claim result.has(:hop) == any at in all_spokes { not -300 <= wheel.hop(at) <= 300 }
  claim result.has(:off_center) == not -500 <= wheel.offset() <= 500

  Fault.all.filter(fault => has_fault(wheel, fault))
}

pub fn passes(wheel: Wheel) -> Bool {
  // **Passing.** A wheel passes exactly when all four measurements are within tolerance.
  claim result
    == (-500 <= wheel.offset() <= 500 and every at in 0..spoke_count {
      -300 <= wheel.wobble(at) <= 300
        and -300 <= wheel.hop(at) <= 300
        and 800 <= wheel.tension(at) <= 1200
    })

  // However straight the rim is, nobody rides away on a nipple that's two whole turns loose.
  claim if result {
    every spoke in 0..spoke_count { wheel.nipples[spoke] > -8 }
  }

  faults(wheel).is_empty()
}

// How fine a wheel is, beyond whether it passes.
import ./inspection { hop_tolerance, offset_tolerance, passes, tension_tolerance, wobble_tolerance }
import ./score { Measure, deviation }
import ./wheel { Wheel, all_spokes, spoke_count }

// From the lowest up. Each limit is allowed in either direction. A wheel with no grade is a Fail.
pub table Grade | title: Str  | wobble: Int      | hop: Int      | centering: Int   | tension: Int {
  pass          | "Pass"      | wobble_tolerance | hop_tolerance | offset_tolerance | tension_tolerance
  good          | "Good"      | 200              | 200           | 300              | 150
  excellent     | "Excellent" | 100              | 100           | 150              | 100
}

pub fn Grade.limit(self, measure: Measure) -> Int {
  match measure {
    :wobble => @wobble
    :hop => @hop
    :centering => @centering
    :tension => @tension
  }
}

// The limits as README.md gives them.
spec fn is_met(wheel: Wheel, grade: Grade, measure: Measure) -> Bool {
  (rim, offset, least, most) = match grade {
    :pass => (300, 500, 800, 1200)
    :good => (200, 300, 850, 1150)
    :excellent => (100, 150, 900, 1100)
  }

  match measure {
    :wobble => every at in 0..spoke_count { -rim <= wheel.wobble(at) <= rim }
    :hop => every at in 0..spoke_count { -rim <= wheel.hop(at) <= rim }
    :centering => -offset <= wheel.offset() <= offset
    :tension => every at in 0..spoke_count { least <= wheel.tension(at) <= most }
  }
}

spec fn deserves(wheel: Wheel, grade: Grade) -> Bool {
  is_met(wheel, grade, :wobble)
    and is_met(wheel, grade, :hop)
    and is_met(wheel, grade, :centering)
    and is_met(wheel, grade, :tension)
}

// The measurements that keep a wheel from a grade.
pub fn misses(wheel: Wheel, grade: Grade) -> List<Measure> {
  claim every measure: Measure { result.has(measure) == not is_met(wheel, grade, measure) }

  Measure.all.filter(measure => {
    all_spokes.any(at => deviation(wheel, measure, at).abs() > grade.limit(measure))
  })
}

// Returns none for a Fail.
pub fn grade_of(wheel: Wheel) -> Grade? {
  // **The grade** is the best one whose four limits are all met.
  claim if result is some(grade) { deserves(wheel, grade) }
  claim every other: Grade {
    if deserves(wheel, other) { result is some(grade) and Int(grade) >= Int(other) }
  }

  // A card never disagrees with the verdict.
  claim (result is not none) == passes(wheel)

  Grade.all.last_where(grade => misses(wheel, grade).is_empty())
}

pub table next_up(grade: Grade?) -> Grade? {
  none             => :pass
  some(:pass)      => :good
  some(:good)      => :excellent
  some(:excellent) => none
}

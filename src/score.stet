// How far a wheel is from perfect, as one number that covers all four measurements.
import ./inspection { hop_tolerance, offset_tolerance, tension_tolerance, wobble_tolerance }
import ./wheel { Spoke, Wheel, all_spokes, perfect_tension }

// A weight scales a reading so that its tolerance comes to 3,000. Tension's comes to twice that. If
// it didn't, the wobble from one turn could outweigh its tension, and the coach would have no
// advice for some slack wheels. coach.tests checks that for any change to these numbers.
pub table Measure | tolerance: Int    | weight: Int {
  wobble          | wobble_tolerance  | 10
  hop             | hop_tolerance     | 10
  centering       | offset_tolerance  | 6
  tension         | tension_tolerance | 30
}

// So a wobble that's right at its tolerance costs 10 points at each spoke.
pub const squares_per_point = 900_000

// How far a measurement at one spoke is from perfect.
pub fn deviation(wheel: Wheel, measure: Measure, at: Spoke) -> Int {
  match measure {
    :wobble => wheel.wobble(at)
    :hop => wheel.hop(at)
    :centering => wheel.offset()
    :tension => wheel.tension(at) - perfect_tension
  }
}

// Adds up the squares of one measurement's weighted deviations, after forgiving `allowance` of
// each.
pub fn squares(wheel: Wheel, measure: Measure, allowance: Int = 0) -> Int {
  all_spokes.sum(at => {
    weighted = max(deviation(wheel, measure, at).abs() - allowance, 0) * measure.weight
    weighted * weighted
  })
}

// The error that the screen shows, in points.
pub fn error(wheel: Wheel) -> Int {
  Measure.all.sum(measure => squares(wheel, measure)) / squares_per_point
}

// Like the error, but it counts only what's out of tolerance, and isn't scaled to points.
pub fn excess(wheel: Wheel) -> Int {
  Measure.all.sum(measure => squares(wheel, measure, measure.tolerance))
}

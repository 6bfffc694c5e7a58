// How far a wheel is from perfect, as one number that covers all four measurements.
import ./inspection { hop_tolerance, offset_tolerance, tension_tolerance, wobble_tolerance }
import ./wheel { Spoke, Wheel, all_spokes, largest_reading, perfect_tension, spoke_count }

// A weight scales a reading so that its tolerance comes to 3,000. Tension's comes to twice that. If
// it didn't, the wobble from one turn could outweigh its tension, and the coach would have no
// advice for some slack wheels. The build checks that for any change to these numbers.
pub table Measure | tolerance: Int    | weight: Int {
  wobble          | wobble_tolerance  | 10
  hop             | hop_tolerance     | 10
  centering       | offset_tolerance  | 6
  tension         | tension_tolerance | 30
}

// So a wobble that's right at its tolerance costs 10 points at each spoke.
pub const squares_per_point = 900_000

const largest_square = 900 * largest_reading * largest_reading

// How far a measurement at one spoke is from perfect.
pub fn deviation(wheel: Wheel, measure: Measure, at: Spoke) -> Int {
  match measure {
    :wobble => wheel.wobble(at)
    :hop => wheel.hop(at)
    :centering => wheel.offset()
    :tension => wheel.tension(at) - perfect_tension
  }
}

pub spec fn square(number: Int) -> Int {
  opaque

  claim result >= 0

  number * number
}

// A measurement at one spoke as README.md describes it, which is as a share of its tolerance, with
// tension's doubled. It's in 3,000ths, which makes every share a whole number.
pub spec fn share(wheel: Wheel, measure: Measure, at: Spoke) -> Int {
  opaque

  match measure {
    :wobble => wheel.wobble(at) * 3000 / 300
    :hop => wheel.hop(at) * 3000 / 300
    :centering => wheel.offset() * 3000 / 500
    :tension => 2 * (wheel.tension(at) - 1000) * 3000 / 200
  }
}

// What one measurement adds to the error, before that's scaled and rounded.
pub spec fn error_part(wheel: Wheel, measure: Measure) -> Int {
  all_spokes.sum(at => square(share(wheel, measure, at)))
}

pub spec fn exact_error(wheel: Wheel) -> Int {
  error_part(wheel, :wobble)
    + error_part(wheel, :hop)
    + error_part(wheel, :centering)
    + error_part(wheel, :tension)
}

// Ten times the sum of the squares of all the shares, rounded down.
pub spec fn described_error(wheel: Wheel) -> Int { 10 * exact_error(wheel) / (3000 * 3000) }

// Adds up the squares of one measurement's weighted deviations, after forgiving `allowance` of
// each.
pub fn squares(wheel: Wheel, measure: Measure, allowance: Size = 0) -> Int {
  claim if allowance == 0 { result == error_part(wheel, measure) }
  claim 0 <= result <= spoke_count * largest_square
  claim never panics

  all_spokes.sum(at => weighted_square(wheel, measure, at, allowance))
}

fn weighted_square(wheel: Wheel, measure: Measure, at: Spoke, allowance: Size) -> Int {
  claim if allowance == 0 { result == square(share(wheel, measure, at)) }
  claim 0 <= result <= largest_square
  claim never panics

  weighted = max(deviation(wheel, measure, at).abs() - allowance, 0) * measure.weight
  prove 0 <= weighted <= 30 * largest_reading
  weighted * weighted
}

// The error that the screen shows, in points.
pub fn error(wheel: Wheel) -> Int {
  // **The error** is the one that README.md describes.
  claim result == described_error(wheel)
  claim result >= 0
  claim never panics

  Measure.all.sum(measure => squares(wheel, measure)) / squares_per_point
}

pub proof fn error_fits_an_int(wheel: Wheel) {
  claim 0 <= described_error(wheel) <= Int.max_value()

  // The prover can find the last three by itself, but the error has all four parts.
  part_is_bounded(wheel, :wobble)
  part_is_bounded(wheel, :hop)
  part_is_bounded(wheel, :centering)
  part_is_bounded(wheel, :tension)
}

proof fn part_is_bounded(wheel: Wheel, measure: Measure) {
  claim 0 <= error_part(wheel, measure) <= spoke_count * largest_square

  prove every at in all_spokes { square(share(wheel, measure, at)) <= largest_square } by {
    prove share(wheel, measure, at).abs() <= 30 * largest_reading
  }
}

// Like the error, but it counts only what's out of tolerance, and isn't scaled to points.
pub fn excess(wheel: Wheel) -> Int {
  Measure.all.sum(measure => squares(wheel, measure, measure.tolerance))
}

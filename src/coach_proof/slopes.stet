// How a quarter turn changes the error, on any wheel.
//
// Each share of a tolerance is linear in the nipples, so the exact error is a bowl. A turn changes
// it by that spoke's coupling with itself, plus or minus twice the bowl's slope along that nipple.
import ../score { Measure, deviation, error_part, exact_error, share }
import ../wheel {
  Hub, Spoke, Turn, Wheel, all_spokes, hop_per_turn, offset_per_turn, perfect_tension,
  tension_is_linear, tension_per_turn, wobble_per_turn,
}
import ./sums

// What a quarter turn tighter of `spoke` adds to the share at `at`.
pub spec fn effect(hub: Hub, measure: Measure, at: Spoke, spoke: Spoke) -> Int {
  opaque

  measure.weight * per_turn(hub, measure, at, spoke)
}

// The same, for code.
pub fn effect_of(hub: Hub, measure: Measure, at: Spoke, spoke: Spoke) -> Int {
  claim result == effect(hub, measure, at, spoke)

  measure.weight * per_turn(hub, measure, at, spoke)
}

// What the turn adds to the reading there.
fn per_turn(hub: Hub, measure: Measure, at: Spoke, spoke: Spoke) -> Int {
  match measure {
    :wobble => wobble_per_turn(hub, spoke, at)
    :hop => hop_per_turn(spoke, at)
    :centering => offset_per_turn(hub, spoke)
    :tension => tension_per_turn(spoke, at)
  }
}

proof fn deviations_are_linear(wheel: Wheel, measure: Measure, at: Spoke) {
  claim deviation(wheel, measure, at)
    == all_spokes.sum(spoke => wheel.nipples[spoke] * per_turn(wheel.hub, measure, at, spoke))

  if measure is :wobble {
    sum_same(
      all_spokes,
      spoke => wheel.nipples[spoke] * per_turn(wheel.hub, measure, at, spoke),
      spoke => wheel.nipples[spoke] * wobble_per_turn(wheel.hub, spoke, at),
    )
  } else if measure is :hop {
    sum_same(
      all_spokes,
      spoke => wheel.nipples[spoke] * per_turn(wheel.hub, measure, at, spoke),
      spoke => wheel.nipples[spoke] * hop_per_turn(spoke, at),
    )
  } else if measure is :centering {
    sum_same(
      all_spokes,
      spoke => wheel.nipples[spoke] * per_turn(wheel.hub, measure, at, spoke),
      spoke => wheel.nipples[spoke] * offset_per_turn(wheel.hub, spoke),
    )
  } else {
    tension_is_linear(wheel, at)

    // That makes it a sum like the other three.
    sum_same(
      all_spokes,
      spoke => wheel.nipples[spoke] * per_turn(wheel.hub, measure, at, spoke),
      spoke => wheel.nipples[spoke] * tension_per_turn(spoke, at),
    )
  }
}

pub proof fn shares_are_linear(wheel: Wheel, measure: Measure, at: Spoke) {
  claim share(wheel, measure, at)
    == all_spokes.sum(spoke => effect(wheel.hub, measure, at, spoke) * wheel.nipples[spoke])

  deviations_are_linear(wheel, measure, at)
  sum_scaled(
    all_spokes,
    measure.weight,
    spoke => wheel.nipples[spoke] * per_turn(wheel.hub, measure, at, spoke),
    spoke => effect(wheel.hub, measure, at, spoke) * wheel.nipples[spoke],
  )
}

pub spec fn coupling_part(hub: Hub, measure: Measure, a: Spoke, b: Spoke) -> Int {
  opaque

  all_spokes.sum(at => effect(hub, measure, at, a) * effect(hub, measure, at, b))
}

// What a quarter turn tighter of one of these spokes adds to the slope of the other.
pub spec fn coupling(hub: Hub, a: Spoke, b: Spoke) -> Int {
  opaque

  coupling_part(hub, :wobble, a, b)
    + coupling_part(hub, :hop, a, b)
    + coupling_part(hub, :centering, a, b)
    + coupling_part(hub, :tension, a, b)
}

spec fn slope_part(wheel: Wheel, measure: Measure, spoke: Spoke) -> Int {
  opaque

  all_spokes.sum(at => effect(wheel.hub, measure, at, spoke) * share(wheel, measure, at))
}

// Half the rate at which the exact error grows as this spoke is tightened.
pub spec fn slope(wheel: Wheel, spoke: Spoke) -> Int {
  opaque

  slope_part(wheel, :wobble, spoke)
    + slope_part(wheel, :hop, spoke)
    + slope_part(wheel, :centering, spoke)
    + slope_part(wheel, :tension, spoke)
}

pub proof fn slopes_are_linear(wheel: Wheel, spoke: Spoke) {
  claim slope(wheel, spoke)
    == all_spokes.sum(other => coupling(wheel.hub, spoke, other) * wheel.nipples[other])

  sums.sum_of_four(
    all_spokes,
    other => coupling(wheel.hub, spoke, other) * wheel.nipples[other],
    other => coupling_part(wheel.hub, :wobble, spoke, other) * wheel.nipples[other],
    other => coupling_part(wheel.hub, :hop, spoke, other) * wheel.nipples[other],
    other => coupling_part(wheel.hub, :centering, spoke, other) * wheel.nipples[other],
    other => coupling_part(wheel.hub, :tension, spoke, other) * wheel.nipples[other],
  )
  prove every measure in Measure.all {
    slope_part(wheel, measure, spoke) == all_spokes.sum(
      other => coupling_part(wheel.hub, measure, spoke, other) * wheel.nipples[other]
    )
  } by {
    slope_part_is_linear(wheel, measure, spoke)
  }
}

proof fn slope_part_is_linear(wheel: Wheel, measure: Measure, spoke: Spoke) {
  claim slope_part(wheel, measure, spoke) == all_spokes.sum(
    other => coupling_part(wheel.hub, measure, spoke, other) * wheel.nipples[other]
  )

  prove every at in all_spokes {
    share(wheel, measure, at)
      == all_spokes.sum(other => effect(wheel.hub, measure, at, other) * wheel.nipples[other])
  } by {
    shares_are_linear(wheel, measure, at)
  }

  sums.products_regroup(
    all_spokes,
    left: at => effect(wheel.hub, measure, at, spoke),
    matrix: (at, other) => effect(wheel.hub, measure, at, other),
    right: other => wheel.nipples[other],
    down: at => share(wheel, measure, at),
    across: other => coupling_part(wheel.hub, measure, spoke, other),
  )
}

pub proof fn turn_follows_the_slope(before: Wheel, after: Wheel, turn: Turn) {
  require before.turned(turn) == some(after)

  claim exact_error(after)
    == exact_error(before)
      + 2 * turn.direction.step * slope(before, turn.spoke)
      + coupling(before.hub, turn.spoke, turn.spoke)

  part_follows_the_slope(before, after, turn, :wobble)
  part_follows_the_slope(before, after, turn, :hop)
  part_follows_the_slope(before, after, turn, :centering)
  part_follows_the_slope(before, after, turn, :tension)
}

proof fn part_follows_the_slope(before: Wheel, after: Wheel, turn: Turn, measure: Measure) {
  require before.turned(turn) == some(after)

  claim error_part(after, measure)
    == error_part(before, measure)
      + 2 * turn.direction.step * slope_part(before, measure, turn.spoke)
      + coupling_part(before.hub, measure, turn.spoke, turn.spoke)

  prove every at in all_spokes {
    share(after, measure, at)
      == share(before, measure, at)
        + turn.direction.step * effect(before.hub, measure, at, turn.spoke)
  } by {
    share_after_turn(before, after, turn, measure, at)
  }

  sums.squares_after_step(
    all_spokes,
    at => share(before, measure, at),
    at => share(after, measure, at),
    at => effect(before.hub, measure, at, turn.spoke),
    turn.direction.step,
  )
}

proof fn share_after_turn(before: Wheel, after: Wheel, turn: Turn, measure: Measure, at: Spoke) {
  require before.turned(turn) == some(after)

  claim share(after, measure, at)
    == share(before, measure, at)
      + turn.direction.step * effect(before.hub, measure, at, turn.spoke)

  shares_are_linear(before, measure, at)
  shares_are_linear(after, measure, at)
  sum_differs_at(
    all_spokes,
    turn.spoke,
    spoke => effect(before.hub, measure, at, spoke) * before.nipples[spoke],
    spoke => effect(after.hub, measure, at, spoke) * after.nipples[spoke],
  )
}

pub proof fn own_coupling_is_not_negative(hub: Hub, spoke: Spoke) {
  claim coupling(hub, spoke, spoke) >= 0

  sums.squares_are_not_negative(all_spokes, at => effect(hub, :wobble, at, spoke))
  sums.squares_are_not_negative(all_spokes, at => effect(hub, :hop, at, spoke))
  sums.squares_are_not_negative(all_spokes, at => effect(hub, :centering, at, spoke))

  // The prover finds this last part by itself, but all four are needed.
  sums.squares_are_not_negative(all_spokes, at => effect(hub, :tension, at, spoke))
}

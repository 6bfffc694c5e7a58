// The proof that a safe turn lowers the error of every wheel that fails.
//
// Suppose that no safe turn does. Then wherever the error's slope is steep (slopes.stet), the turn
// downhill would loosen a slack spoke or tighten an overtight one. That covers the ends of the
// threads too, since a spoke is slack at one end and overtight at the other.
//
// Split each slope into a gentle part and the steepness that's left over. Each share is a mix of
// the slopes, and the gentle parts can't take it out of tolerance (certificate.stet). So it's the
// steepness that makes those spokes slack or overtight, and at each of them the steepness and its
// mix have opposite signs. But the tensions' mixes are positive semidefinite, which rules that out.
// So no slope is steep, and every share is within tolerance.
import ../score { Measure, described_error, deviation, share }
import ../wheel { Hub, Spoke, Turn, Wheel, all_spokes, spoke_count }
import ./certificate { Certificate, Row, gentle_slope, is_bounded, mismatch, mixed_effect, scale }
import ./search { certificate_for }
import ./slopes { coupling, effect, slope }
import ./sums

data CertifiedHub { hub: Hub } where valid_certificate(hub) is not none

// The build works these out, so it stops here if a change to the model, the weights or the
// tolerances leaves a hub with no certificate. That means that the coach might get stuck.
const front = CertifiedHub { hub: :front }
const rear = CertifiedHub { hub: :rear }

// This returns an optional, and not a Bool, so that a proof can use its claim wherever it's `some`.
fn valid_certificate(hub: Hub) -> Certificate? {
  claim if result is some(found) { found.holds_for(hub) }

  candidate = certificate_for(hub)
  if candidate.is_valid(hub) { candidate } else { none }
}

spec fn gentle_part(wheel: Wheel, spoke: Spoke) -> Int {
  opaque

  max(-gentle_slope(wheel.hub, spoke), min(slope(wheel, spoke), gentle_slope(wheel.hub, spoke)))
}

spec fn steepness(wheel: Wheel, spoke: Spoke) -> Int {
  opaque

  slope(wheel, spoke) - gentle_part(wheel, spoke)
}

spec fn mixed_steepness(wheel: Wheel, mix: Row) -> Int {
  opaque

  all_spokes.sum(spoke => mix[spoke] * steepness(wheel, spoke))
}

proof fn share_follows_steepness(wheel: Wheel, mix: Row, measure: Measure, at: Spoke) {
  require is_bounded(wheel.hub, mix, measure, at)

  claim (scale * share(wheel, measure, at) - mixed_steepness(wheel, mix)).abs()
    <= scale * measure.weight * measure.tolerance

  share_is_a_mix(wheel, mix, measure, at)
  sums.sum_of_two(
    all_spokes,
    spoke => mix[spoke] * slope(wheel, spoke),
    spoke => mix[spoke] * gentle_part(wheel, spoke),
    spoke => mix[spoke] * steepness(wheel, spoke),
  )
  prove every spoke in all_spokes {
    gentle_part(wheel, spoke).abs() <= gentle_slope(wheel.hub, spoke)
  } by {
    slopes.own_coupling_is_not_negative(wheel.hub, spoke)
  }

  sums.weighted_sum_is_limited(
    all_spokes,
    spoke => mix[spoke],
    spoke => gentle_part(wheel, spoke),
    spoke => gentle_slope(wheel.hub, spoke),
  )
  sums.weighted_sum_is_limited(
    all_spokes,
    spoke => mismatch(wheel.hub, mix, measure, at, spoke),
    spoke => wheel.nipples[spoke],
    _ => 10,
  )
}

proof fn share_is_a_mix(wheel: Wheel, mix: Row, measure: Measure, at: Spoke) {
  claim scale * share(wheel, measure, at)
    == all_spokes.sum(spoke => mix[spoke] * slope(wheel, spoke))
      + all_spokes.sum(spoke => mismatch(wheel.hub, mix, measure, at, spoke) * wheel.nipples[spoke])

  prove every spoke in all_spokes {
    slope(wheel, spoke)
      == all_spokes.sum(other => coupling(wheel.hub, spoke, other) * wheel.nipples[other])
  } by {
    slopes.slopes_are_linear(wheel, spoke)
  }

  sums.products_regroup(
    all_spokes,
    left: spoke => mix[spoke],
    matrix: (spoke, other) => coupling(wheel.hub, spoke, other),
    right: spoke => wheel.nipples[spoke],
    down: spoke => slope(wheel, spoke),
    across: spoke => mixed_effect(wheel.hub, mix, spoke),
  )
  slopes.shares_are_linear(wheel, measure, at)
  sum_scaled(
    all_spokes,
    scale,
    spoke => effect(wheel.hub, measure, at, spoke) * wheel.nipples[spoke],
    spoke => scale * effect(wheel.hub, measure, at, spoke) * wheel.nipples[spoke],
  )
  sums.sum_of_two(
    all_spokes,
    spoke => scale * effect(wheel.hub, measure, at, spoke) * wheel.nipples[spoke],
    spoke => mixed_effect(wheel.hub, mix, spoke) * wheel.nipples[spoke],
    spoke => mismatch(wheel.hub, mix, measure, at, spoke) * wheel.nipples[spoke],
  )
}

// Any steep slope leads down only by a turn that isn't safe.
spec fn is_blocked(wheel: Wheel, spoke: Spoke) -> Bool {
  opaque

  (steepness(wheel, spoke) <= 0 or wheel.tension(spoke) < 800)
    and (steepness(wheel, spoke) >= 0 or wheel.tension(spoke) > 1200)
}

// How far the steepness at a spoke agrees with what the steepness does to that spoke's tension.
spec fn agreement(wheel: Wheel, found: Certificate, spoke: Spoke) -> Int {
  steepness(wheel, spoke) * mixed_steepness(wheel, found.mix(:tension, spoke))
}

proof fn blocked_steepness_disagrees(wheel: Wheel, found: Certificate, spoke: Spoke) {
  require found.holds_for(wheel.hub), is_blocked(wheel, spoke)

  claim agreement(wheel, found, spoke) <= -steepness(wheel, spoke).abs()

  share_follows_steepness(wheel, found.mix(:tension, spoke), :tension, spoke)

  // A spoke with positive steepness is slack, and gentle slopes alone couldn't have made it so.
  prove if steepness(wheel, spoke) > 0 { mixed_steepness(wheel, found.mix(:tension, spoke)) < 0 }

  // In the same way, one with negative steepness is overtight.
  prove if steepness(wheel, spoke) < 0 { mixed_steepness(wheel, found.mix(:tension, spoke)) > 0 }
}

proof fn no_slope_is_steep(wheel: Wheel, found: Certificate) {
  require found.holds_for(wheel.hub), every spoke in all_spokes { is_blocked(wheel, spoke) }

  claim every spoke in all_spokes { steepness(wheel, spoke) == 0 }

  prove every a in all_spokes {
    every b in all_spokes { found.has_root_at(a, b) }
  }

  sums.image_never_points_away(
    all_spokes,
    matrix: (a, b) => found.mix(:tension, a)[b],
    root: (a, b) => found.root[a][b],
    vector: spoke => steepness(wheel, spoke),
    image: spoke => mixed_steepness(wheel, found.mix(:tension, spoke)),
  )
  prove every spoke in all_spokes {
    agreement(wheel, found, spoke) <= -steepness(wheel, spoke).abs()
  } by {
    blocked_steepness_disagrees(wheel, found, spoke)
  }

  sums.no_term_is_negative(
    all_spokes,
    spoke => steepness(wheel, spoke) * mixed_steepness(wheel, found.mix(:tension, spoke)),
  )
}

proof fn blocked_wheel_is_in_tolerance(
  wheel: Wheel,
  found: Certificate,
  measure: Measure,
  at: Spoke,
) {
  require found.holds_for(wheel.hub), every spoke in all_spokes { is_blocked(wheel, spoke) }

  claim deviation(wheel, measure, at).abs() <= measure.tolerance

  no_slope_is_steep(wheel, found)
  sum_bounds(all_spokes, spoke => found.mix(measure, at)[spoke] * steepness(wheel, spoke), 0, 0)
  share_follows_steepness(wheel, found.mix(measure, at), measure, at)
}

proof fn blocked_wheel_passes(wheel: Wheel, found: Certificate) {
  require found.holds_for(wheel.hub), every spoke in all_spokes { is_blocked(wheel, spoke) }

  claim is_in_tolerance(wheel)

  prove every at in 0..spoke_count {
    every measure in Measure.all { deviation(wheel, measure, at).abs() <= measure.tolerance }
  } by {
    blocked_wheel_is_in_tolerance(wheel, found, measure, at)
  }
}

pub spec fn is_in_tolerance(wheel: Wheel) -> Bool {
  opaque

  every at in 0..spoke_count {
    every measure in Measure.all { deviation(wheel, measure, at).abs() <= measure.tolerance }
  }
}

// The turn can be made, doesn't make a dangerous spoke worse, and lowers the error.
pub spec fn is_good_turn(wheel: Wheel, turn: Turn) -> Bool {
  opaque

  (if turn.direction is :loosen {
    wheel.tension(turn.spoke) >= 800
  } else {
    wheel.tension(turn.spoke) <= 1200
  })
    and wheel.turned(turn) is some(after)
    and described_error(after) < described_error(wheel)
}

proof fn steep_slope_has_a_good_turn(wheel: Wheel, spoke: Spoke) {
  claim is_blocked(wheel, spoke)
    or is_good_turn(wheel, Turn { spoke, direction: :tighten })
    or is_good_turn(wheel, Turn { spoke, direction: :loosen })

  turn = Turn { spoke, direction: if steepness(wheel, spoke) > 0 { :loosen } else { :tighten } }
  if wheel.turned(turn) is some(after) { slopes.turn_follows_the_slope(wheel, after, turn) }
}

pub spec fn has_no_good_turn(wheel: Wheel) -> Bool {
  opaque

  every spoke in 0..spoke_count {
    not is_good_turn(wheel, Turn { spoke, direction: :tighten })
      and not is_good_turn(wheel, Turn { spoke, direction: :loosen })
  }
}

proof fn certified_wheel_passes(wheel: Wheel, certified: CertifiedHub) {
  require wheel.hub == certified.hub, has_no_good_turn(wheel)

  claim is_in_tolerance(wheel)

  prove every spoke in all_spokes { is_blocked(wheel, spoke) } by {
    steep_slope_has_a_good_turn(wheel, spoke)
  }

  if valid_certificate(certified.hub) is some(found) { blocked_wheel_passes(wheel, found) }
}

// **Never stuck.** A wheel that has no good turn is within every tolerance.
pub proof fn wheel_with_no_good_turn_passes(wheel: Wheel) {
  require has_no_good_turn(wheel)

  claim is_in_tolerance(wheel)

  certified_wheel_passes(wheel, if wheel.hub is :front { front } else { rear })
}

// The numbers that the coach's proof rests on, and an exact check of them.
//
// The slopes are linear in the nipples, and so is each share. So each share is very nearly a mix of
// the slopes. A certificate gives those mixes, and needn't be trusted, since `is_valid` checks it.
import ../score { Measure, squares_per_point }
import ../wheel { Hub, Spoke, all_spokes, spoke_count }
import ./slopes { coupling, coupling_part, effect, effect_of }

pub type Row = [Int; spoke_count]
pub type Matrix = [Row; spoke_count]

// The mixes are fractions with this denominator.
pub const scale = 10_000_000_000_000

pub data Certificate {
  // For each measure and each place on the rim, how much of each spoke's slope goes into its share.
  mixes: [Matrix; 4],
  // A square root of the tensions' mixes, which shows that they're positive semidefinite.
  root: Matrix,
}

pub fn Certificate.mix(self, measure: Measure, at: Spoke) -> Row { @mixes[Int(measure)][at] }

// On a slope that's steeper than this, a turn downhill takes a whole point off the error.
pub spec fn gentle_slope(hub: Hub, spoke: Spoke) -> Int {
  (coupling(hub, spoke, spoke) + squares_per_point) / 2
}

// What a quarter turn tighter of `spoke` adds to a mix of the slopes.
pub spec fn mixed_effect(hub: Hub, mix: Row, spoke: Spoke) -> Int {
  opaque

  all_spokes.sum(other => mix[other] * coupling(hub, other, spoke))
}

// How far that is from what it adds to the share.
pub spec fn mismatch(hub: Hub, mix: Row, measure: Measure, at: Spoke, spoke: Spoke) -> Int {
  scale * effect(hub, measure, at, spoke) - mixed_effect(hub, mix, spoke)
}

// Gentle slopes can't take this share out of tolerance, even with all the mismatch that ten quarter
// turns of every nipple could add.
pub spec fn is_bounded(hub: Hub, mix: Row, measure: Measure, at: Spoke) -> Bool {
  opaque

  all_spokes.sum(spoke => mix[spoke].abs() * gentle_slope(hub, spoke))
      + all_spokes.sum(spoke => mismatch(hub, mix, measure, at, spoke).abs() * 10)
    <= scale * measure.weight * measure.tolerance
}

pub spec fn Certificate.has_root_at(self, a: Spoke, b: Spoke) -> Bool {
  opaque

  @mix(:tension, a)[b] + @mix(:tension, b)[a]
    == 2 * all_spokes.sum(spoke => @root[a][spoke] * @root[b][spoke])
}

pub spec fn Certificate.holds_for(self, hub: Hub) -> Bool {
  (every measure in Measure.all { @bounds_all(hub, measure) })
    and every a in all_spokes { @has_root_for(a) }
}

pub spec fn Certificate.bounds_all(self, hub: Hub, measure: Measure) -> Bool {
  opaque

  every at in all_spokes { is_bounded(hub, @mix(measure, at), measure, at) }
}

pub spec fn Certificate.has_root_for(self, a: Spoke) -> Bool {
  opaque

  every b in all_spokes { @has_root_at(a, b) }
}

pub fn Certificate.is_valid(self, hub: Hub) -> Bool {
  claim if result { @holds_for(hub) }

  couplings = coupling_matrix(hub)
  Measure.all.all(measure => @check_bounds(hub, couplings, measure))
    and all_spokes.all(a => @check_roots(a))
}

fn Certificate.check_bounds(self, hub: Hub, couplings: Matrix, measure: Measure) -> Bool {
  proved require are_couplings(hub, couplings)

  claim if result { @bounds_all(hub, measure) }

  all_spokes.all(at => check_bound(hub, couplings, @mix(measure, at), measure, at))
}

fn Certificate.check_roots(self, a: Spoke) -> Bool {
  claim if result { @has_root_for(a) }

  all_spokes.all(b => @check_root(a, b))
}

fn check_bound(hub: Hub, couplings: Matrix, mix: Row, measure: Measure, at: Spoke) -> Bool {
  proved require are_couplings(hub, couplings)

  claim result == is_bounded(hub, mix, measure, at)

  var from_slopes = 0, from_mismatch = 0
  for done, spoke in all_spokes {
    invariant from_slopes
      == all_spokes[..done].sum(other => mix[other].abs() * gentle_slope(hub, other))
    invariant from_mismatch
      == all_spokes[..done].sum(other => mismatch(hub, mix, measure, at, other).abs() * 10)

    from_slopes += mix[spoke].abs() * ((couplings[spoke][spoke] + squares_per_point) / 2)
    wanted = scale * effect_of(hub, measure, at, spoke)
    from_mismatch += (wanted - mix_couplings(hub, couplings, mix, spoke)).abs() * 10
  }

  from_slopes + from_mismatch <= scale * measure.weight * measure.tolerance
}

fn mix_couplings(_hub: Hub, couplings: Matrix, mix: Row, spoke: Spoke) -> Int {
  proved require are_couplings(_hub, couplings)

  claim result == mixed_effect(_hub, mix, spoke)

  all_spokes.sum(other => mix[other] * couplings[other][spoke])
}

fn Certificate.check_root(self, a: Spoke, b: Spoke) -> Bool {
  claim result == @has_root_at(a, b)

  @mix(:tension, a)[b] + @mix(:tension, b)[a]
    == 2 * all_spokes.sum(spoke => @root[a][spoke] * @root[b][spoke])
}

spec fn are_couplings(hub: Hub, couplings: Matrix) -> Bool {
  every a in 0..spoke_count {
    every b in 0..spoke_count { couplings[a][b] == coupling(hub, a, b) }
  }
}

pub fn coupling_matrix(hub: Hub) -> Matrix {
  claim are_couplings(hub, result)

  var couplings: Matrix = [[0; spoke_count]; spoke_count]
  for a in 0..spoke_count {
    for b in 0..spoke_count { couplings[a][b] = coupling_of(hub, a, b) }
  }

  couplings
}

fn coupling_of(hub: Hub, a: Spoke, b: Spoke) -> Int {
  claim result == coupling(hub, a, b)

  Measure.all.sum(measure => coupling_part_of(hub, measure, a, b))
}

fn coupling_part_of(hub: Hub, measure: Measure, a: Spoke, b: Spoke) -> Int {
  claim result == coupling_part(hub, measure, a, b)

  all_spokes.sum(at => effect_of(hub, measure, at, a) * effect_of(hub, measure, at, b))
}

// A simplified bicycle wheel.
//
// The only state is how far each nipple has been turned from where it would be on a perfect wheel.
// Each quarter turn adds a fixed pattern to the rim's shape and to the tensions, in whole numbers.
// So nothing is rounded, and the order of the turns can't matter.

pub const spoke_count = 32

// A spoke, or the place on the rim where it ends. The screen numbers them from 1.
pub type Spoke = Int where 0 <= it < spoke_count

pub const all_spokes: List<Spoke> = List.filled_by(spoke_count, index => Spoke(index))

// A nipple's position, in quarter turns tighter than perfect. The ends of its thread are close
// enough that no mix of turns takes a spoke's tension down to zero, where the model wouldn't hold.
pub type Nipple = Int where -10 <= it <= 8

pub type Microns = Int

// Tension, in thousandths of what the spoke should have.
pub type Permille = Int

// No reading comes near this, which shows that the error can't overflow.
pub const largest_reading = 1_000_000

pub const perfect_tension = 1000

pub type Side = left | right

pub fn side_of(spoke: Spoke) -> Side {
  if spoke % 2 == 0 { :left } else { :right }
}

// A spoke's side and number, such as L1 or R32.
pub fn spoke_name(spoke: Spoke) -> Text {
  side = if side_of(spoke) is :left { "L" } else { "R" }
  "{side}{spoke + 1}"
}

// Returns the spoke that's this many further around the rim.
pub fn spoke_after(spoke: Spoke, count: i8) -> Spoke { (spoke + Int(count)).floor_mod(spoke_count) }

pub type Hub = front | rear

// How hard a spoke pulls sideways, with left as positive. A rear hub's right flange is set in to
// make room for the sprockets, so its spokes are steeper and pull less.
table leverage(hub: Hub, side: Side) -> Int {
  :front | :left  => 5
  :front | :right => -5
  :rear  | :left  => 6
  :rear  | :right => -4
}

// The tension of a perfect wheel, in kilograms-force. The two sides' sideways pulls balance.
pub table target_kgf(hub: Hub, side: Side) -> Int {
  :front | _      => 100
  :rear  | :left  => 80
  :rear  | :right => 120
}

// How a quarter turn tighter moves the rim, by the distance from that spoke. The wobble and the
// shift are multiplied by the spoke's leverage. Each pattern adds up to zero around the rim,
// because a rim that moves sideways as a whole is off center, and one that shrinks evenly is still
// round.
const wobble_pattern: [i8; 17] = [20, 17, 10, 3, -2, -4, -4, -4, -4, -3, -3, -3, -3, -3, -3, -3, -2]
const hop_pattern: [i8; 17] = [-50, -43, -28, -12, 0, 6, 9, 10, 10, 10, 10, 10, 10, 10, 9, 9, 10]
const shift_per_turn = 5

// How a quarter turn tighter changes tensions. The rim moves away from the two nearest spokes,
// which are on the other side, and so stretches them. It moves toward the next two, and they
// slacken.
const own_tension_per_turn = 66
const neighbor_tension_per_turn = 8

// How many spokes apart two places are, by the shorter way around.
type Distance = Int where 0 <= it <= spoke_count / 2

fn distance(a: Spoke, b: Spoke) -> Distance {
  claim (a + result) % spoke_count == b or (b + result) % spoke_count == a

  gap = (a - b).abs()
  min(gap, spoke_count - gap)
}

pub fn wobble_per_turn(hub: Hub, spoke: Spoke, at: Spoke) -> Microns {
  claim result.abs() <= 1000

  leverage(hub, side_of(spoke)) * Int(wobble_pattern[distance(at, spoke)])
}

pub fn hop_per_turn(spoke: Spoke, at: Spoke) -> Microns { hop_pattern[distance(at, spoke)] }

pub fn offset_per_turn(hub: Hub, spoke: Spoke) -> Microns {
  leverage(hub, side_of(spoke)) * shift_per_turn
}

pub fn tension_per_turn(spoke: Spoke, at: Spoke) -> Permille {
  match distance(at, spoke) {
    0 => own_tension_per_turn
    1 => neighbor_tension_per_turn
    2 => -neighbor_tension_per_turn
    else => 0
  }
}

pub table Direction | step: Int {
  tighten           | 1
  loosen            | -1
}

// A quarter turn of one nipple.
pub data Turn { spoke: Spoke, direction: Direction }

pub fn Turn.reversed(self) -> Turn {
  Turn { spoke: @spoke, direction: if @direction is :tighten { :loosen } else { :tighten } }
}

pub data Wheel { hub: Hub, nipples: [Nipple; spoke_count] = [0; spoke_count] }

// Returns the wheel after a turn, or none if the nipple is at that end of its thread.
pub fn Wheel.turned(self, turn: Turn) -> Wheel? {
  claim (result is none)
    == (@nipples[turn.spoke] == if turn.direction is :tighten { 8 } else { -10 })

  var after = self
  after.nipples[turn.spoke] = try Nipple.of(@nipples[turn.spoke] + turn.direction.step)
  after
}

// How far the rim at a spoke is to the left of the rim's own middle.
pub fn Wheel.wobble(self, at: Spoke) -> Microns {
  claim result.abs() <= largest_reading
  claim never panics

  all_spokes.sum(spoke => @nipples[spoke] * wobble_per_turn(@hub, spoke, at))
}

// How much further from the hub the rim is at a spoke than it is on average.
pub fn Wheel.hop(self, at: Spoke) -> Microns {
  claim result.abs() <= largest_reading
  claim never panics

  all_spokes.sum(spoke => @nipples[spoke] * hop_per_turn(spoke, at))
}

// How far the rim's middle is to the left of the hub's.
pub fn Wheel.offset(self) -> Microns {
  claim result.abs() <= largest_reading
  claim never panics

  all_spokes.sum(spoke => @nipples[spoke] * offset_per_turn(@hub, spoke))
}

pub fn Wheel.tension(self, spoke: Spoke) -> Permille {
  claim result > 0

  other_side = @nipples[spoke_after(spoke, -1)] + @nipples[spoke_after(spoke, 1)]
  same_side = @nipples[spoke_after(spoke, -2)] + @nipples[spoke_after(spoke, 2)]
  perfect_tension
    + @nipples[spoke] * own_tension_per_turn
    + (other_side - same_side) * neighbor_tension_per_turn
}

// A tension adds up the effects of all the nipples, just as the other readings do.
pub proof fn tension_is_linear(wheel: Wheel, at: Spoke) {
  claim wheel.tension(at) - perfect_tension
    == all_spokes.sum(spoke => wheel.nipples[spoke] * tension_per_turn(spoke, at))

  // Only five nipples reach this spoke, so the sum splits into five sums of one term each.
  prove every spoke in all_spokes {
    wheel.nipples[spoke] * tension_per_turn(spoke, at)
      == own_tension_per_turn * nipple_if(wheel, at, spoke)
        + neighbor_tension_per_turn * nipple_if(wheel, spoke_after(at, -1), spoke)
        + neighbor_tension_per_turn * nipple_if(wheel, spoke_after(at, 1), spoke)
        - neighbor_tension_per_turn * nipple_if(wheel, spoke_after(at, -2), spoke)
        - neighbor_tension_per_turn * nipple_if(wheel, spoke_after(at, 2), spoke)
  }

  one_nipple_counts(wheel, at)
  one_nipple_counts(wheel, spoke_after(at, -1))
  one_nipple_counts(wheel, spoke_after(at, 1))
  one_nipple_counts(wheel, spoke_after(at, -2))
  one_nipple_counts(wheel, spoke_after(at, 2))
}

spec fn nipple_if(wheel: Wheel, chosen: Spoke, spoke: Spoke) -> Int {
  opaque

  if spoke == chosen { wheel.nipples[spoke] } else { 0 }
}

proof fn one_nipple_counts(wheel: Wheel, chosen: Spoke) {
  claim all_spokes.sum(spoke => nipple_if(wheel, chosen, spoke)) == wheel.nipples[chosen]

  sum_differs_at(all_spokes, chosen, spoke => nipple_if(wheel, chosen, spoke), _ => 0)
}

// **Turning back.** A turn can always be taken back, and that gives the very same wheel.
pub proof fn turning_back_restores(before: Wheel, turn: Turn) {
  claim if before.turned(turn) is some(after) { after.turned(turn.reversed()) == some(before) }
}

// **Tension.** Tightening a spoke raises its tension and that of the spoke on each side, and lowers
// that of the next ones along.
pub proof fn tightening_changes_tensions(before: Wheel, spoke: Spoke) {
  claim if before.turned(Turn { spoke, direction: :tighten }) is some(after) {
    after.tension(spoke) > before.tension(spoke)
      and after.tension(spoke_after(spoke, 1)) > before.tension(spoke_after(spoke, 1))
      and after.tension(spoke_after(spoke, -1)) > before.tension(spoke_after(spoke, -1))
      and after.tension(spoke_after(spoke, 2)) < before.tension(spoke_after(spoke, 2))
      and after.tension(spoke_after(spoke, -2)) < before.tension(spoke_after(spoke, -2))
  }
}

// **Hop.** Tightening a spoke pulls the rim toward the hub, for three spokes each way.
pub proof fn tightening_pulls_inward(before: Wheel, after: Wheel, spoke: Spoke, at: Spoke) {
  require before.turned(Turn { spoke, direction: :tighten }) == some(after)
  require distance(at, spoke) <= 3

  claim after.hop(at) < before.hop(at)

  sum_differs_at(
    all_spokes,
    spoke,
    other => before.nipples[other] * hop_per_turn(other, at),
    other => after.nipples[other] * hop_per_turn(other, at),
  )
}

// **Wobble.** Tightening a spoke pulls the rim toward that spoke's side, for three spokes each way.
pub proof fn tightening_pulls_sideways(before: Wheel, after: Wheel, spoke: Spoke, at: Spoke) {
  require before.turned(Turn { spoke, direction: :tighten }) == some(after)
  require distance(at, spoke) <= 3

  claim if side_of(spoke) is :left { after.wobble(at) > before.wobble(at) }
  claim if side_of(spoke) is :right { after.wobble(at) < before.wobble(at) }

  sum_differs_at(
    all_spokes,
    spoke,
    other => before.nipples[other] * wobble_per_turn(before.hub, other, at),
    other => after.nipples[other] * wobble_per_turn(after.hub, other, at),
  )
}

// **Centering.** Tightening a spoke shifts the whole rim toward that spoke's side.
pub proof fn tightening_shifts_the_rim(before: Wheel, after: Wheel, spoke: Spoke) {
  require before.turned(Turn { spoke, direction: :tighten }) == some(after)

  claim if side_of(spoke) is :left { after.offset() > before.offset() }
  claim if side_of(spoke) is :right { after.offset() < before.offset() }

  sum_differs_at(
    all_spokes,
    spoke,
    other => before.nipples[other] * offset_per_turn(before.hub, other),
    other => after.nipples[other] * offset_per_turn(after.hub, other),
  )
}

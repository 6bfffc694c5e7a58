// Which way the wheel faces in the stand. The spoke at the gauge is the one that the wrench is on.
import ./wheel { Spoke, spoke_after, spoke_count }

const steps_per_spoke = 8
const steps_per_lap = steps_per_spoke * spoke_count

type Angle = Int where 0 <= it < steps_per_lap

pub type Rotation {
  pub readonly spoke: Spoke = 0,
  pub readonly is_spinning: Bool = true,
  // When a spoke is chosen, this takes a few ticks to catch up, so that the eye can follow the rim.
  angle: Angle = 0,
}

pub fn Rotation.new() -> Rotation { Rotation {} }

// The place on the rim that's drawn at the gauge, in spokes.
pub fn Rotation.position(self) -> F64 { F64(@angle) / F64(steps_per_spoke) }

pub fn Rotation.is_moving(self) -> Bool { @is_spinning or @angle != @spoke * steps_per_spoke }

pub fn Rotation.spin_or_stop(edit self) { @is_spinning = not @is_spinning }

pub fn Rotation.stop_at(edit self, spoke: Spoke) { (@spoke, @is_spinning) = (spoke, false) }

pub fn Rotation.move_by(edit self, spokes: i8) { @stop_at(spoke_after(@spoke, spokes)) }

pub fn Rotation.tick(edit self) {
  // A stopped wheel never changes the chosen spoke by itself.
  claim if not old @is_spinning { @spoke == old @spoke and not @is_spinning }

  if @is_spinning {
    @angle = (@angle + 1) % steps_per_lap
    @spoke = (@angle + steps_per_spoke / 2) / steps_per_spoke % spoke_count
  } else {
    half_lap = steps_per_lap / 2
    remaining = (@spoke * steps_per_spoke - @angle + half_lap).floor_mod(steps_per_lap) - half_lap
    @angle = (@angle + remaining.sign() * remaining.abs().ceil_div(2)).floor_mod(steps_per_lap)
  }
}

// The state of the truing stand, and what the apprentice can do to it. This module knows nothing
// about the screen.
import ./lessons { Lesson }
import ./rotation { Rotation }
import ./wheel { Direction, Turn, Wheel }

// What the stand has to say about the last thing that was done.
pub type Message = briefing | end_of_thread(Turn)

pub type App {
  pub readonly lesson: Lesson,
  pub readonly wheel: Wheel,
  pub rotation: Rotation = Rotation.new(),
  pub readonly message: Message = :briefing,
}

pub fn App.new() -> App {
  App { lesson: :loose_spoke, wheel: Lesson.loose_spoke.starting_wheel() }
}

// Turns the spoke that's at the gauge. That stops the wheel, so the next turn gets the same spoke.
pub fn App.turn(edit self, direction: Direction) {
  claim @rotation.spoke == old @rotation.spoke and not @rotation.is_spinning
  claim @wheel == ((old @wheel).turned(Turn { spoke: @rotation.spoke, direction }) else old @wheel)

  turn = Turn { spoke: @rotation.spoke, direction }
  @rotation.stop_at(turn.spoke)
  after = @wheel.turned(turn) else {
    @message = :end_of_thread(turn)
    return
  }

  @message = :briefing
  @wheel = after
}

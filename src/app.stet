// The state of the truing stand, and what the apprentice can do to it. This module knows nothing
// about the screen.
import ./lessons { Lesson }
import ./rotation { Rotation }
import ./wheel { Direction, Turn, Wheel }

// What the stand has to say about the last thing that was done.
pub type Message = briefing | end_of_thread(Turn)

pub type App {
  pub readonly lesson: Lesson = :loose_spoke,
  // The wheels that have been worked on. Leaving a lesson doesn't lose its work.
  worked_on: Map<Lesson, Wheel> = Map(),
  pub rotation: Rotation = Rotation.new(),
  pub readonly message: Message = :briefing,
}

pub fn App.new() -> App { App {} }

pub fn App.wheel_for(self, lesson: Lesson) -> Wheel {
  @worked_on.get(lesson) else lesson.starting_wheel()
}

// The wheel that's in the stand.
pub fn App.wheel(self) -> Wheel { @wheel_for(@lesson) }

pub fn App.open(edit self, lesson: Lesson) {
  (@lesson, @rotation, @message) = (lesson, Rotation.new(), :briefing)
}

pub fn App.restart_lesson(edit self) {
  _ = @worked_on.swap_remove(@lesson)
  @open(@lesson)
}

// Turns the spoke that's at the gauge. That stops the wheel, so the next turn gets the same spoke.
pub fn App.turn(edit self, direction: Direction) {
  claim @rotation.spoke == old @rotation.spoke and not @rotation.is_spinning
  claim @wheel()
    == ((old self).wheel().turned(Turn { spoke: @rotation.spoke, direction })
      else (old self).wheel())

  turn = Turn { spoke: @rotation.spoke, direction }
  @rotation.stop_at(turn.spoke)
  after = @wheel().turned(turn) else {
    @message = :end_of_thread(turn)
    return
  }

  @message = :briefing
  @worked_on[@lesson] = after
}

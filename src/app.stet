// The state of the truing stand, and what the apprentice can do to it. This module knows nothing
// about the screen.
import ./coach { Advice }
import ./exercises { Exercise }
import ./grades { Grade, grade_of }
import ./harm { Cost, cost_of }
import ./inspection { faults, passes }
import ./job_entry { JobEntry }
import ./lessons { Lesson }
import ./rotation { Rotation }
import ./score
import ./wheel { Direction, Turn, Wheel }

// The coach's advice while it's on show.
pub data Hint {
  advice: Advice,
  // What its turn will take out of tolerance, which the apprentice is warned of.
  cost: Cost,
  // A turn that was just refused. That doesn't take advice away, so it's reported along with it.
  refused: Turn? = none,
}

// What the stand has to say about the last thing that was done. A turn is refused at the end of its
// thread.
pub type Message =
  | briefing
  | refusal(Turn)
  | advice(Hint)
  | no_advice_needed
  | advice_followed(before: Wheel, cost: Cost)

// How far the apprentice has got with one wheel.
pub data Work { start: Wheel, wheel: Wheel, turns: Int = 0, hints: Int = 0 }

fn Work.new(exercise: Exercise) -> Work {
  start = exercise.starting_wheel()
  Work { start, wheel: start }
}

// The work as it was when it was handed in, and what it earned.
pub data Card { work: Work, grade: Grade?, coach_turns: Int }

pub fn Card.grade_title(self) -> Str { @grade?.title else "Fail" }

// What's in front of the stand, and takes the keys.
pub type Dialog = help | card(Card) | job_prompt(JobEntry)

pub type App {
  pub readonly exercise: Exercise,
  pub readonly work: Work,
  // The other wheels that have been opened. Leaving one doesn't lose its work.
  set_aside: Map<Exercise, Work> = Map(),
  // The latest card of each wheel that has been handed in.
  pub readonly cards: Map<Exercise, Card> = Map(),
  pub readonly rotation: Rotation = Rotation.new(),
  pub readonly message: Message = :briefing,
  pub readonly dialog: Dialog? = none,
}
  // **Advice is never stale.** What's on show is a turn that improves the wheel in the stand.
  claim if @message is :advice(hint) { hint.advice.helps(@wheel()) }

  // It's what the coach would say if asked again.
  claim if @message is :advice(hint) {
    coach.advise(@wheel()) == some(hint.advice)
      and hint.cost == cost_of(@wheel(), hint.advice.outcome)
  }

  // It's also safe for that wheel, and does it no needless harm.
  claim if @message is :advice(hint) {
    hint.advice.is_safe(@wheel()) and hint.advice.does_least_harm(@wheel())
  }

  // **The warning** is of just what the advised turn would take out of tolerance, and the report
  // afterward is of just what it did.
  claim if @message is :advice(hint) {
    @wheel().turned(hint.advice.turn) is some(after) and hint.cost.is_exact(@wheel(), after)
  }
  claim if @message is :advice_followed(before, cost) { cost.is_exact(before, @wheel()) }

  // The coach only calls a wheel finished while it passes, and only says that the error fell if it
  // did.
  claim if @message is :no_advice_needed { passes(@wheel()) }
  claim if @message is :advice_followed(before, _) {
    score.described_error(@wheel()) < score.described_error(before)
  }

  // **Advice stays, as one hint,** until a spoke really turns, or a wheel is opened or restarted.
  claim every method except [open, open_typed_job, restart] {
    if old @message is :advice(before) and @wheel() == (old self).wheel() {
      @message is :advice(after)
        and after.advice == before.advice
        and after.cost == before.cost
        and @work.hints == old @work.hints
    }
  }

  // A job's starting wheel is slow to draw, so it's kept. The copy is always the right one.
  claim @work.start == @exercise.starting_wheel()
  claim every exercise, work in @set_aside { work.start == exercise.starting_wheel() }

  // **Each wheel is opened untouched,** with no turns or hints.
  claim every method {
    every exercise: Exercise {
      if (old self).work_on(exercise) is none and @work_on(exercise) is some(work) {
        work.wheel == work.start and work.turns == 0 and work.hints == 0
      }
    }
  }

  // **Only a turn or a restart changes a wheel** or its turns, and only the coach adds a hint.
  claim every method except [turn, follow_coach, restart] {
    every exercise: Exercise {
      if (old self).work_on(exercise) is some(before) {
        @work_on(exercise) is some(after)
          and after.wheel == before.wheel
          and after.turns == before.turns
      }
    }
  }
  claim every method except [ask_coach, follow_coach] {
    every exercise: Exercise {
      if (old self).work_on(exercise) is some(before) {
        @work_on(exercise) is some(after) and after.hints == before.hints
      }
    }
  }

  // Those only change the one that's in the stand.
  claim every method {
    every exercise: Exercise {
      if exercise != old @exercise and (old self).work_on(exercise) is some(before) {
        @work_on(exercise) == some(before)
      }
    }
  }

  // **A card stands** until its wheel is handed in again.
  claim every method except [hand_in] { @cards == old @cards }

pub fn App.new() -> App {
  claim result.wheel() == result.work.start and result.work.turns == 0 and result.work.hints == 0
  claim result.set_aside.is_empty() and result.cards.is_empty()

  exercise = Exercise.lesson(:loose_spoke)
  App { exercise, work: Work.new(exercise) }
}

// Returns none if that wheel has never been opened.
fn App.work_on(self, exercise: Exercise) -> Work? {
  if exercise == @exercise { @work } else { @set_aside.get(exercise) }
}

pub fn App.wheel_for(self, lesson: Lesson) -> Wheel {
  @work_on(:lesson(lesson))?.wheel else lesson.starting_wheel()
}

// The wheel that's in the stand.
pub fn App.wheel(self) -> Wheel { @work.wheel }

pub fn App.open(edit self, exercise: Exercise) {
  claim @exercise == exercise

  @set_aside[@exercise] = @work
  @work = @set_aside.swap_remove(exercise) else Work.new(exercise)
  (@exercise, @rotation, @message) = (exercise, Rotation.new(), :briefing)
}

// Puts the starting wheel back in the stand. The hints are kept, since their help isn't undone.
pub fn App.restart(edit self) {
  claim @exercise == old @exercise and @wheel() == @exercise.starting_wheel()
  claim @work.turns == 0

  (@work.wheel, @work.turns) = (@work.start, 0)
  (@rotation, @message) = (Rotation.new(), :briefing)
}

pub fn App.hand_in(edit self) {
  // **The card** has the grade that the wheel in the stand has earned, and its turns and hints.
  claim @dialog is some(:card(card))
    and @cards.get(@exercise) == some(card)
    and card.work == old @work
    and card.grade == grade_of((old self).wheel())
    and card.coach_turns == coach.turns_to_pass(@exercise.starting_wheel())
  claim every other: Exercise {
    other == @exercise or @cards.get(other) == (old @cards).get(other)
  }

  claim @message == old @message and @rotation == old @rotation

  coach_turns = coach.turns_to_pass(@work.start)
  card = Card { work: @work, grade: grade_of(@wheel()), coach_turns }
  @cards[@exercise] = card
  @dialog = :card(card)
}

pub fn App.ask_for_job(edit self) { @dialog = :job_prompt(JobEntry.new()) }

pub fn App.type_digit(edit self, digit: Int) {
  if edit @dialog is some(:job_prompt(entry)) { entry.add_digit(digit) }
}

pub fn App.erase_digit(edit self) {
  if edit @dialog is some(:job_prompt(entry)) { entry.erase_digit() }
}

pub fn App.open_typed_job(edit self) {
  // A number that's refused opens nothing, so it leaves any advice on show.
  claim @dialog is none or @message == old @message

  some(:job_prompt(typed)) = @dialog else return
  var entry = typed
  if entry.submit(job => @work_on(:job(job)) is not none) is some(job) {
    @dialog = none
    @open(:job(job))
  } else {
    @dialog = :job_prompt(entry)
  }
}

pub fn App.open_help(edit self) { @dialog = :help }

pub fn App.close_dialog(edit self) {
  claim @dialog is none and @message == old @message and @rotation == old @rotation

  @dialog = none
}

pub fn App.spin_or_stop(edit self) { @rotation.spin_or_stop() }

pub fn App.move_by(edit self, spokes: i8) { @rotation.move_by(spokes) }

pub fn App.tick(edit self) { @rotation.tick() }

// Turns the spoke that's at the gauge. That stops the wheel, so the next turn gets the same spoke.
pub fn App.turn(edit self, direction: Direction) {
  claim @rotation.spoke == old @rotation.spoke and not @rotation.is_spinning
  claim @wheel()
    == ((old self).wheel().turned(Turn { spoke: @rotation.spoke, direction })
      else (old self).wheel())

  // **Every turn counts,** unless it's refused.
  claim @work.turns == old @work.turns + if @wheel() == (old self).wheel() { 0 } else { 1 }

  // **A refusal is reported,** and leaves any advice and its warning as they were.
  claim if @wheel() == (old self).wheel() {
    turn = Turn { spoke: @rotation.spoke, direction }
    if old @message is :advice(hint) {
      @message == :advice(Hint { ..hint, refused: turn })
    } else {
      @message == :refusal(turn)
    }
  }

  // **A warning comes true.** The advised turn is reported with the cost that was warned of, and
  // any other turn with none.
  claim if old @message is :advice(hint)
      and hint.advice.turn == (Turn { spoke: @rotation.spoke, direction }) {
    @message == :advice_followed((old self).wheel(), hint.cost)
  } else {
    @wheel() == (old self).wheel() or @message is :briefing
  }

  turn = Turn { spoke: @rotation.spoke, direction }
  @rotation.stop_at(turn.spoke)
  after = @wheel().turned(turn) else {
    @message = match @message {
      :advice(hint) => :advice(Hint { ..hint, refused: turn })
      else => :refusal(turn)
    }

    return
  }

  @message = match @message {
    :advice(hint) if hint.advice.turn == turn => :advice_followed(@wheel(), hint.cost)
    else => :briefing
  }

  (@work.wheel, @work.turns) = (after, @work.turns + 1)
}

// The coach brings the spoke to the gauge, but leaves the turn to the apprentice.
pub fn App.ask_coach(edit self) {
  claim @wheel() == (old self).wheel()
  claim if passes(@wheel()) { @message is :no_advice_needed } else { @message is :advice(_) }
  claim if @message is :advice(hint) {
    @rotation.spoke == hint.advice.turn.spoke and not @rotation.is_spinning
  }

  // **A hint** is advice that wasn't already on show.
  claim @work.hints
    == old @work.hints
      + if @message is :advice(_) and old @message is not :advice(_) { 1 } else { 0 }

  if coach.advise(@wheel()) is some(advice) {
    if @message is not :advice(_) { @work.hints += 1 }
    @rotation.stop_at(advice.turn.spoke)
    @message = :advice(Hint { advice, cost: cost_of(@wheel(), advice.outcome) })
  } else {
    @message = :no_advice_needed
  }
}

// Asks the coach, and makes the advised turn. If that has a cost, it stops at the warning, and
// leaves the turn to the apprentice.
pub fn App.follow_coach(edit self) {
  // **Just the coach's turn** is made, and it counts once. Only a warning holds it back.
  claim if coach.advise((old self).wheel()) is some(advice) {
    cost = cost_of((old self).wheel(), advice.outcome)
    if cost.is_nothing() {
      (old self).wheel().turned(advice.turn) == some(@wheel())
        and @work.turns == old @work.turns + 1
        and @message == :advice_followed((old self).wheel(), cost)
    } else {
      @wheel() == (old self).wheel()
        and @work.turns == old @work.turns
        and @message == :advice(Hint { advice, cost })
    }
  } else {
    @work == old @work and @rotation == old @rotation and @message is :no_advice_needed
  }

  claim if coach.advise((old self).wheel()) is some(advice) {
    @rotation.spoke == advice.turn.spoke and not @rotation.is_spinning
  }

  // **The help is one hint,** unless it was already on show.
  claim @work.hints
    == old @work.hints
      + if passes((old self).wheel()) or old @message is :advice(_) { 0 } else { 1 }

  // **Following costs nothing,** whatever was on show, so it's safe to do without looking. No spoke
  // goes slack or overtight, and the verdict gains no reason.
  claim (Cost {}).is_exact((old self).wheel(), @wheel())
  claim every fault in faults(@wheel()) { faults((old self).wheel()).has(fault) }

  @ask_coach()
  :advice(hint) = @message else return
  if hint.cost.is_nothing() { @turn(hint.advice.turn.direction) }
}

// What's said of a wheel that fails, when the coach has nothing on show.
import ./app { Work }
import ./exercises { Exercise }

pub data Briefing {
  text: Text,
  // Whether it begins with a line that says that it's about the starting wheel.
  is_marked: Bool = false,
}

pub fn for_wheel(exercise: Exercise, work: Work) -> Briefing {
  // A job's briefing says nothing of what's wrong, so it holds for any wheel.
  :lesson(lesson) = exercise else return Briefing { text: exercise.briefing() }
  if lesson.would_mislead(work.wheel) {
    Briefing {
      text: "This wheel has a fault that it didn't start with. "
        + "Press c for the coach, or R to start again.",
    }
  } else if work.wheel != work.start {
    Briefing {
      text: "At the start (press c for advice now):\n{lesson.briefing()}",
      is_marked: true,
    }
  } else {
    Briefing { text: lesson.briefing() }
  }
}

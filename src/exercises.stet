// Any wheel that can be put in the stand: a lesson's, or a customer's.
import ./jobs { Job, hub_for }
import ./lessons { Lesson }
import ./wheel { Wheel }

pub type Exercise = lesson(Lesson) | job(Job)

pub fn Exercise.starting_wheel(self) -> Wheel {
  match self {
    :lesson(lesson) => lesson.starting_wheel()
    :job(job) => jobs.starting_wheel(job)
  }
}

pub fn Exercise.title(self) -> Text {
  match self {
    :lesson(lesson) => lesson.title
    :job(job) => "Job {job}, {hub_for(job).name} wheel"
  }
}

// A job's doesn't say what's wrong, since finding that out is the job.
pub fn Exercise.briefing(self) -> Text {
  match self {
    :lesson(lesson) => lesson.briefing()
    :job(job) => "Job {job} is a customer's {hub_for(job).name} wheel. Find out what it needs, "
      + "put it right, and press h to hand it in."
  }
}

pub fn Exercise.next(self) -> Exercise? {
  match self {
    :lesson(lesson) => :lesson(try lesson.next())
    :job(job) => :job(try Job.of(job + 1))
  }
}

pub fn Exercise.previous(self) -> Exercise? {
  match self {
    :lesson(lesson) => :lesson(try lesson.previous())
    :job(job) => :job(try Job.of(job - 1))
  }
}

// Such as "Lesson 1" or "Job 12".
pub fn Exercise.label(self) -> Text {
  match self {
    :lesson(lesson) => "Lesson {Int(lesson) + 1}"
    :job(job) => "Job {job}"
  }
}

// Lessons come first, and then jobs, by number.
pub fn Exercise.sort_key(self) -> (Int, Int) {
  match self {
    :lesson(lesson) => (0, Int(lesson))
    :job(job) => (1, job)
  }
}

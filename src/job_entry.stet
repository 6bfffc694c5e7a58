// A job's number as it's being typed.
import ./jobs { Job, last_job }

const most_digits = 4

pub table Refusal | message: Str {
  zero            | "There's no job 0."
  none_new        | "Every job has been opened. Type a number."
}

pub type JobEntry {
  pub readonly digits: Text = "",
  // Why Enter didn't open a job, until the number is next edited.
  pub readonly refusal: Refusal? = none,
}

pub fn JobEntry.new() -> JobEntry { JobEntry {} }

pub fn JobEntry.add_digit(edit self, digit: Int) {
  require 0 <= digit <= 9

  if @digits.size < most_digits { (@digits, @refusal) = ("{@digits}{digit}", none) }
}

pub fn JobEntry.erase_digit(edit self) {
  if @digits.pop() is not none { @refusal = none }
}

// Returns the job to open, or else notes why there's none. With no digits, that's the lowest job
// that hasn't been opened.
pub fn JobEntry.submit(edit self, is_opened: fn(Job) -> Bool) -> Job? {
  if @digits.is_empty() {
    for job in 1..=last_job {
      if not is_opened(job) { return job }
    }

    @refusal = :none_new
    return none
  }

  job = Job.of(@digits.to_int() else panic("only digits are typed"))
  if job is none { @refusal = :zero }
  job
}

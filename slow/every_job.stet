// Checks all 9,999 jobs, which takes a few minutes. To run it:
//
//     stet build slow/every_job.stet -o tmp/every_job && tmp/every_job
import cores
import /src/coach
import /src/inspection { passes }
import /src/jobs { Job }
import /src/wheel { Wheel }

fn checked_wheel(job: Job) -> Wheel {
  start = jobs.starting_wheel(job)
  (end, turns) = coach.after_all_advice(start)
  if passes(start) { panic("job {job} passes already") }
  if not passes(end) or not 8 <= turns <= 80 { panic("job {job} takes {turns} turns") }
  start
}

fn main() {
  wheels = cores.map(List.filled_by(9999, index => Job(index + 1)), job => checked_wheel(job))
  different = Set.of(wheels.map(wheel => wheel.nipples)).size
  if different != 9999 { panic("there are only {different} different wheels") }
  Console.print("All 9,999 jobs differ, fail at first, and pass in 8 to 80 turns.")
}

// Working on a customer's wheel.
import ./results
import ./stand { Stand, in_one_line, least_sizes }

fn Stand.with_job(job: Job, size: (Int, Int) = (80, 24)) -> Stand {
  var stand = Stand.new(size)
  stand.app.open(:job(job))
  stand
}

// Does what the coach says until the wheel passes, and returns how many turns that took.
fn Stand.pass_with_coach(edit self) -> Int {
  var turns = 0
  while @ask_and_turn().turned is not none { turns += 1 }
  turns
}

test "a job's title and briefing give its number and its hub, and nothing of what's wrong" {
  (job, hub): (Job, Str) = each((Job(12), "rear"), (Job(9999), "front"))
  screen = Stand.with_job(job, each((80, 24), (80, 15), (56, 20))).press("")
  expect screen.lines()[0].contains("Job {job}, {hub} wheel") and screen.contains(" FAIL ")
  expect in_one_line(screen).contains(
    "Job {job} is a customer's {hub} wheel. Find out what it needs, put it right, and press h to "
      + "hand it in. space spin"
  )

  expect Stand.with_job(job, (40, 23)).press("").starts_with("Job {job}")
}

test "under 80 columns, a job's title takes the place of the lessons' tabs" {
  expect Stand.with_job(12).press("").starts_with(" 1  2  3  4  5  6  7  Job 12, rear wheel ")
  top_row = Stand.with_job(12, (79, 24)).press("").lines()[0]
  expect in_one_line(top_row) == "Job 12, rear wheel Error 1,908 Simplified model"
}

test "each job keeps its own wheel and counts, until it's restarted" {
  var stand = Stand.with_job(12)
  fresh = stand.press("")
  _ = stand.press("ct")
  work = stand.app.work
  expect work.wheel != work.start and (work.turns, work.hints) == (1, 1)

  expect stand.press("n").contains("Job 13, front wheel") and stand.app.work.turns == 0
  expect stand.press("tRp").contains("Job 12, rear wheel") and stand.app.work == work
  expect stand.press("R") == fresh and (stand.app.work.turns, stand.app.work.hints) == (0, 1)
}

test "n and p do nothing at the ends, and 1 to 7 still open lessons" {
  (job, key): (Job, Str) = each((Job(1), "p"), (Job(9999), "n"))
  var stand = Stand.with_job(job)
  advised = stand.press("c")
  expect stand.press(key) == advised
  expect stand.press("3").contains("A wobble")
}

test "following the coach passes a job in just the turns that its card gives" {
  set_time_limit(120s)
  var stand = Stand.with_job(12)
  first_card = stand.card(after: "t")
  _ = stand.press("R")
  turns = stand.pass_with_coach()
  coach_takes = "The coach takes {turns} turns"
  expect first_card.contains("1 turn and 0 hints. {coach_takes}")
  expect stand.card().contains("{turns} turns and {turns} hints. {coach_takes}")
}

test "a job that passes mentions h, and n unless it's the last" {
  set_time_limit(120s)
  job: Job = each(1, 9999)
  var stand = Stand.with_job(job, each(least_sizes))
  _ = stand.pass_with_coach()
  stand.app.open(:job(job))
  words = in_one_line(stand.press(""))
  expect words.contains("ready to ride") and words.contains("Press h to hand this in.")
  expect words.contains("Press n for the next job.") == (job == 1)
}

test "a job that's trued by hand can be perfect, and its card is then short of nothing" {
  var stand = Stand.with_job(1)
  for (number, keys) in [
    (1, "lllll"),
    (17, "llll"),
    (18, "ll"),
    (20, "ll"),
    (22, "ll"),
    (27, "l"),
    (19, "tt"),
    (21, "tt"),
    (23, "tt"),
    (6, "t"),
    (31, "t"),
  ] {
    stand.press_at(number, keys)
  }

  screen = stand.press("")
  expect screen.contains("Error 0 ")
  expect screen.contains(
    "\nThis wheel is ready to ride. It's perfect.\n"
      + "Press h to hand this in. Press n for the next job.\n"
  )

  expect stand.card()
    == "Grade: Excellent 24 turns and 0 hints. The coach takes 12 turns to pass the starting wheel."
  expect results.lines(stand.app) == ["Job 1: Excellent, turns 24, hints 0"]
}

// The printed lines. The first test compares them and the cards with an instructor's own tally.
import ./exercises { Exercise }
import ./key_codes { escape }
import ./stand { Stand, dialog_words }
import ./wheel { Wheel, all_spokes }

// In the order that they're printed.
table Choice    | label: Str | keys: Str {
  first_lesson  | "Lesson 1" | "1"
  second_lesson | "Lesson 2" | "2"
  front_job     | "Job 5"    | "j5\r"
  rear_job      | "Job 12"   | "j12\r"
}

type Step =
  | open(Choice)
  | tighten
  | loosen
  | move
  | ask
  | ask_and_turn
  | follow_by_f
  | restart
  | cancel_job
  | hand_in

type Steps = List<Step> where it.size <= 40

data Tally { turns: Int = 0, hints: Int = 0, line: Text? = none }

fn is_within(wheel: Wheel, rim: Int, centering: Int, percent: Int) -> Bool {
  wheel.offset().abs() <= centering and all_spokes.all(at => {
    wheel.wobble(at).abs() <= rim
      and wheel.hop(at).abs() <= rim
      and (wheel.tension(at) - 1000).abs() <= 10 * percent
  })
}

fn earned(wheel: Wheel) -> Str {
  if is_within(wheel, 100, 150, 10) { return "Excellent" }
  if is_within(wheel, 200, 300, 15) { return "Good" }
  if is_within(wheel, 300, 500, 20) { "Pass" } else { "Fail" }
}

fn has_advice(screen: Str) -> Bool { screen.contains(" a quarter turn, mainly for ") }

// Goes by the screen after t or l.
fn Tally.count_turn(edit self, screen: Str) {
  if not screen.contains("won't go any") { @turns += 1 }
}

// Goes by the screens before and after c.
fn Tally.count_hint(edit self, before: Str, after: Str) {
  if has_advice(after) and not has_advice(before) { @hints += 1 }
}

fn Tally.ask(edit self, edit stand: Stand) {
  before = stand.press("")
  @count_hint(before, stand.press("c"))
}

fn Tally.ask_and_turn(edit self, edit stand: Stand) {
  before = stand.press("")
  coached = stand.ask_and_turn()
  @count_hint(before, coached.advised)
  if coached.turned is some(screen) { @count_turn(screen) }
}

fn Tally.follow_by_f(edit self, edit stand: Stand) {
  (before, screen) = (stand.app.wheel(), stand.press(""))
  _ = stand.press("f")
  if screen.contains(" FAIL ") and not has_advice(screen) { @hints += 1 }
  @turns += all_spokes.sum(at => (stand.app.wheel().nipples[at] - before.nipples[at]).abs())
}

fn Tally.hand_in(edit self, edit stand: Stand, label: Str) {
  grade = earned(stand.app.wheel())
  card = dialog_words(stand.press("h"))
  expect card.starts_with("Grade: {grade} ")
  expect card.contains(" {@turns.with_noun("turn")} and {@hints.with_noun("hint")}. ")
  _ = stand.press("h")
  @line = "{label}: {grade}, turns {@turns}, hints {@hints}"
}

test "each card and printed line has the grade, turns and hints of when it was handed in" (
  steps: Steps,
) {
  set_time_limit(240s)
  var stand = Stand.new(), tallies = Choice.all.map(_ => Tally {}), chosen = Choice.first_lesson
  for step in steps + [Step.hand_in] {
    if step is :open(choice) { chosen = choice }
    edit tally = tallies[Int(chosen)]
    match step {
      :open(choice) => _ = stand.press(choice.keys)
      :tighten => for _ in 0..2 { tally.count_turn(stand.press("t")) }
      :loosen => tally.count_turn(stand.press("l"))
      :move => _ = stand.press("]")
      :ask => tally.ask(edit stand)
      :ask_and_turn => for _ in 0..5 { tally.ask_and_turn(edit stand) }
      :follow_by_f => for _ in 0..3 { tally.follow_by_f(edit stand) }
      :restart => {
        _ = stand.press("R")
        tally.turns = 0
      }
      :cancel_job => _ = stand.press("j7{escape}")
      :hand_in => tally.hand_in(edit stand, chosen.label)
    }

    expect lines(stand.app) == tallies.filter_map(each_tally => each_tally.line)
  }
}

test "results are in order of number, with lessons first" {
  var stand = Stand.new()
  for exercise in [Exercise.job(100), :lesson(:wobble), :job(12), :job(2), :lesson(:loose_spoke)] {
    stand.app.open(exercise)
    stand.app.hand_in()
  }

  expect lines(stand.app).map(line => line.replace(": Fail, turns 0, hints 0", ""))
    == ["Lesson 1", "Lesson 3", "Job 2", "Job 12", "Job 100"]
}

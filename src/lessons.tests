import ./coach
import ./inspection { faults, passes }
import ./score
import ./wheel { Direction, Turn }

fn after_turning(start: Wheel, spokes: [Spoke], direction: Direction) -> Wheel {
  var wheel = start
  for spoke in spokes {
    wheel = wheel.turned(Turn { spoke, direction }) else panic("no thread")
  }

  wheel
}

test "each lesson starts with the faults that it teaches" {
  expect faults(Lesson.loose_spoke.starting_wheel()) == [:slack, :wobble, :hop]
  expect faults(Lesson.tight_spoke.starting_wheel()) == [:overtight, :wobble, :hop]
  expect faults(Lesson.wobble.starting_wheel()) == [:wobble]
  expect faults(Lesson.high_spot.starting_wheel()) == [:hop]
  expect faults(Lesson.slack.starting_wheel()) == [:slack]
  expect faults(Lesson.neglected.starting_wheel()) == [:slack, :overtight, :wobble, :hop]
  expect faults(Lesson.off_center.starting_wheel()) == [:off_center]
}

test "the lessons go from one loose spoke to an off-center rear wheel" {
  expect Lesson.loose_spoke.previous() is none and Lesson.off_center.next() is none
  expect Lesson.loose_spoke.starting_wheel().nipples.count(nipple => nipple != 0) == 1
  expect Lesson.off_center.starting_wheel().hub == :rear
}

test "doing as the briefing says passes the lesson" {
  left = all_spokes.filter(spoke => side_of(spoke) is :left)
  right = all_spokes.filter(spoke => side_of(spoke) is :right)
  expect passes(after_turning(Lesson.loose_spoke.starting_wheel(), [9; 6], :tighten))
  expect passes(after_turning(Lesson.tight_spoke.starting_wheel(), [23; 5], :loosen))

  eased = after_turning(Lesson.wobble.starting_wheel(), [8, 10, 8, 10], :loosen)
  expect passes(after_turning(eased, [7, 9, 7, 9], :tighten))

  bulge: List<Spoke> = [22, 23, 24, 25]
  expect passes(after_turning(Lesson.high_spot.starting_wheel(), bulge + bulge, :tighten))
  expect passes(after_turning(Lesson.slack.starting_wheel(), all_spokes + all_spokes, :tighten))

  loosened = after_turning(Lesson.off_center.starting_wheel(), left, :loosen)
  expect passes(after_turning(loosened, right, :tighten))
}

test "in a lesson, each piece of advice brings the wheel nearer to tolerance, until it passes" {
  var wheel = each(Lesson.all).starting_wheel()
  while coach.advise(wheel) is some(advice) {
    expect score.excess(advice.outcome) < score.excess(wheel)
    wheel = advice.outcome
  }

  expect passes(wheel)
}

import ./inspection { Fault, faults }

// Classes share these numbers, so a change that fails this test changes what they've set.
test "a number gives the wheel that it always has" {
  expect starting_wheel(1) == Wheel {
    hub: :front,
    nipples: [
      5, 0, 0, 0, 0, -1, 0, 0, 0, 0, 0, 0, 0, 0, 0, 0,
      4, 2, -2, 2, -2, 2, -2, 0, 0, 0, 1, 0, 0, 0, -1, 0,
    ],
  }

  expect starting_wheel(12) == Wheel {
    hub: :rear,
    nipples: [
      1, 0, 0, -1, 0, 0, 6, -5, 0, -7, 1, -3, -1, 1, 0, 0,
      -1, 0, 0, 0, 0, 1, 0, 0, 0, -1, 0, 0, 1, 0, 0, 0,
    ],
  }
}

test "jobs 1 to 100 all differ, and each reason is in at least ten, and not in at least ten" {
  set_time_limit(240s)
  wheels = List.filled_by(100, index => starting_wheel(Job(index + 1)))
  expect Set.of(wheels.map(wheel => wheel.nipples)).size == 100
  for fault in Fault.all {
    expect 10 <= wheels.count(wheel => faults(wheel).has(fault)) <= 90
  }

  // Every spoke is the slackest of some wheel, or next to it, so there's no place to look first.
  slackest = wheels.filter_map(wheel => all_spokes.min_by(spoke => wheel.tension(spoke)))
  expect Set.of(slackest.map(spoke => spoke / 2)).size == spoke_count / 2
}

test "a job is on its own hub, and takes 8 to 80 pieces of advice to pass" {
  set_time_limit(120s)
  job: Job = each(1, 2, 101, 5000, 9998, 9999)
  var wheel = starting_wheel(job), turns = 0
  expect (wheel.hub is :front) == (job % 2 == 1)
  while not passes(wheel) {
    advice = coach.advise(wheel) else panic("the coach is stuck")
    wheel = wheel.turned(advice.turn) else panic("there's no thread left")
    turns += 1
  }

  expect 8 <= turns <= 80
}

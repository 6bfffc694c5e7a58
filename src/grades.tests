import ./wheel { Hub, Nipple }

fn with_one_nipple_at(nipple: Nipple) -> Wheel {
  var wheel = Wheel { hub: :front }
  wheel.nipples[9] = nipple
  wheel
}

test "a reading that's exactly on a limit meets it" {
  expect [-4, -3, -2, -1].map(nipple => with_one_nipple_at(Nipple(nipple)).wobble(9))
    == [400, 300, 200, 100]
  expect grade_of(with_one_nipple_at(-4)) is none
  expect grade_of(with_one_nipple_at(-3)) == :pass
  expect grade_of(with_one_nipple_at(-2)) == :good
  expect grade_of(with_one_nipple_at(-1)) == :excellent
}

test "tension alone can hold a straight wheel back, whether it's low or high" {
  (hub, sign) = (each(Hub.all), each(-1, 1))
  wheels = [0, 1, 2, 3, 4].map(turns => Wheel { hub, nipples: [Nipple(sign * turns); 32] })
  expect wheels.all(
    wheel => misses(wheel, :excellent).has(:tension) == (wheel.nipples[0].abs() > 1)
  )
  if hub is :front {
    expect wheels.map(wheel => grade_of(wheel)?.title else "Fail")
      == ["Excellent", "Excellent", "Good", "Pass", "Fail"]
  }
}

test "only the measurements that are past a grade's limits miss it" {
  expect misses(with_one_nipple_at(-3), :good) == [:wobble, :tension]
  expect misses(with_one_nipple_at(-3), :excellent) == [:wobble, :hop, :tension]
  expect misses(with_one_nipple_at(-8), :excellent) == Measure.all
}

type Nearly = Int where -2 <= it <= 2

test "a wheel misses nothing of its own grade, and something of the next one up" (
  hub: Hub,
  nipples: [Nearly; 32],
) {
  var wheel = Wheel { hub }
  for spoke, nipple in nipples { wheel.nipples[spoke] = nipple }
  grade = grade_of(wheel)
  expect (grade is not none) == passes(wheel)
  if grade is some(earned) { expect misses(wheel, earned).is_empty() }
  if next_up(grade) is some(next) { expect not misses(wheel, next).is_empty() }
}

import ./sample_wheels { with_run }
import ./wheel { Hub, Nipple }

// A front wheel with every left nipple in one position, and every right one in another.
fn evenly(left: Nipple, right: Nipple) -> Wheel {
  var wheel = Wheel { hub: :front }
  for spoke in all_spokes {
    wheel.nipples[spoke] = if spoke % 2 == 0 { left } else { right }
  }

  wheel
}

test "a perfect wheel passes" { expect passes(Wheel { hub: each(Hub.all) }) }

test "a straight rim on slack spokes fails for that reason alone" {
  expect faults(evenly(-4, -4)) == [:slack] and not passes(evenly(-4, -4))
  expect passes(evenly(-3, -3))
}

test "a straight rim on overtight spokes fails for that reason alone" {
  expect faults(evenly(4, 4)) == [:overtight]
  expect passes(evenly(3, 3))
}

test "a straight rim that's off center fails for that reason alone" {
  expect faults(evenly(1, -1)) == [:off_center] and faults(evenly(-1, 1)) == [:off_center]
  expect passes(evenly(1, 0))
}

test "wobble passes right at its tolerance, and fails beyond it" {
  expect with_run([3]).wobble(0) == wobble_tolerance and passes(with_run([3]))
  expect faults(with_run([3, -1])) == [:wobble] and faults(with_run([-3, 1])) == [:wobble]
}

test "a high spot and a low spot both fail for hop" {
  expect faults(with_run([-1, -2, -2, -2, -2, -1])) == [:hop]
  expect faults(with_run([1, 2, 2, 2, 2, 1])) == [:hop]
}

test "a wheel with everything wrong gets every reason" {
  expect faults(with_run([8, 0, 8, -10, 0, -10, -10, -10])) == Fault.all
}

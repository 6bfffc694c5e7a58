// Works out the error from the README's description, in floating point.
fn error_in_floats(wheel: Wheel) -> F64 {
  var total = 0.0
  for at in 0..32 {
    total += (F64(wheel.wobble(at)) / 300.0).powi(2)
    total += (F64(wheel.hop(at)) / 300.0).powi(2)
    total += (F64(wheel.offset()) / 500.0).powi(2)
    total += (2.0 * F64(wheel.tension(at) - 1000) / 200.0).powi(2)
  }

  10.0 * total
}

test "the error is as described, rounded down" (wheel: Wheel) {
  expect -0.001 < error_in_floats(wheel) - F64(error(wheel)) < 1.0
}

test "a perfect wheel has no error, and a single quarter turn shows" {
  var wheel = Wheel { hub: each(:front, :rear) }
  expect error(wheel) == 0
  wheel.nipples[each(0, 1)] = each(-1, 1)
  expect error(wheel) > 0
}

test "a wheel has no excess exactly when it passes" (nipples: [Borderline; 32]) {
  var wheel = Wheel { hub: each(:front, :rear) }
  for spoke, nipple in nipples { wheel.nipples[spoke] = nipple }
  expect (excess(wheel) == 0) == inspection.passes(wheel)
}

// Wheels whose nipples are this close to perfect sometimes pass and sometimes fail.
type Borderline = Int where -2 <= it <= 1

test "a spinning wheel brings every spoke to the gauge in order" {
  var rotation = Rotation.new(), seen: List<Spoke> = [0]
  for _ in 0..steps_per_lap {
    rotation.tick()
    seen.push(rotation.spoke)
  }

  seen.dedup()
  expect seen == wheel.all_spokes + [0]
}

test "while the wheel spins, the chosen spoke is the one nearest the gauge" {
  var rotation = Rotation.new()
  for _ in 0..steps_per_lap {
    rotation.tick()
    gap = (rotation.position() - F64(rotation.spoke)).abs()
    expect min(gap, 32.0 - gap) <= 0.5
  }
}

test "a stopped wheel soon comes to rest on the chosen spoke" (start: Rotation, spoke: Spoke) {
  var rotation = start
  rotation.stop_at(spoke)
  for _ in 0..8 { rotation.tick() }
  expect not rotation.is_moving() and rotation.spoke == spoke and rotation.position() == F64(spoke)
}

test "the wheel takes the short way across the seam" {
  var rotation = Rotation.new()
  rotation.move_by(-1)
  rotation.tick()
  expect rotation.spoke == 31 and rotation.position() == 31.5
}

fn tightened(hub: Hub, spoke: Spoke) -> Wheel {
  Wheel { hub }.turned(Turn { spoke, direction: :tighten }) else panic("a perfect wheel can turn")
}

test "a perfect wheel is straight, round, centered and evenly tight" {
  wheel = Wheel { hub: each(Hub.all) }
  for at in 0..spoke_count {
    expect (wheel.wobble(at), wheel.hop(at), wheel.offset(), wheel.tension(at)) == (0, 0, 0, 1000)
  }
}

test "a quarter turn's pull reaches across the seam between the last spoke and the first" {
  wheel = tightened(:front, 0)
  expect (wheel.wobble(0), wheel.wobble(1), wheel.wobble(31)) == (100, 85, 85)
  expect (wheel.hop(0), wheel.hop(1), wheel.hop(31)) == (-50, -43, -43)
  expect [29, 30, 31, 0, 1, 2, 3].map(at => wheel.tension(at))
    == [1000, 992, 1008, 1066, 1008, 992, 1000]
}

test "a rear wheel's left spokes pull further sideways than its right ones" {
  expect (tightened(:rear, 0).wobble(0), tightened(:rear, 0).offset()) == (120, 30)
  expect (tightened(:rear, 1).wobble(1), tightened(:rear, 1).offset()) == (-80, -20)
}

test "the two sides of a perfect wheel pull equally hard" {
  hub = each(Hub.all)
  expect leverage(hub, :left) * target_kgf(hub, :left)
    == -leverage(hub, :right) * target_kgf(hub, :right)
}

test "wobble and hop are measured from the rim's own middle" (wheel: Wheel) {
  var wobble = 0, hop = 0
  for at in 0..spoke_count {
    wobble += wheel.wobble(at)
    hop += wheel.hop(at)
  }

  expect (wobble, hop) == (0, 0)
}

test "turns can be taken back with the spokes in any order" (
  start: Wheel,
  turns: List<Turn>,
  picks: List<u8>,
) {
  var wheel = start, made = List<Turn>()
  for turn in turns {
    if wheel.turned(turn) is some(after) {
      wheel = after
      made.push(turn)
    }
  }

  // One spoke's turns are taken back last first, since another order may run off its thread.
  while not made.is_empty() {
    spoke = made[Int(picks.get(made.size) else 0) % made.size].spoke
    latest = made.find_last_where(turn => turn.spoke == spoke) else panic("it was just picked")
    wheel = wheel.turned(made.remove(latest).reversed()) else panic("it can't be turned back")
  }

  expect wheel == start
}

// The lessons, in the order that they're taught.
import ./inspection { is_newly_overtight, is_newly_slack, off_center_side }
import ./wheel { Nipple, Spoke, Wheel, all_spokes, side_of, spoke_count }

pub table Lesson | title: Str {
  loose_spoke    | "One loose spoke"
  tight_spoke    | "One tight spoke"
  wobble         | "A wobble"
  high_spot      | "A high spot"
  slack          | "Straight but slack"
  neglected      | "A hard winter"
  off_center     | "An off-center rear wheel"
}

// Each of these is about the starting wheel, and fits on two lines of an 80-column screen.
pub fn Lesson.briefing(self) -> Text {
  match self {
    :loose_spoke => "One spoke has worked loose, and the rim swings away from its side. Find the "
      + "dip in the tension, bring it to the gauge, and tighten that spoke."
    :tight_spoke => "Someone got carried away with one spoke, and it drags the rim to its side. "
      + "Loosen it. Pulling back with its neighbors would only flatten the rim."
    :wobble => "No one spoke is to blame. Where the rim swings left, loosen the left spokes and "
      + "tighten the right ones by as much, so that you don't add a hop."
    :high_spot => "The rim is nearly straight, but it bulges away from the hub. Tighten left and "
      + "right spokes equally under the bulge, so that their side pulls cancel."
    :slack => "This one looks perfect, but its spokes would unwind on the road. Go around and "
      + "give each a quarter turn, and then go around again."
    :neglected => "Everything is a little wrong. Mend the worst spokes first, and then "
      + "alternate between the biggest wobble and the biggest hop."
    :off_center => "The rim is straight, but sits left of the hub's middle. Loosen every left "
      + "spoke and tighten every right one. [ and ] keep to one side."
  }
}

// Whether a wheel has gone wrong in a way that obeying the briefing could make worse.
pub fn Lesson.would_mislead(self, wheel: Wheel) -> Bool {
  start = @starting_wheel()
  all_spokes.any(spoke => is_newly_slack(start, wheel, spoke))
    or all_spokes.any(spoke => is_newly_overtight(start, wheel, spoke))
    or is_off_center_on_a_new_side(start, wheel)
}

fn is_off_center_on_a_new_side(start: Wheel, wheel: Wheel) -> Bool {
  off_center_side(wheel) is some(side) and off_center_side(start) != some(side)
}

pub fn Lesson.next(self) -> Lesson? { Lesson.all.get(Int(self) + 1) }

pub fn Lesson.previous(self) -> Lesson? { Lesson.all.get(Int(self) - 1) }

const neglected_nipples: [Nipple; spoke_count] = [
  0, -1, -2, 1, -3, 1, -1, 0, 1, -7, 0, -1, 1, 2, 3, 2,
  2, 1, 0, -1, 5, -1, 0, -2, -3, -2, -3, -2, -1, 0, 1, 0,
]

pub fn Lesson.starting_wheel(self) -> Wheel {
  match self {
    :loose_spoke => front_wheel_with(9, [-8])
    :tight_spoke => front_wheel_with(23, [7])
    :wobble => front_wheel_with(6, [1, -2, 2, -2, 2, -1])
    :high_spot => front_wheel_with(20, [0, -1, -2, -2, -2, -2, -1, 0], others: 1)
    :slack => Wheel { hub: :front, nipples: [-5; spoke_count] }
    :neglected => Wheel { hub: :front, nipples: neglected_nipples }
    :off_center => off_center_rear_wheel()
  }
}

// A wheel whose nipples are all alike, apart from one run of them.
fn front_wheel_with(first: Spoke, run: [Nipple], others: Nipple = 0) -> Wheel {
  var wheel = Wheel { hub: :front, nipples: [others; spoke_count] }
  for index, nipple in run { wheel.nipples[first + index] = nipple }
  wheel
}

fn off_center_rear_wheel() -> Wheel {
  var wheel = Wheel { hub: :rear }
  for spoke in all_spokes {
    wheel.nipples[spoke] = if side_of(spoke) is :left { 2 } else { -1 }
  }

  wheel
}

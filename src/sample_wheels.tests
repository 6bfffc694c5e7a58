// Wheels that the tests of more than one file use.
import ./wheel { Nipple, Wheel }

// Three or four quarter turns take a spoke to the edge of its tolerance, where costs are common.
pub type Roughly = Int where -4 <= it <= 4

// Wheels whose nipples are this close to perfect pass some measurements and fail others.
pub type Slightly = Int where -3 <= it <= 3

// A front wheel that's perfect apart from a run of nipples.
pub fn with_run(nipples: [Nipple]) -> Wheel {
  var wheel = Wheel { hub: :front }
  for spoke, nipple in nipples { wheel.nipples[spoke] = nipple }
  wheel
}

// A wheel with these nipples fails for all five reasons, with over ten slack and ten overtight.
pub const five_reasons: List<Nipple> =
  List.filled_by(32, spoke => Nipple(if spoke % 2 == 1 and spoke < 22 { 8 } else { -10 }))

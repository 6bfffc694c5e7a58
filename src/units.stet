// Lengths and tensions as they're written on the screen.
import ./wheel { Microns, Permille, perfect_tension }

// Numbers are rounded away from perfect, so one that's out of tolerance never looks as if it's in.
pub fn millimeters(length: Microns) -> Text {
  hundredths = length.abs().ceil_div(10)
  "{hundredths / 100}.{(hundredths % 100).zero_pad(2)} mm"
}

pub fn percent(tension: Permille) -> Int {
  if tension < perfect_tension { tension / 10 } else { tension.ceil_div(10) }
}

pub fn sideways(length: Microns) -> Text { with_direction(length, "left", "right") }

pub fn radial(length: Microns) -> Text { with_direction(length, "high", "low") }

fn with_direction(length: Microns, positive: Str, negative: Str) -> Text {
  if length == 0 { return millimeters(0) }
  "{millimeters(length)} {if length > 0 { positive } else { negative }}"
}

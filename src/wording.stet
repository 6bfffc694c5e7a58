// Measurements and messages in words.
import ./app { App }
import ./plot { spoke_name }
import ./wheel { Microns, Permille, Spoke, Wheel, perfect_tension, side_of, target_kgf }

// Numbers are rounded away from perfect, so one that's out of tolerance never looks as if it's in.
pub fn millimeters(length: Microns) -> Text {
  hundredths = length.abs().ceil_div(10)
  "{hundredths / 100}.{(hundredths % 100).zero_pad(2)} mm"
}

pub fn percent(tension: Permille) -> Int {
  if tension < perfect_tension { tension / 10 } else { tension.ceil_div(10) }
}

pub fn sideways(length: Microns) -> Text { with_direction(length, "left", "right") }

pub fn radial(length: Microns) -> Text { with_direction(length, "high", "low") }

fn with_direction(length: Microns, positive: Str, negative: Str) -> Text {
  if length == 0 { return millimeters(0) }
  "{millimeters(length)} {if length > 0 { positive } else { negative }}"
}

pub fn gauge_reading(wheel: Wheel, spoke: Spoke) -> Text {
  share = percent(wheel.tension(spoke))
  kgf = (share * target_kgf(wheel.hub, side_of(spoke)) + 50) / 100
  "wobble {sideways(wheel.wobble(spoke))} · hop {radial(wheel.hop(spoke))} · "
    + "tension {share}% ({kgf} kgf)"
}

pub fn message(app: App) -> Text {
  match app.message {
    :briefing => app.lesson.briefing()
    :end_of_thread(turn) => match turn.direction {
      :tighten => "{spoke_name(turn.spoke)} won't go any tighter. Its nipple would strip."
      :loosen => "{spoke_name(turn.spoke)} won't go any looser. Its nipple would fall off."
    }
  }
}

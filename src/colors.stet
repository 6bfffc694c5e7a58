// The colors that mean the same thing all over the screen.
import extra/tui { Color, Style }
import ./wheel { Side }

pub const good_color: Color = :green
pub const bad_color: Color = :red
pub const gauge_style = Style { color: :yellow, bold: true }

pub table side_color(side: Side) -> Color {
  :left  => :cyan
  :right => :magenta
}

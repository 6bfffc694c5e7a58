// Draws the unrolled rim. One lap fills the frame's width, and the gauge is in the middle.
//
// Traces are drawn in braille characters, each of which is two dots wide and four tall.
import extra/tui { Color, Frame, Style }
import ./colors { bad_color, gauge_style, good_color, side_color }
import ./wheel { Spoke, all_spokes, side_of, spoke_count, spoke_name }

// The rim is a line, and tensions are bars.
pub type Shape = line | bars

pub data Trace {
  shape: Shape,
  // One for each spoke, measured from `middle`.
  readings: List<Int>,
  // Where the middle of the allowed band is, which is zero on a perfect wheel.
  middle: Int = 0,
  tolerance: Int,
} where readings.size == spoke_count and tolerance > 0

// The values at the bottom of the frame and at its top.
pub data Range { low: Int, high: Int } where low < high

pub fn Range.union(self, other: Range) -> Range {
  Range { low: min(@low, other.low), high: max(@high, other.high) }
}

// A range that has room for the trace, for its band, and for a perfect wheel's. It grows in steps,
// so that a turn usually moves the trace and not the scale.
pub fn Trace.range_needed(self) -> Range {
  step = @tolerance.ceil_div(2)
  var low = min(-3 * step, @middle - @tolerance), high = max(3 * step, @middle + @tolerance)
  for reading in @readings {
    (low, high) = (min(low, @middle + reading), max(high, @middle + reading))
  }

  Range { low: low.floor_div(step) * step, high: high.ceil_div(step) * step }
}

// The reading at any place on the rim. A straight line between spokes never overshoots them, so the
// trace is red only if a spoke is out of tolerance.
fn Trace.reading_at(self, place: F64) -> F64 {
  before = whole(place.floor())
  (from, to) =
    (@readings[before.floor_mod(spoke_count)], @readings[(before + 1).floor_mod(spoke_count)])
  F64(from) + F64(to - from) * (place - place.floor())
}

fn whole(number: F64) -> Int {
  number.round().to_int() else panic("a place on screen is finite")
}

fn gauge_column(columns: Size) -> Int { columns / 2 }

// `position` is the place on the rim that's at the gauge. Halves round the same way on both sides
// of the gauge, or two spokes' names could run together.
fn spoke_column(spoke: Spoke, position: F64, columns: Size) -> Int {
  from_gauge = (F64(spoke) - position) * F64(columns) / F64(spoke_count)
  (gauge_column(columns) + whole((from_gauge + 0.5).floor())).floor_mod(columns)
}

// A cell has only one color, so things that differ are drawn as layers, and later ones cover it.
type Layer { columns: Size, rows: Size, range: Range, cells: Map<(Int, Int), Cell> = Map() }
type Cell { dots: u32 = 0, style: Style = Style {} }

const first_braille: u32 = 0x2800
const dot_bits: [[u32; 2]; 4] = [[0x01, 0x08], [0x02, 0x10], [0x04, 0x20], [0x40, 0x80]]

fn Layer.dot_row(self, value: F64) -> Int {
  whole((F64(@range.high) - value) / F64(@range.high - @range.low) * F64(4 * @rows - 1))
}

// Sets a column of dots from one value to another. Red wins a cell that has two styles.
fn Layer.stroke(edit self, x: Int, from: F64, to: F64, style: Style) {
  for y in @dot_row(max(from, to))..=@dot_row(min(from, to)) {
    edit cell = @cells.get_or_insert((x.floor_div(2), y.floor_div(4)), Cell {})
    cell.dots |= dot_bits[y.floor_mod(4)][x.floor_mod(2)]
    if cell.style.color != bad_color { cell.style = style }
  }
}

fn Layer.dotted_line(edit self, value: Int, style: Style) {
  for x in 0..2 * @columns by 2 { @stroke(x, F64(value), F64(value), style) }
}

fn reading_style(reading: F64, tolerance: Int, usual: Color) -> Style {
  if reading.abs() > F64(tolerance) {
    Style { color: bad_color, bold: true }
  } else {
    Style { color: usual }
  }
}

fn Layer.line(edit self, shown: Trace, position: F64) {
  spokes_per_dot = F64(spoke_count) / F64(2 * @columns)
  for x in 0..2 * @columns {
    place = position + F64(x - 2 * gauge_column(@columns)) * spokes_per_dot
    (start, end) = (place - spokes_per_dot / 2.0, place + spokes_per_dot / 2.0)

    // The worst reading may be at a spoke that's partway across this dot.
    peak = shown.reading_at(place.round().clamp(start, end))
    (first, last) = (shown.reading_at(start), shown.reading_at(end))
    (low, high) = (min(peak, min(first, last)), max(peak, max(first, last)))
    style = reading_style(max(high, -low), shown.tolerance, good_color)
    @stroke(x, F64(shown.middle) + low, F64(shown.middle) + high, style)
  }
}

fn Layer.bars(edit self, shown: Trace, position: F64) {
  reach = @columns / spoke_count / 4
  for spoke in all_spokes {
    reading = shown.readings[spoke]
    style = reading_style(F64(reading), shown.tolerance, side_color(side_of(spoke)))
    column = spoke_column(spoke, position, @columns)
    for x in 2 * (column - reach)..2 * (column + reach + 1) {
      @stroke(x.floor_mod(2 * @columns), F64(shown.middle), F64(shown.middle + reading), style)
    }
  }
}

fn Layer.paint(self, edit frame: Frame) {
  for (column, row), cell in @cells {
    braille = Char.of(first_braille + cell.dots) else panic("eight dots make a braille character")
    frame.put(column, row, "{braille}", cell.style)
  }
}

// The first column from which this many cells of a row are clear of the layer and the gauge's line.
fn Layer.find_gap(self, row: Int, width: Size) -> Int? {
  var start = 0
  for column in 0..@columns {
    if @cells.has((column, row)) or column == gauge_column(@columns) {
      start = column + 1
    } else if column + 1 - start == width {
      return start
    }
  }

  none
}

const hub_label = "hub's middle "

// Shows where the rim should be, when it's so far off center that its band no longer does.
fn mark_hub(edit frame: Frame, readings: Layer) {
  style = Style { color: :blue, bold: true }
  var hub = Layer { columns: frame.columns, rows: frame.rows, range: readings.range }
  hub.dotted_line(0, style)
  hub.paint(edit frame)

  // Without a dot of its own line beside it, the label would seem to name the rim's.
  row = hub.dot_row(0.0) / 4
  column = readings.find_gap(row, hub_label.size + 1) else return
  frame.put(column, row, hub_label, style)
}

pub fn draw_trace(edit frame: Frame, shown: Trace, range: Range, position: F64) {
  if frame.columns == 0 or frame.rows == 0 { return }

  var guides = Layer { columns: frame.columns, rows: frame.rows, range }
  var readings = copy guides
  match shown.shape {
    :line => readings.line(shown, position)
    :bars => readings.bars(shown, position)
  }

  guides.dotted_line(shown.middle + shown.tolerance, Style { dim: true })
  guides.dotted_line(shown.middle - shown.tolerance, Style { dim: true })
  guides.paint(edit frame)
  if shown.middle.abs() > shown.tolerance { mark_hub(edit frame, readings) }
  for row in 0..frame.rows {
    frame.put(gauge_column(frame.columns), row, "│", gauge_style)
  }

  readings.paint(edit frame)
}

// Names the left spokes on the frame's first row, and the right ones on its second.
pub fn draw_spoke_names(edit frame: Frame, chosen: Spoke, position: F64) {
  if frame.columns == 0 { return }

  // A name needs four columns, so a narrow screen shows only some of each side's.
  spacing = (2 * spoke_count).ceil_div(frame.columns)
  for spoke in all_spokes {
    if (spoke / 2 - chosen / 2) % spacing != 0 { continue }

    // A piece of a name could read as another spoke's.
    (name, start) = (spoke_name(spoke), spoke_column(spoke, position, frame.columns) - 1)
    if start < 0 or start + name.size > frame.columns { continue }

    style = Style { color: side_color(side_of(spoke)), reverse: spoke == chosen }
    frame.put(start, spoke % 2, name, style)
  }
}

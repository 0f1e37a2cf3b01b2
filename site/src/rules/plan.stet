// Lays a gauge out on paper. Whole lengths are in hundredths of a millimeter, as on the wall, and
// floats are millimeters of paper, for drawing.
import ./curve { Cell, board_cells, cells_per_unit }
import ./gauge { Gauge, Mark }
import ./lengths { Unit, millimeter, round_number, rounded }
import ./profile { Level, Profile, levels_per_row, middle_of, top_level }
import ./scan { Outline, Span }
import ./spread { are_apart, moves_only_when_pushed, spread }

// With its rulers, labels and heading, a drawing this large fits on both A4 and Letter.
const max_width = 132 * millimeter
const max_height = 190 * millimeter
const least_square = 9 * millimeter
const label_height = 5 * millimeter
const number_height = 3.6
const number_width = 6.0

const levels_per_cell = levels_per_row / cells_per_unit

// The wall is `scale` times the size of the paper, and each square of the grid is `square` units.
pub type Plan {
  pub readonly gauge: Gauge,
  pub readonly left: Cell,
  pub readonly right: Cell,
  pub readonly scale: Int,
  pub readonly square: Int,
}
  claim @left < @right
  claim is_fair_scale(@scale, @gauge.on_wall((@right - @left) * levels_per_cell), @gauge.height)

// The drawing fits on the sheet, and isn't much smaller than it has to be.
spec fn is_fair_scale(scale: Int, width: Int, height: Int) -> Bool {
  scale >= 1
    and width <= scale * max_width
    and height <= scale * max_height
    and (2 * (scale - 1) * max_width < 3 * width or 2 * (scale - 1) * max_height < 3 * height)
}

pub fn Plan.new(take gauge: Gauge, unit: Unit) -> Plan {
  claim result.gauge == gauge
  claim Span { from: result.left, to: result.right } == gauge.profile.extent()

  Span { from: left, to: right } = gauge.profile.extent()
  scale = scale_for(gauge.on_wall((right - left) * levels_per_cell), gauge.height)
  square = round_number((least_square * scale).ceil_div(unit.length))
  Plan { gauge, left, right, scale, square }
}

// The largest drawing that fits, at a scale that's easy to multiply by.
fn scale_for(width: Int, height: Int) -> Int {
  require height > 0
  claim is_fair_scale(result, width, height)

  least = max(width.ceil_div(max_width), height.ceil_div(max_height))
  if least <= 16 { return least }
  step = round_number(least / 5)
  least.ceil_div(step) * step
}

pub fn Plan.wall_width(self) -> Int { @gauge.on_wall((@right - @left) * levels_per_cell) }

pub fn Plan.on_paper(self, length: Int) -> F64 { F64(length) / F64(@scale * millimeter) }

// How long one of the board's units is on the paper.
pub fn Plan.unit_size(self) -> F64 {
  @on_paper(@gauge.height) * F64(levels_per_row) / F64(@gauge.span())
}

// How far up the paper a level is, from the shape's lowest point.
pub fn Plan.rise_to(self, level: Level) -> F64 { @on_paper(@gauge.height_of(level)) }

pub fn Plan.across_to(self, x: Cell) -> F64 {
  @on_paper(@gauge.on_wall((x - @left) * levels_per_cell))
}

// A short shape with many bands is given more height, for its labels.
pub fn Plan.frame_height(self) -> Int {
  claim result * @scale >= @gauge.height and result <= max_height

  max(@gauge.height.ceil_div(@scale), label_height * @gauge.marks.size)
}

// How far up the paper each mark is.
fn Plan.mark_rises(self) -> List<Level> {
  claim result.size == @gauge.marks.size
  claim every i, mark in @gauge.marks {
    2 * (result[i] * @scale - @gauge.height_of(mark.level)).abs() <= @scale
  }

  @gauge.marks.map(mark => Level(rounded(@gauge.height_of(mark.level), @scale)))
}

// How far up the paper each mark's label goes.
pub fn Plan.label_rises(self) -> List<Level> {
  claim never panics
  claim result.size == @gauge.marks.size and are_apart(result, 5 * millimeter)
  claim every rise in result { rise <= @frame_height() }
  claim moves_only_when_pushed(@mark_rises(), result, 5 * millimeter, @frame_height())

  spread(@mark_rises(), label_height, @frame_height())
}

// Where a band's number can be written on the paint, such as once on each leg. A band that's too
// thin has only its label.
pub fn Plan.number_spots(self, mark: Mark, outlines: [Outline]) -> List<(F64, F64)> {
  if @rise_to(mark.level) - @rise_to(mark.floor) < number_height { return [] }
  middle = Level((mark.floor + mark.level) / 2)
  reach = (number_height / 2.0 / @unit_size() * F64(levels_per_row)).to_int_clamped()

  // The number's top and bottom have to be on paint as well as its middle.
  (low, high) = (max(middle - reach, mark.floor), min(middle + reach, mark.level - 1))
  overlap(spans_at(outlines, middle), overlap(spans_at(outlines, low), spans_at(outlines, high)))
    .filter(span => @across_to(span.to) - @across_to(span.from) >= number_width)
    .map(span => ((@across_to(span.from) + @across_to(span.to)) / 2.0, @rise_to(middle)))
}

fn overlap(first: [Span], second: [Span]) -> List<Span> {
  first
    .flat_map(a => second.map(b => Span { from: max(a.from, b.from), to: min(a.to, b.to) }))
    .filter(span => span.width() > 0)
}

fn spans_at(outlines: [Outline], level: Level) -> List<Span> {
  scan.painted_spans(outlines, middle_of(level / levels_per_row))
}

// The area on the wall between two levels, in square meters.
pub fn Plan.area_between(self, floor: Level, level: Level) -> F64 {
  pieces = @gauge.profile.area_below(level) - @gauge.profile.area_below(floor)
  level_in_meters = F64(@gauge.height) / F64(@gauge.span()) / F64(1000 * millimeter)
  F64(pieces * levels_per_cell) * level_in_meters * level_in_meters
}

// Lays a gauge out on paper. Lengths on the paper are in millimeters.
import ./curve { Cell, board_cells, cells_per_unit }
import ./gauge { Gauge, Mark }
import ./lengths { Unit, millimeter, round_number }
import ./profile { Level, levels_per_row, middle_of, top_level }
import ./scan { Outline, Span }
import ./spread { spread }

// With its rulers, labels and heading, a drawing this large fits on both A4 and Letter.
const max_width = 132
const max_height = 190
const least_square = 9
const label_height = 5.0
const number_height = 3.6
const number_width = 6.0

const levels_per_cell = levels_per_row / cells_per_unit

// The wall is `scale` times the size of the paper, and each square of the grid is `square` units.
pub data Plan { gauge: Gauge, left: Cell, right: Cell, scale: Int, square: Int }

pub fn Plan.new(take gauge: Gauge, outlines: [Outline], unit: Unit) -> Plan {
  var left: Cell = board_cells, right: Cell = 0
  for row in 0..top_level / levels_per_row {
    for span in scan.painted_spans(outlines, middle_of(row)) {
      (left, right) = (min(left, span.from), max(right, span.to))
    }
  }

  scale = scale_for(gauge.on_wall((right - left) * levels_per_cell), gauge.height)
  square = round_number((least_square * millimeter * scale).ceil_div(unit.length))
  Plan { gauge, left, right, scale, square }
}

// The largest drawing that fits, at a scale that's easy to multiply by.
fn scale_for(width: Int, height: Int) -> Int {
  least = max(width.ceil_div(max_width * millimeter), height.ceil_div(max_height * millimeter))
  if least <= 16 { return least }
  step = round_number(least / 5)
  least.ceil_div(step) * step
}

pub fn Plan.wall_width(self) -> Int { @gauge.on_wall((@right - @left) * levels_per_cell) }

pub fn Plan.on_paper(self, length: Int) -> F64 { F64(length) / F64(@scale * millimeter) }

// How long one of the board's units is on the paper.
pub fn Plan.unit_size(self) -> F64 {
  @on_paper(@gauge.height) * F64(levels_per_row) / F64(@gauge.span())
}

// How far up the paper a level is, from the shape's lowest point.
pub fn Plan.rise_to(self, level: Level) -> F64 { @on_paper(@gauge.height_of(level)) }

pub fn Plan.across_to(self, x: Cell) -> F64 {
  @on_paper(@gauge.on_wall((x - @left) * levels_per_cell))
}

// A short shape with many bands is given more height, for its labels.
pub fn Plan.frame_height(self) -> F64 {
  max(@on_paper(@gauge.height), label_height * F64(@gauge.marks.size))
}

// How far up the paper each mark's label goes.
pub fn Plan.label_rises(self) -> List<F64> {
  levels_per_mm = F64(top_level) / @frame_height()
  wanted = @gauge.marks.map(mark => to_level(@rise_to(mark.level) * levels_per_mm))
  spread(wanted, to_level(label_height * levels_per_mm)).map(level => F64(level) / levels_per_mm)
}

fn to_level(levels: F64) -> Level { levels.to_int_clamped(0, top_level) }

// Where a band's number can be written on the paint, such as once on each leg. A band that's too
// thin has only its label.
pub fn Plan.number_spots(self, mark: Mark, outlines: [Outline]) -> List<(F64, F64)> {
  if @rise_to(mark.level) - @rise_to(mark.floor) < number_height { return [] }
  middle = Level((mark.floor + mark.level) / 2)
  reach = (number_height / 2.0 / @unit_size() * F64(levels_per_row)).to_int_clamped()

  // The number's top and bottom have to be on paint as well as its middle.
  (low, high) = (max(middle - reach, mark.floor), min(middle + reach, mark.level - 1))
  overlap(spans_at(outlines, middle), overlap(spans_at(outlines, low), spans_at(outlines, high)))
    .filter(span => @across_to(span.to) - @across_to(span.from) >= number_width)
    .map(span => ((@across_to(span.from) + @across_to(span.to)) / 2.0, @rise_to(middle)))
}

fn overlap(first: [Span], second: [Span]) -> List<Span> {
  first
    .flat_map(a => second.map(b => Span { from: max(a.from, b.from), to: min(a.to, b.to) }))
    .filter(span => span.width() > 0)
}

fn spans_at(outlines: [Outline], level: Level) -> List<Span> {
  scan.painted_spans(outlines, middle_of(level / levels_per_row))
}

// The area on the wall between two levels, in square meters.
pub fn Plan.area_between(self, floor: Level, level: Level) -> F64 {
  pieces = @gauge.profile.area_below(level) - @gauge.profile.area_below(floor)
  level_in_meters = F64(@gauge.height) / F64(@gauge.span()) / F64(1000 * millimeter)
  F64(pieces * levels_per_cell) * level_in_meters * level_in_meters
}

// Lays a gauge out on paper. Whole lengths are in hundredths of a millimeter, as on the wall, and
// floats are millimeters of paper, for drawing.
import ./curve { Cell }
import ./gauge { Gauge, Mark }
import ./lengths { Unit, millimeter, round_number, rounded }
import ./numbering { Patch, is_room, patches_in, whole_scene }
import ./profile { Level, levels_per_cell, levels_per_row }
import ./scan { Span }
import ./spread { are_apart, moves_only_when_pushed, spread }

// With its rulers, labels and heading, a drawing this large fits on both A4 and Letter.
const max_width = 132 * millimeter
const max_height = 190 * millimeter
const least_square = 9 * millimeter
const label_height = 5 * millimeter

// The wall is `scale` times the size of the paper, and each square of the grid is `square` units.
pub type Plan {
  pub readonly gauge: Gauge,
  pub readonly left: Cell,
  pub readonly right: Cell,
  pub readonly scale: Int,
  pub readonly square: Int,
}
  claim @left < @right
  claim is_fair_scale(@scale, @gauge.on_wall((@right - @left) * levels_per_cell), @gauge.height)

// The drawing fits on the sheet, and isn't much smaller than it has to be.
spec fn is_fair_scale(scale: Int, width: Int, height: Int) -> Bool {
  scale >= 1
    and width <= scale * max_width
    and height <= scale * max_height
    and (2 * (scale - 1) * max_width < 3 * width or 2 * (scale - 1) * max_height < 3 * height)
}

pub fn Plan.new(take gauge: Gauge, unit: Unit) -> Plan {
  claim result.gauge == gauge
  claim Span { from: result.left, to: result.right } == gauge.profile.extent()

  Span { from: left, to: right } = gauge.profile.extent()
  scale = scale_for(gauge.on_wall((right - left) * levels_per_cell), gauge.height)
  square = round_number((least_square * scale).ceil_div(unit.length))
  Plan { gauge, left, right, scale, square }
}

// The largest drawing that fits, at a scale that's easy to multiply by.
fn scale_for(width: Int, height: Int) -> Int {
  require height > 0
  claim is_fair_scale(result, width, height)

  least = max(width.ceil_div(max_width), height.ceil_div(max_height))
  if least <= 16 { return least }
  step = round_number(least / 5)
  least.ceil_div(step) * step
}

pub fn Plan.wall_width(self) -> Int { @gauge.on_wall((@right - @left) * levels_per_cell) }

pub fn Plan.on_paper(self, length: Int) -> F64 { F64(length) / F64(@scale * millimeter) }

// How long one of the board's units is on the paper.
pub fn Plan.unit_size(self) -> F64 {
  @on_paper(@gauge.height) * F64(levels_per_row) / F64(@gauge.levels_tall())
}

// How far up the paper a level is, from the shape's lowest point.
pub fn Plan.rise_to(self, level: Level) -> F64 { @on_paper(@gauge.height_of(level)) }

pub fn Plan.across_to(self, x: Cell) -> F64 {
  @on_paper(@gauge.on_wall((x - @left) * levels_per_cell))
}

// A short shape with many bands is given more height, for its labels.
pub fn Plan.frame_height(self) -> Int {
  claim result * @scale >= @gauge.height and result <= max_height
  claim (result - 1) * @scale < @gauge.height or result <= 5 * millimeter * @gauge.marks.size

  max(@gauge.height.ceil_div(@scale), label_height * @gauge.marks.size)
}

// How far up the paper each mark is.
fn Plan.mark_rises(self) -> List<Level> {
  claim result.size == @gauge.marks.size
  claim every i, mark in @gauge.marks {
    2 * (result[i] * @scale - @gauge.height_of(mark.level)).abs() <= @scale
  }

  @gauge.marks.map(mark => Level(rounded(@gauge.height_of(mark.level), @scale)))
}

// How far up the paper each mark's label goes.
pub fn Plan.label_rises(self) -> List<Level> {
  claim never panics
  claim result.size == @gauge.marks.size and are_apart(result, 5 * millimeter)
  claim every rise in result { rise <= @frame_height() }
  claim moves_only_when_pushed(@mark_rises(), result, 5 * millimeter, @frame_height())

  spread(@mark_rises(), label_height, @frame_height())
}

// Where a band's number can be written, halfway up the band.
pub fn Plan.number_patches(self, mark: Mark) -> List<Patch> {
  // A number is never over a hole, off the paint, or in another band.
  claim every patch in result { is_room(@gauge, @scale, mark, patch) }

  // Wherever there's room halfway up, there's a number.
  claim every room: Patch {
    if is_room(@gauge, @scale, mark, room)
        and room.low + room.high == (mark.floor + mark.level) / 2 * 2 {
      any patch in result { patch.span.from <= room.span.from < patch.span.to }
    }
  }

  patches_in(whole_scene, @gauge, @scale, mark)
}

// The middle of each of those patches, across and up the paper.
pub fn Plan.number_spots(self, mark: Mark) -> List<(F64, F64)> {
  @number_patches(mark).map(patch => {
    across = (@across_to(patch.span.from) + @across_to(patch.span.to)) / 2.0
    (across, @rise_to((patch.low + patch.high) / 2))
  })
}

// The area on the wall between two levels, in square meters.
pub fn Plan.area_between(self, floor: Level, level: Level) -> F64 {
  grains = @gauge.profile.area_below(level) - @gauge.profile.area_below(floor)
  level_in_meters = F64(@gauge.height) / F64(@gauge.levels_tall()) / F64(1000 * millimeter)
  F64(grains * levels_per_cell) * level_in_meters * level_in_meters
}

// Whether all the paint on the wall is under 0.1 m². A float could put exactly that on either side.
pub fn Plan.is_small(self) -> Bool {
  (height, levels, meter) =
    (i128(@gauge.height), i128(@gauge.levels_tall()), i128(1000 * millimeter))
  square_levels = i128(@gauge.profile.area() * levels_per_cell)
  10 * square_levels * height * height < meter * meter * levels * levels
}

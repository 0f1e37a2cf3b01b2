// Finds where a band's number can be written, on the scale drawing or on a sheet. The wall is
// `scale` times the size of the paper.
import ./axis { Reach }
import ./clearing { clearings, holds, is_clear }
import ./curve { Cell, board_cells }
import ./gauge { Gauge, Mark }
import ./lengths { millimeter }
import ./profile { Level, Profile, levels_per_cell, top_level }
import ./scan { Span }

pub const number_height = 36 * millimeter / 10
const number_width = 6 * millimeter

// Paint that a band's number can be centered on.
pub data Patch { span: Span, low: Level, high: Level }

// The part of the board that a page shows.
pub data Scene { levels: Reach, cells: Reach }

pub const whole_scene = Scene {
  levels: Reach { from: 0, to: top_level },
  cells: Reach { from: 0, to: board_cells },
}

// Whether a patch is on a band's own paint, with no hole or gap, and is as large as a number.
pub spec fn is_room(gauge: Gauge, scale: Int, mark: Mark, patch: Patch) -> Bool {
  mark.floor <= patch.low
    and patch.high <= mark.level
    and is_clear(gauge.profile, patch.span.from, patch.span.to, patch.low, patch.high)
    and makes(gauge, scale, patch.high - patch.low, number_height)
    and makes(gauge, scale, patch.span.width() * levels_per_cell, number_width)
}

// Whether a number of levels is `length` or longer on the paper.
spec fn makes(gauge: Gauge, scale: Int, levels: Int, length: Int) -> Bool {
  levels * gauge.height >= length * scale * gauge.levels_tall()
}

spec fn Scene.shows(self, patch: Patch) -> Bool {
  @levels.from <= patch.low
    and patch.high <= @levels.to
    and @cells.from <= patch.span.from
    and patch.span.to <= @cells.to
}

// A number goes halfway up its band's share of the scene, such as once on each leg. A band with no
// room there has only its label.
pub fn patches_in(scene: Scene, gauge: Gauge, scale: Int, mark: Mark) -> List<Patch> {
  spec halfway = (max(mark.floor, scene.levels.from) + min(mark.level, scene.levels.to)) / 2

  require scale >= 1

  claim every patch in result {
    is_room(gauge, scale, mark, patch)
      and scene.shows(patch)
      and patch.low + patch.high == 2 * halfway
  }

  // Wherever there's room there, there's a number.
  claim every room: Patch {
    if is_room(gauge, scale, mark, room)
        and scene.shows(room)
        and room.low + room.high == 2 * halfway {
      any patch in result { patch.span.from <= room.span.from < patch.span.to }
    }
  }

  (floor, ceiling) = (max(mark.floor, scene.levels.from), min(mark.level, scene.levels.to))
  (middle, half_height) = ((floor + ceiling) / 2, levels_in(gauge, scale, number_height / 2))
  if middle - half_height < floor { return [] }
  (low, high) = (Level(middle - half_height), Level(middle + half_height))
  width = levels_in(gauge, scale, number_width).ceil_div(levels_per_cell)
  found = clearings_between(gauge.profile, low, high, width, scene.cells)
  prove every room: Patch {
    if is_room(gauge, scale, mark, room) and room.low + room.high == 2 * halfway {
      room.low <= low and high <= room.high and room.span.width() >= width
    }
  }

  prove makes(gauge, scale, width * levels_per_cell, number_width)

  found.map(span => Patch { span, low, high })
}

// The fewest levels that make a length on the paper.
fn levels_in(gauge: Gauge, scale: Int, length: Int) -> Int {
  claim (result - 1) * gauge.height < length * scale * gauge.levels_tall() <= result * gauge.height

  (length * scale * gauge.levels_tall()).ceil_div(gauge.height)
}

// The clearings that are still wide enough when they're cut down to some cells.
fn clearings_between(
  profile: Profile,
  low: Level,
  high: Level,
  width: Int,
  cells: Reach,
) -> List<Span> {
  require low < high and width > 0
  claim every span in result {
    span.width() >= width
      and cells.from <= span.from
      and span.to <= cells.to
      and is_clear(profile, span.from, span.to, low, high)
  }

  claim every x: Cell {
    if cells.from <= x <= cells.to - width and is_clear(profile, x, x + width, low, high) {
      holds(result, x, x + width)
    }
  }

  clearings(profile, low, high, width)
    .filter(span => min(span.to, cells.to) - max(span.from, cells.from) >= width)
    .map(span => Span { from: max(span.from, cells.from), to: min(span.to, cells.to) })
}

// The bands' lines and numbers on a piece. Lengths are in hundredths of a millimeter, from the
// piece's bottom left corner.
import ./axis { Reach }
import ./curve { Cell, board_cells }
import ./cutting { Cutting }
import ./gauge { Mark }
import ./lengths { millimeter, rounded }
import ./numbering { Patch, Scene, is_room, patches_in }
import ./paper { Piece }
import ./profile { Level, Profile, a_mark_has_ground, levels_per_cell, top_level }
import ./scan { Span }
import ./template { Template }

// A line that's no farther than this past a border is drawn on the border's own ink.
const hair = millimeter / 10

// The claims allow a line 0.1 mm past its row. They don't use `hair`, so that they check it.
const most_past_border = millimeter / 10

// A band's top line. `spans` are the stretches of it that reach into the piece.
pub data Line { mark: Mark, rise: Int, spans: List<Span> }

// A line between two rows belongs to the lower. A mark's level is rounded up, so a third of the way
// up 72 cm is a hair past 24 cm, and that counts as between them too.
fn row_of(cutting: Cutting, level: Level) -> Int {
  spec above_foot = cutting.up.start_of(level) - result * cutting.up.side
  spec leeway = min(cutting.up.step, most_past_border * cutting.gauge.levels_tall())
  claim 0 < above_foot <= cutting.up.side + leeway
  claim cutting.up.overlaps(level - 1, result)
  claim every row: Int {
    if cutting.up.start_of(level) == (row + 1) * cutting.up.side { result == row }
  }

  under = cutting.up.start_of(level) - min(cutting.up.step, hair * cutting.gauge.levels_tall())
  under.floor_div(cutting.up.side)
}

// Whether a line at a level covers a cell. It follows the outline to the nearest cell, so that it
// ends on what's traced. If that misses all the measured paint, as at a tip, it covers that
// instead.
spec fn covers(profile: Profile, level: Int, x: Int) -> Bool {
  y = (top_level - level) / levels_per_cell
  if any cell: Int {
    profile.is_ground(cell, level - 1) and scan.is_painted(profile.outlines, cell, y)
  } {
    0 <= x < board_cells and scan.is_painted(profile.outlines, x, y)
  } else {
    profile.is_ground(x, level - 1)
  }
}

fn spans_under(profile: Profile, level: Level) -> List<Span> {
  require level > 0
  claim every span in result { span.from < span.to }
  claim every x: Int {
    (any span in result { span.from <= x < span.to }) == covers(profile, level, x)
  }

  traced = scan.painted_spans(profile.outlines, (top_level - level) / levels_per_cell)
  measured = profile.ground_under(level)
  meets = traced.any(a => measured.any(b => max(a.from, b.from) < min(a.to, b.to)))
  spec y = (top_level - level) / levels_per_cell
  prove every a in traced {
    every b in measured {
      if max(a.from, b.from) < min(a.to, b.to) {
        profile.is_ground(max(a.from, b.from), level - 1)
          and scan.is_painted(profile.outlines, max(a.from, b.from), y)
      }
    }
  }

  prove every cell: Int {
    if profile.is_ground(cell, level - 1) and scan.is_painted(profile.outlines, cell, y) { meets }
  }

  if meets { traced } else { measured }
}

spec fn is_on(cutting: Cutting, piece: Piece, mark: Mark) -> Bool {
  row_of(cutting, mark.level) == piece.row and any x: Int {
    cutting.across.overlaps(x, piece.column) and covers(cutting.gauge.profile, mark.level, x)
  }
}

// Returns none if the mark's line isn't on this piece.
pub fn line_on(cutting: Cutting, piece: Piece, mark: Mark) -> Line? {
  spec profile = cutting.gauge.profile
  claim (result is not none) == is_on(cutting, piece, mark)

  // It's at the height that the guide's table gives, and on the piece.
  claim if result is some(line) {
    line.mark == mark
      and piece.row * cutting.height + line.rise == cutting.gauge.height_of(mark.level)
      and 0 <= line.rise <= cutting.height + most_past_border
  }

  claim if result is some(line) {
    every x: Int {
      if cutting.across.overlaps(x, piece.column) {
        (any span in line.spans { span.from <= x < span.to }) == covers(profile, mark.level, x)
      }
    }
  }

  if row_of(cutting, mark.level) != piece.row { return none }
  cells = cutting.across.places_in(piece.column)
  spans = spans_under(cutting.gauge.profile, mark.level)
    .filter(span => span.from < cells.to and cells.from < span.to)
  if spans.is_empty() { return none }
  spec first = max(spans[0].from, cells.from)
  prove cutting.across.overlaps(first, piece.column) and covers(profile, mark.level, first)

  rise = cutting.gauge.height_of(mark.level) - piece.row * cutting.height
  spec tall = cutting.gauge.levels_tall()
  prove -tall < rise * tall < (cutting.height + most_past_border + 1) * tall
  Line { mark, rise, spans }
}

// From the lowest to the highest.
pub fn lines_on(cutting: Cutting, piece: Piece) -> List<Line> {
  claim result.size <= cutting.gauge.marks.size
  claim every line in result {
    cutting.gauge.marks.has(line.mark)
      and piece.row * cutting.height + line.rise == cutting.gauge.height_of(line.mark.level)
  }

  claim every mark in cutting.gauge.marks {
    if line_on(cutting, piece, mark) is some(line) { result.has(line) }
  }

  cutting.gauge.marks.filter_map(mark => line_on(cutting, piece, mark))
}

pub proof fn every_band_has_its_line_on_a_sheet(template: Template, mark: Mark) {
  spec cutting = template.cutting

  require cutting.gauge.marks.has(mark)

  claim any piece in template.pieces { is_on(cutting, piece, mark) }

  profile = cutting.gauge.profile
  a_mark_has_ground(profile, mark.level)

  prove every x: Int {
    if profile.is_ground(x, mark.level - 1) and covers(profile, mark.level, x) {
      any piece in template.pieces { is_on(cutting, piece, mark) }
    }
  } by {
    column = cutting.across.start_of(x).floor_div(cutting.across.side)
    under = Piece { row: row_of(cutting, mark.level), column }
    prove cutting.across.overlaps(x, column)
    prove cutting.has_ground(under)
    prove template.pieces.has(under) and is_on(cutting, under, mark)
  }
}

// The part of a span that's on a piece.
pub fn stretch_on(cutting: Cutting, piece: Piece, span: Span) -> Reach {
  (from, to) = (across_to(cutting, piece, span.from), across_to(cutting, piece, span.to))
  Reach { from: max(from, 0), to: min(to, cutting.width) }
}

fn across_to(cutting: Cutting, piece: Piece, x: Cell) -> Int {
  rounded(cutting.across.start_of(x), cutting.gauge.levels_tall()) - piece.column * cutting.width
}

// Whether a patch has room for a band's number at full size, and is inside a piece.
spec fn is_room_on(cutting: Cutting, piece: Piece, mark: Mark, patch: Patch) -> Bool {
  is_room(cutting.gauge, 1, mark, patch)
    and cutting.up.encloses(piece.row, patch.low, patch.high)
    and cutting.across.encloses(piece.column, patch.span.from, patch.span.to)
}

// Where a band's number can be written, halfway up its share of a piece.
pub fn number_patches(cutting: Cutting, piece: Piece, mark: Mark) -> List<Patch> {
  spec inside = cutting.up.places_inside(piece.row)
  spec halfway = (max(mark.floor, inside.from) + min(mark.level, inside.to)) / 2
  claim every patch in result {
    is_room_on(cutting, piece, mark, patch) and patch.low + patch.high == 2 * halfway
  }

  // Wherever there's room there, there's a number.
  claim every room: Patch {
    if is_room_on(cutting, piece, mark, room) and room.low + room.high == 2 * halfway {
      any patch in result { patch.span.from <= room.span.from < patch.span.to }
    }
  }

  scene = Scene {
    levels: cutting.up.places_inside(piece.row),
    cells: cutting.across.places_inside(piece.column),
  }

  patches_in(scene, cutting.gauge, 1, mark)
}

// A band's number, and the middle of its patch.
pub data Numeral { number: Int, across: Int, rise: Int }

pub fn numerals_on(cutting: Cutting, piece: Piece) -> List<Numeral> {
  cutting.gauge.marks.flat_map(mark => {
    number_patches(cutting, piece, mark).map(patch => {
      stretch = stretch_on(cutting, piece, patch.span)
      Numeral {
        number: mark.number,
        across: (stretch.from + stretch.to) / 2,
        rise: cutting.gauge.height_of((patch.low + patch.high) / 2) - piece.row * cutting.height,
      }
    })
  })
}

// Cuts the picture into pieces at its size on the wall, and finds the ones that get a sheet.
import ./axis { Axis, Reach }
import ./contour { Contour }
import ./curve { board_cells }
import ./gauge { Gauge }
import ./geometry { Frame, Segment, Spot, slack, whole_board }
import ./lengths { Unit }
import ./paper { Paper, Piece, Side }
import ./profile { ground_is_inside_the_picture, levels_per_cell }
import ./scan { Span }

pub const max_sheets = 200

// Each piece is `width` by `height`, in hundredths of a millimeter. `edges` are the lines to trace,
// and `reached` has the columns that they cross or enclose in each row, measured or not.
pub type Cutting {
  pub readonly gauge: Gauge,
  pub readonly width: Int,
  pub readonly height: Int,
  pub readonly across: Axis,
  pub readonly up: Axis,
  pub readonly rows: Int,
  pub readonly columns: Int,
  pub readonly contour: Frozen<Contour>,
  pub readonly edges: Frozen<List<Segment>>,
  reached: List<List<Reach>>,
}
  claim @reached.size == @rows
  claim 17_780 <= @width <= 25_400 and 22_860 <= @height <= 38_100
  // The pieces start at the scale drawing's corner, and the paint is the gauge's height on them.
  claim @up == Axis {
    origin: @gauge.profile.bottom(),
    step: @gauge.height,
    side: @height * @gauge.levels_tall(),
  }
  claim @across.origin == @gauge.profile.extent().from
  claim @across.step == @gauge.height * levels_per_cell
    and @across.side == @width * @gauge.levels_tall()
  // There are just enough rows and columns to hold it.
  claim (@rows - 1) * @height < @gauge.height <= @rows * @height
  claim (@columns - 1) * @across.side
    < @across.start_of(@gauge.profile.extent().to)
    <= @columns * @across.side

pub fn Cutting.new(take gauge: Gauge, paper: Paper, unit: Unit) -> Cutting {
  claim result.gauge == gauge
  claim result.width == paper.piece_width(unit) and result.height == paper.piece_height(unit)

  (width, height) = (paper.piece_width(unit), paper.piece_height(unit))
  Span { from: left, to: right } = gauge.profile.extent()
  across = Axis {
    origin: left,
    step: gauge.height * levels_per_cell,
    side: width * gauge.levels_tall(),
  }

  up = Axis {
    origin: gauge.profile.bottom(),
    step: gauge.height,
    side: height * gauge.levels_tall(),
  }

  (rows, columns) = (gauge.height.ceil_div(height), across.start_of(right).ceil_div(across.side))
  contour = Frozen.of(Contour(gauge.profile.outlines))
  edges = Frozen.of(edges_between(contour, border_y(up, rows), border_y(up, 0)))
  reached = List.filled_by(rows, row => columns_reached(contour, edges, across, up, row))
  Cutting { gauge, width, height, across, up, rows, columns, contour, edges, reached }
}

// A curve can bulge past the first or last row of sheets by under half a unit. That's pressed flat,
// just inside the border.
fn edges_between(contour: Contour, top: F64, foot: F64) -> List<Segment> {
  zones = [
    Frame { ..whole_board, bottom: top - slack },
    Frame { ..whole_board, top, bottom: foot },
    Frame { ..whole_board, top: foot + slack },
  ]

  (least, most) = (top + 2.0 * slack, foot - 2.0 * slack)
  contour.edges_within(whole_board)
    .flat_map(edge => zones.filter_map(zone => edge.within(zone)))
    .map(edge => Segment {
      from: Spot { ..edge.from, y: edge.from.y.clamp(least, most) },
      to: Spot { ..edge.to, y: edge.to.y.clamp(least, most) },
    })
}

// An edge that only touches a piece doesn't count. One that no edge crosses is all paint or all
// bare, so its middle speaks for it.
fn columns_reached(
  contour: Contour,
  edges: [Segment],
  across: Axis,
  up: Axis,
  row: Int,
) -> List<Reach> {
  (top, bottom) = (border_y(up, row + 1), border_y(up, row))
  strip = Frame { ..whole_board, top: top + slack, bottom: bottom - slack }
  y = (top + bottom) / 2.0
  middle = Segment { from: Spot { x: strip.left, y }, to: Spot { x: strip.right, y } }
  lines = edges.filter_map(edge => edge.within(strip)) + contour.stretches(middle, :inside)
  lines.map(line => across.pieces_between(line.frame().left + slack, line.frame().right - slack))
}

// Where the foot of a row of pieces is on the board, in cells.
pub fn border_y(up: Axis, row: Int) -> F64 {
  F64(board_cells) - up.border(row) / F64(levels_per_cell)
}

// A piece gets a sheet for either of two reasons, and neither covers the other.
// - It has ground. That's in whole cells, so it can be proved that no measured paint and no band's
//   line is left without a sheet. But it misses thin tips.
// - The outline reaches it. That finds the tips, but in floats, so it's only tested. It can also
//   miss a piece that the ground has, since cells and rows jut a little past a slanting edge.
pub spec fn Cutting.needs_sheet(self, piece: Piece) -> Bool {
  @has_ground(piece) or @is_reached(piece)
}

spec fn Cutting.has_ground(self, piece: Piece) -> Bool {
  any level: Int {
    any x: Int {
      @gauge.profile.is_ground(x, level)
        and @up.overlaps(level, piece.row)
        and @across.overlaps(x, piece.column)
    }
  }
}

spec fn Cutting.is_reached(self, piece: Piece) -> Bool {
  0 <= piece.row < @rows
    and 0 <= piece.column < @columns
    and any reach in @reached[piece.row] { reach.has(piece.column) }
}

// Row by row from the bottom, and left to right, with no piece twice.
pub spec fn are_in_order(pieces: [Piece]) -> Bool {
  every later in 0..pieces.size {
    every earlier in 0..later {
      (pieces[earlier].row, pieces[earlier].column) < (pieces[later].row, pieces[later].column)
    }
  }
}

pub proof fn sheets_are_inside_the_grid(cutting: Cutting, piece: Piece) {
  claim if cutting.needs_sheet(piece) {
    0 <= piece.row < cutting.rows and 0 <= piece.column < cutting.columns
  }

  profile = cutting.gauge.profile
  prove cutting.up.start_of(profile.top()) == cutting.gauge.levels_tall() * cutting.gauge.height
  prove cutting.gauge.levels_tall() * cutting.gauge.height
    <= cutting.gauge.levels_tall() * (cutting.rows * cutting.height)
  prove cutting.up.start_of(profile.top()) <= cutting.rows * cutting.up.side
  prove every level: Int {
    every x: Int {
      if profile.is_ground(x, level) {
        profile.bottom() <= level < profile.top()
          and profile.extent().from <= x < profile.extent().to
      }
    }
  } by {
    ground_is_inside_the_picture(profile, x, level)
  }

  prove if cutting.has_ground(piece) {
    0 <= piece.row < cutting.rows and 0 <= piece.column < cutting.columns
  }
}

// Whether these are just the pieces that need a sheet, and come before a row and column.
spec fn Cutting.are_first_sheets(self, pieces: [Piece], row: Int, column: Int) -> Bool {
  are_in_order(pieces) and every piece: Piece {
    pieces.has(piece) == (@needs_sheet(piece) and (piece.row, piece.column) < (row, column))
  }
}

// It stops at one more than a template can have, since a long, low shape may cover millions.
fn Cutting.pieces_to_print(self) -> List<Piece> {
  claim are_in_order(result) and every piece in result { @needs_sheet(piece) }
  claim if result.size <= max_sheets {
    every piece: Piece {
      if @needs_sheet(piece) { result.has(piece) }
    }
  }

  prove every piece: Piece {
    if @needs_sheet(piece) { 0 <= piece.row < @rows and 0 <= piece.column }
  } by {
    sheets_are_inside_the_grid(self, piece)
  }

  var pieces = List<Piece>()
  for row in 0..@rows {
    invariant @are_first_sheets(pieces, row, 0)

    columns = @columns_to_print(row)
    var from = 0
    while first_from(columns, from) is some(column) {
      invariant from >= 0 and @are_first_sheets(pieces, row, from)

      pieces.push(Piece { row, column })
      if pieces.size > max_sheets { return pieces }
      from = column + 1
    }
  }

  pieces
}

// The columns that need a sheet in a row of pieces. They're in no order, and many are repeated.
fn Cutting.columns_to_print(self, row: Int) -> List<Reach> {
  require 0 <= row < @rows
  claim every column: Int {
    (any reach in result { reach.has(column) }) == @needs_sheet(Piece { row, column })
  }

  @ground_columns(row) + @reached_columns(row)
}

fn Cutting.ground_columns(self, row: Int) -> List<Reach> {
  require row >= 0
  claim every column: Int {
    (any reach in result { reach.has(column) }) == @has_ground(Piece { row, column })
  }

  levels = @up.places_in(row)
  spans = @gauge.profile.ground_between(levels.from, levels.to)
  spans.map(span => @across.pieces_over(span.from, span.to))
}

fn Cutting.reached_columns(self, row: Int) -> List<Reach> {
  require 0 <= row < @rows
  claim every column: Int {
    (any reach in result { reach.has(column) }) == @is_reached(Piece { row, column })
  }

  @reached[row].map(reach => Reach { from: max(reach.from, 0), to: min(reach.to, @columns) })
}

// The least number, from `from` on, that's in any of the reaches.
fn first_from(reaches: [Reach], from: Int) -> Int? {
  claim if result is some(first) {
    first >= from and any reach in reaches { reach.has(first) }
  }

  claim every number: Int {
    if number >= from and (any reach in reaches { reach.has(number) }) {
      result is some(first) and first <= number
    }
  }

  var first: Int? = none
  for reach in reaches {
    start = max(reach.from, from)
    if start < reach.to { first = min(first else start, start) }
  }

  first
}

// `pieces` are the ones that are printed, in the order of their sheets.
pub type Template { pub readonly cutting: Cutting, pub readonly pieces: List<Piece> }
  claim @pieces.size <= 200 and are_in_order(@pieces)
  claim every piece: Piece { @pieces.has(piece) == @cutting.needs_sheet(piece) }

// Returns none if it would take too many sheets.
pub fn cut(take cutting: Cutting) -> Template? {
  claim if result is some(template) { identical(template.cutting, cutting) }
  claim if result is none {
    any needed: List<Piece> {
      needed.size > 200
        and are_in_order(needed)
        and every piece in needed { cutting.needs_sheet(piece) }
    }
  }

  pieces = cutting.pieces_to_print()
  if pieces.size > max_sheets { return none }
  Template { cutting, pieces }
}

// The printed piece that adjoins one side of a piece.
pub fn Template.neighbor(self, piece: Piece, side: Side) -> Piece? {
  claim result
    == if @cutting.needs_sheet(piece.next_to(side)) { some(piece.next_to(side)) } else { none }

  next = piece.next_to(side)
  if @pieces.has(next) { next } else { none }
}

// Whether a point is in a piece. It's measured from the picture's corner, in the axes' units.
spec fn Cutting.holds(self, piece: Piece, across: Int, up: Int) -> Bool {
  piece.column * @across.side <= across < (piece.column + 1) * @across.side
    and piece.row * @up.side <= up < (piece.row + 1) * @up.side
}

// A cell may lie across a border, so this is said of each point in it.
pub proof fn each_bit_of_paint_is_on_one_sheet(
  template: Template,
  x: Int,
  level: Int,
  across: Int,
  up: Int,
) {
  spec cutting = template.cutting

  require cutting.gauge.profile.is_painted(x, level)
  require cutting.across.start_of(x) <= across < cutting.across.start_of(x + 1)
  require cutting.up.start_of(level) <= up < cutting.up.start_of(level + 1)

  claim any piece in template.pieces { cutting.holds(piece, across, up) }
  claim every i, first in template.pieces {
    every j, second in template.pieces {
      if cutting.holds(first, across, up) and cutting.holds(second, across, up) { i == j }
    }
  }

  piece = Piece {
    row: up.floor_div(cutting.up.side),
    column: across.floor_div(cutting.across.side),
  }

  prove template.pieces.has(piece)
}

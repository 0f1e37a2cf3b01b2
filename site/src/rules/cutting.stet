// Cuts the picture into equal pieces, at its size on the wall.
import ./axis { Axis, Reach }
import ./curve { board_cells }
import ./gauge { Gauge }
import ./lengths { Unit }
import ./paper { Paper, Piece }
import ./profile { ground_is_inside_the_picture, levels_per_cell }
import ./scan { Span }

// Each piece is `width` by `height`, in hundredths of a millimeter.
pub type Cutting {
  pub readonly gauge: Gauge,
  pub readonly width: Int,
  pub readonly height: Int,
  pub readonly across: Axis,
  pub readonly up: Axis,
  pub readonly rows: Int,
  pub readonly columns: Int,
}
  // The smallest piece is 7 by 9 in, and the largest 10 by 15.
  claim 17_780 <= @width <= 25_400 and 22_860 <= @height <= 38_100
  // The pieces start at the scale drawing's corner, and the paint is the gauge's height on them.
  claim @up == Axis {
    origin: @gauge.profile.bottom(),
    step: @gauge.height,
    side: @height * @gauge.levels_tall(),
  }
  claim @across.origin == @gauge.profile.extent().from
  claim @across.step == @gauge.height * levels_per_cell
    and @across.side == @width * @gauge.levels_tall()
  // There are just enough rows and columns to hold it.
  claim (@rows - 1) * @height < @gauge.height <= @rows * @height
  claim (@columns - 1) * @across.side
    < @across.start_of(@gauge.profile.extent().to)
    <= @columns * @across.side

pub fn Cutting.new(take gauge: Gauge, paper: Paper, unit: Unit) -> Cutting {
  claim result.gauge == gauge
  claim result.width == paper.piece_width(unit) and result.height == paper.piece_height(unit)

  (width, height) = (paper.piece_width(unit), paper.piece_height(unit))
  Span { from: left, to: right } = gauge.profile.extent()
  across = Axis {
    origin: left,
    step: gauge.height * levels_per_cell,
    side: width * gauge.levels_tall(),
  }

  up = Axis {
    origin: gauge.profile.bottom(),
    step: gauge.height,
    side: height * gauge.levels_tall(),
  }

  (rows, columns) = (gauge.height.ceil_div(height), across.start_of(right).ceil_div(across.side))
  Cutting { gauge, width, height, across, up, rows, columns }
}

// Where the foot of a row of pieces is on the board, in cells.
pub fn Cutting.border_y(self, row: Int) -> F64 {
  F64(board_cells) - @up.border(row) / F64(levels_per_cell)
}

pub spec fn Cutting.is_in_grid(self, piece: Piece) -> Bool {
  0 <= piece.row < @rows and 0 <= piece.column < @columns
}

// Whether a point is in a piece. It's measured from the picture's corner, in the axes' units.
pub spec fn Cutting.holds(self, piece: Piece, across: Int, up: Int) -> Bool {
  piece.column * @across.side <= across < (piece.column + 1) * @across.side
    and piece.row * @up.side <= up < (piece.row + 1) * @up.side
}

// Whether a piece has any measured paint, or a peak for the goal's mark to rest on.
pub spec fn Cutting.has_ground(self, piece: Piece) -> Bool {
  any level: Int {
    any x: Int {
      @gauge.profile.is_ground(x, level)
        and @up.overlaps(level, piece.row)
        and @across.overlaps(x, piece.column)
    }
  }
}

// The columns that have ground in a row of pieces. They're in no order, and many are repeated.
pub fn Cutting.ground_columns(self, row: Int) -> List<Reach> {
  require row >= 0
  claim every column: Int {
    (any reach in result { reach.has(column) }) == @has_ground(Piece { row, column })
  }

  levels = @up.places_in(row)
  spans = @gauge.profile.ground_between(levels.from, levels.to)
  spans.map(span => @across.pieces_over(span.from, span.to))
}

pub proof fn ground_is_inside_the_grid(cutting: Cutting, piece: Piece) {
  claim if cutting.has_ground(piece) { cutting.is_in_grid(piece) }

  profile = cutting.gauge.profile

  // The picture's top is at the gauge's height, which the rows of pieces cover.
  prove cutting.up.start_of(profile.top()) == cutting.gauge.levels_tall() * cutting.gauge.height
  prove cutting.gauge.levels_tall() * cutting.gauge.height
    <= cutting.gauge.levels_tall() * (cutting.rows * cutting.height)
  prove cutting.up.start_of(profile.top()) <= cutting.rows * cutting.up.side
  prove every level: Int {
    every x: Int {
      if profile.is_ground(x, level) {
        profile.bottom() <= level < profile.top()
          and profile.extent().from <= x < profile.extent().to
      }
    }
  } by {
    ground_is_inside_the_picture(profile, x, level)
  }
}

// The outline that's traced, the pieces that it reaches, and the hatching beside it.
import ./axis { Reach }
import ./contour { Contour }
import ./cutting { Cutting }
import ./geometry { Frame, Segment, Spot, slack, whole_board }
import ./lengths { millimeter }
import ./paper { Piece }

// How far it is across from one line of the hatching to the next.
const hatch_gap = 5 * millimeter

// `edges` are the lines to trace, in cells. `reached` has the columns that they cross or enclose in
// each row of pieces, whether or not any paint was measured there.
pub type Linework {
  pub readonly cutting: Cutting,
  contour: Frozen<Contour>,
  edges: Frozen<List<Segment>>,
  reached: List<List<Reach>>,
}
  claim @reached.size == @cutting.rows

pub fn Linework.new(take cutting: Cutting) -> Linework {
  claim identical(result.cutting, cutting)

  contour = Frozen.of(Contour(cutting.gauge.profile.outlines))
  edges = Frozen.of(edges_between(contour, cutting.border_y(cutting.rows), cutting.border_y(0)))
  reached = List.filled_by(cutting.rows, row => follow_row(cutting, contour, edges, row))
  Linework { cutting, contour, edges, reached }
}

// A curve can bulge past the first or last row of sheets by under half a unit. That's pressed flat,
// just inside the border.
fn edges_between(contour: Contour, top: F64, foot: F64) -> List<Segment> {
  zones = [
    Frame { ..whole_board, bottom: top - slack },
    Frame { ..whole_board, top, bottom: foot },
    Frame { ..whole_board, top: foot + slack },
  ]

  (least, most) = (top + 2.0 * slack, foot - 2.0 * slack)
  contour.edges_within(whole_board)
    .flat_map(edge => zones.filter_map(zone => edge.within(zone)))
    .map(edge => Segment {
      from: Spot { ..edge.from, y: edge.from.y.clamp(least, most) },
      to: Spot { ..edge.to, y: edge.to.y.clamp(least, most) },
    })
}

// Finds the columns that are reached in a row. An edge that only touches a piece doesn't count. A
// piece that no edge crosses is all paint or all bare, so its middle speaks for it.
fn follow_row(cutting: Cutting, contour: Contour, edges: [Segment], row: Int) -> List<Reach> {
  (top, bottom) = (cutting.border_y(row + 1), cutting.border_y(row))
  strip = Frame { ..whole_board, top: top + slack, bottom: bottom - slack }
  y = (top + bottom) / 2.0
  middle = Segment { from: Spot { x: strip.left, y }, to: Spot { x: strip.right, y } }
  lines = edges.filter_map(edge => edge.within(strip)) + contour.stretches(middle, :inside)
  lines.map(line => {
    cutting.across.pieces_between(line.frame().left + slack, line.frame().right - slack)
  })
}

pub spec fn Linework.reaches(self, piece: Piece) -> Bool {
  @cutting.is_in_grid(piece) and any reach in @reached[piece.row] { reach.has(piece.column) }
}

pub fn Linework.reached_columns(self, row: Int) -> List<Reach> {
  require 0 <= row < @cutting.rows
  claim every column: Int {
    (any reach in result { reach.has(column) }) == @reaches(Piece { row, column })
  }

  @reached[row].map(reach => Reach {
    from: max(reach.from, 0),
    to: min(reach.to, @cutting.columns),
  })
}

// This and the hatching are in millimeters, across and up from the piece's corner.
pub fn Linework.outline(self, piece: Piece) -> List<Segment> {
  frame = frame_of(@cutting, piece)
  @edges.filter_map(edge => edge.within(frame)).map(edge => on_paper(edge, frame, @cutting))
}

// It falls to the right, so that it crosses the long leaders of a small gauge's labels.
pub fn Linework.hatching(self, piece: Piece) -> List<Segment> {
  frame = frame_of(@cutting, piece)
  var bare = List<Segment>()
  for across in hatch_gap / 2..@cutting.width + @cutting.height by hatch_gap {
    x = frame.left + F64(across) / F64(millimeter) / cell_size(@cutting)
    slope = Segment {
      from: Spot { x: x - (frame.bottom - frame.top), y: frame.top },
      to: Spot { x, y: frame.bottom },
    }

    if slope.within(frame) is some(line) { bare.append(@contour.stretches(line, :bare)) }
  }

  bare.map(line => on_paper(line, frame, @cutting))
}

// Where a piece is on the board, in cells.
fn frame_of(cutting: Cutting, piece: Piece) -> Frame {
  Frame {
    left: cutting.across.border(piece.column),
    top: cutting.border_y(piece.row + 1),
    right: cutting.across.border(piece.column + 1),
    bottom: cutting.border_y(piece.row),
  }
}

// In millimeters.
fn cell_size(cutting: Cutting) -> F64 {
  F64(cutting.across.step) / F64(cutting.gauge.levels_tall() * millimeter)
}

fn on_paper(segment: Segment, frame: Frame, cutting: Cutting) -> Segment {
  size = cell_size(cutting)
  Segment {
    from: Spot {
      x: (segment.from.x - frame.left) * size,
      y: (frame.bottom - segment.from.y) * size,
    },
    to: Spot { x: (segment.to.x - frame.left) * size, y: (frame.bottom - segment.to.y) * size },
  }
}

// The outline and the hatching on a piece.
import ./contour { Contour, Frame, Segment, Spot }
import ./curve { board_cells }
import ./lengths { millimeter }
import ./paper { Piece, Side }
import ./profile { levels_per_cell }
import ./template { Cutting, Template }

// How far it is across from one line of the hatching to the next.
const hatch_gap = 5 * millimeter

// What's worked out once for all of the sheets.
pub type Linework { contour: Contour, edges: List<Segment> }

pub fn Linework.new(cutting: Cutting) -> Linework {
  contour = Contour(cutting.gauge.profile.outlines)
  Linework { edges: contour.edges(), contour }
}

// This and the hatching are in millimeters, across and up from the piece's corner.
pub fn Linework.outline(self, template: Template, piece: Piece) -> List<Segment> {
  frame = frame_of(template.cutting, piece)
  var edges = @edges.filter_map(edge => edge.within(frame))

  // A curve can bulge past the last sheet by too little to be measured. The border then closes it.
  for side in Side.all {
    if template.neighbor(piece, side) is none {
      edges.append(@contour.stretches(border_of(frame, side), :inside))
    }
  }

  edges.map(edge => on_paper(edge, frame, template.cutting))
}

// It falls to the right, so that it crosses the long leaders of a small gauge's labels.
pub fn Linework.hatching(self, cutting: Cutting, piece: Piece) -> List<Segment> {
  frame = frame_of(cutting, piece)
  var bare = List<Segment>()
  for across in hatch_gap / 2..cutting.width + cutting.height by hatch_gap {
    x = frame.left + F64(across) / F64(millimeter) / cell_size(cutting)
    slope = Segment {
      from: Spot { x: x - (frame.bottom - frame.top), y: frame.top },
      to: Spot { x, y: frame.bottom },
    }

    if slope.within(frame) is some(line) { bare.append(@contour.stretches(line, :bare)) }
  }

  bare.map(line => on_paper(line, frame, cutting))
}

// Where a piece is on the board, in cells.
fn frame_of(cutting: Cutting, piece: Piece) -> Frame {
  (across, up) = (cutting.across, cutting.up)
  Frame {
    left: across.border(piece.column),
    top: F64(board_cells) - up.border(piece.row + 1) / F64(levels_per_cell),
    right: across.border(piece.column + 1),
    bottom: F64(board_cells) - up.border(piece.row) / F64(levels_per_cell),
  }
}

fn border_of(frame: Frame, side: Side) -> Segment {
  Frame { left, top, right, bottom } = frame
  (from, to) = match side {
    :above => ((left, top), (right, top))
    :left => ((left, top), (left, bottom))
    :below => ((left, bottom), (right, bottom))
    :right => ((right, top), (right, bottom))
  }

  Segment { from: Spot { x: from.0, y: from.1 }, to: Spot { x: to.0, y: to.1 } }
}

// In millimeters.
fn cell_size(cutting: Cutting) -> F64 {
  F64(cutting.across.step) / F64(cutting.gauge.span() * millimeter)
}

fn on_paper(segment: Segment, frame: Frame, cutting: Cutting) -> Segment {
  size = cell_size(cutting)
  Segment {
    from: Spot {
      x: (segment.from.x - frame.left) * size,
      y: (frame.bottom - segment.from.y) * size,
    },
    to: Spot { x: (segment.to.x - frame.left) * size, y: (frame.bottom - segment.to.y) * size },
  }
}

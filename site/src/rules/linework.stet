// The outline and the hatching on a piece.
import ./geometry { Frame, Segment, Spot }
import ./lengths { millimeter }
import ./paper { Piece }
import ./template { Cutting, border_y }

// How far it is across from one line of the hatching to the next.
const hatch_gap = 5 * millimeter

// This and the hatching are in millimeters, across and up from the piece's corner.
pub fn outline(cutting: Cutting, piece: Piece) -> List<Segment> {
  frame = frame_of(cutting, piece)
  cutting.edges.filter_map(edge => edge.within(frame)).map(edge => on_paper(edge, frame, cutting))
}

// It falls to the right, so that it crosses the long leaders of a small gauge's labels.
pub fn hatching(cutting: Cutting, piece: Piece) -> List<Segment> {
  frame = frame_of(cutting, piece)
  var bare = List<Segment>()
  for across in hatch_gap / 2..cutting.width + cutting.height by hatch_gap {
    x = frame.left + F64(across) / F64(millimeter) / cell_size(cutting)
    slope = Segment {
      from: Spot { x: x - (frame.bottom - frame.top), y: frame.top },
      to: Spot { x, y: frame.bottom },
    }

    if slope.within(frame) is some(line) { bare.append(cutting.contour.stretches(line, :bare)) }
  }

  bare.map(line => on_paper(line, frame, cutting))
}

// Where a piece is on the board, in cells.
fn frame_of(cutting: Cutting, piece: Piece) -> Frame {
  (across, up) = (cutting.across, cutting.up)
  Frame {
    left: across.border(piece.column),
    top: border_y(up, piece.row + 1),
    right: across.border(piece.column + 1),
    bottom: border_y(up, piece.row),
  }
}

// In millimeters.
fn cell_size(cutting: Cutting) -> F64 {
  F64(cutting.across.step) / F64(cutting.gauge.levels_tall() * millimeter)
}

fn on_paper(segment: Segment, frame: Frame, cutting: Cutting) -> Segment {
  size = cell_size(cutting)
  Segment {
    from: Spot {
      x: (segment.from.x - frame.left) * size,
      y: (frame.bottom - segment.from.y) * size,
    },
    to: Spot { x: (segment.to.x - frame.left) * size, y: (frame.bottom - segment.to.y) * size },
  }
}

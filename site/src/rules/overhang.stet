// Finds how far the outline sticks out past the paint that was measured. The measuring misses the
// end of a point that's thinner than a cell, or that lies between the middles of two rows.
import ./contour { Contour }
import ./curve { Cell, board_cells, cells_per_unit }
import ./geometry { Frame, Segment, slack, whole_board }
import ./scan { Outline, Span }

// A box round all that sticks out, in cells from the board's top left. If nothing does, it's inside
// out. `peaks` are where the outline comes within a cell of its top.
pub type Overhang {
  pub readonly left: Cell = board_cells,
  pub readonly top: Cell = board_cells,
  pub readonly right: Cell = 0,
  pub readonly bottom: Cell = 0,
  pub readonly peaks: List<Span> = [],
}
  claim @top == board_cells or @peaks.size > 0
  claim every peak in @peaks { @left <= peak.from < peak.to <= @right }

// Rows are measured along their middles, so paint that ends within half a row of them isn't missed.
const half_row = F64(cells_per_unit) / 2.0

// Only the edges that leave the `measured` box are followed, so this is quick enough for a drag.
pub fn Overhang.new(outlines: [Outline], measured: Frame) -> Overhang {
  contour = Contour(outlines)
  margins = [
    Frame { ..whole_board, right: measured.left },
    Frame { ..whole_board, bottom: measured.top - half_row },
    Frame { ..whole_board, left: measured.right },
    Frame { ..whole_board, top: measured.bottom + half_row },
  ]

  var found = Overhang {}
  for margin in margins {
    for edge in contour.edges_within(margin) { found.add(edge) }
  }

  found
}

fn Overhang.add(edit self, edge: Segment) {
  frame = edge.frame()
  (across, down) = (cells_between(frame.left, frame.right), cells_between(frame.top, frame.bottom))
  (@left, @right) = (min(@left, across.from), max(@right, across.to))
  @bottom = max(@bottom, down.to)

  // An upright edge covers no cell, but another edge meets it at its top.
  tip = edge.within(Frame { ..whole_board, bottom: frame.top + 1.0 }) else return
  peak = cells_between(tip.frame().left, tip.frame().right)
  if down.from > @top or peak.from >= peak.to { return }
  if down.from < @top { @peaks.clear() }
  (@left, @top, @right) = (min(@left, peak.from), down.from, max(@right, peak.to))
  @peaks.push(peak)
}

// The fewest whole cells that hold a range, but for rounding.
fn cells_between(low: F64, high: F64) -> Span {
  (from, to) = ((low + slack).floor().to_int_clamped(), (high - slack).ceil().to_int_clamped())
  Span { from: Cell(from), to: Cell(to) }
}

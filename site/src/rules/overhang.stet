// Finds how far the outline sticks out past the paint that was measured. The measuring misses the
// end of a point that's thinner than a cell, or that lies between the middles of two rows.
import ./contour { Contour }
import ./curve { Cell, cells_per_unit }
import ./geometry { Frame, Segment, slack, whole_board }
import ./scan { Outline, Span }

// Each side is in cells from the board's top left.
pub data CellBox { left: Cell, top: Cell, right: Cell, bottom: Cell }

// Where the farthest tip ends on each side, in cells from the board's top left. A side is none if
// nothing sticks out there. `peaks` are where the outline comes within a cell of its top.
pub type Overhang {
  pub readonly left: Cell? = none,
  pub readonly top: Cell? = none,
  pub readonly right: Cell? = none,
  pub readonly bottom: Cell? = none,
  pub readonly peaks: List<Span> = [],
}
  claim (@top is none) == @peaks.is_empty()
  claim every peak in @peaks { peak.from < peak.to }

// Whether each tip is past that side of a box, and the peaks are between the sides that result.
pub spec fn Overhang.sticks_out_of(self, measured: CellBox) -> Bool {
  (if @left is some(x) { x < measured.left })
    and (if @top is some(y) { y < measured.top })
    and (if @right is some(x) { x > measured.right })
    and (if @bottom is some(y) { y > measured.bottom })
    and every peak in @peaks {
      (@left else measured.left) <= peak.from and peak.to <= (@right else measured.right)
    }
}

// Rows are measured along their middles, so paint that ends within half a row of them isn't missed.
const half_row = F64(cells_per_unit) / 2.0

// Only the edges that leave the `measured` box are followed, so this is quick enough for a drag.
pub fn Overhang.new(outlines: [Outline], measured: CellBox) -> Overhang {
  claim result.sticks_out_of(measured)

  contour = Contour(outlines)
  margins = [
    Frame { ..whole_board, right: F64(measured.left) },
    Frame { ..whole_board, bottom: F64(measured.top) - half_row },
    Frame { ..whole_board, left: F64(measured.right) },
    Frame { ..whole_board, top: F64(measured.bottom) + half_row },
  ]

  var found = Overhang {}
  for edge in margins.flat_map(margin => contour.edges_within(margin)) { found.add(edge, measured) }

  found
}

fn Overhang.add(edit self, edge: Segment, measured: CellBox) {
  claim if (old self).sticks_out_of(measured) { @sticks_out_of(measured) }

  frame = edge.frame()
  down = cells_between(frame.top, frame.bottom)
  @widen(cells_between(frame.left, frame.right), measured)
  if down.to > (@bottom else measured.bottom) { @bottom = down.to }

  // An upright edge covers no cell, but another edge meets it at its top.
  tip = edge.within(Frame { ..whole_board, bottom: frame.top + 1.0 }) else return
  peak = cells_between(tip.frame().left, tip.frame().right)
  if peak.from >= peak.to { return }
  @widen(peak, measured)
  if down.from == @top {
    @peaks.push(peak)
  } else if down.from < (@top else measured.top) {
    @top = down.from
    @peaks = [peak]
  }
}

fn Overhang.widen(edit self, cells: Span, measured: CellBox) {
  if cells.from < (@left else measured.left) { @left = cells.from }
  if cells.to > (@right else measured.right) { @right = cells.to }
}

// The fewest whole cells that hold a range, but for rounding.
fn cells_between(low: F64, high: F64) -> Span {
  (from, to) = ((low + slack).floor().to_int_clamped(), (high - slack).ceil().to_int_clamped())
  Span { from: Cell(from), to: Cell(to) }
}

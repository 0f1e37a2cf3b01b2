// Finds what's painted along one level line. This is the only place that decides what counts as
// area.
import ./curve { Cell, Vertex, board_cells }
import ./shape { Ring }

pub data Edge { from: Vertex, to: Vertex }
pub data Outline { edges: List<Edge>, is_hole: Bool }

// The cells from `from` up to `to`, which is left out.
pub data Span { from: Cell, to: Cell }

// An edge is to the left of every cell from `x` on.
data Crossing { x: Cell, goes_down: Bool }

// Where one outline crosses the line.
data Section { crossings: List<Crossing>, is_hole: Bool }

pub fn outline_of(ring: Ring) -> Outline {
  claim result.is_hole == ring.is_hole

  // It's closed, so paint can't leak out along a row.
  claim every i, edge in result.edges { edge.to == result.edges[(i + 1) % result.edges.size].from }

  vertices = curve.flatten(ring)
  count = vertices.size
  edges = List.filled_by(count, i => Edge { from: vertices[i], to: vertices[(i + 1) % count] })
  Outline { edges, is_hole: ring.is_hole }
}

pub fn Span.width(self) -> Int { @to - @from }

// Whether an edge passes to the left of a cell's middle: 1 if it does so going down, -1 going up.
spec fn passes(edge: Edge, x: Int, y: Int) -> Int {
  (from, to) = (edge.from, edge.to)
  side = (2 * (x - from.x) + 1) * (to.y - from.y) - 2 * (y - from.y) * (to.x - from.x)
  if from.y <= y < to.y and side > 0 { return 1 }
  if to.y <= y < from.y and side < 0 { return -1 }
  0
}

// This is the nonzero rule, by which the browser fills the same edges.
pub spec fn encloses(outline: Outline, x: Int, y: Int) -> Bool {
  outline.edges.sum(edge => passes(edge, x, y)) != 0
}

pub spec fn is_painted(outlines: [Outline], x: Int, y: Int) -> Bool {
  (any part in outlines { not part.is_hole and encloses(part, x, y) })
    and not (any hole in outlines { hole.is_hole and encloses(hole, x, y) })
}

pub spec fn painted_count(outlines: [Outline], y: Int) -> Int {
  range_list(0, board_cells).count(x => is_painted(outlines, x, y))
}

pub spec fn is_solid(outlines: [Outline], from: Int, to: Int, y: Int) -> Bool {
  every x in from..to { is_painted(outlines, x, y) }
}

pub spec fn are_separate(spans: [Span]) -> Bool {
  every right in 0..spans.size {
    every left in 0..right { spans[left].to < spans[right].from }
  }
}

// The painted stretches of a line, from left to right.
pub fn painted_spans(outlines: [Outline], y: Cell) -> List<Span> {
  // Each painted cell is counted once, however many parts overlap there.
  claim result.sum(span => span.width()) == painted_count(outlines, y)

  // Nothing in a hole is counted.
  claim every span in result {
    every x in span.from..span.to {
      every hole in outlines { not (hole.is_hole and encloses(hole, x, y)) }
    }
  }

  // The spans hold all of the paint and nothing else, and each is as long as it can be.
  claim every span in result {
    span.from < span.to and is_solid(outlines, span.from, span.to, y)
  }

  claim every x in 0..board_cells {
    if is_painted(outlines, x, y) {
      any span in result { span.from <= x < span.to }
    }
  }

  claim are_separate(result)
  claim every span in result {
    span.to == board_cells or not is_painted(outlines, span.to, y)
  }

  sections = outlines.map(outline => section_of(outline, y))
  var spans = List<Span>(), from: Cell = 0
  while from < board_cells {
    // The spans so far hold just the painted cells to the left of `from`.
    invariant spans.sum(span => span.width())
      == range_list(0, from).count(x => is_painted(outlines, x, y))
    invariant every span in spans {
      span.from < span.to <= from and is_solid(outlines, span.from, span.to, y)
    }

    to = next_crossing(sections, from)
    prove every x in from..to { is_painted(outlines, x, y) == is_covered(sections, from) } by {
      same_until_crossing(outlines, sections, y, from, x)
    }

    proof count_grows(outlines, y, from, to, is_covered(sections, from))

    if is_covered(sections, from) {
      if edit spans.last() is some(last) and last.to == from {
        last.to = to
      } else {
        spans.push(Span { from, to })
      }
    }

    from = to
  }

  spans
}

spec fn is_section_of(section: Section, outline: Outline, y: Int) -> Bool {
  section.is_hole == outline.is_hole and every x: Cell {
    winding(section.crossings, x) == outline.edges.sum(edge => passes(edge, x, y))
  }
}

spec fn has_no_crossing(section: Section, from: Int, x: Int) -> Bool {
  every crossing in section.crossings { not (from < crossing.x <= x) }
}

// Paint only starts or stops at a crossing, so one cell speaks for all those up to the next.
proof fn same_until_crossing(
  outlines: [Outline],
  sections: [Section],
  y: Int,
  from: Cell,
  x: Cell,
) {
  require from <= x and sections.size == outlines.size
  require every i in 0..sections.size { is_section_of(sections[i], outlines[i], y) }
  require every section in sections { has_no_crossing(section, from, x) }
  claim is_painted(outlines, x, y) == is_covered(sections, from)

  prove every section in sections {
    winding(section.crossings, x) == winding(section.crossings, from)
  }
}

proof fn count_grows(outlines: [Outline], y: Int, from: Int, to: Int, is_paint: Bool) {
  require 0 <= from <= to
  require every x in from..to { is_painted(outlines, x, y) == is_paint }
  decreases to
  claim range_list(0, to).count(x => is_painted(outlines, x, y))
    == range_list(0, from).count(x => is_painted(outlines, x, y))
      + if is_paint { to - from } else { 0 }

  if from < to { count_grows(outlines, y, from, to - 1, is_paint) }
}

fn section_of(outline: Outline, y: Cell) -> Section {
  claim is_section_of(result, outline, y)

  var crossings = List<Crossing>()
  for edge in outline.edges {
    if edge.from.y <= y < edge.to.y {
      crossings.push(Crossing { x: first_cell_past(edge.from, edge.to, y), goes_down: true })
    } else if edge.to.y <= y < edge.from.y {
      crossings.push(Crossing { x: first_cell_past(edge.to, edge.from, y), goes_down: false })
    }
  }

  Section { crossings, is_hole: outline.is_hole }
}

fn first_cell_past(top: Vertex, bottom: Vertex, y: Cell) -> Cell {
  require top.y <= y < bottom.y
  claim every x: Int {
    (result <= x)
      == ((2 * (x - top.x) + 1) * (bottom.y - top.y) > 2 * (y - top.y) * (bottom.x - top.x))
  }

  height = bottom.y - top.y
  top.x + (2 * (y - top.y) * (bottom.x - top.x) + height).floor_div(2 * height)
}

// The first crossing to the right of `x`, or else the board's edge.
fn next_crossing(sections: [Section], x: Cell) -> Cell {
  require x < board_cells
  claim x < result
  claim every section in sections { has_no_crossing(section, x, result - 1) }

  var next: Cell = board_cells
  for section in sections {
    for crossing in section.crossings {
      if x < crossing.x < next { next = crossing.x }
    }
  }

  next
}

fn is_covered(sections: [Section], x: Cell) -> Bool {
  sections.any(section => not section.is_hole and winding(section.crossings, x) != 0)
    and not sections.any(section => section.is_hole and winding(section.crossings, x) != 0)
}

fn winding(crossings: [Crossing], x: Cell) -> Int {
  crossings.count(crossing => crossing.x <= x and crossing.goes_down)
    - crossings.count(crossing => crossing.x <= x and not crossing.goes_down)
}

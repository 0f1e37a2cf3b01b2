// Finds the paint's edge for tracing, with no seams between parts and nothing of a hole that's off
// the paint. It follows the outlines themselves, where the profile only samples them.
import ./curve { Vertex, board_cells }
import ./scan { Edge, Outline }

// With `x` first, Chromium would keep the scan's whole numbers as floats too, at a third of the
// speed.
pub data Spot { y: F64, x: F64 }

pub data Segment { from: Spot, to: Spot }
pub data Frame { left: F64, top: F64, right: F64, bottom: F64 }

pub const whole_board = Frame {
  left: 0.0,
  top: 0.0,
  right: F64(board_cells),
  bottom: F64(board_cells),
}

// How many of a line's two sides have paint.
pub type Flanks = bare | edge | inside

// Some edges in a row. To a line that's clear of their frame, they're the same as their chord.
data Run { chord: Segment, frame: Frame, halves: List<Run> }
data Loop { run: Run, is_hole: Bool }

pub type Contour { loops: List<Loop> }

// A loop crosses one side of a line, a fraction of the way along it.
data Crossing { fraction: F64, side: Int, loop_index: Int, turn: Int }

// Crossings that are this close along a line are at one place, but for rounding.
const same_place = 1e-9

// In cells. Rounding moves a spot by far less than the first, and nobody can see the second.
pub const slack = 1e-6
const nudge = 1e-3

pub fn Contour.new(outlines: [Outline]) -> Contour {
  Contour { loops: outlines.map(it => Loop { run: run_of(it.edges), is_hole: it.is_hole }) }
}

fn run_of(edges: [Edge]) -> Run {
  chord = Segment { from: spot_of(edges[0].from), to: spot_of(edges[edges.size - 1].to) }
  if edges.size == 1 { return Run { chord, frame: chord.frame(), halves: [] } }
  (first, second) = (run_of(edges[..edges.size / 2]), run_of(edges[edges.size / 2..]))
  Run { chord, frame: first.frame.joined(second.frame), halves: [first, second] }
}

fn spot_of(vertex: Vertex) -> Spot { Spot { x: F64(vertex.x), y: F64(vertex.y) } }

// All that has paint on just one side, in cells, and any of a part that's only a line. What two
// outlines share is given twice.
pub fn Contour.edges_within(self, frame: Frame) -> List<Segment> {
  var found = List<Segment>()
  for it in @loops { @add_edges(it.run, it.is_hole, frame, edit found) }

  found.filter_map(edge => edge.within(frame))
}

fn Contour.add_edges(self, run: Run, is_hole: Bool, frame: Frame, edit found: List<Segment>) {
  if not run.frame.touches(frame) { return }
  for half in run.halves { @add_edges(half, is_hole, frame, edit found) }
  if not run.halves.is_empty() or run.chord.within(frame) is none { return }
  @scan(run.chord, (stretch, windings) => {
    if @flanks_of(windings) == :edge {
      found.push(stretch)
    } else if not is_hole and windings.all(side => side.all(winding => winding == 0)) {
      found.push(stretch.off_the_grid())
    }
  })
}

// A line that has no width could lie between two cells or two sheets, and be in neither.
fn Segment.off_the_grid(self) -> Segment {
  (from_x, to_x) = nudged_if_equal(@from.x, @to.x)
  (from_y, to_y) = nudged_if_equal(@from.y, @to.y)
  Segment { from: Spot { x: from_x, y: from_y }, to: Spot { x: to_x, y: to_y } }
}

fn nudged_if_equal(from: F64, to: F64) -> (F64, F64) {
  if from != to { return (from, to) }
  moved = if from < F64(board_cells / 2) { from + nudge } else { from - nudge }
  (moved, moved)
}

// The stretches of a line that have such flanks.
pub fn Contour.stretches(self, line: Segment, wanted: Flanks) -> List<Segment> {
  var found = List<Segment>()
  @scan(line, (stretch, windings) => if @flanks_of(windings) == wanted { found.push(stretch) })
  found
}

// Visits each stretch of a line, with how often each loop winds round its two sides. Each side is
// scanned by itself, as if the line had moved that way by a hair, so an outline that touches it or
// runs along it is no special case.
fn Contour.scan(self, line: Segment, visit: fn(Segment, [List<Int>])) {
  if line.from == line.to { return }
  var crossings = List<Crossing>()
  frame = line.frame()
  for index, it in @loops { it.run.add_crossings(line, frame, index, edit crossings) }

  crossings.sort_with((a, b) => a.fraction < b.fraction)
  var windings = [List.filled(@loops.size, 0), List.filled(@loops.size, 0)]
  var from = 0.0
  for crossing in crossings {
    if crossing.fraction > from + same_place {
      visit(line.between(from, crossing.fraction), windings)
      from = crossing.fraction
    }

    windings[crossing.side][crossing.loop_index] += crossing.turn
  }

  if from + same_place < 1.0 { visit(line.between(from, 1.0), windings) }
}

fn Contour.flanks_of(self, windings: [List<Int>]) -> Flanks {
  Flanks.all[windings.count(side => @is_paint(side))]
}

fn Contour.is_paint(self, windings: [Int]) -> Bool {
  var is_in_part = false
  for index, it in @loops {
    if windings[index] == 0 { continue }
    if it.is_hole { return false }
    is_in_part = true
  }

  is_in_part
}

// Those before the line's start count too, since they say what it starts in.
fn Run.add_crossings(
  self,
  line: Segment,
  frame: Frame,
  loop_index: Int,
  edit found: List<Crossing>,
) {
  if not @halves.is_empty() and @frame.touches(frame) {
    for half in @halves { half.add_crossings(line, frame, loop_index, edit found) }

    return
  }

  (start, end) = (line.offset_of(@chord.from), line.offset_of(@chord.to))
  if start == end or start * end > 0.0 { return }
  fraction = line.fraction_at(@chord.at(start / (start - end)))
  if fraction >= 1.0 { return }
  turn = if start < end { 1 } else { -1 }
  if max(start, end) > 0.0 { found.push(Crossing { fraction, side: 0, loop_index, turn }) }
  if min(start, end) < 0.0 { found.push(Crossing { fraction, side: 1, loop_index, turn }) }
}

// Its sign says which side a spot is on. That's exact for whole cells.
fn Segment.offset_of(self, spot: Spot) -> F64 {
  (@to.x - @from.x) * (spot.y - @from.y) - (@to.y - @from.y) * (spot.x - @from.x)
}

fn Segment.fraction_at(self, spot: Spot) -> F64 {
  (dx, dy) = (@to.x - @from.x, @to.y - @from.y)
  (dx * (spot.x - @from.x) + dy * (spot.y - @from.y)) / (dx * dx + dy * dy)
}

fn Segment.at(self, fraction: F64) -> Spot {
  Spot { x: @from.x + fraction * (@to.x - @from.x), y: @from.y + fraction * (@to.y - @from.y) }
}

fn Segment.between(self, from: F64, to: F64) -> Segment { Segment { from: @at(from), to: @at(to) } }

pub fn Segment.frame(self) -> Frame {
  Frame {
    left: min(@from.x, @to.x),
    top: min(@from.y, @to.y),
    right: max(@from.x, @to.x),
    bottom: max(@from.y, @to.y),
  }
}

// The part that's in a frame or along its border, unless that's only a point.
pub fn Segment.within(self, frame: Frame) -> Segment? {
  if not @frame().touches(frame) { return none }
  across = fractions_between(@from.x, @to.x, frame.left, frame.right)
  down = fractions_between(@from.y, @to.y, frame.top, frame.bottom)
  (from, to) = (max(across.0, down.0), min(across.1, down.1))
  if from + same_place < to { @between(from, to) } else { none }
}

fn fractions_between(from: F64, to: F64, low: F64, high: F64) -> (F64, F64) {
  if from == to { return (0.0, 1.0) }
  (first, second) = ((low - from) / (to - from), (high - from) / (to - from))
  (max(min(first, second), 0.0), min(max(first, second), 1.0))
}

pub fn Frame.touches(self, other: Frame) -> Bool {
  @left <= other.right and other.left <= @right and @top <= other.bottom and other.top <= @bottom
}

pub fn Frame.joined(self, other: Frame) -> Frame {
  Frame {
    left: min(@left, other.left),
    top: min(@top, other.top),
    right: max(@right, other.right),
    bottom: max(@bottom, other.bottom),
  }
}

// The nearest whole numbers that have a range between them, but for rounding.
pub fn whole_numbers_round(low: F64, high: F64) -> (Int, Int) {
  ((low + slack).floor().to_int_clamped(), (high - slack).ceil().to_int_clamped())
}

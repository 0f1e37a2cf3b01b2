// Finds the paint's edge, with no seams between parts and nothing of a hole that's off the paint.
// It follows the outlines themselves, where the profile only samples them. So overhang.stet uses it
// to find the picture's tips, and linework.stet to find what's traced and hatched.
import ./curve { Vertex, board_cells }
import ./geometry { Frame, Segment, Spot, same_place }
import ./scan { Edge, Outline }

// How many of a line's two sides have paint.
pub type Flanks = bare | edge | inside

// Some edges in a row. To a line that's clear of their frame, they're the same as their chord.
data Run { chord: Segment, frame: Frame, halves: List<Run> }
data Loop { run: Run, is_hole: Bool }

pub type Contour { loops: List<Loop> }

// A loop crosses one side of a line, a fraction of the way along it.
data Crossing { fraction: F64, side: Int, loop_index: Int, turn: Int }

// In cells. It's more than `slack`, and too little for anyone to see.
const nudge = 1e-3

pub fn Contour.new(outlines: [Outline]) -> Contour {
  Contour { loops: outlines.map(it => Loop { run: run_of(it.edges), is_hole: it.is_hole }) }
}

fn run_of(edges: [Edge]) -> Run {
  chord = Segment { from: spot_of(edges[0].from), to: spot_of(edges[edges.size - 1].to) }
  if edges.size == 1 { return Run { chord, frame: chord.frame(), halves: [] } }
  (first, second) = (run_of(edges[..edges.size / 2]), run_of(edges[edges.size / 2..]))
  Run { chord, frame: first.frame.joined(second.frame), halves: [first, second] }
}

fn spot_of(vertex: Vertex) -> Spot { Spot { x: F64(vertex.x), y: F64(vertex.y) } }

// All that has paint on just one side, in cells, and any of a part that's only a line. What two
// outlines share is given twice.
pub fn Contour.edges_within(self, frame: Frame) -> List<Segment> {
  var found = List<Segment>()
  for it in @loops { @add_edges(it.run, it.is_hole, frame, edit found) }

  found.filter_map(edge => edge.within(frame))
}

fn Contour.add_edges(self, run: Run, is_hole: Bool, frame: Frame, edit found: List<Segment>) {
  if not run.frame.touches(frame) { return }
  for half in run.halves { @add_edges(half, is_hole, frame, edit found) }
  if not run.halves.is_empty() or run.chord.within(frame) is none { return }
  @scan(run.chord, (stretch, windings) => {
    if @flanks_of(windings) == :edge {
      found.push(stretch)
    } else if not is_hole and windings.all(side => side.all(winding => winding == 0)) {
      found.push(off_the_grid(stretch))
    }
  })
}

// A line that has no width could lie between two cells or two sheets, and be in neither.
fn off_the_grid(line: Segment) -> Segment {
  (from_x, to_x) = nudged_if_equal(line.from.x, line.to.x)
  (from_y, to_y) = nudged_if_equal(line.from.y, line.to.y)
  Segment { from: Spot { x: from_x, y: from_y }, to: Spot { x: to_x, y: to_y } }
}

fn nudged_if_equal(from: F64, to: F64) -> (F64, F64) {
  if from != to { return (from, to) }
  moved = if from < F64(board_cells / 2) { from + nudge } else { from - nudge }
  (moved, moved)
}

// The stretches of a line that have such flanks.
pub fn Contour.stretches(self, line: Segment, wanted: Flanks) -> List<Segment> {
  var found = List<Segment>()
  @scan(line, (stretch, windings) => if @flanks_of(windings) == wanted { found.push(stretch) })
  found
}

// Visits each stretch of a line, with how often each loop winds round its two sides. Each side is
// scanned by itself, as if the line had moved that way by a hair, so an outline that touches it or
// runs along it is no special case.
fn Contour.scan(self, line: Segment, visit: fn(Segment, [List<Int>])) {
  if line.from == line.to { return }
  var crossings = List<Crossing>()
  frame = line.frame()
  for index, it in @loops { it.run.add_crossings(line, frame, index, edit crossings) }

  crossings.sort_with((a, b) => a.fraction < b.fraction)
  var windings = [List.filled(@loops.size, 0), List.filled(@loops.size, 0)]
  var from = 0.0
  for crossing in crossings {
    if crossing.fraction > from + same_place {
      visit(line.between(from, crossing.fraction), windings)
      from = crossing.fraction
    }

    windings[crossing.side][crossing.loop_index] += crossing.turn
  }

  if from + same_place < 1.0 { visit(line.between(from, 1.0), windings) }
}

fn Contour.flanks_of(self, windings: [List<Int>]) -> Flanks {
  Flanks.all[windings.count(side => @is_paint(side))]
}

fn Contour.is_paint(self, windings: [Int]) -> Bool {
  var is_in_part = false
  for index, it in @loops {
    if windings[index] == 0 { continue }
    if it.is_hole { return false }
    is_in_part = true
  }

  is_in_part
}

// Those before the line's start count too, since they say what it starts in.
fn Run.add_crossings(
  self,
  line: Segment,
  frame: Frame,
  loop_index: Int,
  edit found: List<Crossing>,
) {
  if not @halves.is_empty() and @frame.touches(frame) {
    for half in @halves { half.add_crossings(line, frame, loop_index, edit found) }

    return
  }

  (start, end) = (line.offset_of(@chord.from), line.offset_of(@chord.to))
  if start == end or start * end > 0.0 { return }
  fraction = line.fraction_at(@chord.at(start / (start - end)))
  if fraction >= 1.0 { return }
  turn = if start < end { 1 } else { -1 }
  if max(start, end) > 0.0 { found.push(Crossing { fraction, side: 0, loop_index, turn }) }
  if min(start, end) < 0.0 { found.push(Crossing { fraction, side: 1, loop_index, turn }) }
}

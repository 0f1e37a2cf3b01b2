// Places the labels of a piece's lines. They stand in one column, which goes where they hide
// nothing and their leaders are shortest. Floats are millimeters, and whole lengths are hundredths
// of one.
import ./axis { Reach }
import ./cutting { Cutting }
import ./gauge { max_marks }
import ./geometry { Frame, Segment, Spot }
import ./lengths { in_hundredths, in_millimeters, millimeter }
import ./numbering { number_height }
import ./paper { Piece }
import ./profile { Level }
import ./ruling { Line, Numeral, stretch_on }
import ./spread { spread }

// Each label has this much height to itself.
const pitch = 5 * millimeter

const inset = 2 * millimeter
const column_step = 5 * millimeter

// How far a label keeps from what's drawn. Sideways, that's enough for half of a band's number.
const vertical_clearance = 0.4
const side_clearance = 3.0

// A label's left side and its middle. Its leader runs from one of its sides to a spot on its line.
pub data Callout { line: Line, left: Int, rise: Int, leader: Segment }

// A line's rise and its stretches, on the piece.
data Target { rise: Int, stretches: List<Reach> }

data Column { left: Int, width: Int, rises: List<Int> }

pub fn callouts_on(
  cutting: Cutting,
  piece: Piece,
  lines: [Line],
  width: Int,
  numerals: [Numeral],
  outline: [Segment],
) -> List<Callout> {
  // The claims don't use `pitch`, so that they check it.
  spec least_gap = 5 * millimeter

  require lines.size <= max_marks and 0 < width <= cutting.width - 2 * inset

  // Each line has its label, and however far that moves, the line stays put.
  claim result.map(callout => callout.line) == lines

  // The labels are inside the piece, in order, and never overlap.
  claim every callout in result {
    0 <= callout.left <= cutting.width - width
      and least_gap / 2 <= callout.rise <= cutting.height - least_gap / 2
  }

  claim every i in 1..result.size { result[i].rise - result[i - 1].rise >= least_gap }

  if lines.is_empty() { return [] }
  targets = lines.map(line => {
    Target { rise: line.rise, stretches: line.spans.map(span => stretch_on(cutting, piece, span)) }
  })

  // The search only proposes. What it finds is held to the rules here, and normally meets them.
  column = best_column(cutting, targets, width, numerals, outline)
  left = column.left.clamp(0, cutting.width - width)
  top = Level(cutting.height - pitch)
  wanted = List.filled_by(lines.size, i => Level((column.rises[i] - pitch / 2).clamp(0, top)))
  feet = spread(wanted, pitch, top)
  List.filled_by(lines.size, i => {
    rise = feet[i] + pitch / 2
    Callout { line: lines[i], left, rise, leader: leader_to(targets[i], left, width, rise).0 }
  })
}

// If there's no room clear of everything, labels may lie under the outline, then over the bands'
// lines, and last under their numbers.
fn best_column(
  cutting: Cutting,
  targets: [Target],
  width: Int,
  numerals: [Numeral],
  outline: [Segment],
) -> Column {
  numbers = numerals.map(
    it => segment(it.across, it.rise - number_height / 2, it.across, it.rise + number_height / 2)
  )
  lines = targets.flat_map(
    line => line.stretches.map(it => segment(it.from, line.rise, it.to, line.rise))
  )
  tiers: List<List<Segment>> = [numbers + lines + outline, numbers + lines, numbers, []]
  for obstacles in tiers {
    var columns = List<Column>()
    for right in inset..=cutting.width - width - inset by column_step {
      left = cutting.width - width - right
      slots = free_slots(obstacles, left, width, cutting.height)
      if slots.size >= targets.size {
        columns.push(Column { left, width, rises: assign(targets, slots) })
      }
    }

    if columns.min_by(column => cost_of(column, targets)) is some(best) { return best }
  }

  panic("an empty piece has room for every label")
}

// The middles of the places for a label in a column, from the bottom up. Each gap is filled from
// its top, since a label's best place is just under its line.
fn free_slots(obstacles: [Segment], left: Int, width: Int, height: Int) -> List<Int> {
  column = Frame {
    left: in_millimeters(left) - side_clearance,
    top: 0.0,
    right: in_millimeters(left + width) + side_clearance,
    bottom: in_millimeters(height + pitch),
  }

  taken = obstacles.filter_map(it => it.within(column)).map(it => {
    (low, high) = (min(it.from.y, it.to.y), max(it.from.y, it.to.y))
    Reach {
      from: in_hundredths(low - vertical_clearance),
      to: in_hundredths(high + vertical_clearance),
    }
  })

  var slots = List<Int>(), ceiling = height
  for obstacle in taken.sorted_by(it => -it.to) + [Reach { from: 0, to: 0 }] {
    while ceiling - pitch >= obstacle.to {
      slots.push(ceiling - pitch / 2)
      ceiling -= pitch
    }

    ceiling = min(ceiling, obstacle.from)
  }

  slots.reversed()
}

// Each label asks for the slot at its best place or the next above, and any that clash are spread.
fn assign(targets: [Target], slots: [Int]) -> List<Int> {
  top = Level(slots.size - 1)
  wanted = targets.map(target => {
    Level(slots.find_where(slot => slot >= target.best_rise() - pitch / 2) else top)
  })

  spread(wanted, 1, top).map(index => slots[index])
}

fn Target.best_rise(self) -> Int { @rise - pitch / 2 - in_hundredths(vertical_clearance) }

fn cost_of(column: Column, targets: [Target]) -> Int {
  var cost = 0
  for i, target in targets {
    rise = column.rises[i]
    cost += 2 * (rise - target.best_rise()).abs()
      + leader_to(target, column.left, column.width, rise).1
  }

  cost
}

// Leaders slant alike where they can, so those of a crowd don't cross and each ends at its own
// spot. This also returns how far the end is from where that slant would put it.
fn leader_to(target: Target, left: Int, width: Int, rise: Int) -> (Segment, Int) {
  run = 2 * millimeter + (rise - target.rise).abs() * 2 / 3
  ways = target.stretches.flat_map(stretch => {
    [(left, left - run), (left + width, left + width + run)].map(((start, aim)) => {
      margin = min(millimeter, (stretch.to - stretch.from) / 2)
      end = aim.clamp(stretch.from + margin, stretch.to - margin)
      (segment(start, rise, end, target.rise), (end - aim).abs())
    })
  })

  ways.min_by(way => way.1) else panic("a line has some length")
}

fn segment(x: Int, y: Int, to_x: Int, to_y: Int) -> Segment {
  Segment {
    from: Spot { x: in_millimeters(x), y: in_millimeters(y) },
    to: Spot { x: in_millimeters(to_x), y: in_millimeters(to_y) },
  }
}

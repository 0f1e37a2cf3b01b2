// Points, straight lines and boxes that needn't be at whole numbers. They're in cells on the board,
// and in millimeters on paper.
import ./curve { board_cells }

// With `x` first, Chromium would keep the scan's whole numbers as floats too, at a third of the
// speed.
pub data Spot { y: F64, x: F64 }

pub data Segment { from: Spot, to: Spot }
pub data Frame { left: F64, top: F64, right: F64, bottom: F64 }

pub const whole_board = Frame {
  left: 0.0,
  top: 0.0,
  right: F64(board_cells),
  bottom: F64(board_cells),
}

// Fractions of the way along a line that are this close are at one place, but for rounding.
pub const same_place = 1e-9

// In cells. Rounding moves a spot by far less than this.
pub const slack = 1e-6

// Its sign says which side a spot is on. That's exact for whole cells.
pub fn Segment.offset_of(self, spot: Spot) -> F64 {
  (@to.x - @from.x) * (spot.y - @from.y) - (@to.y - @from.y) * (spot.x - @from.x)
}

pub fn Segment.fraction_at(self, spot: Spot) -> F64 {
  (dx, dy) = (@to.x - @from.x, @to.y - @from.y)
  (dx * (spot.x - @from.x) + dy * (spot.y - @from.y)) / (dx * dx + dy * dy)
}

pub fn Segment.at(self, fraction: F64) -> Spot {
  Spot { x: @from.x + fraction * (@to.x - @from.x), y: @from.y + fraction * (@to.y - @from.y) }
}

pub fn Segment.between(self, from: F64, to: F64) -> Segment {
  Segment { from: @at(from), to: @at(to) }
}

pub fn Segment.frame(self) -> Frame {
  Frame {
    left: min(@from.x, @to.x),
    top: min(@from.y, @to.y),
    right: max(@from.x, @to.x),
    bottom: max(@from.y, @to.y),
  }
}

// The part that's in a frame or along its border, unless that's only a point.
pub fn Segment.within(self, frame: Frame) -> Segment? {
  if not @frame().touches(frame) { return none }
  across = fractions_between(@from.x, @to.x, frame.left, frame.right)
  down = fractions_between(@from.y, @to.y, frame.top, frame.bottom)
  (from, to) = (max(across.0, down.0), min(across.1, down.1))
  if from + same_place < to { @between(from, to) } else { none }
}

fn fractions_between(from: F64, to: F64, low: F64, high: F64) -> (F64, F64) {
  if from == to { return (0.0, 1.0) }
  (first, second) = ((low - from) / (to - from), (high - from) / (to - from))
  (max(min(first, second), 0.0), min(max(first, second), 1.0))
}

pub fn Frame.touches(self, other: Frame) -> Bool {
  @left <= other.right and other.left <= @right and @top <= other.bottom and other.top <= @bottom
}

pub fn Frame.joined(self, other: Frame) -> Frame {
  Frame {
    left: min(@left, other.left),
    top: min(@top, other.top),
    right: max(@right, other.right),
    bottom: max(@bottom, other.bottom),
  }
}

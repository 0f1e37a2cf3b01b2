// How much area lies below each level, and so the level that each amount of money reaches.
import ./curve { Cell, board_cells, cells_per_unit }
import ./geometry { Frame }
import ./money { Amount, Money }
import ./overhang { Overhang }
import ./scan { Outline, Span, painted_count }
import ./shape { board_size }

// The board is measured in rows that are one unit tall, and a level may be partway up a row.
const rows = board_size
pub const levels_per_row = 100
pub const levels_per_cell = levels_per_row / cells_per_unit
pub const top_level = rows * levels_per_row

// A height above the bottom of the board.
pub type Level = Int where 0 <= it <= top_level

// This counts grains, each of which is one cell wide and one level tall.
pub type Area = Int where 0 <= it <= board_cells * top_level

// `below[row]` is the sum of the painted widths of the rows under that one, and `painted_rows[row]`
// is how many of those have any paint. The outlines are kept with them, so that a level is never
// looked up in one shape and drawn on another. The overhang adds to the size, and not to the area.
pub type Profile {
  pub readonly outlines: Frozen<List<Outline>>,
  pub readonly overhang: Overhang,
  below: List<Int>,
  painted_rows: List<Int>,
}
  claim has_widths_of(@below, @outlines) and counts_rows_of(@painted_rows, @below)
  claim @below.size == rows + 1 and @below[0] == 0 and @below[rows] > 0
  claim every row in 0..=rows { 0 <= @below[row] <= row * board_cells }
  claim every high in 0..=rows {
    every low in 0..=high { @below[low] <= @below[high] }
  }

spec fn has_widths_of(below: [Int], outlines: [Outline]) -> Bool {
  opaque

  below.size == rows + 1 and every row in 0..rows {
    below[row + 1] - below[row] == painted_count(outlines, middle_of(row))
  }
}

spec fn counts_rows_of(painted_rows: [Int], below: [Int]) -> Bool {
  opaque

  painted_rows.size == below.size and every row in 0..below.size - 1 {
    0 <= painted_rows[row] <= row
      and painted_rows[row + 1] == painted_rows[row] + Int(below[row + 1] > below[row])
  }
}

// A row's width is taken along its middle.
pub fn middle_of(row: Int) -> Cell {
  require 0 <= row < rows
  claim 2 * (board_cells - result) == (2 * row + 1) * cells_per_unit

  board_cells - row * cells_per_unit - cells_per_unit / 2
}

// Returns none if there's nothing to paint.
pub fn measure(outlines: [Outline]) -> Profile? {
  claim (result is none) == every row in 0..rows { painted_count(outlines, middle_of(row)) == 0 }
  claim if result is some(profile) { profile.outlines == outlines }

  // Each level adds just what's painted there.
  claim if result is some(profile) {
    every level in 0..top_level {
      profile.area_below(level + 1) - profile.area_below(level)
        == painted_count(outlines, middle_of(level / levels_per_row))
    }
  }

  var below: List<Int> = [0], measured: Frame? = none
  for row in 0..rows {
    invariant if below[row] > 0 {
      any done in 0..row { painted_count(outlines, middle_of(done)) != 0 }
    }

    invariant every done in 0..=row { 0 <= below[done] <= done * board_cells }
    invariant every high in 0..=row {
      every low in 0..=high { below[low] <= below[high] }
    }

    invariant every done in 0..row {
      below[done + 1] - below[done] == painted_count(outlines, middle_of(done))
    }

    spans = scan.painted_spans(outlines, middle_of(row))
    below.push(below[row] + spans.sum(span => span.width()))
    if not spans.is_empty() {
      measured = frame_of(spans, row).joined(measured else frame_of(spans, row))
    }
  }

  if below[rows] == 0 { return none }
  Profile {
    outlines: Frozen.of(outlines.list()),
    overhang: Overhang(outlines, measured else panic("some row has paint")),
    painted_rows: count_painted_rows(below),
    below,
  }
}

fn frame_of(spans: [Span], row: Int) -> Frame {
  bottom = board_cells - row * cells_per_unit
  Frame {
    left: F64(spans[0].from),
    top: F64(bottom - cells_per_unit),
    right: F64(spans[spans.size - 1].to),
    bottom: F64(bottom),
  }
}

fn count_painted_rows(below: [Int]) -> List<Int> {
  proved require below.size > 0
  claim counts_rows_of(result, below)

  var counts: List<Int> = [0]
  for row in 0..below.size - 1 { counts.push(counts[row] + Int(below[row + 1] > below[row])) }

  counts
}

pub fn Profile.area(self) -> Area {
  claim @area_below(0) == 0 and @area_below(top_level) == result

  @below[rows] * levels_per_row
}

pub fn Profile.area_below(self, level: Level) -> Area {
  (row, part) = (level / levels_per_row, level % levels_per_row)
  if part == 0 { return @below[row] * levels_per_row }
  @below[row] * (levels_per_row - part) + @below[row + 1] * part
}

// Whether the grain that's just above a level, and just right of `x`, is painted.
pub spec fn Profile.is_painted(self, x: Int, level: Int) -> Bool {
  0 <= x < board_cells
    and 0 <= level < top_level
    and scan.is_painted(@outlines, x, middle_of(level / levels_per_row))
}

// How many of the levels from `low` up to `high` have any paint, however little.
pub spec fn Profile.painted_levels(self, low: Int, high: Int) -> Int {
  range_list(low, high).count(level => any x in 0..board_cells { @is_painted(x, level) })
}

pub fn Profile.painted_between(self, low: Level, high: Level) -> Int {
  proved require low <= high
  claim never panics
  claim result == @painted_levels(low, high) by { painted_levels_add_up(self, low, high) }

  @painted_under(high) - @painted_under(low)
}

fn Profile.painted_under(self, level: Level) -> Level {
  (row, part) = (level / levels_per_row, level % levels_per_row)
  if part == 0 { return @painted_rows[row] * levels_per_row }
  @painted_rows[row] * (levels_per_row - part) + @painted_rows[row + 1] * part
}

proof fn painted_levels_add_up(profile: Profile, low: Level, high: Level) {
  require low <= high
  claim profile.painted_levels(low, high)
    == profile.painted_under(high) - profile.painted_under(low)

  if low == high { return }
  painted_levels_add_up(profile, low, high - 1)
  a_level_counts_if_painted(profile, high - 1)
}

proof fn a_level_counts_if_painted(profile: Profile, level: Level) {
  require level < top_level
  claim profile.painted_under(level + 1) - profile.painted_under(level)
    == Int(any x in 0..board_cells { profile.is_painted(x, level) })
}

// The tips that are at the picture's top, if that's above all the measured paint.
pub fn Profile.peaks(self) -> List<Span> {
  if @top() > @paint_top() { @overhang.peaks } else { [] }
}

pub spec fn Profile.is_peak(self, x: Int, level: Int) -> Bool {
  level == @top() - 1 and any peak in @peaks() { peak.from <= x < peak.to }
}

// Whether a mark can rest on a grain.
pub spec fn Profile.is_ground(self, x: Int, level: Int) -> Bool {
  opaque

  @is_painted(x, level) or @is_peak(x, level)
}

// What a mark at a level rests on.
pub fn Profile.ground_under(self, level: Level) -> List<Span> {
  require level > 0
  claim every span in result { span.from < span.to }
  claim every x: Int {
    (any span in result { span.from <= x < span.to }) == @is_ground(x, level - 1)
  }

  if level == @top() and not @peaks().is_empty() {
    // There's no measured paint as high as a peak.
    prove every x: Int { not @is_painted(x, level - 1) } by {
      paint_is_between_bottom_and_top(self, x, level - 1)
    }

    return @peaks()
  }

  scan.painted_spans(@outlines, middle_of((level - 1) / levels_per_row))
}

// Where that ends, on the right.
pub fn Profile.right_end_under(self, level: Level) -> Cell {
  proved require level > 0 and (@area_below(level - 1) < @area_below(level) or level == @top())
  claim never panics
  claim @is_ground(result - 1, level - 1)
  claim every x in result..board_cells { not @is_ground(x, level - 1) }

  @ground_under(level).map(span => span.to).max() else panic("a mark rests on something")
}

// From the leftmost paint or tip to the rightmost.
pub fn Profile.extent(self) -> Span {
  claim result.from < result.to
  claim every level in 0..top_level {
    every x in 0..board_cells {
      if @is_painted(x, level) { result.from <= x < result.to }
    }
  }

  claim result.from <= @overhang.left and @overhang.right <= result.to
  claim result.from == @overhang.left
    or any level in 0..top_level { @is_painted(result.from, level) }
  claim result.to == @overhang.right
    or any level in 0..top_level { @is_painted(result.to - 1, level) }

  var left: Cell = board_cells, right: Cell = 0
  for row in 0..rows {
    invariant if @below[row] > 0 { left < right }
    invariant left == board_cells or any level in 0..top_level { @is_painted(left, level) }
    invariant right == 0 or any level in 0..top_level { @is_painted(right - 1, level) }

    spans = scan.painted_spans(@outlines, middle_of(row))
    if spans.is_empty() { continue }
    prove @is_painted(spans[0].from, row * levels_per_row)
    (left, right) = (min(left, spans[0].from), max(right, spans[spans.size - 1].to))
  }

  Span { from: min(left, @overhang.left), to: max(right, @overhang.right) }
}

// The lowest level at which the colored share of the picture has caught up with the money. The goal
// goes on to the very top, past any tip that's too thin to add to the area.
pub fn Profile.level_for(self, raised: Money, goal: Amount) -> Level {
  spec due = @area() * min(raised, goal)
  claim @area_below(result) * goal >= due
  claim if 0 < raised < goal { result > 0 and @area_below(result - 1) * goal < due }
  claim if raised == 0 { @area_below(result) == 0 and result == @bottom() }
  claim if raised >= goal { result == @top() }
  claim @bottom() <= result <= @top()

  if raised == 0 { return @bottom() }
  if raised >= goal { return @top() }
  @first_level_with((@area() * raised).ceil_div(goal))
}

// The picture's lowest point.
pub fn Profile.bottom(self) -> Level {
  claim result <= @paint_bottom() and @area_below(result) == 0

  min(@paint_bottom(), level_of(@overhang.bottom))
}

// The picture's highest point.
pub fn Profile.top(self) -> Level {
  claim result >= @paint_top() and result > @bottom() and @area_below(result) == @area()

  max(@paint_top(), level_of(@overhang.top))
}

fn level_of(y: Cell) -> Level { top_level - y * levels_per_cell }

// Where the measured paint starts.
fn Profile.paint_bottom(self) -> Level {
  claim result < top_level and @area_below(result) == 0 and @area_below(result + 1) > 0

  @first_level_with(1) - 1
}

// Where it ends.
fn Profile.paint_top(self) -> Level {
  claim result > @paint_bottom()
    and @area_below(result - 1) < @area()
    and @area_below(result) == @area()

  @first_level_with(@area())
}

fn Profile.first_level_with(self, area: Area) -> Level {
  require 0 < area <= @area()
  claim result > 0 and @area_below(result - 1) < area <= @area_below(result)

  var low: Level = 0, high: Level = top_level
  while high - low > 1 {
    // The answer is above `low`, and no higher than `high`.
    invariant low < high and @area_below(low) < area <= @area_below(high)

    middle = (low + high) / 2
    if @area_below(middle) < area { low = middle } else { high = middle }
  }

  high
}

pub proof fn area_never_shrinks(profile: Profile, low: Level, high: Level) {
  claim if low <= high { profile.area_below(low) <= profile.area_below(high) }
}

pub proof fn paint_is_between_bottom_and_top(profile: Profile, x: Int, level: Int) {
  claim if profile.is_painted(x, level) { profile.paint_bottom() <= level < profile.paint_top() }

  if not profile.is_painted(x, level) { return }
  a_level_counts_if_painted(profile, level)
  prove profile.area_below(level) < profile.area_below(level + 1)
  area_never_shrinks(profile, level + 1, profile.paint_bottom())
}

pub proof fn a_mark_has_ground(profile: Profile, level: Level) {
  require level > 0
  require profile.area_below(level - 1) < profile.area_below(level) or level == profile.top()
  claim any x: Int { profile.is_ground(x, level - 1) }

  if level == profile.top() and profile.peaks().size > 0 {
    prove profile.is_ground(profile.peaks()[0].from, level - 1)
  } else {
    a_level_counts_if_painted(profile, level - 1)
  }
}

pub proof fn more_money_never_lowers_the_level(
  profile: Profile,
  less: Money,
  more: Money,
  goal: Amount,
) {
  require less <= more
  claim profile.level_for(less, goal) <= profile.level_for(more, goal)

  (first, second) = (profile.level_for(less, goal), profile.level_for(more, goal))
  if second < first { area_never_shrinks(profile, second, first - 1) }
}

pub proof fn the_goal_fills_the_picture(profile: Profile, raised: Money, goal: Amount) {
  require raised >= goal
  claim profile.area_below(profile.level_for(raised, goal)) == profile.area()
}

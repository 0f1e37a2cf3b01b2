// How much area lies below each level, and so the level that each amount of money reaches.
import ./curve { Cell, board_cells, cells_per_unit }
import ./money { Amount, Money }
import ./overhang { CellBox, Overhang }
import ./scan { Outline, Span, painted_count }
import ./shape { board_size }

// The board is measured in rows that are one unit tall, and a level may be partway up a row.
const rows = board_size
pub const levels_per_row = 100
pub const levels_per_cell = levels_per_row / cells_per_unit
pub const top_level = rows * levels_per_row

// A height above the bottom of the board.
pub type Level = Int where 0 <= it <= top_level

// This counts grains, each of which is one cell wide and one level tall.
pub type Area = Int where 0 <= it <= board_cells * top_level

// `below[row]` is the sum of the painted widths of the rows under that one, and `painted_rows[row]`
// is how many of those have any paint. The outlines are kept with them, so that a level is never
// looked up in one shape and drawn on another. `paint_box` is the box round the measured paint.
// What sticks out of it, the overhang, adds to the picture's size and not to its area.
pub type Profile {
  pub readonly outlines: Frozen<List<Outline>>,
  paint_box: CellBox,
  overhang: Overhang,
  below: List<Int>,
  painted_rows: List<Int>,
}
  claim has_widths_of(@below, @outlines) and counts_rows_of(@painted_rows, @below)
  claim @below.size == rows + 1 and @below[0] == 0 and @below[rows] > 0
  claim every row in 0..=rows { 0 <= @below[row] <= row * board_cells }
  claim every high in 0..=rows {
    every low in 0..=high { @below[low] <= @below[high] }
  }
  claim has_rows_of(@paint_box, @below) and has_sides_of(@paint_box, @outlines, rows)
  claim @overhang.sticks_out_of(@paint_box)

spec fn has_widths_of(below: [Int], outlines: [Outline]) -> Bool {
  opaque

  below.size == rows + 1 and every row in 0..rows {
    below[row + 1] - below[row] == painted_count(outlines, middle_of(row))
  }
}

spec fn counts_rows_of(painted_rows: [Int], below: [Int]) -> Bool {
  opaque

  painted_rows.size == below.size and every row in 0..below.size - 1 {
    0 <= painted_rows[row] <= row
      and painted_rows[row + 1] == painted_rows[row] + Int(below[row + 1] > below[row])
  }
}

// Whether a box runs from the foot of the lowest row that has paint to the top of the highest.
spec fn has_rows_of(box: CellBox, below: [Int]) -> Bool {
  (first, end) = (rows - box.bottom / cells_per_unit, rows - box.top / cells_per_unit)
  box.bottom % cells_per_unit == 0
    and box.top % cells_per_unit == 0
    and first < end < below.size
    and 0 == below[first] < below[first + 1]
    and below[end - 1] < below[end] == below[below.size - 1]
}

// Whether a box runs from the leftmost paint to the rightmost, in the rows under `end`.
spec fn has_sides_of(box: CellBox, outlines: [Outline], end: Int) -> Bool {
  opaque

  0 <= end <= rows
    and box.left < box.right
    and (any row in 0..end { scan.is_painted(outlines, box.left, middle_of(row)) })
    and (any row in 0..end { scan.is_painted(outlines, box.right - 1, middle_of(row)) })
    and every row in 0..end {
      every x in 0..board_cells {
        if scan.is_painted(outlines, x, middle_of(row)) { box.left <= x < box.right }
      }
    }
}

// A row's width is taken along its middle.
pub fn middle_of(row: Int) -> Cell {
  require 0 <= row < rows
  claim 2 * (board_cells - result) == (2 * row + 1) * cells_per_unit

  board_cells - row * cells_per_unit - cells_per_unit / 2
}

// Returns none if there's nothing to paint.
pub fn measure(outlines: [Outline]) -> Profile? {
  claim (result is none) == every row in 0..rows { painted_count(outlines, middle_of(row)) == 0 }
  claim if result is some(profile) { profile.outlines == outlines }

  // Each level adds just what's painted there.
  claim if result is some(profile) {
    every level in 0..top_level {
      profile.area_below(level + 1) - profile.area_below(level)
        == painted_count(outlines, middle_of(level / levels_per_row))
    }
  }

  var below: List<Int> = [0], found: CellBox? = none
  for row in 0..rows {
    invariant if below[row] > 0 {
      any done in 0..row { painted_count(outlines, middle_of(done)) != 0 }
    }

    invariant every done in 0..=row { 0 <= below[done] <= done * board_cells }
    invariant every high in 0..=row {
      every low in 0..=high { below[low] <= below[high] }
    }

    invariant every done in 0..row {
      below[done + 1] - below[done] == painted_count(outlines, middle_of(done))
    }

    invariant if found is some(box) {
      has_rows_of(box, below) and has_sides_of(box, outlines, row)
    } else {
      below[row] == 0 and every done in 0..row {
        every x in 0..board_cells { not scan.is_painted(outlines, x, middle_of(done)) }
      }
    }

    spans = scan.painted_spans(outlines, middle_of(row))
    below.push(below[row] + spans.sum(span => span.width()))
    if not spans.is_empty() { found = with_row(found, row, spans) }
  }

  paint_box = try found
  Profile {
    outlines: Frozen.of(outlines.list()),
    overhang: Overhang(outlines, paint_box),
    paint_box,
    painted_rows: count_painted_rows(below),
    below,
  }
}

// Takes a row's paint into the box round the rows under it.
fn with_row(under: CellBox?, row: Int, spans: [Span]) -> CellBox {
  (left, right) = (spans[0].from, spans[spans.size - 1].to)
  bottom = board_cells - row * cells_per_unit
  top = bottom - cells_per_unit
  box = under else return CellBox { left, top, right, bottom }
  CellBox { ..box, left: min(box.left, left), top, right: max(box.right, right) }
}

fn count_painted_rows(below: [Int]) -> List<Int> {
  proved require below.size > 0
  claim counts_rows_of(result, below)

  var counts: List<Int> = [0]
  for row in 0..below.size - 1 { counts.push(counts[row] + Int(below[row + 1] > below[row])) }

  counts
}

pub fn Profile.area(self) -> Area {
  claim @area_below(0) == 0 and @area_below(top_level) == result

  @below[rows] * levels_per_row
}

pub fn Profile.area_below(self, level: Level) -> Area {
  (row, part) = (level / levels_per_row, level % levels_per_row)
  if part == 0 { return @below[row] * levels_per_row }
  @below[row] * (levels_per_row - part) + @below[row + 1] * part
}

// Whether the grain that's just above a level, and just right of `x`, is painted.
pub spec fn Profile.is_painted(self, x: Int, level: Int) -> Bool {
  0 <= x < board_cells
    and 0 <= level < top_level
    and scan.is_painted(@outlines, x, middle_of(level / levels_per_row))
}

// How many of the levels from `low` up to `high` have any paint, however little.
pub spec fn Profile.painted_levels(self, low: Int, high: Int) -> Int {
  range_list(low, high).count(level => any x in 0..board_cells { @is_painted(x, level) })
}

pub fn Profile.painted_between(self, low: Level, high: Level) -> Int {
  proved require low <= high
  claim never panics
  claim result == @painted_levels(low, high) by { painted_levels_add_up(self, low, high) }

  @painted_under(high) - @painted_under(low)
}

fn Profile.painted_under(self, level: Level) -> Level {
  (row, part) = (level / levels_per_row, level % levels_per_row)
  if part == 0 { return @painted_rows[row] * levels_per_row }
  @painted_rows[row] * (levels_per_row - part) + @painted_rows[row + 1] * part
}

proof fn painted_levels_add_up(profile: Profile, low: Level, high: Level) {
  require low <= high
  claim profile.painted_levels(low, high)
    == profile.painted_under(high) - profile.painted_under(low)

  if low == high { return }
  painted_levels_add_up(profile, low, high - 1)
  a_level_counts_if_painted(profile, high - 1)
}

proof fn a_level_counts_if_painted(profile: Profile, level: Level) {
  require level < top_level
  claim profile.painted_under(level + 1) - profile.painted_under(level)
    == Int(any x in 0..board_cells { profile.is_painted(x, level) })
}

// Whether a mark can rest on a grain. That takes measured paint, except that the goal's mark rests
// on the peaks if the picture's top is above all of that paint.
pub spec fn Profile.is_ground(self, x: Int, level: Int) -> Bool {
  opaque

  @is_painted(x, level)
    or (level == @top() - 1 and any peak in @overhang.peaks { peak.from <= x < peak.to })
}

// The ground at any level from `low` up to `high`. The spans are in no order, and may overlap.
pub fn Profile.ground_between(self, low: Int, high: Int) -> List<Span> {
  require 0 <= low < high
  claim every span in result { span.from < span.to }
  claim every x: Int {
    (any span in result { span.from <= x < span.to })
      == any level in low..high { @is_ground(x, level) }
  }

  (first, end) = (low / levels_per_row, min(high.ceil_div(levels_per_row), rows))
  var spans = List<Span>()
  for row in first..end {
    invariant every span in spans { span.from < span.to }
    invariant every x: Int {
      (any span in spans { span.from <= x < span.to })
        == any done in first..row { @is_painted(x, done * levels_per_row) }
    }

    spans.append(scan.painted_spans(@outlines, middle_of(row)))
  }

  prove every x: Int {
    (any row in first..end { @is_painted(x, row * levels_per_row) })
      == any level in low..high { @is_painted(x, level) }
  } by {
    rows_speak_for_their_levels(self, x, low, high)
  }

  if low < @top() <= high { spans.extend(@overhang.peaks) }
  spans
}

proof fn rows_speak_for_their_levels(profile: Profile, x: Int, low: Int, high: Int) {
  spec first = low / levels_per_row
  spec end = min(high.ceil_div(levels_per_row), rows)

  require 0 <= low < high

  claim (any row in first..end { profile.is_painted(x, row * levels_per_row) })
    == any level in low..high { profile.is_painted(x, level) }

  // Each of those rows has a level in the range.
  prove every row in first..end {
    low <= max(low, row * levels_per_row) < high
      and max(low, row * levels_per_row) / levels_per_row == row
  }
}

// What a mark at a level rests on.
pub fn Profile.ground_under(self, level: Level) -> List<Span> {
  require level > 0
  claim every span in result { span.from < span.to }
  claim every x: Int {
    (any span in result { span.from <= x < span.to }) == @is_ground(x, level - 1)
  }

  @ground_between(level - 1, level)
}

// Where that ends, on the right.
pub fn Profile.right_end_under(self, level: Level) -> Cell {
  proved require level > 0 and (@area_below(level - 1) < @area_below(level) or level == @top())
  claim never panics
  claim @is_ground(result - 1, level - 1)
  claim every x in result..board_cells { not @is_ground(x, level - 1) }

  proof a_mark_has_ground(self, level)
  @ground_under(level).map(span => span.to).max() else panic("a mark rests on something")
}

// From the leftmost paint or tip to the rightmost.
pub fn Profile.extent(self) -> Span {
  claim result.from < result.to
  claim every level in 0..top_level {
    every x in 0..board_cells {
      if @is_painted(x, level) { result.from <= x < result.to }
    }
  }

  claim match @overhang.left {
    some(tip) => result.from == tip
    none => any level in 0..top_level { @is_painted(result.from, level) }
  }

  claim match @overhang.right {
    some(tip) => result.to == tip
    none => any level in 0..top_level { @is_painted(result.to - 1, level) }
  }

  // The box is claimed of rows, and a row's lowest level speaks for it.
  prove every row in 0..rows {
    every x in 0..board_cells {
      scan.is_painted(@outlines, x, middle_of(row)) == @is_painted(x, row * levels_per_row)
    }
  }

  Span { from: @overhang.left else @paint_box.left, to: @overhang.right else @paint_box.right }
}

// The picture's lowest point, which is a tip or else the lowest paint.
pub fn Profile.bottom(self) -> Level {
  claim @area_below(result) == 0
  claim match @overhang.bottom {
    some(tip) => result == level_of(tip)
    none => @area_below(result + 1) > 0
  }

  level_of(@overhang.bottom else @paint_box.bottom)
}

// The picture's highest point, which is a tip or else the highest paint.
pub fn Profile.top(self) -> Level {
  claim result > @bottom() and @area_below(result) == @area()
  claim match @overhang.top {
    some(tip) => result == level_of(tip) and @area_below(result - 1) == @area()
    none => @area_below(result - 1) < @area()
  }

  level_of(@overhang.top else @paint_box.top)
}

// Cells count down from the board's top, and levels up from its foot.
fn level_of(y: Cell) -> Level {
  claim result * cells_per_unit == (board_cells - y) * levels_per_row

  top_level - y * levels_per_cell
}

// The lowest level at which the colored share of the picture has caught up with the money. The goal
// goes on to the very top, past any tip that's too thin to add to the area.
pub fn Profile.level_for(self, raised: Money, goal: Amount) -> Level {
  spec due = @area() * min(raised, goal)
  claim @area_below(result) * goal >= due
  claim if 0 < raised < goal { result > 0 and @area_below(result - 1) * goal < due }
  claim if raised == 0 { @area_below(result) == 0 and result == @bottom() }
  claim if raised >= goal { result == @top() }
  claim @bottom() <= result <= @top()

  if raised == 0 { return @bottom() }
  if raised >= goal { return @top() }
  @first_level_with((@area() * raised).ceil_div(goal))
}

fn Profile.first_level_with(self, area: Area) -> Level {
  require 0 < area <= @area()
  claim result > 0 and @area_below(result - 1) < area <= @area_below(result)

  var low: Level = 0, high: Level = top_level
  while high - low > 1 {
    // The answer is above `low`, and no higher than `high`.
    invariant low < high and @area_below(low) < area <= @area_below(high)

    middle = (low + high) / 2
    if @area_below(middle) < area { low = middle } else { high = middle }
  }

  high
}

pub proof fn area_never_shrinks(profile: Profile, low: Level, high: Level) {
  claim if low <= high { profile.area_below(low) <= profile.area_below(high) }
}

pub proof fn paint_is_between_bottom_and_top(profile: Profile, x: Int, level: Int) {
  claim if profile.is_painted(x, level) { profile.bottom() <= level < profile.top() }

  if not profile.is_painted(x, level) { return }
  a_level_counts_if_painted(profile, level)

  // The area grows at this level, and it doesn't below the bottom or above the top.
  prove profile.area_below(level) < profile.area_below(level + 1)
  area_never_shrinks(profile, level + 1, profile.bottom())
  area_never_shrinks(profile, profile.top(), level)
}

pub proof fn ground_is_inside_the_picture(profile: Profile, x: Int, level: Int) {
  claim if profile.is_ground(x, level) {
    profile.bottom() <= level < profile.top() and profile.extent().from <= x < profile.extent().to
  }

  paint_is_between_bottom_and_top(profile, x, level)
}

pub proof fn a_mark_has_ground(profile: Profile, level: Level) {
  require level > 0
  require profile.area_below(level - 1) < profile.area_below(level) or level == profile.top()
  claim any x: Int { profile.is_ground(x, level - 1) }

  if level == profile.top() and profile.overhang.peaks.size > 0 {
    prove profile.is_ground(profile.overhang.peaks[0].from, level - 1)
  } else {
    a_level_counts_if_painted(profile, level - 1)
  }
}

pub proof fn more_money_never_lowers_the_level(
  profile: Profile,
  less: Money,
  more: Money,
  goal: Amount,
) {
  require less <= more
  claim profile.level_for(less, goal) <= profile.level_for(more, goal)

  (first, second) = (profile.level_for(less, goal), profile.level_for(more, goal))
  if second < first { area_never_shrinks(profile, second, first - 1) }
}

pub proof fn the_goal_fills_the_picture(profile: Profile, raised: Money, goal: Amount) {
  require raised >= goal
  claim profile.area_below(profile.level_for(raised, goal)) == profile.area()
}

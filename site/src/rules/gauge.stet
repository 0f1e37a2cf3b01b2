// A design with its marks worked out. Every view draws from one of these.
import ./bands { Band }
import ./curve { Cell }
import ./design { Design, WallHeight }
import ./lengths { rounded }
import ./money { Amount, Money }
import ./profile { Level, Profile, more_money_never_lowers_the_level, top_level }
import ./spread { are_apart, moves_only_when_pushed, spread }

pub const max_marks = bands.max_steps + design.max_milestones

// The line at the top of a band. `floor` is the line that the band starts from.
pub data Mark { key number: Int, band: Band, floor: Level, level: Level, names: List<Text> }

// A mark, and the level at which its words are written.
pub data Label { mark: Mark, level: Level }

pub type Gauge {
  pub readonly profile: Profile,
  pub readonly goal: Amount,
  pub readonly height: WallHeight,
  pub readonly marks: List<Mark>,
}
  claim @marks.sum(mark => mark.band.amount()) == @goal
  claim every mark in @marks { mark.level == @profile.level_for(mark.band.to, @goal) }
  claim 1 <= @marks.size <= max_marks
  claim every i, mark in @marks { mark.number == i + 1 }
  // The bands follow on from zero to the goal, and their paint from the bottom to the top.
  claim @marks[0].band.from == 0 and @marks[0].floor == @profile.bottom()
  claim every i in 1..@marks.size {
    @marks[i].band.from == @marks[i - 1].band.to and @marks[i].floor == @marks[i - 1].level
  }
  claim @marks[@marks.size - 1].band.to == @goal and @marks[@marks.size - 1].level == @profile.top()
  claim every mark in @marks {
    @profile.bottom() <= mark.floor <= mark.level <= @profile.top()
  }

pub fn Gauge.new(design: Design, take profile: Profile) -> Gauge {
  claim result.goal == design.goal and result.height == design.height and result.profile == profile
  spec amounts = design.milestones.map(milestone => milestone.amount)
  claim result.marks.map(mark => mark.band) == match design.spacing {
    some(spacing) => bands.split_every(design.goal, spacing, amounts)
    none => bands.split(design.goal, design.steps, amounts)
  }

  claim every mark in result.marks {
    mark.names
      == design.milestones.filter(it => it.amount == mark.band.to).map(milestone => milestone.name)
  }

  claim every milestone in design.milestones {
    if milestone.amount <= design.goal {
      any mark in result.marks { mark.band.to == milestone.amount }
    }
  }

  goal = design.goal
  all_bands = design.split()
  var marks = List<Mark>()
  for index, band in all_bands {
    // No band is upside down, since its top is at more money than its floor.
    invariant every mark in marks { mark.floor <= mark.level }

    proof more_money_never_lowers_the_level(profile, band.from, band.to, goal)
    marks.push(Mark {
      number: index + 1,
      band,
      floor: profile.level_for(band.from, goal),
      level: profile.level_for(band.to, goal),
      names: design.milestones
        .filter(milestone => milestone.amount == band.to)
        .map(milestone => milestone.name),
    })
  }

  Gauge { profile, goal, height: design.height, marks }
}

pub fn Gauge.level_for(self, raised: Money) -> Level {
  // The paint keeps pace with this gauge's own goal, and meets each mark at its amount.
  spec due = @profile.area() * min(raised, @goal)
  claim @profile.area_below(result) * @goal >= due
  claim if raised == 0 {
    result == @profile.bottom()
  } else if raised < @goal {
    result > 0 and @profile.area_below(result - 1) * @goal < due
  } else {
    result == @profile.top()
  }

  claim every mark in @marks {
    if raised == mark.band.to { result == mark.level }
  }

  @profile.level_for(raised, @goal)
}

// Where the line that marks an amount leaves the paint for the last time, and its leader starts.
pub fn Gauge.right_end(self, amount: Amount) -> Cell {
  spec row = @level_for(amount) - 1
  claim never panics
  claim @profile.is_ground(result - 1, row)
  claim every x in result..curve.board_cells { not @profile.is_ground(x, row) }
  claim if amount < @goal { @profile.is_painted(result - 1, row) }

  @profile.right_end_under(@level_for(amount))
}

// Keeps labels `room` apart, or as near to that as the board allows.
pub fn Gauge.labels(self, room: Level) -> List<Label> {
  // However far a label moves, its mark stays put.
  claim result.map(label => label.mark) == @marks
  claim every i in 1..result.size { result[i].level - result[i - 1].level >= @label_gap(room) }
  claim if are_apart(@marks.map(mark => mark.level), room) {
    every label in result { label.level == label.mark.level }
  }

  claim moves_only_when_pushed(
    @marks.map(mark => mark.level),
    result.map(label => label.level),
    @label_gap(room),
    top_level,
  )

  claim result.map(label => label.level)
    == spread(@marks.map(mark => mark.level), @label_gap(room), top_level)

  levels = spread(@marks.map(mark => mark.level), @label_gap(room), top_level)
  List.filled_by(@marks.size, i => Label { mark: @marks[i], level: levels[i] })
}

pub fn Gauge.label_gap(self, room: Level) -> Level {
  // Labels only get less room than they ask for if any more wouldn't fit on the board.
  claim result == room or (result < room and (result + 1) * max(@marks.size - 1, 1) > top_level)
  claim result * (@marks.size - 1) <= top_level

  min(room, top_level / max(@marks.size - 1, 1))
}

// The picture's height on the board. On the wall, that's `height`.
pub fn Gauge.levels_tall(self) -> Int {
  claim result > 0 and result == @profile.top() - @profile.bottom()

  @profile.top() - @profile.bottom()
}

// How long a number of levels is on the wall.
pub fn Gauge.on_wall(self, levels: Int) -> Int {
  require -top_level <= levels <= top_level
  claim never panics

  // It's in proportion, to the nearest hundredth of a millimeter.
  claim 2 * (result * @levels_tall() - levels * @height).abs() <= @levels_tall()

  rounded(levels * @height, @levels_tall())
}

// How far a level is above the shape's lowest point, on the wall.
pub fn Gauge.height_of(self, level: Level) -> Int {
  claim never panics
  claim 2 * (result * @levels_tall() - (level - @profile.bottom()) * @height).abs()
    <= @levels_tall()
  claim if level == @profile.bottom() { result == 0 }
  claim if level == @profile.top() { result == @height }
  claim if @profile.bottom() <= level <= @profile.top() { 0 <= result <= @height }

  @on_wall(level - @profile.bottom())
}

pub proof fn heights_never_fall(gauge: Gauge, low: Level, high: Level) {
  require low <= high
  claim gauge.height_of(low) <= gauge.height_of(high)
}

// The lines that the painter rules start at zero, never fall, and end at the gauge's height.
pub proof fn the_marks_climb_the_whole_wall(gauge: Gauge) {
  spec marks = gauge.marks
  claim gauge.height_of(marks[0].floor) == 0
  claim every mark in marks { gauge.height_of(mark.floor) <= gauge.height_of(mark.level) }
  claim every i in 1..marks.size {
    gauge.height_of(marks[i - 1].level) <= gauge.height_of(marks[i].level)
  }

  claim gauge.height_of(marks[marks.size - 1].level) == gauge.height

  prove every mark in marks { gauge.height_of(mark.floor) <= gauge.height_of(mark.level) } by {
    heights_never_fall(gauge, mark.floor, mark.level)
  }
}

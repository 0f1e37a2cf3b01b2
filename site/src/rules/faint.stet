// Finds where a large gift would barely lift the level. It tries the gift at evenly spaced totals.
import ./design { Rise, WallHeight, max_height }
import ./gauge { Gauge }
import ./lengths { Unit, round_number }
import ./money { Amount, Money }

const max_intervals = 500

// `levels` is how far a gift lifts the level when `raised` has already come in.
pub data Trial { raised: Money, levels: Int }

// A gift that comes at totals from `from` to `to` may lift the level by as few as `levels`.
pub data Stretch { key from: Money, to: Money, levels: Int }

// How many levels a gift adds to the picture.
spec fn lift(gauge: Gauge, gift: Amount, raised: Money) -> Int {
  gauge.level_for(Money(min(raised + gift, gauge.goal))) - gauge.level_for(raised)
}

// Whether a lift is less than `rise` on a wall where the gauge is `height` tall.
spec fn falls_short(gauge: Gauge, levels: Int, rise: Int, height: Int) -> Bool {
  levels * height < rise * gauge.span()
}

spec fn are_in_order(tried: [Trial]) -> Bool {
  every later in 0..tried.size {
    every earlier in 0..later { tried[earlier].raised < tried[later].raised }
  }
}

// Only gifts that fit under the goal are tried, since the picture is full after that.
pub fn trials(gauge: Gauge, gift: Amount) -> List<Trial> {
  spec last_total = max(gauge.goal - gift, 0)
  claim 1 <= result.size <= 501 and are_in_order(result)
  claim result[0].raised == 0 and result[result.size - 1].raised == last_total
  claim every trial in result { trial.levels == lift(gauge, gift, trial.raised) }

  // Every total has a trial within 0.5% of the goal.
  claim every total in 0..=last_total {
    any trial in result { total <= trial.raised <= total + gauge.goal / 200 }
  }

  last = max(gauge.goal - gift, 0)
  interval = round_number(last.ceil_div(max_intervals))
  tried = List.filled_by(last.ceil_div(interval) + 1, i => {
    raised = Money(min(i * interval, last))
    after = Money(min(raised + gift, gauge.goal))
    Trial { raised, levels: gauge.level_for(after) - gauge.level_for(raised) }
  })

  prove interval - 1 <= gauge.goal / 200
  prove every total in 0..=last {
    total <= tried[total.ceil_div(interval)].raised < total + interval
  }

  tried
}

// The fewest levels that make `rise` on the wall.
pub fn levels_needed(gauge: Gauge, rise: Rise) -> Int {
  claim result > 0
  claim every levels: Int {
    (levels < result) == falls_short(gauge, levels, rise, gauge.height)
  }

  (rise * gauge.span()).ceil_div(gauge.height)
}

// A lift on the wall. It's rounded down, so that a faint one never reads as enough.
pub fn rise_of(gauge: Gauge, levels: Int) -> Int {
  require levels >= 0
  claim every rise: Int {
    (result < rise) == falls_short(gauge, levels, rise, gauge.height)
  }

  levels * gauge.height / gauge.span()
}

// Faint trials that are within `bridge` of each other make one stretch, and so one warning.
pub fn stretches(tried: [Trial], needed: Int, bridge: Money) -> List<Stretch> {
  claim every trial in tried {
    if trial.levels < needed {
      any stretch in result { covers(stretch, trial) }
    }
  }

  claim every stretch in result { stretch.levels < needed }
  claim result.is_empty() == every trial in tried { trial.levels >= needed }

  var found = List<Stretch>()
  for trial in tried {
    if trial.levels >= needed { continue }
    if edit found.last() is some(last) and last.to <= trial.raised <= last.to + bridge {
      (last.to, last.levels) = (trial.raised, min(last.levels, trial.levels))
    } else {
      found.push(Stretch { from: trial.raised, to: trial.raised, levels: trial.levels })
    }

    // This trial is in the last stretch. Stretches only grow, so the earlier ones stay covered.
    prove covers(found[found.size - 1], trial)
  }

  found
}

spec fn covers(stretch: Stretch, trial: Trial) -> Bool {
  stretch.from <= trial.raised <= stretch.to and stretch.levels <= trial.levels
}

// The least whole number of units that the gauge could be tall for a lift of `levels` to make
// `rise`. It's none if no height that's allowed will do.
pub fn height_needed(gauge: Gauge, levels: Int, rise: Rise, unit: Unit) -> WallHeight? {
  claim if result is some(height) {
    height % unit.length == 0
      and not falls_short(gauge, levels, rise, height)
      and falls_short(gauge, levels, rise, height - unit.length)
  }

  claim if falls_short(gauge, levels, rise, gauge.height) {
    (result is none) == falls_short(gauge, levels, rise, max_height / unit.length * unit.length)
  }

  if levels <= 0 { return none }
  exact = (rise * gauge.span()).ceil_div(levels)
  WallHeight.of(exact.ceil_div(unit.length) * unit.length)
}

// Finds where a large gift would barely lift the level. It tries the gift at evenly spaced totals.
import ./design { Rise }
import ./gauge { Gauge }
import ./lengths { round_number }
import ./money { Amount, Money }

const max_intervals = 500

// `levels` is how far a gift lifts the level when `raised` has already come in.
pub data Trial { raised: Money, levels: Int }

// A gift that comes at totals from `from` to `to` may lift the level by as few as `levels`.
pub data Stretch { key from: Money, to: Money, levels: Int }

// Only gifts that fit under the goal are tried, since the picture is full after that.
pub fn trials(gauge: Gauge, gift: Amount) -> List<Trial> {
  last = max(gauge.goal - gift, 0)
  interval = round_number(last.ceil_div(max_intervals))
  List.filled_by(last.ceil_div(interval) + 1, i => {
    raised = Money(min(i * interval, last))
    after = Money(min(raised + gift, gauge.goal))
    Trial { raised, levels: gauge.level_for(after) - gauge.level_for(raised) }
  })
}

// The fewest levels that make `rise` on the wall.
pub fn levels_needed(gauge: Gauge, rise: Rise) -> Int {
  (rise * gauge.span()).ceil_div(gauge.height)
}

// Faint trials that are within `bridge` of each other make one stretch, and so one warning.
pub fn stretches(tried: [Trial], needed: Int, bridge: Money) -> List<Stretch> {
  claim every trial in tried {
    if trial.levels < needed {
      any stretch in result { covers(stretch, trial) }
    }
  }

  claim every stretch in result { stretch.levels < needed }
  claim result.is_empty() == every trial in tried { trial.levels >= needed }

  var found = List<Stretch>()
  for trial in tried {
    if trial.levels >= needed { continue }
    if edit found.last() is some(last) and last.to <= trial.raised <= last.to + bridge {
      (last.to, last.levels) = (trial.raised, min(last.levels, trial.levels))
    } else {
      found.push(Stretch { from: trial.raised, to: trial.raised, levels: trial.levels })
    }

    // This trial is in the last stretch. Stretches only grow, so the earlier ones stay covered.
    prove covers(found[found.size - 1], trial)
  }

  found
}

spec fn covers(stretch: Stretch, trial: Trial) -> Bool {
  stretch.from <= trial.raised <= stretch.to and stretch.levels <= trial.levels
}

// The least height at which a lift of `levels` makes `rise`, or none if it's no lift at all.
pub fn height_needed(gauge: Gauge, levels: Int, rise: Rise) -> Int? {
  if levels <= 0 { none } else { (rise * gauge.span()).ceil_div(levels) }
}

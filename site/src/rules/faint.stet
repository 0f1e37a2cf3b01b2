// Finds where a large gift would barely lift the level. It tries the gift at evenly spaced totals.
import ./design { Rise, WallHeight, max_height }
import ./gauge { Gauge }
import ./lengths { Unit, round_number }
import ./money { Amount, Money }
import ./profile { more_money_never_lowers_the_level }

const max_intervals = 500

// `levels` is how far a gift lifts the level when `raised` has already come in.
pub data Trial { raised: Money, levels: Int }

// A gift that comes at totals from `from` to `to` may lift the level by as few as `levels`.
pub data Stretch { key from: Money, to: Money, levels: Int }

// How many levels a gift adds to the picture.
spec fn lift(gauge: Gauge, gift: Amount, raised: Money) -> Int {
  claim result >= 0

  after = Money(min(raised + gift, gauge.goal))
  if raised <= after {
    more_money_never_lowers_the_level(gauge.profile, raised, after, gauge.goal)
  }

  gauge.level_for(after) - gauge.level_for(raised)
}

// Whether a lift is less than `rise` on a wall where the gauge is `height` tall.
spec fn falls_short(gauge: Gauge, levels: Int, rise: Int, height: Int) -> Bool {
  levels * height < rise * gauge.span()
}

spec fn are_in_order(tried: [Trial]) -> Bool {
  every later in 0..tried.size {
    every earlier in 0..later { tried[earlier].raised < tried[later].raised }
  }
}

// All that the page says about a large gift. `fewest` is the least lift of any trial.
pub data Survey { trials: List<Trial>, needed: Int, fewest: Int, stretches: List<Stretch> }

pub fn survey(gauge: Gauge, gift: Amount, rise: Rise) -> Survey {
  spec height = gauge.height
  claim never panics
  claim result.trials == trials(gauge, gift) and result.needed == levels_needed(gauge, rise)
  claim every trial in result.trials { 0 <= result.fewest <= lift(gauge, gift, trial.raised) }
  claim any trial in result.trials { result.fewest == lift(gauge, gift, trial.raised) }
  claim result.stretches.is_empty() == not falls_short(gauge, result.fewest, rise, height)

  // At every total where the gift fits, it lifts as much as the page says, and is warned about if
  // that's too little. No warning covers a total where it lifts twice what's needed.
  claim every total in 0..=max(gauge.goal - gift, 0) { result.fewest <= lift(gauge, gift, total) }

  claim every total in 0..=max(gauge.goal - gift, 0) {
    if falls_short(gauge, lift(gauge, gift, total), rise, height) {
      any stretch in result.stretches { stretch.from <= total <= stretch.to }
    }
  }

  claim every stretch in result.stretches {
    every total in stretch.from..=stretch.to { lift(gauge, gift, total) < 2 * result.needed }
  }

  // Wherever the gift was tried and rises too little on the wall, there's a warning.
  claim every trial in result.trials {
    if falls_short(gauge, lift(gauge, gift, trial.raised), rise, height) {
      any stretch in result.stretches { covers(stretch, trial) }
    }
  }

  // A warning starts and ends where the gift really is faint, and bridges 2% of the goal at most.
  claim every stretch in result.stretches {
    falls_short(gauge, lift(gauge, gift, stretch.from), rise, height)
      and falls_short(gauge, lift(gauge, gift, stretch.to), rise, height)
      and is_earned(stretch, result.trials, result.needed, max(gauge.goal / 50, 1))
  }

  claim every i in 1..result.stretches.size {
    is_parted(
      result.stretches[i - 1].to,
      result.stretches[i].from,
      result.trials,
      result.needed,
      max(gauge.goal / 50, 1),
    )
  }

  (tried, needed) = (trials(gauge, gift), levels_needed(gauge, rise))
  fewest = tried.map(trial => trial.levels).min() else panic("there's always a trial")
  found = stretches(tried, needed, max(gauge.goal / 50, 1))
  Survey { trials: tried, needed, fewest, stretches: found }
}

// Only gifts that fit under the goal are tried, since the picture is full after that.
fn trials(gauge: Gauge, gift: Amount) -> List<Trial> {
  spec last_total = max(gauge.goal - gift, 0)
  claim 1 <= result.size <= 501 and are_in_order(result)
  claim result[0].raised == 0 and result[result.size - 1].raised == last_total
  claim every trial in result { trial.levels == lift(gauge, gift, trial.raised) }

  // Every total has a trial within 0.5% of the goal.
  claim every total in 0..=last_total {
    any trial in result { total <= trial.raised <= total + gauge.goal / 200 }
  }

  last = max(gauge.goal - gift, 0)
  interval = round_number(last.ceil_div(max_intervals))
  tried = List.filled_by(last.ceil_div(interval) + 1, i => {
    raised = Money(min(i * interval, last))
    after = Money(min(raised + gift, gauge.goal))
    Trial { raised, levels: gauge.level_for(after) - gauge.level_for(raised) }
  })

  prove interval - 1 <= gauge.goal / 200
  prove every total in 0..=last {
    total <= tried[total.ceil_div(interval)].raised < total + interval
  }

  tried
}

// The fewest levels that make `rise` on the wall.
fn levels_needed(gauge: Gauge, rise: Rise) -> Size {
  claim result > 0
  claim every levels: Int {
    (levels < result) == falls_short(gauge, levels, rise, gauge.height)
  }

  (rise * gauge.span()).ceil_div(gauge.height)
}

// A lift on the wall. It's rounded down, so that a faint one never reads as enough.
pub fn rise_of(gauge: Gauge, levels: Int) -> Int {
  require levels >= 0
  claim every rise: Int {
    (result < rise) == falls_short(gauge, levels, rise, gauge.height)
  }

  levels * gauge.height / gauge.span()
}

// Faint trials that are within `bridge` of each other make one stretch, so that a lift which hovers
// at the limit gets one warning. A trial that lifts twice what's needed shows well, and parts them.
fn stretches(tried: [Trial], needed: Size, bridge: Money) -> List<Stretch> {
  proved require are_in_order(tried)
  claim every trial in tried {
    if trial.levels < needed {
      any stretch in result { covers(stretch, trial) }
    }
  }

  claim every stretch in result { stretch.levels < needed }
  claim result.is_empty() == every trial in tried { trial.levels >= needed }
  claim every stretch in result { is_earned(stretch, tried, needed, bridge) }
  claim every i in 1..result.size {
    is_parted(result[i - 1].to, result[i].from, tried, needed, bridge)
  }

  var found = List<Stretch>(), has_shown_well = false
  for at, trial in tried {
    invariant if found.size > 0 { at > 0 and found[found.size - 1].to <= tried[at - 1].raised }
    invariant if found.size > 0 {
      has_shown_well == any done in 0..at {
        found[found.size - 1].to < tried[done].raised and tried[done].levels >= 2 * needed
      }
    }

    if trial.levels >= needed {
      if trial.levels >= 2 * needed { has_shown_well = true }
      continue
    }

    if edit found.last() is some(last) and not has_shown_well and trial.raised <= last.to + bridge {
      (last.to, last.levels) = (trial.raised, min(last.levels, trial.levels))
    } else {
      found.push(Stretch { from: trial.raised, to: trial.raised, levels: trial.levels })
    }

    has_shown_well = false

    // This trial is in the last stretch. Stretches only grow, so the earlier ones stay covered.
    prove covers(found[found.size - 1], trial)
  }

  found
}

spec fn covers(stretch: Stretch, trial: Trial) -> Bool {
  stretch.from <= trial.raised <= stretch.to and stretch.levels <= trial.levels
}

// A stretch's ends are faint, and its figure is one of its trials'. No total in it is far from a
// faint trial, and no trial in it shows well.
spec fn is_earned(stretch: Stretch, tried: [Trial], needed: Int, bridge: Int) -> Bool {
  (any trial in tried { trial.raised == stretch.from and trial.levels < needed })
    and (any trial in tried { trial.raised == stretch.to and trial.levels < needed })
    and (any trial in tried {
      stretch.from <= trial.raised <= stretch.to and trial.levels == stretch.levels
    })
    and (every total in stretch.from..stretch.to {
      any trial in tried {
        total < trial.raised <= total + bridge and trial.levels < needed
      }
    })
    and (every trial in tried {
      if stretch.from <= trial.raised <= stretch.to { trial.levels < 2 * needed }
    })
}

// Whether there's a reason for one stretch to stop at `end`, and the next to begin at `start`.
spec fn is_parted(end: Int, start: Int, tried: [Trial], needed: Int, bridge: Int) -> Bool {
  end < start
    and (start > end + bridge
      or any trial in tried { end < trial.raised < start and trial.levels >= 2 * needed })
}

// The least whole number of units that the gauge could be tall for a lift of `levels` to make
// `rise`. It's none if no height that's allowed will do.
pub fn height_needed(gauge: Gauge, levels: Int, rise: Rise, unit: Unit) -> WallHeight? {
  claim if result is some(height) {
    height % unit.length == 0
      and not falls_short(gauge, levels, rise, height)
      and falls_short(gauge, levels, rise, height - unit.length)
  }

  claim if falls_short(gauge, levels, rise, gauge.height) {
    (result is none) == falls_short(gauge, levels, rise, max_height / unit.length * unit.length)
  }

  if levels <= 0 { return none }
  exact = (rise * gauge.span()).ceil_div(levels)
  WallHeight.of(exact.ceil_div(unit.length) * unit.length)
}

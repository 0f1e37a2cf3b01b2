// Finds where a large gift would barely lift the level.
import ./design { Rise, WallHeight, max_height }
import ./gauge { Gauge }
import ./lengths { Unit }
import ./lifts { Lifts, Stretch, Trial, last_total, lift }
import ./money { Amount, Money }

// Whether a lift is less than `rise` on a wall where the gauge is `height` tall.
spec fn falls_short(gauge: Gauge, levels: Int, rise: Int, height: Int) -> Bool {
  levels * height < rise * gauge.levels_tall()
}

// All that the page says about a large gift. `fewest` is its least lift, and `trials` are for the
// chart.
pub data Survey { trials: List<Trial>, needed: Int, fewest: Int, warnings: List<Stretch> }

pub fn survey(gauge: Gauge, gift: Amount, rise: Rise) -> Survey {
  spec height = gauge.height
  spec last = last_total(gauge, gift)
  spec bridge = max(gauge.goal / 50, 1)
  claim never panics
  claim result.trials == lifts.trials(gauge, gift) and result.needed == levels_needed(gauge, rise)
  claim every total in 0..=last { 0 <= result.fewest <= lift(gauge, gift, total) }
  claim any total in 0..=last { result.fewest == lift(gauge, gift, total) }
  claim result.warnings.is_empty() == not falls_short(gauge, result.fewest, rise, height)

  // Wherever the gift rises too little on the wall, there's a warning.
  claim every total in 0..=last {
    if falls_short(gauge, lift(gauge, gift, total), rise, height) {
      is_warned(total, result.warnings)
    }
  }

  // A warning starts and ends where the gift really is faint, and bridges 2% of the goal at most.
  claim every warning in result.warnings {
    warning.to <= last and is_earned(warning, gauge, gift, result.needed, bridge)
  }

  claim every i in 1..result.warnings.size {
    is_parted(
      result.warnings[i - 1].to,
      result.warnings[i].from,
      gauge,
      gift,
      result.needed,
      bridge,
    )
  }

  needed = levels_needed(gauge, rise)
  divided = Lifts(gauge, gift, needed)
  fewest =
    divided.stretches.map(stretch => stretch.levels).min() else panic("there's always a total")
  found = warnings(divided, max(gauge.goal / 50, 1))
  prove every total in 0..=last_total(gauge, gift) { fewest <= lift(gauge, gift, total) }
  prove if not found.is_empty() { fewest <= lift(gauge, gift, found[0].from) < needed }

  Survey { trials: lifts.trials(gauge, gift), needed, fewest, warnings: found }
}

// The fewest levels that make `rise` on the wall.
fn levels_needed(gauge: Gauge, rise: Rise) -> Size {
  claim result > 0
  claim every levels: Int {
    (levels < result) == falls_short(gauge, levels, rise, gauge.height)
  }

  (rise * gauge.levels_tall()).ceil_div(gauge.height)
}

// A lift on the wall. It's rounded down, so that a faint one never reads as enough.
pub fn rise_of(gauge: Gauge, levels: Int) -> Int {
  require levels >= 0
  claim every rise: Int {
    (result < rise) == falls_short(gauge, levels, rise, gauge.height)
  }

  levels * gauge.height / gauge.levels_tall()
}

// Faint stretches that are within `bridge` of each other make one warning, so that a lift which
// hovers at the limit gets just one. A stretch that lifts twice what's needed shows well, and parts
// them.
fn warnings(divided: Lifts, bridge: Amount) -> List<Stretch> {
  spec gauge = divided.gauge
  spec gift = divided.gift
  claim never panics
  claim every total in 0..=last_total(gauge, gift) {
    if divided.at(total) < divided.needed { is_warned(total, result) }
  }

  claim every warning in result {
    warning.to <= last_total(gauge, gift)
      and is_earned(warning, gauge, gift, divided.needed, bridge)
  }

  claim every i in 1..result.size {
    is_parted(result[i - 1].to, result[i].from, gauge, gift, divided.needed, bridge)
  }

  (stretches, needed) = (divided.stretches, divided.needed)
  var found = List<Stretch>(), has_shown_well = false
  for at, stretch in stretches {
    invariant if found.size > 0 { at > 0 and found[found.size - 1].to <= stretches[at - 1].to }
    invariant if found.size > 0 {
      has_shown_well == any total in found[found.size - 1].to + 1..=stretches[at - 1].to {
        divided.at(total) >= 2 * needed
      }
    }

    invariant if found.size > 0 {
      every total in found[found.size - 1].to + 1..=stretches[at - 1].to {
        divided.at(total) >= needed
      }
    }

    invariant every done in 0..at {
      if stretches[done].levels < needed {
        any warning in found {
          warning.from <= stretches[done].from and stretches[done].to <= warning.to
        }
      }
    }

    invariant every warning in found {
      warning.to <= last_total(gauge, gift) and is_earned(warning, gauge, gift, needed, bridge)
    }

    if stretch.levels >= needed {
      if stretch.levels >= 2 * needed { has_shown_well = true }
      continue
    }

    prove is_earned(stretch, gauge, gift, needed, bridge) by {
      faint_stretch_is_earned(divided, at, bridge)
    }

    if edit found.last() is some(last) and not has_shown_well and stretch.from <= last.to + bridge {
      (last.to, last.levels) = (stretch.to, min(last.levels, stretch.levels))
    } else {
      found.push(stretch)
    }

    has_shown_well = false

    // This stretch is in the last warning. Warnings only grow, so the earlier stretches stay
    // covered.
    prove found[found.size - 1].from <= stretch.from and stretch.to <= found[found.size - 1].to
  }

  found
}

spec fn is_warned(total: Int, warned: [Stretch]) -> Bool {
  any warning in warned { warning.from <= total <= warning.to }
}

// A warning's ends are faint, and its figure is its least lift. No total in it is far from a faint
// one, and none shows well.
spec fn is_earned(warning: Stretch, gauge: Gauge, gift: Amount, needed: Int, bridge: Int) -> Bool {
  lift(gauge, gift, warning.from) < needed
    and lift(gauge, gift, warning.to) < needed
    and (any total in warning.from..=warning.to { lift(gauge, gift, total) == warning.levels })
    and (every total in warning.from..=warning.to {
      warning.levels <= lift(gauge, gift, total) < 2 * needed
    })
    and (every total in warning.from..warning.to {
      any near in total + 1..=warning.to {
        near <= total + bridge and lift(gauge, gift, near) < needed
      }
    })
}

proof fn faint_stretch_is_earned(divided: Lifts, at: Int, bridge: Amount) {
  require 0 <= at < divided.stretches.size and divided.stretches[at].levels < divided.needed
  claim is_earned(divided.stretches[at], divided.gauge, divided.gift, divided.needed, bridge)

  stretch = divided.stretches[at]
  prove every total in stretch.from..stretch.to { divided.at(total + 1) < divided.needed }
}

// Whether there's a reason for one warning to stop at `end`, and the next to begin at `start`.
spec fn is_parted(
  end: Money,
  start: Money,
  gauge: Gauge,
  gift: Amount,
  needed: Int,
  bridge: Int,
) -> Bool {
  end < start
    and (start > end + bridge or any total in end..start { lift(gauge, gift, total) >= 2 * needed })
}

// The least whole number of units that the gauge could be tall for a lift of `levels` to make
// `rise`. It's none if no height that's allowed will do.
pub fn height_needed(gauge: Gauge, levels: Int, rise: Rise, unit: Unit) -> WallHeight? {
  claim if result is some(height) {
    height % unit.length == 0
      and not falls_short(gauge, levels, rise, height)
      and falls_short(gauge, levels, rise, height - unit.length)
  }

  claim if falls_short(gauge, levels, rise, gauge.height) {
    (result is none) == falls_short(gauge, levels, rise, max_height / unit.length * unit.length)
  }

  if levels <= 0 { return none }
  exact = (rise * gauge.levels_tall()).ceil_div(levels)
  WallHeight.of(exact.ceil_div(unit.length) * unit.length)
}

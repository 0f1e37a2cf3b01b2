// How far a gift lifts the level, at each total that it could come at.
import ./gauge { Gauge }
import ./lengths { round_number }
import ./money { Amount, Money }
import ./profile { Level, area_never_shrinks, more_money_never_lowers_the_level, top_level }

const max_intervals = 500

// A gift that comes at totals from `from` to `to` may lift the level by as few as `levels`.
pub data Stretch { key from: Money, to: Money, levels: Int }

// How many levels a gift paints, when `raised` has already come in. Bare wall doesn't count.
pub spec fn lift(gauge: Gauge, gift: Amount, raised: Money) -> Int {
  claim result >= 0

  after = Money(min(raised + gift, gauge.goal))
  gauge.profile.painted_levels(gauge.level_for(raised), gauge.level_for(after))
}

// Only gifts that fit under the goal matter, since the picture is full after that.
pub spec fn last_total(gauge: Gauge, gift: Amount) -> Int { max(gauge.goal - gift, 0) }

type Showing = faint | enough | well

fn showing(levels: Int, needed: Size) -> Showing {
  if levels < needed { :faint } else if levels - needed < needed { :enough } else { :well }
}

// Whether the gift is faint all through a stretch or nowhere in it, and likewise shows well. Its
// figure is its least lift.
spec fn is_even(stretch: Stretch, gauge: Gauge, gift: Amount, needed: Int) -> Bool {
  (any total in stretch.from..=stretch.to { lift(gauge, gift, total) == stretch.levels })
    and every total in stretch.from..=stretch.to {
      stretch.levels <= lift(gauge, gift, total)
        and (lift(gauge, gift, total) < needed) == (stretch.levels < needed)
        and (lift(gauge, gift, total) < 2 * needed) == (stretch.levels < 2 * needed)
    }
}

// All of the totals, divided by how well a gift shows when it has to lift `needed` levels.
pub type Lifts {
  pub readonly gauge: Gauge,
  pub readonly gift: Amount,
  pub readonly needed: Size,
  pub readonly stretches: List<Stretch>,
}
  claim every i in 1..@stretches.size { @stretches[i].from == @stretches[i - 1].to + 1 }
  claim every total in 0..=last_total(@gauge, @gift) {
    any stretch in @stretches { stretch.from <= total <= stretch.to }
  }
  claim every stretch in @stretches {
    stretch.to <= last_total(@gauge, @gift) and is_even(stretch, @gauge, @gift, @needed)
  }

pub spec fn Lifts.at(self, total: Money) -> Int { lift(@gauge, @gift, total) }

// A lift only changes where one of its two ends reaches a new level, so this takes two steps for
// each level at most, however large the goal is.
pub fn Lifts.new(take gauge: Gauge, gift: Amount, needed: Size) -> Lifts {
  claim never panics
  claim identical(result.gauge, gauge) and result.gift == gift and result.needed == needed

  held = money_held(gauge)
  added = min(gift, gauge.goal)
  var found = List<Stretch>(), from = 0
  var low = gauge.level_for(0), high = low
  while from + added <= gauge.goal {
    invariant 0 <= from <= gauge.goal - added + 1
    invariant low <= gauge.level_for(Money(from))
    invariant high <= gauge.level_for(Money(min(from + added, gauge.goal)))
    invariant gauge.profile.bottom() <= low and gauge.profile.bottom() <= high
    invariant if found.size == 0 { from == 0 } else { found[found.size - 1].to == from - 1 }
    invariant every total in 0..from {
      any stretch in found { stretch.from <= total <= stretch.to }
    }

    invariant every stretch in found { stretch.to < from and is_even(stretch, gauge, gift, needed) }

    low = climb(gauge, held, low, Money(from))
    high = climb(gauge, held, high, Money(from + added))
    proof more_money_never_lowers_the_level(
      gauge.profile,
      Money(from),
      Money(from + added),
      gauge.goal,
    )
    step = Stretch {
      from: Money(from),
      to: Money(min(held[low], held[high] - added)),
      levels: gauge.profile.painted_between(low, high),
    }

    prove every total in step.from..=step.to { lift(gauge, gift, total) == step.levels } by {
      prove gauge.level_for(total) == low and gauge.level_for(Money(total + added)) == high
    }

    if edit found.last() is some(last)
        and showing(last.levels, needed) == showing(step.levels, needed) {
      (last.to, last.levels) = (step.to, min(last.levels, step.levels))
    } else {
      found.push(step)
    }

    from = step.to + 1
  }

  Lifts { gauge, gift, needed, stretches: found }
}

// The most money that each level has room for.
fn money_held(gauge: Gauge) -> List<Money> {
  claim never panics
  claim is_money_held(result, gauge)

  top = gauge.profile.top()
  held = List.filled_by(top_level + 1, level => money_under(gauge, level, top))
  prove every level in gauge.profile.bottom()..=top_level {
    every total in 0..=gauge.goal { (gauge.level_for(total) <= level) == (total <= held[level]) }
  } by {
    fits_under(gauge, level, total)
  }

  held
}

// The goal only fits under the very top, though a thin tip adds no area.
fn money_under(gauge: Gauge, level: Level, top: Level) -> Money {
  if level >= top { return gauge.goal }
  Money(min(gauge.profile.area_below(level) * gauge.goal / gauge.profile.area(), gauge.goal - 1))
}

proof fn fits_under(gauge: Gauge, level: Level, total: Money) {
  require gauge.profile.bottom() <= level and total <= gauge.goal
  claim (gauge.level_for(total) <= level)
    == (total <= money_under(gauge, level, gauge.profile.top()))

  reached = gauge.level_for(total)
  area_never_shrinks(gauge.profile, reached, level)
  if level < reached { area_never_shrinks(gauge.profile, level, reached - 1) }
}

spec fn is_money_held(held: [Money], gauge: Gauge) -> Bool {
  held.size == top_level + 1 and every level in gauge.profile.bottom()..=top_level {
    held[level] <= gauge.goal and every total in 0..=gauge.goal {
      (gauge.level_for(total) <= level) == (total <= held[level])
    }
  }
}

// Finds a total's level, by going up from one that's no higher.
fn climb(gauge: Gauge, held: [Money], start: Level, total: Money) -> Level {
  proved require is_money_held(held, gauge) and total <= gauge.goal
  proved require gauge.profile.bottom() <= start <= gauge.level_for(total)
  claim never panics
  claim result == gauge.level_for(total)

  var level = start
  while held[level] < total { level += 1 }

  level
}

pub data Trial { raised: Money, levels: Int }

// The lift at evenly spaced totals, which is enough for a chart.
pub fn trials(gauge: Gauge, gift: Amount) -> List<Trial> {
  claim 1 <= result.size <= 501 and are_in_order(result)
  claim result[0].raised == 0 and result[result.size - 1].raised == last_total(gauge, gift)
  claim every trial in result { trial.levels == lift(gauge, gift, trial.raised) }

  // Every total has a trial within 0.5% of the goal.
  claim every total in 0..=last_total(gauge, gift) {
    any trial in result { total <= trial.raised <= total + gauge.goal / 200 }
  }

  last = max(gauge.goal - gift, 0)
  interval = round_number(last.ceil_div(max_intervals))
  tried = List.filled_by(last.ceil_div(interval) + 1, i => {
    raised = Money(min(i * interval, last))
    after = Money(min(raised + gift, gauge.goal))
    proof more_money_never_lowers_the_level(gauge.profile, raised, after, gauge.goal)
    levels = gauge.profile.painted_between(gauge.level_for(raised), gauge.level_for(after))
    Trial { raised, levels }
  })

  prove interval - 1 <= gauge.goal / 200
  prove every total in 0..=last {
    total <= tried[total.ceil_div(interval)].raised < total + interval
  }

  tried
}

spec fn are_in_order(tried: [Trial]) -> Bool {
  every later in 0..tried.size {
    every earlier in 0..later { tried[earlier].raised < tried[later].raised }
  }
}

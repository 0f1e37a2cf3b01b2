// What to tell the audience about a total.
import ./gauge { Gauge, Mark }

// It's rounded down, so that 100% is never announced too soon.
pub fn percent(total: Size, gauge: Gauge) -> Int {
  claim (result >= 100) == (total >= gauge.goal)
  claim result * gauge.goal <= total * 100 < (result + 1) * gauge.goal

  total * 100 / gauge.goal
}

// The marks that are worth cheering for: the milestones, and the goal.
fn landmarks(gauge: Gauge) -> List<Mark> {
  gauge.marks.filter(mark => not mark.names.is_empty() or mark.band.to == gauge.goal)
}

spec fn is_landmark(mark: Mark, gauge: Gauge) -> Bool {
  gauge.marks.has(mark) and (mark.names.size > 0 or mark.number == gauge.marks.size)
}

pub fn latest_landmark(total: Int, gauge: Gauge) -> Mark? {
  // Nothing is announced before the money is in, and it's the highest that has been reached.
  claim if result is some(mark) { is_landmark(mark, gauge) and mark.band.to <= total }
  claim every other in gauge.marks {
    if is_landmark(other, gauge) and other.band.to <= total {
      result is some(mark) and other.band.to <= mark.band.to
    }
  }

  proof amounts_climb(gauge)
  landmarks(gauge).last_where(mark => mark.band.to <= total)
}

pub fn next_landmark(total: Int, gauge: Gauge) -> Mark? {
  claim (result is none) == (total >= gauge.goal)
  claim if result is some(mark) {
    is_landmark(mark, gauge) and mark.band.to > total and every other in gauge.marks {
      not (is_landmark(other, gauge) and total < other.band.to < mark.band.to)
    }
  }

  proof amounts_climb(gauge)
  landmarks(gauge).first_where(mark => mark.band.to > total)
}

proof fn amounts_climb(gauge: Gauge) {
  claim every high in 0..gauge.marks.size {
    every low in 0..high { gauge.marks[low].band.to < gauge.marks[high].band.to }
  }
}

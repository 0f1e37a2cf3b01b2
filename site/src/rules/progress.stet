// What to tell the audience about a total.
import ./gauge { Gauge, Mark }

// It's rounded down, so that 100% is never announced too soon.
pub fn percent(total: Size, gauge: Gauge) -> Int {
  claim (result >= 100) == (total >= gauge.goal)

  total * 100 / gauge.goal
}

// The marks that are worth cheering for: the milestones, and the goal.
fn landmarks(gauge: Gauge) -> List<Mark> {
  gauge.marks.filter(mark => not mark.names.is_empty() or mark.band.to == gauge.goal)
}

pub fn latest_landmark(total: Int, gauge: Gauge) -> Mark? {
  landmarks(gauge).last_where(mark => mark.band.to <= total)
}

pub fn next_landmark(total: Int, gauge: Gauge) -> Mark? {
  landmarks(gauge).first_where(mark => mark.band.to > total)
}

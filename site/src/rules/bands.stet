// Divides the goal into the bands that get painted one after another.
import ./money { Amount, Money }

pub const max_steps = 24

pub type StepCount = Int where 1 <= it <= max_steps

// A band is painted as the total goes from `from` to `to`.
pub data Band { from: Money, to: Amount } where from < to

pub fn Band.amount(self) -> Int { @to - @from }

// Makes even steps, and cuts one in two wherever a milestone falls inside it.
pub fn split(goal: Amount, steps: StepCount, milestones: [Amount]) -> List<Band> {
  claim result.sum(band => band.amount()) == goal

  // No money is in two bands, or in none.
  claim result.size > 0 and result[0].from == 0 and result[result.size - 1].to == goal
  claim every i in 1..result.size { result[i].from == result[i - 1].to }
  claim every milestone in milestones {
    if milestone <= goal {
      any band in result { band.to == milestone }
    }
  }

  even = List.filled_by(steps, step => Money(goal * step / steps))
  var bands = List<Band>(), from: Money = 0
  while from < goal {
    invariant from <= goal and bands.sum(band => band.amount()) == from
    invariant if bands.size == 0 {
      from == 0
    } else {
      bands[0].from == 0 and bands[bands.size - 1].to == from
    }

    invariant every i in 1..bands.size { bands[i].from == bands[i - 1].to }
    invariant every milestone in milestones {
      if milestone <= from {
        any band in bands { band.to == milestone }
      }
    }

    var to: Amount = goal
    for cut in even {
      if from < cut < to { to = cut }
    }

    for cut in milestones {
      if from < cut < to { to = cut }
    }

    bands.push(Band { from, to })
    from = to
  }

  bands
}

// Divides the goal into the bands that get painted one after another.
import ./money { Amount, Money }

pub const max_steps = 24

pub type StepCount = Int where 1 <= it <= max_steps

// A band is painted as the total goes from `from` to `to`.
pub data Band { from: Money, to: Amount } where from < to

pub fn Band.amount(self) -> Int { @to - @from }

// Makes even steps, and cuts one in two wherever a milestone falls inside it.
pub fn split(goal: Amount, steps: StepCount, milestones: [Amount]) -> List<Band> {
  claim result.sum(band => band.amount()) == goal

  // No money is in two bands, or in none.
  claim result.size > 0 and result[0].from == 0 and result[result.size - 1].to == goal
  claim every i in 1..result.size { result[i].from == result[i - 1].to }
  claim every milestone in milestones {
    if milestone <= goal {
      any band in result { band.to == milestone }
    }
  }

  // Each even step ends a band too, and nothing else does.
  claim every step in 1..=steps {
    goal * step / steps == 0 or any band in result { band.to == goal * step / steps }
  }

  claim every band in result {
    milestones.has(band.to) or any step in 1..=steps { band.to == goal * step / steps }
  }

  claim result.size <= steps + milestones.size

  even = List.filled_by(steps, i => Money(goal * (i + 1) / steps))
  prove every step in 1..=steps { even[step - 1] == goal * step / steps }
  prove even[steps - 1] == goal
  prove every cut in even {
    any step in 1..=steps { cut == goal * step / steps }
  }

  cut_at(goal, even + milestones.map(milestone => Money(milestone)))
}

// The least amount that can be between marks.
pub fn least_spacing(goal: Amount) -> Amount {
  claim (result - 1) * max_steps < goal <= result * max_steps

  goal.ceil_div(max_steps)
}

// Makes steps of `spacing` each, and a last one of whatever is left. Milestones cut them too.
pub fn split_every(goal: Amount, spacing: Amount, milestones: [Amount]) -> List<Band> {
  proved require goal <= spacing * max_steps
  claim result.sum(band => band.amount()) == goal

  // No money is in two bands, or in none.
  claim result.size > 0 and result[0].from == 0 and result[result.size - 1].to == goal
  claim every i in 1..result.size { result[i].from == result[i - 1].to }
  claim every milestone in milestones {
    if milestone <= goal {
      any band in result { band.to == milestone }
    }
  }

  // Each multiple ends a band too, as far as the goal, and nothing else does.
  claim every step in 1..=goal / spacing {
    any band in result { band.to == spacing * step }
  }

  claim every band in result {
    milestones.has(band.to) or band.to == goal or band.to % spacing == 0
  }

  // The audience never waits longer for a mark than it was told.
  claim every band in result { band.amount() <= spacing }
  claim result.size <= max_steps + milestones.size

  multiples = List.filled_by(goal.ceil_div(spacing), i => Money(min(spacing * (i + 1), goal)))
  prove multiples.size <= max_steps and multiples[multiples.size - 1] == goal
  prove every step in 1..=goal / spacing { multiples[step - 1] == spacing * step }
  prove every cut in multiples { cut == goal or cut % spacing == 0 }

  cuts = multiples + milestones.map(milestone => Money(milestone))
  bands = cut_at(goal, cuts)

  // A band ends by the first multiple that's past its start.
  prove every band in bands {
    band.from < goal and band.to <= cuts[band.from / spacing] <= band.from + spacing
  }

  bands
}

// The cuts may be in any order. Those that are repeated, at zero or past the goal are left out.
fn cut_at(goal: Amount, cuts: [Money]) -> List<Band> {
  proved require cuts.has(goal)
  claim result.sum(band => band.amount()) == goal
  claim result.size > 0 and result[0].from == 0 and result[result.size - 1].to == goal
  claim every i in 1..result.size { result[i].from == result[i - 1].to }
  claim every cut in cuts {
    if 0 < cut <= goal {
      any band in result { band.to == cut }
    }
  }

  claim every band in result { cuts.has(band.to) }
  claim every band in result {
    band.to <= goal and every cut in cuts { not (band.from < cut < band.to) }
  }

  claim result.size <= cuts.size

  var bands = List<Band>(), from: Money = 0
  while from < goal {
    // The bands so far hold just the money up to `from`.
    invariant from <= goal and bands.sum(band => band.amount()) == from

    // No cut so far has been skipped.
    invariant every cut in cuts {
      if 0 < cut <= from {
        any band in bands { band.to == cut }
      }
    }

    invariant bands.size <= cuts.count(cut => cut <= from)

    var to: Amount = goal
    for cut in cuts {
      if from < cut < to { to = cut }
    }

    bands.push(Band { from, to })
    from = to
  }

  bands
}

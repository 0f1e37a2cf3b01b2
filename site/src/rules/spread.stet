// Finds room for labels that would otherwise overlap.
import ./profile { Level, top_level }

// Takes the levels that labels would like, from the bottom up, and returns where they go. A crowd
// opens out evenly in both directions, unless it's against the edge of the board.
pub fn spread(wanted: [Level], gap: Level) -> List<Level> {
  require wanted.size <= 1000 and (wanted.size - 1) * gap <= top_level
  claim result.size == wanted.size
  claim are_apart(result, gap)
  claim if are_apart(wanted, gap) { result == wanted }

  (raised, lowered) = (pushed_up(wanted, gap), pushed_down(wanted, gap))
  last = wanted.size - 1
  prove if are_apart(wanted, gap) {
    every i in 0..wanted.size { i * gap <= wanted[i] }
  }

  prove if are_apart(wanted, gap) {
    every i in 0..wanted.size { wanted[last - i] <= top_level - i * gap }
  }

  List.filled_by(wanted.size, i => {
    between = (raised[i] + lowered[i]).floor_div(2)
    Level(between.clamp(i * gap, top_level - (last - i) * gap))
  })
}

pub spec fn are_apart(levels: [Level], gap: Int) -> Bool {
  every i in 1..levels.size { levels[i] - levels[i - 1] >= gap }
}

// Where the labels would go if they could only give way upward.
fn pushed_up(wanted: [Level], gap: Level) -> List<Int> {
  claim result.size == wanted.size
  claim every i in 1..result.size { result[i] - result[i - 1] >= gap }
  claim if are_apart(wanted, gap) {
    every i in 0..result.size { result[i] == wanted[i] }
  }

  var places = wanted.map(level => Int(level))
  for i in 1..places.size { places[i] = max(places[i], places[i - 1] + gap) }
  places
}

fn pushed_down(wanted: [Level], gap: Level) -> List<Int> {
  claim result.size == wanted.size
  claim every i in 1..result.size { result[i] - result[i - 1] >= gap }
  claim if are_apart(wanted, gap) {
    every i in 0..result.size { result[i] == wanted[i] }
  }

  var places = wanted.map(level => Int(level))
  for i in reverse 1..places.size { places[i - 1] = min(places[i - 1], places[i] - gap) }
  places
}

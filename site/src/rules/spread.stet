// Finds room for labels that would otherwise overlap.
import ./profile { Level, top_level }

// Takes the levels that labels would like, from the bottom up, and returns where they go, from zero
// to `top`. A crowd opens out evenly in both directions, unless it's against an edge.
pub fn spread(wanted: [Level], gap: Level, top: Level) -> List<Level> {
  require wanted.size <= 1000 and (wanted.size - 1) * gap <= top
  proved require are_under(wanted, top)
  claim never panics
  claim result.size == wanted.size
  claim are_apart(result, gap) and are_under(result, top)
  claim if are_apart(wanted, gap) { result == wanted }
  claim moves_only_when_pushed(wanted, result, gap, top)

  (raised, lowered) = (pushed_up(wanted, gap), pushed_down(wanted, gap))
  last = wanted.size - 1
  prove if are_apart(wanted, gap) {
    every i in 0..wanted.size { i * gap <= wanted[i] }
  }

  prove if are_apart(wanted, gap) {
    every i in 0..wanted.size { wanted[last - i] <= top - i * gap }
  }

  List.filled_by(wanted.size, i => {
    between = (raised[i] + lowered[i]).floor_div(2)
    Level(between.clamp(i * gap, top - (last - i) * gap))
  })
}

pub spec fn are_apart(levels: [Level], gap: Int) -> Bool {
  every i in 1..levels.size { levels[i] - levels[i - 1] >= gap }
}

spec fn are_under(levels: [Level], top: Int) -> Bool {
  every level in levels { level <= top }
}

// A label that rises goes no higher than a tight stack would put it, if that stood on the bottom
// edge or on a lower mark. The same holds downward. So a label that no crowd reaches stays put.
pub spec fn moves_only_when_pushed(wanted: [Level], placed: [Level], gap: Int, top: Int) -> Bool {
  placed.size == wanted.size and every i, level in placed {
    (level <= i * gap or any below in 0..=i { level <= wanted[below] + (i - below) * gap })
      and (level >= top - (wanted.size - 1 - i) * gap
        or any above in i..wanted.size { level >= wanted[above] - (above - i) * gap })
  }
}

// If there's any way to part the labels that moves none of them farther than `reach`, then `spread`
// moves none farther either.
pub proof fn the_longest_move_is_as_short_as_it_can_be(
  wanted: [Level],
  gap: Level,
  top: Level,
  other: [Level],
  reach: Int,
) {
  require wanted.size <= 1000 and (wanted.size - 1) * gap <= top
  require are_under(wanted, top) and are_under(other, top)
  require are_apart(other, gap) and is_within(other, wanted, reach)
  claim is_within(spread(wanted, gap, top), wanted, reach)

  prove every high in 0..other.size {
    every low in 0..=high { other[high] - other[low] >= (high - low) * gap }
  }

  (raised, lowered) = (pushed_up(wanted, gap), pushed_down(wanted, gap))
  prove every i in 0..other.size { raised[i] <= other[i] + reach }
  prove every i in 0..other.size { lowered[i] >= other[i] - reach }
  prove every i in 0..other.size { i * gap <= other[i] <= top - (other.size - 1 - i) * gap }
}

spec fn is_within(placed: [Level], wanted: [Level], reach: Int) -> Bool {
  placed.size == wanted.size and every i, level in placed { (level - wanted[i]).abs() <= reach }
}

// Where the labels would go if they could only give way upward.
fn pushed_up(wanted: [Level], gap: Level) -> List<Int> {
  require wanted.size <= 1000
  claim never panics
  claim result.size == wanted.size
  claim every i in 1..result.size { result[i] - result[i - 1] >= gap }
  claim if are_apart(wanted, gap) {
    every i in 0..result.size { result[i] == wanted[i] }
  }

  claim every i, place in result {
    place >= wanted[i] and any below in 0..=i { place == wanted[below] + (i - below) * gap }
  }

  var places = wanted.map(level => Int(level))
  for i in 1..places.size { places[i] = max(places[i], places[i - 1] + gap) }

  places
}

fn pushed_down(wanted: [Level], gap: Level) -> List<Int> {
  require wanted.size <= 1000
  claim never panics
  claim result.size == wanted.size
  claim every i in 1..result.size { result[i] - result[i - 1] >= gap }
  claim if are_apart(wanted, gap) {
    every i in 0..result.size { result[i] == wanted[i] }
  }

  claim every i, place in result {
    place <= wanted[i]
      and any above in i..wanted.size { place == wanted[above] - (above - i) * gap }
  }

  var places = wanted.map(level => Int(level))
  for i in reverse 1..places.size { places[i - 1] = min(places[i - 1], places[i] - gap) }

  places
}

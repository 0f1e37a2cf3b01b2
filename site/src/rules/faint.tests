import ./design { Design }
import ./samples { box, gauge_of }
import ./shape { Coordinate }

// A dumbbell that's 2 m tall. Its ends are 800 wide, and each holds 400 of the 1000. Its bar is 100
// wide and holds 200, so a gift of 10 lifts the level 2.5 units at the ends, and 20 on the bar.
const dumbbell = Design {
  shape: [box(100, 700, 900, 800), box(450, 300, 550, 700), box(100, 200, 900, 300)],
  goal: 1000,
}

test "a gift lifts the level least where the shape is widest" {
  tried = lifts.trials(gauge_of(dumbbell), 10)
  expect tried.size == 496
  expect tried[0] == Trial { raised: 0, levels: 250 }
  expect tried[250] == Trial { raised: 500, levels: 2000 }
  expect tried[495] == Trial { raised: 990, levels: 250 }
}

test "each wide place gets one warning" {
  gauge = gauge_of(dumbbell)
  needed = levels_needed(gauge, 1000)
  expect needed == 300
  expect survey(gauge, 10, 1000).warnings
    == [Stretch { from: 0, to: 390, levels: 250 }, Stretch { from: 600, to: 990, levels: 250 }]
  expect height_needed(gauge, 250, 1000, :cm) == 240_000
}

test "the height to suggest is whole, and there's none if even 30 m is too low" {
  gauge = gauge_of(dumbbell)
  expect height_needed(gauge, 250, 1000, :inch) == 95 * 2540
  expect height_needed(gauge, 20, 1000, :cm) == 3_000_000
  expect height_needed(gauge, 19, 1000, :cm) is none and height_needed(gauge, 0, 1000, :cm) is none
}

// A dollar is 100 square units, and a unit is 1 cm. So a gift of $8 lifts the level 1 cm at the
// ends and 2 cm at the waist, and is faint if less than half of it goes on the waist.
fn warnings_with_waist(tall: Coordinate) -> List<(Int, Int)> {
  top = Coordinate(700 - tall)
  shape = [box(100, 700, 900, 800), box(300, top, 700, 700), box(100, top - 100, 900, top)]
  gauge = gauge_of(Design { shape, goal: 1600 + 4 * tall, height: (200 + tall) * 1000 })
  survey(gauge, 8, 1500).warnings.map(stretch => (Int(stretch.from), Int(stretch.to)))
}

test "a warning bridges 2% of the goal where the gift only just shows, and no more" {
  expect warnings_with_waist(7) == [(0, 1620)]
  expect warnings_with_waist(8) == [(0, 795), (829, 1624)]
}

test "a total that lifts twice what's needed parts two warnings, however near they are" {
  // Each of four dollars lifts the level in turn by 100, 300, 50 and 50.
  shape = [box(0, 4, 300, 5), box(0, 1, 100, 4), box(0, 0, 600, 1)]
  gauge = gauge_of(Design { shape, goal: 4 })
  expect warnings(Lifts(gauge, 1, 151), 20) == [Stretch { from: 0, to: 3, levels: 50 }]
  expect warnings(Lifts(gauge, 1, 150), 20)
    == [Stretch { from: 0, to: 0, levels: 100 }, Stretch { from: 2, to: 3, levels: 50 }]
}

test "a rise of just what's needed isn't faint" {
  expect warnings(Lifts(gauge_of(dumbbell), 10, 250), 20).is_empty()
}

test "a gift that's larger than the goal fills the whole shape" {
  expect lifts.trials(gauge_of(dumbbell), 5000) == [Trial { raised: 0, levels: 60_000 }]
  expect Lifts(gauge_of(dumbbell), 5000, 1).stretches
    == [Stretch { from: 0, to: 0, levels: 60_000 }]
}

test "the largest goal is surveyed from end to end" {
  found = survey(gauge_of(Design { ..dumbbell, goal: 1_000_000_000 }), 10_000_000, 1000)
  expect found.fewest == 250 and found.warnings.size == 2
  expect (found.warnings[0].from, found.warnings[1].to) == (0, 990_000_000)
}

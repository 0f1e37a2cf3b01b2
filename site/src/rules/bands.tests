fn amounts(goal: Amount, steps: StepCount, milestones: [Amount] = []) -> List<Int> {
  split(goal, steps, milestones).map(band => band.amount())
}

test "a goal that doesn't divide evenly loses nothing" {
  expect amounts(100, 4) == [25, 25, 25, 25]
  expect amounts(100, 3) == [33, 33, 34]
  expect amounts(money.max_money, 1) == [money.max_money]
}

test "a tiny goal has no empty bands" { expect amounts(3, 10) == [1, 1, 1] }

test "milestones cut bands, in whatever order they're given" {
  expect amounts(100, 2, [90, 10]) == [10, 40, 40, 10]
}

test "a milestone adds nothing if it's repeated, on a step, or past the goal" {
  expect amounts(100, 2, [10, 10, 50, 100, 101]) == [10, 40, 50]
}

test "the steps differ by one at most" (goal: Amount, steps: StepCount) {
  found = amounts(goal, steps)
  expect found.size == min(goal, steps)
  for amount in found { expect goal / steps <= amount <= goal / steps + 1 }
}

fn ends(goal: Amount, spacing: Amount, milestones: [Amount] = []) -> List<Int> {
  if spacing < least_spacing(goal) { panic("the marks are too close") }
  split_every(goal, spacing, milestones).map(band => Int(band.to))
}

test "a mark every so much leaves what's over to the last band" {
  expect ends(100, 25) == [25, 50, 75, 100]
  expect ends(100, 30) == [30, 60, 90, 100]
  expect ends(101, 50) == [50, 100, 101]
  expect ends(money.max_money, money.max_money - 1) == [money.max_money - 1, money.max_money]
}

test "a spacing of the goal or more is one step" {
  expect ends(100, each(100, 101, money.max_money)) == [100]
}

test "milestones cut the spaced steps, and one that's on a step shares its mark" {
  expect ends(100, 30, [95, 60, 10, 10, 100, 120]) == [10, 30, 60, 90, 95, 100]
}

test "the least spacing is rounded up" {
  expect least_spacing(1) == 1 and least_spacing(24) == 1 and least_spacing(25) == 2
  expect least_spacing(120_000) == 5000 and least_spacing(120_001) == 5001
}

type Small = Int where 1 <= it <= 300

test "the marks are those met by counting up" (goal: Small, extra: u8, milestones: List<Small>) {
  spacing = least_spacing(goal) + extra
  counted = List.filled_by(goal, i => i + 1).filter(total => {
    total % spacing == 0 or total == goal or milestones.any(milestone => milestone == total)
  })

  expect ends(goal, spacing, milestones.map(milestone => Amount(milestone))) == counted
}

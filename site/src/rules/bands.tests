fn amounts(goal: Amount, steps: StepCount, milestones: [Amount] = []) -> List<Int> {
  split(goal, steps, milestones).map(band => band.amount())
}

test "a goal that doesn't divide evenly loses nothing" {
  expect amounts(100, 4) == [25, 25, 25, 25]
  expect amounts(100, 3) == [33, 33, 34]
  expect amounts(money.max_money, 1) == [money.max_money]
}

test "a tiny goal has no empty bands" { expect amounts(3, 10) == [1, 1, 1] }

test "milestones cut bands, in whatever order they're given" {
  expect amounts(100, 2, [90, 10]) == [10, 40, 40, 10]
}

test "a milestone adds nothing if it's repeated, on a step, or past the goal" {
  expect amounts(100, 2, [10, 10, 50, 100, 101]) == [10, 40, 50]
}

test "the steps differ by one at most" (goal: Amount, steps: StepCount) {
  found = amounts(goal, steps)
  expect found.size == min(goal, steps)
  for amount in found { expect goal / steps <= amount <= goal / steps + 1 }
}

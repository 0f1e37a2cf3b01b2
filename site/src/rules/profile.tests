import ./samples { box, hole, polygon }
import ./shape { Coordinate, Ring }

fn profile_of(rings: [Ring]) -> Profile {
  measure(rings.map(scan.outline_of)) else panic("there's nothing to paint")
}

test "a box fills evenly, from its own bottom to its own top" {
  profile = profile_of([box(100, 200, 300, 600)])
  expect profile.area() == 2000 * 40_000
  expect [0, 25, 100, 150].map(raised => profile.level_for(Money(raised), 100))
    == [40_000, 50_000, 80_000, 80_000]
}

test "half of a funnel is reached at 1 / √2 of its height" {
  profile = profile_of([polygon([(0, 0), (1000, 0), (500, 1000)])])
  expect profile.level_for(1, 2) == 70_711
  expect profile.level_for(1, 4) == 50_000
}

test "the level runs faster past a hole" {
  // The hole leaves 100 × 200 of paint in the lower half, and the upper half has 400 × 200.
  profile = profile_of([box(0, 600, 400, 1000), hole(50, 800, 350, 1000)])
  expect profile.level_for(20, 100) == 20_000
  expect profile.level_for(60, 100) == 30_000
}

test "the level jumps the gap between two parts" {
  profile = profile_of([box(0, 900, 100, 1000), box(0, 0, 100, 100)])
  expect profile.level_for(500, 1000) == 10_000
  expect profile.level_for(501, 1000) == 90_020
}

test "a tip that's too thin to measure adds height, but no area, and only the goal reaches it" {
  line = polygon([(200, 100), (200, 700), (200, 100)])
  profile = profile_of([box(100, 200, 300, 600), line])
  expect profile.area() == 2000 * 40_000
  expect [0, 1, 99, 100].map(raised => profile.level_for(Money(raised), 100))
    == [30_000, 40_400, 79_600, 90_000]
}

test "the largest goal fits the largest shape" {
  profile = profile_of([box(0, 0, 1000, 1000)])
  expect profile.level_for(1, money.max_money) == 1
  expect profile.level_for(money.max_money, money.max_money) == top_level
}

test "there's nothing to measure without paint" {
  expect measure([]) is none
  expect measure([box(10, 10, 20, 20), hole(0, 0, 30, 30)].map(scan.outline_of)) is none
  expect measure([scan.outline_of(polygon([(0, 0), (50, 50), (100, 100)]))]) is none
}

type Corner = (Coordinate, Coordinate)

test "a triangle's area agrees with the shoelace formula" (a: Corner, b: Corner, c: Corner) {
  doubled = ((b.0 - a.0) * (c.1 - a.1) - (c.0 - a.0) * (b.1 - a.1)).abs()
  measured = measure([scan.outline_of(polygon([a, b, c]))])?.area() else 0

  // Each of a row's two ends is rounded by up to half a cell.
  height = max(a.1, max(b.1, c.1)) - min(a.1, min(b.1, c.1))
  expect (measured - doubled * 500).abs() <= height * levels_per_row
}

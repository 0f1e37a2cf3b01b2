import ./design { Design, Milestone, WallHeight }
import ./profile { top_level }
import ./samples { arch, box, gauge_of, hole }
import ./shape { Coordinate }

fn plan_of(design: Design) -> Plan { Plan(gauge_of(design), design.unit) }

test "an arch that's 2 m tall is drawn at 1:11, on 10 cm squares" {
  design = Design { ..arch(), height: 200_000 }
  plan = plan_of(design)
  expect (plan.scale, plan.square, plan.wall_width()) == (11, 10, 100_000)
  expect plan.area_between(0, top_level).is_near(1.5, 1e-9)
  expect plan_of(Design { ..design, unit: :inch }).square == 5
}

test "a band's number is written on each leg" {
  plan = plan_of(Design { ..arch(), steps: 3 })
  spots = plan.gauge.marks.map(mark => plan.number_spots(mark))
  expect spots[0] == [(11.875, 47.5), (83.125, 47.5)]
  expect spots[1] == [(47.5, 118.75)]
}

// A post that's 100 mm wide on the paper, where a number covers y = 491 to y = 509.
test "a number keeps clear of a hole anywhere in its height" {
  top = Coordinate(each(491..509))
  shape = [box(250, 25, 750, 975), hole(495, top, 505, top + 1)]
  plan = plan_of(Design { shape, steps: 1, height: 190_000 })
  expect plan.number_spots(plan.gauge.marks[0]) == [(24.5, 95.0), (75.5, 95.0)]
}

test "a hole that's just above or below a number leaves it in the middle" {
  top = Coordinate(each(490, 509))
  shape = [box(250, 25, 750, 975), hole(495, top, 505, top + 1)]
  plan = plan_of(Design { shape, steps: 1, height: 190_000 })
  expect plan.number_spots(plan.gauge.marks[0]) == [(50.0, 95.0)]
}

test "a number isn't written across a gap between parts, or on a leg that's too narrow" {
  stack = [box(250, 25, 750, 495), box(250, 496, 750, 975)]
  plan = plan_of(Design { shape: stack, steps: 1, height: 190_000 })
  expect plan.number_spots(plan.gauge.marks[0]).is_empty()

  // The legs are 5.8 mm and 6 mm wide on the paper.
  legs = plan_of(Design {
    shape: [box(0, 25, 29, 975), box(100, 25, 130, 975)],
    steps: 1,
    height: 190_000,
  })

  expect legs.number_spots(legs.gauge.marks[0]) == [(23.0, 95.0)]
}

test "a hole that trims a side narrows the plan" {
  expect plan_of(Design { shape: [box(0, 0, 400, 400), hole(300, 0, 500, 400)] }).wall_width()
    == 150_000
}

test "any size and proportions fit the paper" (height: WallHeight, across: u8, down: u8) {
  plan = plan_of(Design { shape: [box(0, 0, Int(across) * 3 + 1, Int(down) * 3 + 1)], height })
  expect plan.on_paper(plan.wall_width()) <= 132.0 and plan.frame_height() <= 19_000
}

test "crowded labels have room on the paper" {
  milestones = List.filled_by(12, i => Milestone { amount: i + 1, name: "" })
  plan = plan_of(Design { shape: [box(0, 0, 900, 50)], steps: 24, milestones })
  rises = plan.label_rises()
  expect rises.size == 36 and plan.frame_height() <= 19_000
  for i in 1..36 { expect rises[i] - rises[i - 1] >= 500 }
}

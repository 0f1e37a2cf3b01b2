import ./design { Design, Milestone, WallHeight }
import ./samples { box, gauge_of, hole }

fn plan_of(design: Design) -> Plan { Plan(gauge_of(design), design.unit) }

// An arch that's 1 m wide and 2 m tall, whose legs are a third of its area.
const arch = Design {
  shape: [box(300, 100, 700, 900), hole(400, 500, 600, 950)],
  goal: 900,
  steps: 3,
}

test "an arch is drawn at 1:11, on 10 cm squares" {
  plan = plan_of(arch)
  expect (plan.scale, plan.square, plan.wall_width()) == (11, 10, 100_000)
  expect plan.area_between(0, top_level).is_near(1.5, 1e-9)
  expect plan_of(Design { ..arch, unit: :inch }).square == 5
}

test "a band's number is written on each leg" {
  plan = plan_of(Design { ..arch, height: 190_000 })
  spots = plan.gauge.marks.map(mark => plan.number_spots(mark, arch.shape.map(scan.outline_of)))
  expect spots[0] == [(11.875, 47.5), (83.125, 47.5)]
  expect spots[1] == [(47.5, 118.75)]
}

test "a hole that trims a side narrows the plan" {
  expect plan_of(Design { shape: [box(0, 0, 400, 400), hole(300, 0, 500, 400)] }).wall_width()
    == 150_000
}

test "any size and proportions fit the paper" (height: WallHeight, across: u8, down: u8) {
  plan = plan_of(Design { shape: [box(0, 0, Int(across) * 3 + 1, Int(down) * 3 + 1)], height })
  expect plan.on_paper(plan.wall_width()) <= 132.0 and plan.frame_height() <= 19_000
}

test "crowded labels have room on the paper" {
  milestones = List.filled_by(12, i => Milestone { amount: i + 1, name: "" })
  plan = plan_of(Design { shape: [box(0, 0, 900, 50)], steps: 24, milestones })
  rises = plan.label_rises()
  expect rises.size == 36 and plan.frame_height() <= 19_000
  for i in 1..36 { expect rises[i] - rises[i - 1] >= 500 }
}

import ./design { Milestone }
import ./samples { box, gauge_of, hole, tee }

fn tee_with(milestones: [Milestone]) -> Gauge {
  gauge_of(Design { ..tee(), milestones: milestones.list() })
}

test "marks are placed by area, and measured from the shape's own bottom" {
  gauge = tee_with([])
  expect gauge.marks.map(mark => mark.level) == [70_000, 76_667, 83_334, 90_000]
  expect gauge.marks.map(mark => mark.floor) == [10_000, 70_000, 76_667, 83_334]
  expect gauge.marks.map(mark => gauge.height_of(mark.level))
    == [150_000, 166_668, 183_335, 200_000]
}

test "milestones for the same amount share a mark, and one past the goal has none" {
  gauge = tee_with([
    Milestone { amount: 500, name: "Roof" },
    Milestone { amount: 1001, name: "Pool" },
    Milestone { amount: 500, name: "Door" },
  ])

  expect gauge.marks.map(mark => mark.names.join("+")) == ["", "Roof+Door", "", ""]
}

test "crowded labels move, and their marks don't" {
  labels = tee_with([Milestone { amount: 253, name: "Roof" }]).labels(3000)
  expect labels.map(label => label.mark.level) == [70_000, 70_080, 76_667, 83_334, 90_000]
  expect labels.map(label => label.level) == [68_540, 71_540, 76_667, 83_334, 90_000]
}

test "the most marks that there can be still have room" {
  milestones = List.filled_by(design.max_milestones, i => Milestone { amount: i + 1, name: "" })
  gauge = gauge_of(Design { shape: [box(0, 0, 9, 9)], steps: bands.max_steps, milestones })
  expect gauge.labels(5000).size == 36
  expect gauge.label_gap(5000) == 2857
}

test "a goal of one is a single band, however many steps are asked for" {
  gauge = gauge_of(Design { shape: [box(0, 100, 50, 900)], goal: 1, steps: 24 })
  expect gauge.marks.map(mark => (mark.number, mark.floor, mark.level)) == [(1, 10_000, 90_000)]
}

test "a leader starts at the right end of its mark, past any gap or hole" {
  // Two legs of different heights, with a notch in the right side of the shorter one.
  shape = [box(100, 100, 200, 900), box(500, 400, 700, 900), hole(600, 500, 800, 700)]
  gauge = gauge_of(Design { shape, goal: 160 })

  // The legs hold $60 under the notch, $40 beside it, and $30 more up to the short one's top.
  amounts: List<Amount> = [1, 60, 61, 100, 101, 130, 131, 160]
  expect amounts.map(amount => gauge.right_end(amount))
    == [7000, 7000, 6000, 6000, 7000, 7000, 2000, 2000]
}

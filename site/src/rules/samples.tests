// Shapes whose areas are easy to work out by hand.
import ./cutting { Cutting }
import ./design { Design, Milestone }
import ./gauge { Gauge }
import ./money { Amount }
import ./paper { Paper }
import ./profile
import ./scan
import ./shape { Coordinate, Point, Ring, Shape }
import ./template { Template }

pub fn polygon(corners: [(Coordinate, Coordinate)], is_hole: Bool = false) -> Ring {
  Ring { points: corners.map(((x, y)) => Point { x, y, is_corner: true }), is_hole }
}

pub fn box(left: Coordinate, top: Coordinate, right: Coordinate, bottom: Coordinate) -> Ring {
  polygon([(left, top), (right, top), (right, bottom), (left, bottom)])
}

pub fn hole(left: Coordinate, top: Coordinate, right: Coordinate, bottom: Coordinate) -> Ring {
  Ring { ..box(left, top, right, bottom), is_hole: true }
}

pub fn gauge_of(design: Design) -> Gauge {
  Gauge(design, profile.measure(design.shape.map(scan.outline_of)) else panic("nothing is painted"))
}

pub fn template_of(design: Design, paper: Paper = :small) -> Template {
  template.cut(Cutting(gauge_of(design), paper, design.unit)) else panic("it's too large")
}

// A letter T that's 800 units tall, and 2 m on the wall. Its stem runs from y = 900 to y = 300, and
// is a quarter of its area.
pub fn tee() -> Design {
  Design {
    shape: [box(450, 300, 550, 900), box(50, 100, 950, 300)],
    goal: 1000,
    steps: 4,
    large_gift: 10,
  }
}

// An arch that's 400 units wide and 800 tall, and is drawn at 1:10. Its legs run from y = 900 to
// y = 500, and are a third of its area.
pub fn arch() -> Design {
  Design {
    shape: [box(300, 100, 700, 900), hole(400, 500, 600, 950)],
    goal: 600,
    steps: 6,
    height: 190_000,
  }
}

// It's 72 cm wide and 90 cm tall, so each band is 9 cm.
pub fn panel() -> Design { Design { shape: [box(100, 0, 900, 1000)], height: 90_000 } }

// The panel, with a mark every so much.
pub fn spaced(goal: Amount, spacing: Amount) -> Design {
  var design = Design { ..panel(), goal }
  design.set_spacing(spacing)
  design
}

// It's 72 by 96 cm, and its hole is 14.4 cm from each side and 19.2 cm from the top and bottom.
pub fn frame() -> Design {
  Design { shape: [box(0, 0, 750, 1000), hole(150, 200, 600, 800)], height: 96_000 }
}

// The panel, with no paint from 18 cm up to 72 cm.
pub fn shelves() -> Design {
  Design { ..panel(), shape: [box(100, 0, 900, 200), box(100, 800, 900, 1000)] }
}

// The panel, with three more lines just above its third.
pub fn crowded() -> Design {
  Design {
    ..panel(),
    milestones: List.filled_by(3, i => Milestone { amount: 30_100 + 100 * i, name: "Brick" }),
  }
}

pub fn post(centimeters: Int) -> Design {
  Design { shape: [box(0, 0, 375, 1000)], height: centimeters * 1000 }
}

// It's 200 cm tall, with a goal of $100,000 in 4 steps.
pub fn in_quarters(shape: Shape) -> Design { Design { shape, steps: 4 } }

pub fn star() -> Design {
  in_quarters([
    polygon([
      (500, 0), (550, 450), (1000, 500), (550, 550), (500, 1000), (450, 550), (0, 500), (450, 450),
    ]),
  ])
}

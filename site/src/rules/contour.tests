import ./geometry { segment, whole_board }
import ./samples { box, hole, polygon }
import ./shape { Ring }

fn contour_of(shape: [Ring]) -> Contour { Contour(shape.map(scan.outline_of)) }

fn length_of(segments: [Segment]) -> F64 {
  segments.sum(it => (it.to.x - it.from.x).hypot(it.to.y - it.from.y)) / 10.0
}

fn has_edge_of(shape: [Ring], units: F64) -> Bool {
  length_of(contour_of(shape).edges_within(whole_board)).is_near(units, 1e-6)
}

test "parts that overlap or meet have no seam" {
  expect has_edge_of([box(0, 0, 200, 200), box(100, 100, 300, 300)], 1200.0)
  expect has_edge_of([box(450, 300, 550, 900), box(50, 100, 950, 300)], 3400.0)
  expect has_edge_of([box(0, 0, 300, 300), box(100, 100, 200, 200)], 1200.0)

  // These halves of a box run in opposite directions.
  halves = [polygon([(0, 0), (300, 0), (300, 400)]), polygon([(0, 0), (0, 400), (300, 400)])]
  expect has_edge_of(halves, 1400.0)
}

test "a hole has an edge only where it meets paint" {
  part = box(100, 100, 400, 400)
  expect has_edge_of([part, hole(200, 200, 300, 300)], 1600.0)
  expect has_edge_of([part, hole(200, 300, 300, 500)], 1400.0)
  expect has_edge_of([part, hole(200, 300, 300, 400)], 1400.0)
  expect has_edge_of([part, hole(600, 600, 700, 700)], 1200.0)
  expect has_edge_of([part, hole(150, 200, 250, 300), hole(200, 220, 350, 280)], 1800.0)
}

// With so few places, outlines often share corners and run along each other.
type Notch = Int where 0 <= it <= 4
type Tangle = List<([(Notch, Notch); 6], Bool)> where it.size <= 5

fn is_painted_at(outlines: [Outline], x: F64, y: F64) -> Bool {
  around = outlines.filter(outline => {
    outline.edges.sum(edge => {
      (a, b) = (spot_of(edge.from), spot_of(edge.to))
      if (a.y <= y) == (b.y <= y) or a.x + (b.x - a.x) * (y - a.y) / (b.y - a.y) > x { return 0 }
      if a.y < b.y { 1 } else { -1 }
    }) != 0
  })

  not around.is_empty() and around.all(outline => not outline.is_hole)
}

test "any line's flanks are those that are found by looking just beside it" (tangle: Tangle) {
  outlines = tangle.map(((corners, is_hole)) => {
    scan.outline_of(polygon(corners.map(((x, y)) => (x * 200, y * 200)), is_hole: is_hole))
  })

  contour = Contour(outlines)
  edges = outlines.flat_map(it => it.edges).filter(it => it.from != it.to)
  lines = edges.map(it => Segment { from: spot_of(it.from), to: spot_of(it.to) })
  for line in lines + [segment(1000, 7000, 7000, 1000), segment(3000, 4000, 5000, 4000)] {
    (dx, dy) = ((line.from.y - line.to.y) * 1e-8, (line.to.x - line.from.x) * 1e-8)
    found = Flanks.all.map(flanks => contour.stretches(line, flanks))
    for step in 0..20 {
      fraction = (F64(step) + 0.31831) / 20.0
      Spot { x, y } = line.at(fraction)
      sides =
        Int(is_painted_at(outlines, x + dx, y + dy)) + Int(is_painted_at(outlines, x - dx, y - dy))
      for index, stretches in found {
        expect (index == sides)
          == stretches.any(it => line.fraction_at(it.from) < fraction < line.fraction_at(it.to))
      }
    }
  }
}

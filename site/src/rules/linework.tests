import ./design { Design }
import ./presets
import ./samples { frame, panel, polygon, template_of }

fn outline_on(design: Design, row: Int, column: Int) -> List<Segment> {
  template_of(design).linework.outline(Piece { row, column })
}

fn hatching_on(design: Design, row: Int, column: Int) -> List<Segment> {
  template_of(design).linework.hatching(Piece { row, column })
}

// Adding zero takes the sign off -0.0.
fn to_one_decimal(lengths: [F64]) -> Text {
  lengths.map(it => (it.round_to(1) + 0.0).to_fixed(1)).join(" ")
}

fn written(segments: [Segment]) -> List<Text> {
  segments
    .map(it => {
      Frame { left, top, right, bottom } = it.frame()
      to_one_decimal([left, top, right, bottom])
    })
    .sorted()
}

test "a piece has its share of the outline, even where that's on its border" {
  expect outline_on(panel(), 1, 1).is_empty()
  expect written(outline_on(panel(), 3, 3)) == ["0.0 180.0 180.0 180.0", "180.0 0.0 180.0 180.0"]
  expect written(outline_on(frame(), 0, 0)) == [
    "0.0 0.0 0.0 240.0",
    "0.0 0.0 180.0 0.0",
    "144.0 192.0 144.0 240.0",
    "144.0 192.0 180.0 192.0",
  ]
}

test "holes and bare wall are hatched from edge to edge, and paint isn't" {
  expect hatching_on(panel(), 1, 1).is_empty()
  (design, row, bare) =
    each((frame(), 1, "144.0 0.0 180.0 240.0"), (panel(), 3, "0.0 180.0 180.0 240.0"))
  lines = hatching_on(design, row, 0).map(it => it.frame())
  (left, right) =
    (lines.map(it => it.left).min() else 0.0, lines.map(it => it.right).max() else 0.0)
  (low, high) = (lines.map(it => it.top).min() else 0.0, lines.map(it => it.bottom).max() else 0.0)
  expect to_one_decimal([left, low, right, high]) == bare

  // Lines that are 5 mm apart have 1 mm of width for each 5 mm² that they cover.
  expect lines.sum(it => it.right - it.left).is_near((right - left) * (high - low) / 5.0, 5.0)
}

test "where the bear's arm overlaps its body, the only edge is the arm's top" {
  edges = outline_on(presets.sample, 4, 3)
  expect edges.size > 5 and edges.all(it => min(it.from.y, it.to.y) > 100.0)
}

test "put in their places, the pieces have the whole outline, at full size" {
  // The sides are 3, 4 and 5 times 30 cm.
  template =
    template_of(Design { shape: [polygon([(0, 100), (600, 900), (0, 900)])], height: 120_000 })
  edges = template.pieces.flat_map(piece => template.linework.outline(piece))
  expect edges.sum(it => (it.to.x - it.from.x).hypot(it.to.y - it.from.y)).is_near(3600.0, 2.0)
}

test "the outline that the sheets make together has no loose end" {
  design = Design { shape: each(presets.Preset.all).shape() }
  template = template_of(design)
  var ends = List<Spot>()
  for piece in template.pieces {
    (x, y) = (F64(piece.column) * 180.0, F64(piece.row) * 240.0)
    for edge in template.linework.outline(piece) {
      for end in [edge.from, edge.to] { ends.push(Spot { x: x + end.x, y: y + end.y }) }
    }
  }

  for end in ends {
    expect ends.count(it => (it.x - end.x).abs() + (it.y - end.y).abs() < 0.001) >= 2
  }
}

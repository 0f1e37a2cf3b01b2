import ./design { Design, Milestone }
import ./presets
import ./samples { box, crowded, frame, panel, polygon, shelves, template_of }

// Each line's band and rise, and then its stretches, in millimeters.
fn lines(design: Design, row: Int, column: Int) -> List<Text> {
  (cutting, piece) = (template_of(design).cutting, Piece { row, column })
  lines_on(cutting, piece).map(line => {
    stretches = line.spans.map(span => stretch_on(cutting, piece, span))
    ends = stretches.map(it => "{written(it.from)}-{written(it.to)}")
    "{line.mark.number} at {written(line.rise)}: {ends.join(" ")}"
  })
}

fn written(length: Int) -> Text { lengths.in_millimeters(length).to_fixed(1) }

test "a piece has the lines that cross it, and one between two rows is on the lower" {
  expect lines(panel(), 1, 1)
    == ["3 at 30.0: 0.0-180.0", "4 at 120.0: 0.0-180.0", "5 at 210.0: 0.0-180.0"]
  expect lines(panel(), 2, 1).last() == "8 at 240.0: 0.0-180.0"
  expect lines(panel(), 3, 1) == ["9 at 90.0: 0.0-180.0", "10 at 180.0: 0.0-180.0"]
}

test "a line between two rows is on the lower even if its level was rounded up" {
  rows = each(3, 6, 7, 9, 11)
  design = Design { shape: [box(0, 0, 100, 1000)], steps: rows, height: rows * 24_000 }
  for row in 0..rows {
    [line] = lines(design, row, 0)[..] else panic("each row has one line")
    expect line.starts_with("{row + 1} at 240.0")
  }
}

test "a coarsely measured line that's well past a border is on the upper row" {
  // A level is 7.2 mm here.
  design = Design { shape: [box(0, 0, 1, 1)], steps: 3, height: 72_000 }
  expect lines(design, 0, 0).is_empty() and lines(design, 1, 0) == ["1 at 4.8: 0.0-180.0"]
}

test "the least of bands has its line on the first row" {
  design = Design {
    ..panel(),
    height: 10_000,
    steps: 1,
    milestones: [Milestone { amount: 1, name: "" }],
  }

  expect lines(design, 0, 0) == ["1 at 0.0: 0.0-80.0", "2 at 100.0: 0.0-80.0"]
}

test "a line stops at a hole" {
  expect lines(frame(), 1, 0)[0] == "4 at 86.4: 0.0-144.0"
  expect lines(frame(), 1, 3)[0] == "4 at 86.4: 36.0-180.0"
}

test "a line at the foot of a gap is on the paint under it" {
  expect lines(shelves(), 0, 0).last() == "5 at 180.0: 0.0-180.0"
  expect lines(shelves(), 3, 0).map(line => Text(line.cut(' ').0)) == ["6", "7", "8", "9", "10"]
}

test "crowded lines stay at their heights" {
  expect lines(crowded(), 1, each(0..4))[..4] == [
    "3 at 30.0: 0.0-180.0",
    "4 at 30.9: 0.0-180.0",
    "5 at 31.8: 0.0-180.0",
    "6 at 32.7: 0.0-180.0",
  ]
}

test "the bear's left paw has two lines" {
  found = lines_on(template_of(presets.sample).cutting, Piece { row: 3, column: 0 })
  expect found.map(line => (line.mark.number, line.mark.band.to, rounded(line.rise, 100)))
    == [(6, 125_000, 143), (7, 130_000, 167)]
}

test "a line ends on a slanting outline, and a tip has a short one" {
  // Three quarters of the area is under half the height. The rows are 10 mm tall, and the top one
  // is 4 mm wide along its middle.
  design = Design { shape: [polygon([(0, 20), (8, 0), (16, 20)])], steps: 4, height: 20_000 }
  expect lines(design, 0, 0)[2..] == ["3 at 100.0: 40.0-120.0", "4 at 200.0: 78.0-82.0"]
}

test "every band of every preset has its line on some sheet, in just one row" {
  design = Design {
    shape: each(presets.Preset.all).shape(),
    steps: 24,
    unit: each(lengths.Unit.all),
  }

  template = template_of(design)
  for mark in template.cutting.gauge.marks {
    pieces = template.pieces.filter(piece => line_on(template.cutting, piece, mark) is not none)
    expect Set.of(pieces.map(piece => piece.row)).size == 1
  }
}

fn numerals(design: Design, row: Int, column: Int) -> List<Text> {
  numerals_on(template_of(design).cutting, Piece { row, column })
    .map(it => "{it.number} at {written(it.across)}, {written(it.rise)}")
}

test "a number is halfway up its band's share of the piece" {
  expect numerals(panel(), 1, 1)
    == ["3 at 90.0, 15.0", "4 at 90.0, 75.0", "5 at 90.0, 165.0", "6 at 90.0, 225.0"]
  expect numerals(panel(), 3, 0) == ["9 at 90.0, 45.0", "10 at 90.0, 135.0"]
}

test "a number keeps off holes, gaps and bands that are too thin" {
  expect numerals(frame(), 1, 0)[0] == "4 at 72.0, 43.2"
  expect numerals(shelves(), 0, 0).size == 5
  expect numerals(crowded(), 1, 0).map(it => Text(it.cut(' ').0)) == ["3", "7", "8", "9"]
}

test "a number goes on each leg that has 6 mm on the piece" {
  // A unit is 0.2 mm, so the last leg has 6 mm on the first piece, or else 5.8 mm.
  (from, expected) = each((870, 3), (871, 2))
  shape = [
    box(0, 0, 30, 1000),
    box(100, 0, 129, 1000),
    box(200, 0, 300, 1000),
    box(from, 0, 1000, 1000),
  ]
  expect numerals(Design { shape, steps: 1, height: 20_000 }, 0, 0).join("; ")
    == ["1 at 3.0, 100.0", "1 at 50.0, 100.0", "1 at 177.0, 100.0"][..expected].join("; ")
}

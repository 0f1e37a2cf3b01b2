import ./design { Design, Milestone }
import ./gauge { Gauge }
import ./lengths { Unit }
import ./paper { Paper }
import ./presets
import ./profile
import ./samples { box, crowded, panel, template_of }
import ./scan
import ./shape { Point, Ring }
import ./template { Template, cut }

const width = 2500

fn placed_on(template: Template, piece: Piece) -> List<Callout> {
  cutting = template.cutting
  (lines, numerals) = (ruling.lines_on(cutting, piece), ruling.numerals_on(cutting, piece))
  callouts_on(cutting, piece, lines, width, numerals, template.linework.outline(piece))
}

fn rises(design: Design, row: Int, column: Int) -> List<Int> {
  template = template_of(design)
  placed_on(template, Piece { row, column }).map(it => it.rise)
}

// What's written takes 4.4 mm of a label's height.
fn frame_of(callout: Callout) -> Frame {
  segment(callout.left, callout.rise - 220, callout.left + width, callout.rise + 220).frame()
}

fn leads_to_its_line(callout: Callout, cutting: Cutting, piece: Piece) -> Bool {
  Segment { from, to } = callout.leader
  (start, end) = (in_hundredths(from.x), in_hundredths(to.x))
  (start == callout.left or start == callout.left + width)
    and in_hundredths(from.y) == callout.rise
    and in_hundredths(to.y) == callout.line.rise
    and callout.line.spans
      .map(span => stretch_on(cutting, piece, span))
      .any(it => it.from <= end <= it.to)
}

test "a label that isn't crowded is just under its line, even on the top border" {
  expect rises(panel(), 1, 1) == [2710, 11_710, 20_710]
  expect rises(panel(), 2, 1).last() == 23_710
}

test "crowded labels move clear of all their lines" {
  expect rises(crowded(), 1, each(0..4)) == [2210, 2710, 3665, 4165, 11_710, 20_710]
}

test "on a preset's sheets, each label leads to its line and hides nothing" {
  (height, steps) = each((10_000, 24), (60_000, 24), (200_000, 10))
  template =
    template_of(Design { ..presets.sample, shape: each(presets.Preset.all).shape(), height, steps })
  cutting = template.cutting
  for piece in template.pieces {
    callouts = placed_on(template, piece)
    lines = callouts.flat_map(it => {
      stretches = it.line.spans.map(span => stretch_on(cutting, piece, span))
      stretches.map(stretch => segment(stretch.from, it.line.rise, stretch.to, it.line.rise))
    })

    numbers = ruling.numerals_on(cutting, piece)
      .map(it => segment(it.across - 300, it.rise - 180, it.across + 300, it.rise + 180).frame())
    drawn = lines + template.linework.outline(piece)
    for callout in callouts {
      expect leads_to_its_line(callout, cutting, piece)
      expect drawn.all(it => it.within(frame_of(callout)) is none)
      expect numbers.all(it => not it.touches(frame_of(callout)))
    }
  }
}

test "36 lines that leave no room all get labels, clear of the bands' numbers" {
  milestones = List.filled_by(12, i => Milestone { amount: 2000 + 8300 * i, name: "" })
  design = Design {
    shape: [box(0, 0, 770, 1000)],
    steps: 24,
    milestones,
    unit: :inch,
    height: 22_860,
  }

  (template, piece) = (template_of(design), Piece { row: 0, column: 0 })
  callouts = placed_on(template, piece)
  numerals = ruling.numerals_on(template.cutting, piece)
  expect callouts.size == 36 and numerals.size > 12
  for callout in callouts {
    expect leads_to_its_line(callout, template.cutting, piece)
    expect numerals.all(
      it => it.across + 300 <= callout.left or callout.left + width <= it.across - 300
    )
  }
}

// A small `zoom` makes slivers and shapes that are only a few rows tall.
test "any shape's sheets can be laid out" (
  corners: [(u8, u8); 5],
  zoom: u8,
  is_smooth: Bool,
  size: u8,
  paper: Paper,
  unit: Unit,
) {
  points = corners.map(((x, y)) => {
    Point { x: Int(x) * 3, y: Int(y) * (Int(zoom) + 1) / 66, is_corner: not is_smooth }
  })

  design = Design {
    shape: [Ring { points: points.list() }],
    height: 10_000 + Int(size) * 300,
    unit,
  }

  measured = profile.measure(design.shape.map(scan.outline_of)) else return
  template = cut(Cutting(Gauge(design, measured), paper, unit)) else return
  var labeled = Set<Int>()
  for piece in template.pieces {
    for callout in placed_on(template, piece) {
      expect leads_to_its_line(callout, template.cutting, piece)
      labeled.add(callout.line.mark.number)
    }
  }

  expect labeled.size == 10
}

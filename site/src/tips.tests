// Points that are too thin for the measuring to follow to their tips.
import test_tabs { BrowserTab, css }
import ./rules/design { Design }
import ./rules/samples { box, hole, in_quarters, polygon, star }
import ./steps { column, open_guide, piece }

with test_tabs

fn whiskers() -> Design {
  in_quarters([
    box(300, 100, 700, 900),
    polygon([(300, 495), (0, 500), (300, 505)]),
    polygon([(700, 495), (1000, 500), (700, 505)]),
  ])
}

fn sign() -> Design {
  in_quarters([box(300, 0, 700, 500), polygon([(498, 500), (502, 500), (500, 1000)])])
}

fn spire() -> Design {
  in_quarters([box(300, 500, 700, 1000), polygon([(498, 500), (502, 500), (500, 0)])])
}

fn width(tab: BrowserTab) -> Text { tab.texts(css(".facts dd"))[1] }

fn top_lines(tab: BrowserTab) -> Text { column(tab, "Top line").join(", ") }

// How many of a sheet's traced lines end at a place, in millimeters from its corner. A tip has two.
fn lines_meeting(tab: BrowserTab, sheet: Str, across: F64, up: F64) -> Int {
  tab.click(piece(sheet))
  path = tab.attribute(css("#shown-sheet .outline"), "d") else panic("a sheet has an outline")
  path.replace("L", "M").split('M').list().count(end => {
    (x, some(y)) = end.cut(' ') else return false
    x.to_float() == across and y.to_float() == -up
  })
}

test "a star is as wide as it's tall, and its tips come to a point on their sheets" {
  tab = open_guide(star())
  expect width(tab) == "200.0 cm" and top_lines(tab) == "92.4 cm, 100.0 cm, 107.6 cm, 200.0 cm"
  tab.click("Full-size template")
  expect lines_meeting(tab, "5A", 0.0, 40.0) == 2 and lines_meeting(tab, "5L", 20.0, 40.0) == 2
}

test "whiskers are measured and printed to their tips" {
  tab = open_guide(whiskers())
  expect width(tab) == "250.0 cm"
  tab.click("Full-size template")
  names = List.filled_by(9, i => i + 1).flat_map(row => {
    (if row == 5 { "ABCDEFGHIJKLMN" } else { "EFGHIJ" }).chars.list().map(it => "{row}{it}")
  })

  expect tab.is_visible("62 sheets") and tab.texts(css(".map .piece")) == names
  expect lines_meeting(tab, "5A", 0.0, 40.0) == 2 and lines_meeting(tab, "5N", 160.0, 40.0) == 2
}

test "what a hole cuts off a whisker doesn't count" {
  shape = whiskers().shape + [hole(0, 400, 100, 600)]
  expect width(open_guide(in_quarters(shape))) == "225.0 cm"
}

test "a sign's heights are measured from the tip of its stake" {
  tab = open_guide(sign())
  expect width(tab) == "80.0 cm" and top_lines(tab) == "124.6 cm, 149.8 cm, 174.9 cm, 200.0 cm"
  tab.click("Full-size template")
  expect lines_meeting(tab, "1C", 40.0, 0.0) == 2
}

test "a spire's tip is at the gauge's height, and has the goal's line" {
  tab = open_guide(spire())
  expect width(tab) == "80.0 cm" and top_lines(tab) == "25.1 cm, 50.3 cm, 75.4 cm, 200.0 cm"

  // Its leader starts at the tip, which is 36.4 mm across at 1:11.
  expect (tab.attribute(css(".callout:nth-last-of-type(2) path"), "d") else "").starts_with("M36.3")
  tab.click("Full-size template")
  expect lines_meeting(tab, "9C", 40.0, 80.0) == 2
  expect tab.texts(css("#shown-sheet .line-label")) == ["4 $100,000"]
}

test "the scale drawing spans its grid, from tip to tip" {
  (design, across) = each((star(), 200.0), (whiskers(), 250.0), (sign(), 80.0), (spire(), 80.0))
  tab = open_guide(design)
  parts = tab.bounding_boxes(css(".blank"))
  (left, top) = (parts.map(it => it.x).min() else 0.0, parts.map(it => it.y).min() else 0.0)
  right = parts.map(it => it.x + it.width).max() else 0.0
  bottom = parts.map(it => it.y + it.height).max() else 0.0

  // The lines come from the foot up, and then from the left. Each sticks out toward its number.
  lines = tab.bounding_boxes(css(".grid path"))
  (foot, side) = (lines[0], lines[tab.count(css(".grid .up"))])
  expect left.is_near(side.x, 0.1) and right.is_near(foot.x + foot.width, 0.1)
  expect top.is_near(side.y, 0.1) and bottom.is_near(foot.y, 0.1)
  expect ((right - left) / (bottom - top)).is_near(across / 200.0, 0.001)
}

test "the first visit's bear keeps its size and its sheets" {
  tab = test_tabs.open_tab("/")
  tab.click("Painting guide")
  lines = column(tab, "Top line")
  for (length, wanted) in [(width(tab), 164.5), (lines[0], 21.4), (lines[11], 173.4)] {
    expect (length.cut(' ').0.to_float() else 0.0).is_near(wanted, 0.201)
  }

  tab.click("Full-size template")
  expect tab.is_visible("72 sheets")
}

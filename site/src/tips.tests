// Points that are too thin for the measuring to follow to their tips.
import test_tabs { BrowserTab, css }
import ./rules/design { Design }
import ./rules/samples { box, hole, in_quarters, polygon, star }
import ./steps { column, give, labels_on, open_guide, open_with, paint_y, piece, score }

with test_tabs

fn whiskers() -> Design {
  in_quarters([
    box(300, 100, 700, 900),
    polygon([(300, 495), (0, 500), (300, 505)]),
    polygon([(700, 495), (1000, 500), (700, 505)]),
  ])
}

fn sign() -> Design {
  in_quarters([box(300, 0, 700, 500), polygon([(498, 500), (502, 500), (500, 1000)])])
}

fn spire() -> Design {
  in_quarters([box(300, 500, 700, 1000), polygon([(498, 500), (502, 500), (500, 0)])])
}

fn twin_spires() -> Design {
  in_quarters([
    box(300, 500, 700, 1000),
    polygon([(348, 500), (352, 500), (350, 0)]),
    polygon([(648, 500), (652, 500), (650, 0)]),
  ])
}

fn width(tab: BrowserTab) -> Text { tab.texts(css(".facts dd"))[1] }

fn top_lines(tab: BrowserTab) -> Text { column(tab, "Top line").join(", ") }

// The names of the sheets in some rows and columns, in the order that they're printed.
fn sheet_names(rows: [Int], columns: Str) -> List<Text> {
  rows.flat_map(row => columns.chars.list().map(letter => "{row}{letter}"))
}

// How many of a sheet's traced lines end at a place, in millimeters from its corner. A tip has two.
fn lines_meeting(tab: BrowserTab, sheet: Str, across: F64, up: F64) -> Int {
  tab.click(piece(sheet))
  path = tab.attribute(css("#shown-sheet .outline"), "d") else panic("a sheet has an outline")
  path.replace("L", "M").split('M').list().count(end => {
    (x, some(y)) = end.cut(' ') else return false
    x.to_float() == across and y.to_float() == -up
  })
}

test "a star is as wide as it's tall, and its tips come to a point on their sheets" {
  tab = open_guide(star())
  expect width(tab) == "200.0 cm" and top_lines(tab) == "92.4 cm, 100.0 cm, 107.6 cm, 200.0 cm"
  tab.click("Full-size template")
  expect lines_meeting(tab, "5A", 0.0, 40.0) == 2 and lines_meeting(tab, "5L", 20.0, 40.0) == 2
}

test "whiskers are measured and printed to their tips" {
  tab = open_guide(whiskers())
  expect width(tab) == "250.0 cm"
  tab.click("Full-size template")
  names = sheet_names([1, 2, 3, 4], "EFGHIJ")
    + sheet_names([5], "ABCDEFGHIJKLMN")
    + sheet_names([6, 7, 8, 9], "EFGHIJ")

  expect tab.is_visible("62 sheets") and tab.texts(css(".map .piece")) == names
  expect lines_meeting(tab, "5A", 0.0, 40.0) == 2 and lines_meeting(tab, "5N", 160.0, 40.0) == 2
}

test "what a hole cuts off a whisker doesn't count" {
  shape = whiskers().shape + [hole(0, 400, 100, 600)]
  expect width(open_guide(in_quarters(shape))) == "225.0 cm"
}

test "a sign's heights are measured from the tip of its stake" {
  tab = open_guide(sign())
  expect width(tab) == "80.0 cm" and top_lines(tab) == "124.6 cm, 149.8 cm, 174.9 cm, 200.0 cm"
  tab.click("Full-size template")
  expect lines_meeting(tab, "1C", 40.0, 0.0) == 2
}

test "a spire's tip is at the gauge's height, and has the goal's line" {
  tab = open_guide(spire())
  expect width(tab) == "80.0 cm" and top_lines(tab) == "25.1 cm, 50.3 cm, 75.4 cm, 200.0 cm"

  // Its leader starts at the tip, which is 36.4 mm across at 1:11.
  expect (tab.attribute(css(".callout:nth-last-of-type(2) path"), "d") else "").starts_with("M36.3")
  tab.click("Full-size template")
  expect lines_meeting(tab, "9C", 40.0, 80.0) == 2
  expect tab.texts(css("#shown-sheet .line-label")) == ["4 $100,000"]
}

test "of two spires, the right one has the goal's leader, and each has the goal's line" {
  tab = open_with(twin_spires())
  expect tab.attribute(css(".label:last-of-type .leader"), "d") == "M650 0H1000L1040 0H1055"
  tab.click("Painting guide")
  expect width(tab) == "80.0 cm" and top_lines(tab) == "25.3 cm, 50.5 cm, 75.8 cm, 200.0 cm"

  tab.click("Full-size template")
  expect tab.is_visible("33 sheets")
  expect tab.texts(css(".map .piece"))
    == sheet_names([1, 2, 3, 4, 5], "ABCDE") + sheet_names([6, 7, 8, 9], "AD")
  for sheet in ["9A", "9D"] {
    expect labels_on(tab, sheet) == ["4 $100,000"]

    // The line has a stretch for each edge that comes to the tip, and both are 80 mm up.
    expect tab.count(css("#shown-sheet .band-line")) == 2
    expect tab.count(css(`#shown-sheet .band-line[d*=" -80H"]`)) == 2
  }
}

test "in the live show, only the last dollar takes the level to the tips" {
  tab = open_with(twin_spires())
  tab.click("Live show")
  give(tab, "99,999")
  expect score(tab) == ["$99,999", "99% of $100,000", "$1 to go: The goal"]
  expect (paint_y(tab).to_float() else panic("the paint has no level")) > 0.0
  give(tab, "1")
  expect score(tab) == ["$100,000", "100% of $100,000", "Reached: The goal"]
  expect paint_y(tab) == "0"
}

test "in inches and on large paper, a sign's stake has sheets of its own and no lines" {
  tab = open_guide(Design { ..sign(), unit: :inch, height: 80 * 2540 })
  expect width(tab) == "32 in" and top_lines(tab) == "49 7/8 in, 59 7/8 in, 69 15/16 in, 80 in"

  tab.click("Full-size template")
  tab.type("Paper", "A3 or Tabloid")
  expect tab.is_visible("18 sheets")
  expect tab.texts(css(".map .piece"))
    == sheet_names([1, 2], "B") + sheet_names([3, 4, 5, 6], "ABCD")
  expect sheet_names([1, 2, 3, 4, 5, 6], "B").map(sheet => labels_on(tab, sheet).join(", "))
    == ["", "", "", "1 $25,000, 2 $50,000", "3 $75,000", "4 $100,000"]
}

test "a wire with no width adds to the height, and not to the area" {
  shape = [box(100, 500, 900, 1000), polygon([(500, 500), (500, 250), (500, 0)])]
  tab = open_guide(Design { ..in_quarters(shape), height: 90_000 })
  expect width(tab) == "72.0 cm" and top_lines(tab) == "11.3 cm, 22.5 cm, 33.8 cm, 90.0 cm"
  expect column(tab, "Area") == ["0.081 m²"; 4]
}

test "a picture that's only a line has nothing to fill" {
  tab = open_with(in_quarters([polygon([(100, 100), (500, 500), (900, 900)])]))
  expect tab.has_text(css(".board"), "There’s nothing to fill yet.")
  tab.click("Painting guide")
  expect tab.is_visible("There’s nothing to fill yet.")
}

test "the scale drawing spans its grid, from tip to tip" {
  (design, across) = each((star(), 200.0), (whiskers(), 250.0), (sign(), 80.0), (spire(), 80.0))
  tab = open_guide(design)
  parts = tab.bounding_boxes(css(".blank"))
  (left, top) = (parts.map(it => it.x).min() else 0.0, parts.map(it => it.y).min() else 0.0)
  right = parts.map(it => it.x + it.width).max() else 0.0
  bottom = parts.map(it => it.y + it.height).max() else 0.0

  // The lines come from the foot up, and then from the left. Each sticks out toward its number.
  lines = tab.bounding_boxes(css(".grid path"))
  (foot, side) = (lines[0], lines[tab.count(css(".grid .up"))])
  expect left.is_near(side.x, 0.1) and right.is_near(foot.x + foot.width, 0.1)
  expect top.is_near(side.y, 0.1) and bottom.is_near(foot.y, 0.1)
  expect ((right - left) / (bottom - top)).is_near(across / 200.0, 0.001)
}

test "the first visit's bear keeps its size and its sheets" {
  tab = test_tabs.open_tab("/")
  tab.click("Painting guide")
  lines = column(tab, "Top line")
  for (length, wanted) in [(width(tab), 164.5), (lines[0], 21.4), (lines[11], 173.4)] {
    expect (length.cut(' ').0.to_float() else 0.0).is_near(wanted, 0.201)
  }

  tab.click("Full-size template")
  expect tab.is_visible("72 sheets")
}

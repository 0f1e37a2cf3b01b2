import test_tabs { BrowserTab, css }
import ./rules/design { Design, Milestone }
import ./rules/lengths { Unit }
import ./rules/presets
import ./rules/samples { box, crowded, frame, panel, shelves, spaced }
import ./steps { in_tenths, labels_on, open_template, piece }

with test_tabs

fn open_sheet(design: Design, name: Str) -> BrowserTab {
  tab = open_template(design)
  tab.click(piece(name))
  tab
}

fn on_sheet(selector: Str) -> Text { css("#shown-sheet {selector}") }

fn shown_names(tab: BrowserTab) -> Text { tab.texts(css(".sheet-name")).join(" ") }

test "a sheet says what it is, where it goes and which sheets adjoin it" {
  tab = open_sheet(panel(), "2B")
  expect shown_names(tab) == "2B"
  expect tab.texts(on_sheet(".title")) == ["Our telethon · 90.0 cm tall"]
  expect tab.texts(on_sheet(".corner")) == ["18.0 cm across, 24.0 cm up"]
  expect tab.texts(on_sheet(".neighbor"))
    == ["↑ Above: 3B", "← Left: 2A", "↓ Below: 1B", "Right: 2C →"]

  inches = open_sheet(Design { ..panel(), unit: :inch }, "2B")
  expect inches.texts(on_sheet(".corner")) == ["7 in across, 9 in up"]
}

test "a sheet names no neighbor that's left out" {
  expect open_sheet(frame(), "2A").texts(on_sheet(".neighbor")) == ["↑ Above: 3A", "↓ Below: 1A"]
  tab = open_sheet(shelves(), "4A")
  expect tab.texts(on_sheet(".neighbor")) == ["Right: 4B →"]
  expect tab.texts(on_sheet(".corner")) == ["0.0 cm across, 72.0 cm up"]
}

test "the keyboard chooses a piece, and the arrows skip those that are left out" {
  tab = open_template(frame())
  expect shown_names(tab) == "1A"
  tab.focus(piece("1D"))
  tab.press("tab")
  tab.press("enter")
  expect shown_names(tab) == "2A" and tab.attribute(piece("2A"), "aria-pressed") == "true"

  for (key, name) in [
    ("right", "2D"), ("right", "2D"), ("down", "1D"), ("left", "1C"), ("up", "4C"),
  ] {
    tab.press(key)
    tab.press("space")
    expect shown_names(tab) == name and tab.is_focused(piece(name))
  }
}

test "the first sheet shows if the chosen one has gone" {
  tab = open_sheet(panel(), "4D")
  tab.type("Paper", "A3 or Tabloid")
  expect shown_names(tab) == "1A"
}

test "on a phone, the template fits and the chosen sheet comes into view" {
  tab = open_template(panel())
  tab.resize(360, 740)
  tab.click(piece("4B"))
  sheet = tab.bounding_box(css("#shown-sheet"))
  expect shown_names(tab) == "4B" and sheet.y >= 0.0 and sheet.y + sheet.height <= 741.0
  expect not tab.overflows_horizontally(css("html"))
}

test "the map prints first, and then every sheet, row by row from the bottom" {
  tab = open_sheet(frame(), "3D")
  tab.set_printing(true)
  expect shown_names(tab) == "1A 1B 1C 1D 2A 2D 3A 3D 4A 4B 4C 4D"
  expect tab.count(css(".paper")) == 13 and tab.count(css(".map-page:first-child")) == 1
  expect not tab.is_visible("Print the template") and not tab.is_visible("Scale guide")
}

test "on paper, a piece and the check bar are their true size, and the words are outside" {
  (paper, unit, width, height, bar) = each(
    ("A4 or Letter", Unit.cm, 1800, 2400, 500),
    ("A4 or Letter", Unit.inch, 1778, 2286, 508),
    ("A3 or Tabloid", Unit.cm, 2500, 3800, 500),
    ("A3 or Tabloid", Unit.inch, 2540, 3810, 508),
  )

  tab = open_sheet(Design { ..panel(), unit, title: "W".repeat(40) }, "2B")
  tab.type("Paper", paper)
  tab.set_printing(true)
  (page, trim) = (tab.bounding_box(css("#shown-sheet")), tab.bounding_box(on_sheet(".trim")))
  expect (in_tenths(trim.width), in_tenths(trim.height)) == (width, height)
  expect in_tenths(tab.bounding_box(on_sheet(".check-bar path")).width) == bar

  words = tab.bounding_boxes(on_sheet(":is(.sheet-name, .title, .corner, .neighbor, .check-bar)"))
  expect words.size == 8
  for i, box in words {
    expect not box.overlaps(trim) and words[..i].all(other => not box.overlaps(other))
    expect page.y <= box.y and box.y + box.height <= page.y + page.height
  }
}

// The left, bottom, right and top of each match, in tenths of a millimeter from the piece's corner.
fn places(tab: BrowserTab, selector: Str) -> List<(Int, Int, Int, Int)> {
  trim = tab.bounding_box(on_sheet(".trim"))
  tab.bounding_boxes(on_sheet(selector)).map(box => {
    (left, top) = (box.x - trim.x, trim.y + trim.height - box.y)
    (in_tenths(left), in_tenths(top - box.height), in_tenths(left + box.width), in_tenths(top))
  })
}

test "on paper, a hole's edge and its hatching are where the hole is" {
  tab = open_sheet(frame(), "1B")
  tab.set_printing(true)
  expect places(tab, ".outline") == [(0, 0, 1800, 1920)]
  expect places(tab, ".hatching") == [(0, 1920, 1800, 2400)]
}

test "on paper, the bands' lines are at their heights" {
  tab = open_sheet(panel(), "2B")
  tab.set_printing(true)
  expect places(tab, ".band-line")
    == [(0, 300, 1800, 300), (0, 1200, 1800, 1200), (0, 2100, 1800, 2100)]
}

test "on paper, a band's line stops at a hole" {
  tab = open_sheet(frame(), "2A")
  tab.set_printing(true)
  expect places(tab, ".band-line")[0] == (0, 864, 1440, 864)
}

test "on paper, each number is halfway up its band's share of the piece" {
  tab = open_sheet(panel(), "2B")
  tab.set_printing(true)
  expect tab.texts(on_sheet(".band-number")) == ["3", "4", "5", "6"]
  for i, place in places(tab, ".band-number") {
    (left, bottom, right, top) = place
    expect ((left + right) / 2 - 900).abs() <= 2
      and ((bottom + top) / 2 - [150, 750, 1650, 2250][i]).abs() <= 3
  }
}

test "a line between two rows is labeled on the lower" {
  tab = open_template(panel())
  expect labels_on(tab, "3B") == ["6 $60,000", "7 $70,000", "8 $80,000"]
  expect labels_on(tab, "4B") == ["9 $90,000", "10 $100,000"]
}

test "on paper, a mark every $20,000 has its lines and labels" {
  tab = open_template(spaced(120_000, 20_000))
  expect labels_on(tab, "2B") == ["2 $40,000", "3 $60,000"]
  tab.set_printing(true)
  expect places(tab, ".band-line") == [(0, 600, 1800, 600), (0, 2100, 1800, 2100)]
}

test "the bear's paw has a milestone's star" {
  expect labels_on(open_template(presets.sample), "4A") == ["6 $125,000", "7 $130,000 ★"]
}

test "on paper, crowded labels are in order and apart, and each leads to its own line" {
  name = each("2A", "2B", "2C", "2D")
  tab = open_template(crowded())
  expect labels_on(tab, name)[..4] == ["3 $30,000", "4 $30,100 ★", "5 $30,200 ★", "6 $30,300 ★"]

  tab.set_printing(true)
  (labels, leaders) = (places(tab, ".line-label rect"), places(tab, ".leader path"))
  rises = places(tab, ".band-line").map(it => it.1)
  expect rises[..4] == [300, 309, 318, 327]
  expect places(tab, ".leader circle").map(it => (it.1 + it.3) / 2) == rises
  for i, label in labels {
    (middle, leader) = ((label.1 + label.3) / 2, leaders[i])
    expect i == 0 or label.1 > labels[i - 1].3
    expect leader.2 == label.0
    expect (leader.1 - min(middle, rises[i])).abs() <= 1
      and (leader.3 - max(middle, rises[i])).abs() <= 1
  }
}

test "on paper, the most and longest labels stay inside the smallest piece, and never overlap" {
  milestones = List.filled_by(12, i => Milestone { amount: 1_000_000_000 - i * 999, name: "Roof" })
  tab = open_template(Design {
    shape: [box(0, 0, 1000, 1000)],
    goal: 1_000_000_000,
    currency: :franc,
    steps: 24,
    milestones,
    unit: :inch,
    height: 22_860,
  })

  tab.set_printing(true)
  (labels, words) = (places(tab, ".line-label rect"), places(tab, ".line-label text:last-child"))
  expect labels.size == 35
  for i, label in labels {
    expect label.0 >= 0 and label.1 >= 0 and label.2 <= 1778 and label.3 <= 2286
    expect i == 0 or label.1 > labels[i - 1].3
    expect label.0 < words[i].0
      and words[i].2 < label.2
      and label.1 <= words[i].1
      and words[i].3 <= label.3
  }
}

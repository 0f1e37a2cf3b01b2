import test_tabs { BrowserTab, css }
import ./rules/design { Design, Milestone }
import ./rules/lengths { Unit }
import ./rules/money { Currency }
import ./rules/samples { arch, box, hole, tee }
import ./rules/shape { Shape }
import ./steps { column, in_tenths, open_guide, open_with }

with test_tabs

test "the guide gives each band's money, height and area" {
  tab = open_guide(Design { ..tee(), milestones: [Milestone { amount: 100, name: "Door" }] })
  expect tab.texts(css(".facts dd")) == ["$1,000", "225.0 cm", "200.0 cm", "1:20", "20 cm"]
  expect tab.texts(css("tbody tr")) == [
    "1 $0 $100 $100 60.0 cm 0.150 m² Door",
    "2 $100 $250 $150 150.0 cm 0.225 m²",
    "3 $250 $500 $250 166.7 cm 0.375 m²",
    "4 $500 $750 $250 183.3 cm 0.375 m²",
    "5 $750 $1,000 $250 200.0 cm 0.375 m²",
  ]
  expect tab.texts(css(".total")) == ["In all: 5 bands, worth $1,000, with 1.500 m² to paint."]
  expect tab.texts(css(".band-number")) == ["1", "2", "3", "4", "5"]
  expect tab.texts(css(".callout"))[..2] == ["1 $100 ★", "2 $250"]
}

test "the example in README.md has the figures that it gives" {
  tab = test_tabs.open_tab("/")
  tab.click("Heart")
  steps.enter(tab, "Goal", "300k")
  tab.type("Even steps", "4 × $75,000")
  steps.enter(tab, "Title", "Heart Appeal")
  steps.enter(tab, "Height on the wall", "150")
  tab.click("Painting guide")
  expect tab.texts(css(".facts dd")) == ["$300,000", "159.6 cm", "150.0 cm", "1:13", "20 cm"]
  expect tab.texts(css("tbody tr")) == [
    "1 $0 $60,000 $60,000 56.8 cm 0.309 m² A new playroom",
    "2 $60,000 $75,000 $15,000 63.4 cm 0.077 m²",
    "3 $75,000 $130,000 $55,000 84.3 cm 0.283 m² Two family suites",
    "4 $130,000 $150,000 $20,000 91.1 cm 0.103 m²",
    "5 $150,000 $210,000 $60,000 110.9 cm 0.309 m² The children’s scanner",
    "6 $210,000 $225,000 $15,000 115.9 cm 0.077 m²",
    "7 $225,000 $300,000 $75,000 150.0 cm 0.386 m²",
  ]
  expect tab.texts(css(".total")) == ["In all: 7 bands, worth $300,000, with 1.544 m² to paint."]
  expect tab.is_visible("Heart Appeal") and tab.is_visible("Print the guide")
}

test "the guide can be in inches" {
  tab = open_guide(Design { ..tee(), unit: :inch, height: 80 * 2540 })
  expect tab.texts(css(".facts dd")) == ["$1,000", "90 in", "80 in", "1:20", "10 in"]
  expect tab.texts(css("tbody tr"))[1] == "2 $250 $500 $250 66 11/16 in 4.17 ft²"
  expect tab.texts(css(".grid .up")).last() == "80"
    and tab.texts(css(".grid .across")).last() == "90"
}

test "a small gauge's areas are in square centimeters or inches" {
  (height, unit, band, total) = each(
    (10_000, Unit.cm, "3.3 cm²", "80.0 cm²"),
    (10_000, Unit.inch, "0.5 in²", "12.4 in²"),
    (40_000, Unit.cm, "0.005 m²", "0.128 m²"),
  )

  tab = open_guide(Design {
    shape: [box(100, 0, 900, 1000)],
    goal: 120_000,
    steps: 24,
    height,
    unit,
  })

  expect column(tab, "Area") == List.filled_by(24, _ => "{band}")
  expect tab.texts(css(".total")) == ["In all: 24 bands, worth $120,000, with {total} to paint."]
}

table square_centimeters_in(symbol: Str) -> F64 {
  "cm²" => 1.0
  "in²" => 6.4516
  "ft²" => 929.0304
  else  => 10_000.0
}

fn area_in(square_centimeters: F64, symbol: Str, decimals: Int) -> Text {
  "{(square_centimeters / square_centimeters_in(symbol)).to_fixed(decimals)} {symbol}"
}

// The hole leaves 0.4 of a square, so 50 cm makes exactly 0.1 m².
test "the whole painted area decides the unit of every area, at 0.1 m² in inches too" {
  side = each(70, 290, 1000)
  height = each(10_000, 49_990, 50_000, 300_000)
  unit = each(Unit.cm, Unit.inch)
  shape = [box(0, 0, side, side), hole(side / 5, 0, side * 4 / 5, side)]
  tab = open_guide(Design { shape, steps: 5, height, unit })

  (symbol, decimals) = match (height < 50_000, unit) {
    (true, :cm) => ("cm²", 1)
    (true, :inch) => ("in²", 1)
    (false, :cm) => ("m²", 3)
    (false, :inch) => ("ft²", 2)
  }

  total = 0.4 * F64(height) * F64(height) / 1e6
  expect column(tab, "Area") == List.filled_by(5, _ => area_in(total / 5.0, symbol, decimals))
  expect tab.has_text(css(".total"), "with {area_in(total, symbol, decimals)} to paint")
}

test "all 36 bands are listed" {
  milestones = List.filled_by(12, i => Milestone { amount: i + 1, name: "Brick" })
  tab = open_guide(Design { ..tee(), steps: 24, milestones })
  expect tab.count(css("tbody tr")) == 36 and tab.count(css(".callout")) == 36
}

test "on paper, the drawing and its grid are to the scale that's given" {
  tab = open_guide(tee())
  tab.set_printing(true)
  pixels_per_mm = 96.0 / 25.4
  [stem, bar] = tab.bounding_boxes(css(".blank"))[..] else panic("the T has two parts")
  expect (bar.width / pixels_per_mm).is_near(112.5, 0.1)
  expect ((stem.y + stem.height - bar.y) / pixels_per_mm).is_near(100.0, 0.1)

  // The rulers' numbers are 1 cm apart, and start at the shape's lowest point.
  ruler = tab.bounding_boxes(css(".grid .up")).map(box => box.y + box.height / 2.0)
  expect ruler[0].is_near(stem.y + stem.height, 1.0) and ruler[10].is_near(bar.y, 1.0)
  expect not tab.is_visible("Print the guide")
}

test "there's no guide to an empty board" {
  tab = open_guide(Design { shape: [] })
  expect tab.is_visible("There’s nothing to fill yet.")
  tab.click("Draw a shape")
  expect tab.is_visible("Draw a part")
}

test "Delete doesn't reach the board from the guide" {
  tab = open_guide(tee())
  tab.press("delete")
  expect steps.saved_design(tab) == tee()
}

test "the guide follows another tab's changes" {
  tab = open_guide(tee())
  other = test_tabs.open_tab("/")
  other.click("Star")
  other.click("Replace")
  expect tab.count(css(".blank")) == 1 and tab.count(css(".callout")) == 4
  other.click("Draw my own")
  expect tab.is_visible("There’s nothing to fill yet.")
}

test "a drag that's still held doesn't reach the guide" {
  tab = open_with(tee())
  steps.pull(tab, (550.0, 900.0), (650.0, 900.0))
  tab.press_in("Design", "right")
  expect tab.texts(css("tbody tr"))[0] == "1 $0 $250 $250 150.0 cm 0.375 m²"
}

test "the longest amounts fit on the sheet" {
  milestones = [Milestone { amount: 1_000_000_000, name: "Done" }]
  tab = open_guide(Design {
    ..tee(),
    goal: 1_000_000_000,
    currency: :franc,
    height: 117_000,
    milestones,
  })

  sheet = tab.bounding_box(css(".blueprint"))
  for box in tab.bounding_boxes(css(".callout")) {
    expect box.x + box.width <= sheet.x + sheet.width
  }
}

// The top and bottom of each match, in tenths of a millimeter above the T's foot.
fn printed_heights(tab: BrowserTab, selector: Str) -> List<(Int, Int)> {
  stem = tab.bounding_boxes(css(".blank"))[0]
  tab.bounding_boxes(css(selector)).map(box => {
    top = stem.y + stem.height - box.y
    (in_tenths(top), in_tenths(top - box.height))
  })
}

test "on paper, each band, number and leader is where its mark is" {
  tab = open_guide(Design {
    ..tee(),
    steps: 2,
    milestones: [Milestone { amount: 509, name: "Roof" }],
  })

  tab.set_printing(true)
  expect printed_heights(tab, ".band") == [(833, 0), (836, 833), (1000, 836)]

  // The first two labels part to 5 mm, around 83.5 mm, and their leaders start at their marks.
  expect printed_heights(tab, ".callout path") == [(833, 810), (860, 836), (1000, 1000)]

  // The second band is too thin for a number.
  expect tab.texts(css(".band-number")) == ["1", "3"]
  middles = printed_heights(tab, ".band-number").map(((top, bottom)) => (top + bottom) / 2)
  expect (middles[0] - 417).abs() <= 3 and (middles[1] - 918).abs() <= 3
}

test "on paper, each leader starts at the right end of its mark" {
  // At 1:20, the first mark is on the stem, and three of those on the bar cross the hole.
  shape = tee().shape + [hole(600, 150, 700, 280)]
  tab = open_guide(Design { ..tee(), shape, steps: 5 })
  tab.set_printing(true)
  expect printed_widths(tab, ".callout path").map(it => it.0) == [125, 625, 625, 625, 625]
}

// The left and right of each match, in tenths of a millimeter from the first part's left side.
fn printed_widths(tab: BrowserTab, selector: Str) -> List<(Int, Int)> {
  part = tab.bounding_boxes(css(".blank"))[0]
  tab.bounding_boxes(css(selector)).map(box => {
    (in_tenths(box.x - part.x), in_tenths(box.x + box.width - part.x))
  })
}

test "on paper, the grid's lines are a square apart both ways" {
  tab = open_guide(arch())
  tab.set_printing(true)

  // At 1:10 the arch is 95 by 190 mm, and each square of 10 cm is 10 mm.
  expect printed_heights(tab, ".grid path")[..20].map(it => it.0)
    == List.filled_by(20, i => i * 100)
  expect printed_widths(tab, ".grid path")[20..].map(it => it.0) == List.filled_by(10, i => i * 100)
  expect tab.texts(css(".grid .across")) == List.filled_by(10, i => "{i * 10}")
}

test "the bar that checks the printer is as long as it says" {
  (unit, words, tenths) = each((Unit.cm, "5 cm", 500), (Unit.inch, "2 in", 508))
  tab = open_guide(Design { ..tee(), unit })
  tab.set_printing(true)
  expect tab.has_text(css(".check-bar"), "This bar is {words} long")
  expect in_tenths(tab.bounding_box(css(".check-bar path")).width) == tenths
}

test "the instructions give the grid's size, and the table every name on a mark" {
  milestones = [Milestone { amount: 250, name: "Door" }, Milestone { amount: 250, name: "Roof" }]
  tab = open_guide(Design { ..tee(), unit: :inch, height: 80 * 2540, milestones })
  expect tab.has_text(css(".paper ol"), "Rule a grid of 10 in squares")
  expect column(tab, "Milestone")[0] == "Door · Roof"
}

test "on paper, each number is centered on its leg, and fits the room that was found for it" {
  tab = open_guide(Design { ..arch(), steps: 24 })
  tab.set_printing(true)
  numbers = printed_widths(tab, ".band-number")

  // The legs have eight bands. Their middles are 11.9 and 83.1 mm across, and the top's is 47.5.
  expect numbers.size == 2 * 8 + 16
  for i, number in numbers {
    middle = if i >= 16 { 475 } else if i % 2 == 0 { 119 } else { 831 }
    expect ((number.0 + number.1) / 2 - middle).abs() <= 2 and number.1 - number.0 <= 60
  }
}

test "on paper, crowded labels are 5 mm apart, at their leaders' ends and on the sheet" {
  // The shape is 7 mm tall on the paper, so its 36 labels stand far above it.
  milestones = List.filled_by(12, i => Milestone { amount: i + 1, name: "Brick" })
  tab = open_guide(Design { shape: [box(0, 0, 900, 50)], steps: 24, milestones })
  tab.set_printing(true)
  circles = printed_heights(tab, ".callout circle").map(((top, bottom)) => (top + bottom) / 2)
  expect circles == List.filled_by(36, i => i * 50)
  expect printed_heights(tab, ".callout path")[1..].map(it => it.0) == circles[1..]
  for selector in [".callout .ordinal", ".callout text:last-child"] {
    for i, words in printed_heights(tab, selector) {
      expect ((words.0 + words.1) / 2 - circles[i]).abs() <= 3
    }
  }

  sheet = tab.bounding_box(css(".blueprint"))
  expect tab.bounding_boxes(css(".callout")).all(label => label.y >= sheet.y)
}

// Letter is the shorter sheet, and A4 the narrower. Each has a margin of 11 mm.
test "the tallest drawing and the longest table each fit on one sheet" {
  milestones = List.filled_by(12, i => Milestone { amount: i + 1, name: "The children’s scanner" })
  title = "Our very long and wordy winter telethons"
  tab = open_guide(Design { ..arch(), goal: 250_000, steps: 24, milestones, title })
  tab.set_printing(true)
  sheets = tab.bounding_boxes(css(".paper"))
  expect sheets.size == 2 and tab.count(css("tbody tr")) == 36
  for sheet in sheets {
    expect in_tenths(sheet.height) <= 2794 - 220 and in_tenths(sheet.width) <= 2100 - 220
  }
}

// A browser shrinks every page to fit whatever sticks out of one, even if that can't be seen.
test "on paper, nothing is wider than the sheet, whatever the figures and the names" {
  set_time_limit(120s)
  (shape, height) = each((tee().shape, 200_000), (Shape([box(0, 0, 1000, 1)]), 3_000_000))
  (goal, currency) = each((1000, Currency.dollar), (1_000_000_000, Currency.franc))
  (unit, name) = each((Unit.cm, "Roof"), (Unit.inch, "W".repeat(40)))
  milestones = List.filled_by(12, i => Milestone { amount: goal - 1 - i / 2, name })
  tab = open_guide(Design {
    shape,
    height,
    goal,
    currency,
    unit,
    milestones,
    title: name,
    steps: 7,
  })

  // This is what A4 has between its margins.
  tab.resize(710, 1000)
  tab.set_printing(true)
  sheet = tab.bounding_boxes(css(".paper"))[0]
  expect not tab.overflows_horizontally(css("html"))
  for box in tab.bounding_boxes(css(".paper :not(svg *)")) {
    expect box.x >= sheet.x - 0.5 and box.x + box.width <= sheet.x + sheet.width + 0.5
  }
}

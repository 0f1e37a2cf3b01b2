import json
import test_tabs { BrowserTab, css }
import ./rules/design { Design }
import ./rules/presets
import ./rules/samples { box, frame, panel, post, shelves }
import ./rules/shape { Shape }
import ./steps { open_template }

with test_tabs

fn on_map(tab: BrowserTab, selector: Str) -> Text { tab.texts(css(".map {selector}")).join(" ") }

test "the screen opens on the scale guide, and has only the printout that's chosen" {
  tab = open_template(panel())
  expect tab.is_visible("Print the template") and tab.count(css(".blueprint, table")) == 0
  tab.click("Design")
  tab.click("Painting guide")
  expect tab.is_visible("Print the guide") and tab.count(css(".blueprint, table")) == 2
  expect tab.count(css(".paper")) == 2 and not tab.is_visible("Print the template")
}

test "the map names the rows, the columns and the printed pieces, and counts the sheets" {
  tab = open_template(frame())
  expect tab.texts(css(".facts dd"))
    == ["96.0 cm", "A4 or Letter", "18.0 cm × 24.0 cm", "12 sheets"]
  expect on_map(tab, ".row-name") == "1 2 3 4" and on_map(tab, ".column-name") == "A B C D"
  expect on_map(tab, ".piece") == "1A 1B 1C 1D 2A 2D 3A 3D 4A 4B 4C 4D"
}

test "a row that's left out keeps its name on the map" {
  tab = open_template(shelves())
  expect on_map(tab, ".row-name") == "1 2 3 4"
  expect on_map(tab, ".piece") == "1A 1B 1C 1D 4A 4B 4C 4D"
}

test "on the map, the picture is in its place under the pieces" {
  tab = open_template(panel())
  pieces = tab.bounding_boxes(css(".map .piece path"))
  (first, last, picture) = (pieces[0], pieces[15], tab.bounding_box(css(".map .blank")))
  expect picture.x.is_near(first.x, 0.1)
    and (picture.x + picture.width).is_near(last.x + last.width, 0.1)
  expect (picture.y + picture.height).is_near(first.y + first.height, 0.1)
  expect picture.y.is_near(last.y + last.height / 4.0, 0.1)
}

test "the browser remembers the paper, which isn't part of the design" {
  tab = open_template(panel())
  tab.type("Paper", "A3 or Tabloid")
  expect on_map(tab, ".piece") == "1A 1B 1C 2A 2B 2C 3A 3B 3C"
  tab.click("Design")
  expect tab.is_disabled("Undo") and tab.stored(:unsent, "design") == json.encode(panel())

  tab.reload()
  tab.click("Painting guide")
  tab.click("Full-size template")
  expect tab.texts(css(".facts dd"))
    == ["90.0 cm", "A3 or Tabloid", "25.0 cm × 38.0 cm", "9 sheets"]
}

test "the pieces follow the design's unit" {
  tab = open_template(Design { ..panel(), unit: :inch })
  expect tab.texts(css(".facts dd")) == ["35 7/16 in", "A4 or Letter", "7 in × 9 in", "20 sheets"]
  expect on_map(tab, ".column-name") == "A B C D E"
}

test "over 200 sheets there's nothing to print, and larger paper is suggested if it would do" {
  tab = open_template(post(481))
  expect tab.texts(css(".too-large p")) == [
    "This gauge is too large for a template. It would take over 200 sheets of A4 or Letter.",
    "Choose A3 or Tabloid, where it takes 104 sheets.",
  ]
  expect not tab.is_visible("Print the template") and tab.count(css(".paper")) == 0

  tab.type("Paper", "A3 or Tabloid")
  expect tab.is_visible("104 sheets") and tab.is_visible("Print the template")
}

test "no paper is suggested for a gauge that's too large for both, and its guide still prints" {
  paper = each("A4 or Letter", "A3 or Tabloid")
  tab = open_template(post(3000))
  tab.type("Paper", paper)
  expect tab.texts(css(".too-large p")) == [
    "This gauge is too large for a template. It would take over 200 sheets of {paper}.",
    "Use the scale guide, or make the gauge smaller on the Design tab.",
  ]

  tab.click("Scale guide")
  expect tab.is_visible("Print the guide") and tab.count(css(".paper")) == 2
}

test "the map's names never overlap, and only a crowded map skips any" {
  (shape, height, rows, columns) = each(
    (Shape([box(0, 480, 1000, 500)]), 10_000, 1, 28),
    (presets.sample.shape, 200_000, 9, 10),
    (Shape([box(0, 0, 5, 1000)]), 3_000_000, 63, 1),
    (Shape([box(0, 0, 1, 1), box(999, 0, 1000, 1)]), 100_000, 1, 28),
  )

  tab = open_template(Design { shape, height })
  for (selector, count) in [(".row-name", rows), (".column-name", columns)] {
    names = tab.bounding_boxes(css(selector))
    expect names.size == count
    for i in 1..names.size { expect not names[i].overlaps(names[i - 1]) }
  }
}

import test_tabs { BrowserTab, css }
import ./rules/design { Design }
import ./rules/samples { box, hole, tee }
import ./steps { mark_ys, open_with, pull, saved_design }

with test_tabs

fn sketch_box(tab: BrowserTab, left: F64, top: F64, right: F64, bottom: F64) {
  pull(tab, (left, top), (right, top))
  tab.point_at(css("#board"), right, bottom)
  tab.point_at(css("#board"), left, bottom)
}

test "a gauge is drawn from nothing, and a hole is cut in it" {
  tab = open_with(tee())
  tab.click("Draw my own")
  tab.click("Replace")
  expect tab.has_text(css(".board"), "nothing to fill") and mark_ys(tab).is_empty()
  sketch_box(tab, 300.0, 100.0, 700.0, 900.0)
  tab.pointer_up()
  expect mark_ys(tab) == ["700", "500", "300", "100"]

  tab.click("Cut a hole")
  sketch_box(tab, 400.0, 500.0, 600.0, 900.0)
  tab.pointer_up()
  expect saved_design(tab).shape == [box(300, 100, 700, 900), hole(400, 500, 600, 900)]
  expect mark_ys(tab) == ["600", "400", "250", "100"]
  expect tab.is_visible("Delete hole 1")
}

test "a click beside the mirror cuts a pair of eyes" {
  tab = open_with(tee())
  tab.click("Cut a hole")
  steps.drag(tab, (300.0, 200.0), (300.0, 200.0))
  expect saved_design(tab).shape[2..].map(ring => (ring.is_hole, ring.bounds().left))
    == [(true, 265), (true, 665)]
}

test "a straight line adds nothing, and says why" {
  tab = open_with(tee())
  tab.click("Draw a part")
  steps.drag(tab, (100.0, 500.0), (300.0, 700.0))
  expect tab.has_text(css(".toast"), "Draw a loop") and tab.is_disabled("Undo")
}

test "Escape drops a stroke" {
  tab = open_with(tee())
  tab.click("Draw a part")
  sketch_box(tab, 100.0, 500.0, 300.0, 700.0)
  tab.press("escape")
  tab.pointer_up()
  expect tab.is_disabled("Undo") and tab.attribute("Reshape", "aria-pressed") == "true"
}

test "a circle is added without a pointer" {
  tab = open_with(tee())
  tab.click("Draw my own")
  tab.click("Replace")
  tab.click("Add a circle")
  expect mark_ys(tab)[1] == "500" and mark_ys(tab)[3] == "410"
}

test "a picture of 40 parts takes no hole, and says why" {
  full = Design { shape: List.filled_by(40, i => box(25 * i, 100, 25 * i + 20, 900)) }
  tab = open_with(full)
  tab.click("Cut a hole")
  tab.click("Add a circle")
  expect tab.is_visible("A picture can have up to 40 parts and holes.")
  expect saved_design(tab) == full
}

import test_tabs { BoundingBox, BrowserTab, css, wait }
import ./rules/design { Design }
import ./rules/presets
import ./steps { enter, open_with }

with test_tabs

fn present(design: Design, gift: Str) -> BrowserTab {
  tab = open_with(design)
  tab.set_reduced_motion(true)
  tab.click("Live show")
  enter(tab, "Gift", gift)
  wait(2s)
  tab.click("Present")
  tab
}

fn is_inside(box: BoundingBox, frame: BoundingBox) -> Bool {
  box.x >= frame.x - 0.5
    and box.y >= frame.y - 0.5
    and box.x + box.width <= frame.x + frame.width + 0.5
    and box.y + box.height <= frame.y + frame.height + 0.5
}

fn window_of(width: Int, height: Int) -> BoundingBox {
  BoundingBox { x: 0.0, y: 0.0, width: F64(width), height: F64(height) }
}

test "a small projector shows the whole bear, its labels and the total, and can be left" {
  set_time_limit(120s)
  (width, height, way_out) =
    each((800, 600, "button"), (853, 480, "escape"), (640, 360, "button"), (640, 360, "escape"))
  tab = present(presets.sample, "140,000")
  tab.resize(width, height)
  expect tab.texts(css(".raised, .of-goal")) == ["$140,000", "56% of $250,000"]
  expect tab.count(css(".label text")) == 13
  for box in tab.bounding_boxes(css(".blank, .label text, .raised, .of-goal")) {
    expect is_inside(box, window_of(width, height))
  }

  if way_out == "button" { tab.click("Show the controls") } else { tab.press("escape") }
  expect tab.is_visible("Add gift") and tab.is_visible("Design")
}

// Steps and questions that the page tests share.
import json
import test_tabs { BrowserTab, css, open_tab, wait }
import ./rules/design { Design }

pub fn open_with(design: Design) -> BrowserTab {
  tab = open_tab("/")
  tab.store(:unsent, "design", json.encode(design))
  tab.reload()
  tab
}

// For a test that needs what only a real browser does, such as loading a picture. Stet moves a test
// to Chromium when it asks about layout, and `browser_only` would leave it out of a plain run.
pub fn open_in_chromium(design: Design) -> BrowserTab {
  tab = open_with(design)
  _ = tab.bounding_box(css("html"))
  tab
}

pub fn open_guide(design: Design) -> BrowserTab {
  tab = open_with(design)
  tab.click("Painting guide")
  tab
}

pub fn open_template(design: Design) -> BrowserTab {
  tab = open_guide(design)
  tab.click("Full-size template")
  tab
}

// The cells under one heading of the guide's table.
pub fn column(tab: BrowserTab, heading: Str) -> List<Text> {
  index = tab.texts(css("thead th")).find(heading) else panic("the table has no such column")
  tab.texts(css("tbody td:nth-child({index + 1})"))
}

// A piece on the template's map, by its name.
pub fn piece(name: Str) -> Text { css(".piece[aria-label='Sheet {name}']") }

// Shows a sheet of the template, and reads its lines' labels.
pub fn labels_on(tab: BrowserTab, name: Str) -> List<Text> {
  tab.click(piece(name))
  tab.texts(css("#shown-sheet .line-label"))
}

// A length on the screen, in tenths of a millimeter of paper.
pub fn in_tenths(pixels: F64) -> Int { (pixels * 254.0 / 96.0).round().to_int_clamped() }

pub fn saved_design(tab: BrowserTab) -> Design {
  json.try_decode<Design>(tab.stored(:unsent, "design") else "") else panic("no design is saved")
}

pub fn enter(tab: BrowserTab, field: Str, text: Str) {
  tab.type(field, text)
  tab.press_in(field, "enter")
}

pub fn choose(tab: BrowserTab, field: Str, name: Str, kind: Str, contents: [u8]) {
  tab.add_file(name, kind, contents)
  tab.type(field, name)
  wait(1s)
}

pub fn open_file(tab: BrowserTab, contents: [u8]) {
  choose(tab, css(".top-bar input[type=file]"), "design.json", "application/json", contents)
}

pub fn labels(tab: BrowserTab) -> List<Text> { tab.texts(css(".label")) }

// Where each mark is drawn, from the lowest to the highest.
pub fn mark_ys(tab: BrowserTab) -> List<Text> {
  List.filled_by(tab.count(css("line.mark")), i => {
    tab.attribute(css("line.mark:nth-of-type({i + 1})"), "y1") else ""
  })
}

pub fn paint_y(tab: BrowserTab) -> Text { tab.attribute(css("rect.paint"), "y") else "" }

pub fn add_milestone(tab: BrowserTab, amount: Str, name: Str) {
  tab.type("New milestone’s amount", amount)
  tab.type("New milestone’s name", name)
  tab.click("Add milestone")
}

// Presses at one place on the board and moves to another, without letting go.
pub fn pull(tab: BrowserTab, from: (F64, F64), to: (F64, F64)) {
  tab.point_at(css("#board"), from.0, from.1)
  tab.pointer_down()
  tab.point_at(css("#board"), to.0, to.1)
}

pub fn drag(tab: BrowserTab, from: (F64, F64), to: (F64, F64)) {
  pull(tab, from, to)
  tab.pointer_up()
}

pub fn positions(tab: BrowserTab, ring: Int) -> List<(Int, Int)> {
  saved_design(tab).shape[ring].points.map(point => (Int(point.x), Int(point.y)))
}

// Enters a gift in the live show, and waits for the total to count up to it.
pub fn give(tab: BrowserTab, amount: Str) {
  enter(tab, "Gift", amount)
  wait(2s)
}

pub fn score(tab: BrowserTab) -> List<Text> {
  tab.texts(css(".scoreboard p")).filter(text => not text.is_empty())
}

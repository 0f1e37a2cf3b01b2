// A mark every so much, in place of even steps.
import test_tabs { BrowserTab, css, open_tab }
import ./rules/samples { spaced }
import ./steps { choose, design_field, enter, labels, open_with, saved_design }

with test_tabs

const worth = 4
const top_line = 5

// Reads a column of the guide's table, and comes back.
fn column(tab: BrowserTab, number: Int) -> List<Text> {
  tab.click("Painting guide")
  cells = tab.texts(css("tbody td:nth-child({number})"))
  tab.click("Design")
  cells
}

fn notices(tab: BrowserTab) -> Int { tab.count(css(".toast")) }

fn open_file(tab: BrowserTab, contents: [u8]) {
  choose(tab, design_field, "design.json", "application/json", contents)
}

test "the amount stays when the goal changes" {
  tab = open_with(spaced(100_000, 20_000))
  expect column(tab, top_line) == ["18.0 cm", "36.0 cm", "54.0 cm", "72.0 cm", "90.0 cm"]
  enter(tab, "Goal", "120,000")
  expect column(tab, worth) == ["$20,000"; 6] and notices(tab) == 0
  expect column(tab, top_line) == ["15.0 cm", "30.0 cm", "45.0 cm", "60.0 cm", "75.0 cm", "90.0 cm"]
}

test "every screen has the same marks, and the last is at the goal" {
  tab = open_with(spaced(100_000, 30_000))
  for screen in ["Live show", "Design"] {
    tab.click(screen)
    expect labels(tab) == ["$30,000", "$60,000", "$90,000", "$100,000"]
    expect steps.mark_ys(tab) == ["700", "400", "100", "0"]
  }

  expect column(tab, worth) == ["$30,000", "$30,000", "$30,000", "$10,000"]
  expect column(tab, top_line) == ["27.0 cm", "54.0 cm", "81.0 cm", "90.0 cm"]
  tab.click("Painting guide")
  numbered: List<Text> = ["1 $30,000", "2 $60,000", "3 $90,000", "4 $100,000"]
  expect tab.texts(css(".callout")) == numbered
  tab.click("Full-size template")
  var on_sheets = List<Text>()
  for row in 1..=4 {
    tab.click(css(".piece[aria-label='Sheet {row}B']"))
    on_sheets.append(tab.texts(css("#shown-sheet .line-label")))
  }

  expect on_sheets == numbered
}

test "the amount outlasts a goal that's below it, or just 24 times it" {
  tab = open_with(spaced(100_000, 5000))
  enter(tab, "Goal", "4,000")
  expect labels(tab) == ["$4,000"]
  enter(tab, "Goal", "120,000")
  expect saved_design(tab) == spaced(120_000, 5000) and notices(tab) == 0
}

test "a goal of over 24 times the amount goes back to even steps, as one step for Undo" {
  (goal, step) = each(("240,000", "$10,000"), ("120,024", "$5,001"))
  tab = open_with(spaced(120_000, 5000))
  enter(tab, "Goal", goal)
  expect tab.has_text(css(".toast"), "back to 24 even steps")
  expect tab.value("Goal") == goal and tab.value("Even steps") == "24"
  expect column(tab, worth) == [step; 24]
  tab.click("Undo")
  expect saved_design(tab) == spaced(120_000, 5000) and tab.is_disabled("Undo")
}

test "the choice is kept after a reload, and in a file" {
  first = open_with(spaced(120_000, 20_000))
  first.reload()
  first.click("Save to a file")
  second = open_tab("/", browser: "other")
  open_file(second, first.downloads()[0].body)
  for tab in [first, second] {
    enter(tab, "Goal", "140,000")
    expect column(tab, worth) == ["$20,000"; 7]
  }
}

test "a file whose amount is too small is refused" {
  tab = open_with(spaced(120_000, 20_000))
  tab.click("Save to a file")
  (good, bad) = each(
    (`"goal":120000`, `"goal":500000`),
    (`"goal":120000`, `"goal":480001`),
    (`"spacing":20000`, `"spacing":4999`),
    (`"spacing":20000`, `"spacing":0`),
  )

  open_file(tab, tab.downloads()[0].body.replace(good, bad))
  expect tab.has_text(css(".toast"), "isn’t a design") and tab.is_disabled("Undo")
  expect saved_design(tab) == spaced(120_000, 20_000)
}

// This is the panel as the page saved it before there was a choice.
const earlier_design = `{"shape":[{"points":[{"x":100,"y":0,"is_corner":true},`
  + `{"x":900,"y":0,"is_corner":true},{"x":900,"y":1000,"is_corner":true},`
  + `{"x":100,"y":1000,"is_corner":true}],"is_hole":false}],"title":"Our telethon",`
  + `"goal":100000,"currency":"dollar","steps":12,"milestones":[],"paint":"red","unit":"cm",`
  + `"height":90000,"large_gift":1000,"least_rise":1500}`

test "a design that was saved earlier opens with its even steps" {
  tab = open_with(spaced(120_000, 20_000))
  if each("file", "browser") == "file" {
    open_file(tab, earlier_design.bytes)
    tab.click("Replace")
  } else {
    tab.store(:unsent, "design", earlier_design)
    tab.reload()
  }

  expect tab.value("Even steps") == "12" and labels(tab).size == 12
  expect labels(tab)[..3] == ["$8,333", "$16,666", "$25,000"]
}

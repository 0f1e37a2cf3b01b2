// A mark every so much, in place of even steps.
import test_tabs { BrowserTab, css, open_tab }
import ./rules/design { Design }
import ./rules/samples { panel, spaced }
import ./steps { add_milestone, enter, labels, open_file, open_with, saved_design }

with test_tabs

// Reads a column of the guide's table, and comes back.
fn in_guide(tab: BrowserTab, heading: Str) -> List<Text> {
  tab.click("Painting guide")
  cells = steps.column(tab, heading)
  tab.click("Design")
  cells
}

fn notices(tab: BrowserTab) -> Int { tab.count(css(".toast")) }

fn choose_spacing(tab: BrowserTab) { tab.type("Even steps", "A mark every…") }

fn has_field(tab: BrowserTab) -> Bool { tab.count(css("input[aria-label='A mark every']")) > 0 }

fn amounts(tab: BrowserTab) -> List<Text> { labels(tab).map(label => Text(label.cut(' ').0)) }

test "a first visit gets a mark every $50,000, with the same warnings, and Undo takes it back" {
  tab = open_tab("/")
  expect tab.value("Even steps") == "10" and not has_field(tab)
  choose_spacing(tab)
  expect tab.value("A mark every") == "25,000" and labels(tab).size == 13

  enter(tab, "A mark every", "50k")
  for screen in ["Live show", "Design"] {
    tab.click(screen)
    expect amounts(tab) == [
      "$50,000", "$60,000", "$100,000", "$130,000", "$150,000", "$200,000", "$210,000", "$250,000",
    ]
  }

  expect tab.texts(css(".verdict li span:first-child"))
    == ["$50,991 to $65,322", "$124,548 to $141,863"]

  tab.click("Undo")
  expect tab.value("Even steps") == "" and tab.value("A mark every") == "25,000"
  tab.click("Undo")
  expect tab.value("Even steps") == "10" and not has_field(tab) and tab.is_disabled("Undo")
}

test "the field starts at an even step, rounded up" {
  (goal, count, start, marks) = each(
    (100_000, 12, "8,334", 12),
    (100_000, 24, "4,167", 24),
    (1_000_000_000, 1, "1,000,000,000", 1),
    (3, 10, "1", 3),
  )

  tab = open_with(Design { ..panel(), goal, steps: count })
  choose_spacing(tab)
  expect tab.value("A mark every") == start and labels(tab).size == marks
}

test "milestones cut the bands, and a number of steps goes back to even ones" {
  tab = open_with(spaced(120_000, 20_000))
  add_milestone(tab, "40,000", "Roof")
  add_milestone(tab, "50,000", "Boiler")
  expect in_guide(tab, "Paint at")
    == ["$20,000", "$40,000", "$50,000", "$60,000", "$80,000", "$100,000", "$120,000"]
  expect in_guide(tab, "Worth")[1..5] == ["$20,000", "$10,000", "$10,000", "$20,000"]
  expect in_guide(tab, "Milestone") == ["", "Roof", "Boiler", "", "", "", ""]

  tab.type("Even steps", "4 × $30,000")
  expect not has_field(tab)
  expect amounts(tab) == ["$30,000", "$40,000", "$50,000", "$60,000", "$90,000", "$120,000"]
}

test "an amount that can't be used is put back, with the least that would do" {
  tab = open_with(spaced(120_000, 20_000))
  enter(tab, "A mark every", each("4,999", "0", "12.50", "lots", "", "2000m"))
  expect tab.value("A mark every") == "20,000" and tab.is_disabled("Undo")
  expect tab.has_text(css(".toast"), "from $5,000 to")
  enter(tab, "A mark every", "5,000")
  expect in_guide(tab, "Worth") == ["$5,000"; 24]
}

test "the least amount follows the goal and the currency, and is rounded up" {
  tab = open_with(spaced(120_000, 20_000))
  enter(tab, "Goal", "120,001")
  tab.type("Currency", "€ Euros")
  enter(tab, "A mark every", "€5,000")
  expect tab.has_text(css(".toast"), "from €5,001 to")
  enter(tab, "A mark every", "€5,001")
  expect labels(tab).size == 24 and labels(tab)[22..] == ["€115,023", "€120,001"]
}

test "a second window follows the choice" {
  first = open_with(panel())
  second = open_tab("/")
  choose_spacing(first)
  enter(second, "A mark every", "40k")
  second.click("Live show")
  enter(first, "Goal", "120k")
  expect labels(first) == ["$40,000", "$80,000", "$120,000"] and labels(second) == labels(first)
}

test "a file with the same amount isn't asked about, whatever steps came before it" {
  tab = open_with(panel())
  choose_spacing(tab)
  tab.click("Save to a file")
  tab.type("Even steps", "4 × $25,000")
  choose_spacing(tab)
  enter(tab, "A mark every", "10k")
  open_file(tab, tab.downloads()[0].body)
  expect not tab.is_visible("Replace your whole design?") and notices(tab) == 0
}

test "the amount stays when the goal changes" {
  tab = open_with(spaced(100_000, 20_000))
  expect in_guide(tab, "Top line") == ["18.0 cm", "36.0 cm", "54.0 cm", "72.0 cm", "90.0 cm"]
  enter(tab, "Goal", "120,000")
  expect in_guide(tab, "Worth") == ["$20,000"; 6] and notices(tab) == 0
  expect in_guide(tab, "Top line")
    == ["15.0 cm", "30.0 cm", "45.0 cm", "60.0 cm", "75.0 cm", "90.0 cm"]
}

test "every screen has the same marks, and the last is at the goal" {
  tab = open_with(spaced(100_000, 30_000))
  for screen in ["Live show", "Design"] {
    tab.click(screen)
    expect labels(tab) == ["$30,000", "$60,000", "$90,000", "$100,000"]
    expect steps.mark_ys(tab) == ["700", "400", "100", "0"]
  }

  expect in_guide(tab, "Worth") == ["$30,000", "$30,000", "$30,000", "$10,000"]
  expect in_guide(tab, "Top line") == ["27.0 cm", "54.0 cm", "81.0 cm", "90.0 cm"]
  tab.click("Painting guide")
  numbered: List<Text> = ["1 $30,000", "2 $60,000", "3 $90,000", "4 $100,000"]
  expect tab.texts(css(".callout")) == numbered
  tab.click("Full-size template")
  expect ["1B", "2B", "3B", "4B"].flat_map(name => steps.labels_on(tab, name)) == numbered
}

test "the amount outlasts a goal that's below it, or just 24 times it" {
  tab = open_with(spaced(100_000, 5000))
  enter(tab, "Goal", "4,000")
  expect labels(tab) == ["$4,000"]
  enter(tab, "Goal", "120,000")
  expect saved_design(tab) == spaced(120_000, 5000) and notices(tab) == 0
}

test "a goal of over 24 times the amount goes back to even steps, as one step for Undo" {
  (goal, step) = each(("240,000", "$10,000"), ("120,024", "$5,001"))
  tab = open_with(spaced(120_000, 5000))
  enter(tab, "Goal", goal)
  expect tab.has_text(css(".toast"), "back to 24 even steps")
  expect tab.value("Goal") == goal and tab.value("Even steps") == "24"
  expect in_guide(tab, "Worth") == [step; 24] and not has_field(tab)
  tab.click("Undo")
  expect tab.value("Goal") == "120,000" and tab.value("A mark every") == "5,000"
  expect saved_design(tab) == spaced(120_000, 5000) and tab.is_disabled("Undo")
}

test "the choice is kept after a reload, and in a file" {
  first = open_with(spaced(120_000, 20_000))
  first.reload()
  first.click("Save to a file")
  second = open_tab("/", browser: "other")
  open_file(second, first.downloads()[0].body)
  for tab in [first, second] {
    expect tab.value("Even steps") == "" and tab.value("A mark every") == "20,000"
    enter(tab, "Goal", "140,000")
    expect in_guide(tab, "Worth") == ["$20,000"; 7]
  }
}

test "a file whose amount is too small is refused" {
  tab = open_with(spaced(120_000, 20_000))
  tab.click("Save to a file")
  (good, bad) = each(
    (`"goal":120000`, `"goal":500000`),
    (`"goal":120000`, `"goal":480001`),
    (`"spacing":20000`, `"spacing":4999`),
    (`"spacing":20000`, `"spacing":0`),
  )

  open_file(tab, tab.downloads()[0].body.replace(good, bad))
  expect tab.has_text(css(".toast"), "isn’t a design") and tab.is_disabled("Undo")
  expect saved_design(tab) == spaced(120_000, 20_000)
}

// This is the panel as the page saved it before there was a choice.
const earlier_design = `{"shape":[{"points":[{"x":100,"y":0,"is_corner":true},`
  + `{"x":900,"y":0,"is_corner":true},{"x":900,"y":1000,"is_corner":true},`
  + `{"x":100,"y":1000,"is_corner":true}],"is_hole":false}],"title":"Our telethon",`
  + `"goal":100000,"currency":"dollar","steps":12,"milestones":[],"paint":"red","unit":"cm",`
  + `"height":90000,"large_gift":1000,"least_rise":1500}`

test "a design that was saved earlier opens with its even steps" {
  tab = open_with(spaced(120_000, 20_000))
  if each("file", "browser") == "file" {
    open_file(tab, earlier_design.bytes)
    tab.click("Replace")
  } else {
    tab.store(:unsent, "design", earlier_design)
    tab.reload()
  }

  expect tab.value("Even steps") == "12" and labels(tab).size == 12
  expect labels(tab)[..3] == ["$8,333", "$16,666", "$25,000"]
}

test "an amount that's typed without Enter outlasts a visit to another screen" {
  tab = open_with(spaced(120_000, 20_000))
  tab.type("A mark every", "60k")
  tab.click("Live show")
  expect labels(tab) == ["$60,000", "$120,000"]
}

test "in Chromium, the field fits a phone, and the list follows a goal that's left by Tab" {
  tab = open_with(spaced(120_000, 5000))
  tab.resize(360, 740)
  expect not tab.overflows_horizontally(css("html"))
  tab.type("Goal", "240,000")
  tab.press("tab")
  expect tab.is_focused("Even steps") and tab.value("Even steps") == "24" and not has_field(tab)
  tab.press("ctrl+z")
  expect tab.value("Even steps") == "" and tab.value("A mark every") == "5,000"
}

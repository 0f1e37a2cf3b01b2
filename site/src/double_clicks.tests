import json
import test_tabs { BrowserTab, css, open_tab, wait }
import ./rules/design { Design }
import ./rules/presets
import ./rules/samples { hole, star, tee }
import ./steps { open_with, positions, saved_design }

with test_tabs

fn milestone_names(tab: BrowserTab) -> List<Text> {
  saved_design(tab).milestones.map(milestone => Text(milestone.name))
}

test "a double click on a milestone's × removes only that one" {
  tab = open_tab("/")
  tab.double_click("Remove A new playroom")
  expect milestone_names(tab) == ["Two family suites", "The children’s scanner"]
  tab.click("Undo")
  expect saved_design(tab) == presets.sample and tab.is_disabled("Undo")
}

test "a double click on “Delete point” deletes only that one and its twin" {
  tab = open_with(star())
  tab.press_in("Point 2", "enter")
  tab.double_click("Delete point")
  expect positions(tab, 0).size == 6
  tab.click("Undo")
  expect positions(tab, 0).size == 8
}

test "two separate clicks remove two things, and so do two presses of a key" {
  tab = open_with(Design { ..star(), milestones: presets.sample.milestones })
  tab.press_in("Point 2", "enter")
  uses_keys = each(false, true)
  for button in [
    "Delete point",
    "Delete point",
    "Remove A new playroom",
    "Remove Two family suites",
  ] {
    if uses_keys { tab.press_in(button, "enter") } else { tab.click(button) }
  }

  expect positions(tab, 0).size == 4 and milestone_names(tab) == ["The children’s scanner"]
}

// Whatever the second click lands on, by then a different row or the board may be under it.
test "on any button that removes something, a double click does just what a click does" {
  set_time_limit(120s)
  (before, button) = each(
    ("", "Remove A new playroom"),
    ("", "Remove Two family suites"),
    ("", "Remove The children’s scanner"),
    ("Part 1", "Delete part 1"),
    ("Hole 1", "Delete hole 1"),
    ("Point 2", "Delete point"),
    ("Draw my own", "Replace"),
    ("Star", "Replace"),
  )

  (width, height) = each((1400, 900), (800, 600))
  shape = star().shape + [hole(480, 480, 520, 520)]
  design = Design { ..presets.sample, shape }

  // Only a browser with a layout knows what's under the pointer.
  tab = steps.open_in_chromium(design)
  tab.resize(width, height)
  var results = List<Design>()
  for is_double in [false, true] {
    if not before.is_empty() { tab.press_in(before, "enter") }
    if is_double { tab.double_click(button) } else { tab.click(button) }
    results.push(saved_design(tab))
    tab.press("ctrl+z")
    expect saved_design(tab) == design and tab.is_disabled("Undo")
    wait(1s)
  }

  expect results[0] != design and results[1] == results[0]
}

test "a double click on a file's “Replace” doesn't reach a point that's selected" {
  tab = open_with(tee())
  tab.press_in("Point 2", "enter")
  steps.open_file(tab, json.encode(star()))
  expect tab.bounding_box("Replace").overlaps(tab.bounding_box(css("#board")))
  tab.double_click("Replace")
  expect saved_design(tab) == star()
}

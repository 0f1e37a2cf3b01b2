// The keys for Undo and Redo, in the fields that hold the design's values.
import test_tabs { BrowserTab }
import ./rules/design { Design }
import ./rules/presets
import ./rules/samples { spaced }
import ./steps { enter, labels, open_with, saved_design }

with test_tabs

// Only a real browser has an Undo of its own, and asking for a layout moves a test to one.
fn open_in_chromium(design: Design) -> BrowserTab {
  tab = open_with(design)
  expect tab.bounding_box("Goal").width > 0.0
  tab
}

test "Ctrl+Z just after entering a goal brings back the goal and the mark every so much" {
  tab = open_in_chromium(spaced(120_000, 5000))
  enter(tab, "Goal", each("240,000", "240000", "240k"))
  for key in ["ctrl+z", "tab"] {
    tab.press(key)
    expect tab.value("Goal") == "120,000" and labels(tab).last() == "$120,000"
    expect tab.value("A mark every") == "5,000" and saved_design(tab) == spaced(120_000, 5000)
  }

  tab.click("Redo")
  expect tab.value("Goal") == "240,000" and tab.value("Even steps") == "24"
  expect labels(tab).size == 24 and labels(tab).last() == "$240,000"
}

test "Ctrl+Z before Enter takes back the typing, and not the change before it" {
  tab = open_in_chromium(presets.sample)
  tab.click("Blue")
  tab.press_in("Goal", "end")
  tab.press("9")
  expect tab.value("Goal") == "250,0009"
  tab.press("ctrl+z")
  expect tab.value("Goal") == "250,000"
  expect saved_design(tab) == Design { ..presets.sample, paint: :blue }
}

// A preset, "Draw my own" and a file ask before they replace the designer's own work.
import json
import test_tabs { BrowserTab, css, open_tab }
import ./rules/design { Design }
import ./rules/presets { Preset }
import ./steps { choose, design_field, enter, open_with, saved_design, tee }

with test_tabs

const outline_question = "Replace your outline?"
const design_question = "Replace your whole design?"

fn question(tab: BrowserTab) -> Text? { tab.texts(css("dialog h2")).first() }

fn open_file(tab: BrowserTab, design: Design) {
  choose(tab, design_field, "design.json", "application/json", json.encode(design).bytes)
}

test "presets are browsed with a click each, but a changed one is asked about" {
  tab = open_tab("/")
  for button in ["Heart", "Star", "Draw my own", "Paw"] {
    tab.click(button)
    expect question(tab) is none
  }

  tab.press_in("Point 1", "up")
  changed = saved_design(tab)
  expect changed.shape != Preset.paw.shape()
  tab.reload()
  tab.click("Heart")
  expect question(tab) == outline_question
  tab.click("Cancel")
  tab.reload()
  expect saved_design(tab) == changed

  tab.click("Heart")
  tab.click("Replace")
  expect saved_design(tab) == Design { ..changed, shape: Preset.heart.shape() }
  tab.click("Undo")
  expect saved_design(tab) == changed and tab.is_disabled("Undo")
}

test "a file is only asked about if it would replace work, and isn't refused" {
  tab = open_tab("/")
  for _ in 0..2 {
    open_file(tab, tee())
    expect question(tab) is none and saved_design(tab) == tee()
  }

  enter(tab, "Goal", "2000")
  open_file(tab, tee())
  expect question(tab) == design_question
  tab.press("escape")
  expect question(tab) is none and tab.value("Goal") == "2,000"

  choose(tab, design_field, "notes.json", "application/json", "not a design".bytes)
  expect question(tab) is none and tab.has_text(css(".toast"), "isn’t a design")
  expect saved_design(tab) == Design { ..tee(), goal: 2000 }
}

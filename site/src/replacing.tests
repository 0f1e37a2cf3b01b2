// A preset, "Draw my own" and a file ask before they replace the designer's own work.
import json
import test_tabs { BrowserTab, css, open_tab }
import ./rules/design { Design }
import ./rules/presets { Preset, sample }
import ./rules/samples { arch, hole, tee }
import ./steps { enter, open_file, open_with, saved_design }

with test_tabs

const outline_question = "Replace your outline?"
const design_question = "Replace your whole design?"

fn question(tab: BrowserTab) -> Text? { tab.texts(css("dialog h2")).first() }

test "presets are browsed with a click each, but a changed one is asked about" {
  tab = open_tab("/")
  for button in ["Heart", "Star", "Draw my own", "Paw"] {
    tab.click(button)
    expect question(tab) is none
  }

  tab.press_in("Point 1", "up")
  changed = saved_design(tab)
  expect changed.shape != Preset.paw.shape()
  tab.reload()
  tab.click("Heart")
  expect question(tab) == outline_question
  tab.click("Cancel")
  tab.reload()
  expect saved_design(tab) == changed

  tab.click("Heart")
  tab.click("Replace")
  expect saved_design(tab) == Design { ..changed, shape: Preset.heart.shape() }
  tab.click("Undo")
  expect saved_design(tab) == changed and tab.is_disabled("Undo")
}

test "a file is only asked about if it would replace work, and isn't refused" {
  tab = open_tab("/")
  for _ in 0..2 {
    open_file(tab, json.encode(tee()))
    expect question(tab) is none and saved_design(tab) == tee()
  }

  enter(tab, "Goal", "2000")
  open_file(tab, json.encode(tee()))
  expect question(tab) == design_question
  tab.press("escape")
  expect question(tab) is none and tab.value("Goal") == "2,000"

  open_file(tab, "not a design")
  expect question(tab) is none and tab.has_text(css(".toast"), "isn’t a design")
  expect saved_design(tab) == Design { ..tee(), goal: 2000 }
}

// What the designer has done since the first visit.
type Work =
  | nothing
  | chose(Preset)
  | emptied
  | changed_goal
  | changed_paint
  | removed_milestone
  | moved_point
  | sharpened_point
  | removed_hole
  | left_only_a_hole
  | drew_a_tee

fn after(work: Work) -> Design {
  var design = copy sample
  match work {
    :nothing => {}
    :chose(preset) => design.shape = preset.shape()
    :emptied => design.shape = []
    :changed_goal => design.goal += 1
    :changed_paint => design.paint = :blue
    :removed_milestone => _ = design.milestones.pop()
    :moved_point => design.shape[3].points[2].x += 1
    :sharpened_point => design.shape[0].points[0].is_corner = true
    :removed_hole => _ = design.shape.pop()
    :left_only_a_hole => design.shape = [hole(100, 100, 200, 200)]
    :drew_a_tee => design = tee()
  }

  design
}

type Replacement = preset(Preset) | blank | other_file | same_file
type Answer = accept | cancel | escape

table expected_question(work: Work, replacement: Replacement) -> Str? {
  _                                  | :same_file     => none
  :nothing or :chose(:bear)          | :other_file    => none
  _                                  | :other_file    => design_question
  :moved_point or :sharpened_point or :drew_a_tee | _ => outline_question
  :removed_hole or :left_only_a_hole | _              => outline_question
  _                                  | _              => none
}

// Starts the replacement, and returns the design that it would leave.
fn start(tab: BrowserTab, replacement: Replacement) -> Design {
  var wanted = saved_design(tab)
  match replacement {
    :preset(preset) => {
      wanted.shape = preset.shape()
      tab.click(preset.label)
    }
    :blank => {
      wanted.shape = []
      tab.click("Draw my own")
    }
    :other_file => {
      wanted = arch()
      open_file(tab, json.encode(wanted))
    }
    :same_file => open_file(tab, json.encode(wanted))
  }

  wanted
}

fn give(tab: BrowserTab, answer: Answer) {
  match answer {
    :accept => tab.click("Replace")
    :cancel => tab.click("Cancel")
    :escape => tab.press("escape")
  }
}

test "any of the designer's own work is asked about, and nothing else is" {
  set_time_limit(120s)
  work = each(
    Work.nothing,
    :chose(:bear),
    :chose(:thermometer),
    :emptied,
    :changed_goal,
    :changed_paint,
    :removed_milestone,
    :moved_point,
    :sharpened_point,
    :removed_hole,
    :left_only_a_hole,
    :drew_a_tee,
  )

  replacement = each(Replacement.preset(:bear), :preset(:star), :blank, :other_file, :same_file)
  before = after(work)
  tab = open_with(before)
  wanted = start(tab, replacement)
  expect question(tab) == expected_question(work, replacement)
  if question(tab) is not none {
    expect saved_design(tab) == before
    give(tab, :accept)
  }

  expect saved_design(tab) == wanted
  if wanted != before { tab.click("Undo") }
  expect saved_design(tab) == before and tab.is_disabled("Undo")
}

test "an outline that was drawn in another tab is asked about" {
  tab = open_tab("/")
  open_file(open_tab("/"), json.encode(tee()))
  tab.click("Heart")
  expect question(tab) == outline_question and saved_design(tab) == tee()
}

test "saying no changes nothing, whatever was pressed while the page asked" {
  set_time_limit(120s)
  tab = open_with(tee())
  for goal in ["2000", "3000"] { enter(tab, "Goal", goal) }
  tab.click("Undo")
  tab.click(each("Part 2", "Cut a hole"))
  before = tab.screen()

  _ = start(tab, each(Replacement.preset(:star), :blank, :other_file))
  expect question(tab) is not none
  for key in ["delete", "ctrl+z", "ctrl+y", "ctrl+y", "backspace"] {
    tab.press(key)
    expect saved_design(tab) == Design { ..tee(), goal: 2000 }
  }

  give(tab, each(Answer.cancel, :escape))
  expect tab.screen() == before
  for (button, goal) in [("Redo", 3000), ("Undo", 2000), ("Undo", 1000)] {
    tab.click(button)
    expect saved_design(tab) == Design { ..tee(), goal }
  }

  expect tab.is_disabled("Undo")
}

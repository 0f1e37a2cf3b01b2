import test_tabs { css, open_tab }
import ./rules/design { Design }
import ./rules/samples { arch, box, hole, tee }
import ./steps { add_milestone, enter, labels, mark_ys, open_with, paint_y }

with test_tabs

test "marks and paint are drawn by area" {
  tab = open_with(tee())
  expect labels(tab) == ["$250", "$500", "$750", "$1,000"]
  expect mark_ys(tab) == ["300", "233.33", "166.66", "100"]

  tab.type("Try a total", "25")
  expect paint_y(tab) == "600"
  expect tab.texts(css(".trial dd")) == ["$125", "12.5%", "12.5%", "37.5%"]
}

test "the share of the picture is measured, and isn't just the share of the money" {
  // This is one row tall, so its 100 levels can't match every amount.
  tab = open_with(Design { shape: [box(0, 0, 900, 1)], goal: 1000 })
  tab.type("Try a total", "25")
  expect tab.texts(css(".trial dd")) == ["$125", "12.5%", "13.0%", "13.0%"]
}

test "on every screen, the paint and the marks are trimmed to the parts, and covered by the holes" {
  tab = open_with(arch())
  screen = each("Design", "Live show", "Painting guide")
  tab.click(screen)
  expect tab.count(css("mask#parts > path")) == 1
  expect tab.attribute(css("mask#parts > path"), "d") == "M300 100L700 100L700 900L300 900Z"
  expect tab.attribute(css(".figure > .hole:last-child"), "d")
    == "M400 500L600 500L600 950L400 950Z"

  trimmed = `.figure > [mask="url(#parts)"] >`
  if screen == "Painting guide" {
    expect tab.count(css("{trimmed} rect.band")) == 6
  } else {
    expect tab.count(css("{trimmed} rect.paint")) == 1
    for i, y in ["700", "500", "400", "300", "200", "100"] {
      line = css("{trimmed} line.mark:nth-of-type({i + 1})")
      expect ["x1", "y1", "x2", "y2"].map(name => tab.attribute(line, name) else "").join(" ")
        == "0 {y} 1000 {y}"
    }
  }
}

test "the labels follow the goal, the steps and the currency" {
  tab = open_with(tee())
  enter(tab, "Goal", "10k")
  tab.type("Even steps", "3 × about $3,333")
  tab.type("Currency", "€ Euros")
  expect labels(tab) == ["€3,333", "€6,666", "€10,000"]
  expect tab.value("Goal") == "10,000"
}

test "a goal that can't be used is put back" {
  tab = open_with(tee())
  enter(tab, "Goal", each("0", "", "12.50", "lots", "2000m"))
  expect tab.value("Goal") == "1,000" and tab.is_disabled("Undo")
  expect tab.has_text(css(".toast"), "Enter a whole amount")
}

test "a milestone is added, edited and removed" {
  tab = open_with(tee())
  add_milestone(tab, "900", "Roof")
  add_milestone(tab, "$125", "Door")
  expect labels(tab) == ["$125 Door", "$250", "$500", "$750", "$900 Roof", "$1,000"]
  expect mark_ys(tab)[0] == "600"

  enter(tab, "Amount for Door", "500")
  enter(tab, "Name of milestone 1", "Gate")
  tab.click("Remove Roof")
  expect labels(tab) == ["$250", "$500 Gate", "$750", "$1,000"]
}

test "a milestone's blank name is put back, with no notice and nothing to undo" {
  tab = open_tab("/")
  enter(tab, "Name of milestone 1", "")
  expect tab.value("Name of milestone 1") == "A new playroom"
  expect tab.count(css(".toast")) == 0 and tab.is_disabled("Undo")
}

test "a blank title stays blank, and is “Our fundraiser” wherever it's shown" {
  tab = open_tab("/")
  enter(tab, "Title", "")
  expect tab.value("Title") == ""
  tab.click("Painting guide")
  expect tab.texts(css(".paper h2"))[0] == "Our fundraiser"
  tab.click("Full-size template")
  expect tab.texts(css(".map-page h2")) == ["Our fundraiser"]
  expect tab.texts(css("#shown-sheet .title")) == ["Our fundraiser · 200.0 cm tall"]
  tab.click("Live show")
  expect tab.texts(css(".scoreboard h2")) == ["Our fundraiser"]
}

test "a milestone with a new amount keeps its place in the list, and moves on the gauge" {
  tab = open_tab("/")
  enter(tab, "Amount for A new playroom", "240k")
  expect tab.value("Name of milestone 1") == "A new playroom"
  expect tab.texts(css(".label.milestone")).last() == "$240,000 A new playroom"

  tab.click("Painting guide")
  expect tab.has_text(css(".total"), "In all: 13 bands, worth $250,000,")
  expect ["Band", "From", "Paint at", "Milestone"].map(heading => steps.column(tab, heading)[11])
    == ["12", "$225,000", "$240,000", "A new playroom"]
}

test "a crowded label moves, and its leader starts at the mark" {
  tab = open_with(tee())
  add_milestone(tab, "253", "Roof")
  expect mark_ys(tab)[..2] == ["300", "299.2"]
  expect tab.attribute(css(".label.milestone text"), "y") == "281.6"
  expect tab.attribute(css(".label.milestone .leader"), "d") == "M950 299.2H1000L1040 281.6H1055"
}

test "a mark across two legs has its leader start at the right one" {
  tab = open_with(arch())
  expect tab.attribute(css(".label:nth-of-type(1) .leader"), "d") == "M700 700H1000L1040 700H1055"
}

test "a leader is drawn over a hole that bites into the right side" {
  shape = [box(100, 100, 700, 900), hole(300, 300, 900, 700)]
  tab = open_with(Design { ..tee(), shape, steps: 2 })
  tab.click(each("Design", "Live show"))
  expect tab.count(css(`.leader[d^="M300 500H1000"]`)) == 1
  expect tab.count(css(".figure ~ * .leader")) == 2
}

test "a half-filled milestone says what's missing, and keeps the rest" {
  tab = open_with(tee())
  add_milestone(tab, "", "Roof")
  expect tab.has_text(css("form [role=alert]"), "Enter a whole amount")
  expect tab.value("New milestone’s name") == "Roof"
  add_milestone(tab, "40", " ")
  expect tab.is_visible("Give the milestone a name.") and labels(tab).size == 4
}

test "a milestone that's half typed outlasts a look at the guide" {
  tab = open_with(tee())
  tab.type("New milestone’s name", "A roof for the playroom")
  tab.click("Painting guide")
  tab.click("Design")
  expect tab.value("New milestone’s name") == "A roof for the playroom"
}

test "a milestone past the goal waits until the goal is raised" {
  tab = open_with(tee())
  add_milestone(tab, "1,500", "Pool")
  expect tab.is_visible("This is past the goal, so it has no mark.") and labels(tab).size == 4
  enter(tab, "Goal", "2000")
  expect labels(tab) == ["$500", "$1,000", "$1,500 Pool", "$2,000"]
  expect not tab.is_visible("This is past the goal, so it has no mark.")
}

test "the list of milestones fills up" {
  tab = open_with(tee())
  for amount in 1..=12 { add_milestone(tab, "{amount}", "Brick {amount}") }
  expect tab.is_visible("A gauge has room for 12 milestones.") and labels(tab).size == 16
}

test "changes are undone, redone and kept after a reload" {
  tab = open_with(tee())
  enter(tab, "Goal", "2000")
  tab.click("Heart")
  tab.click("Replace")
  tab.press("ctrl+z")
  expect mark_ys(tab)[0] == "300" and tab.value("Goal") == "2,000"
  tab.click("Undo")
  expect tab.value("Goal") == "1,000" and tab.is_disabled("Undo")
  tab.click("Redo")
  tab.reload()
  expect mark_ys(tab)[0] == "300" and tab.value("Goal") == "2,000"
}

test "two tabs share a design, and neither undoes the other's work" {
  first = open_with(tee())
  second = open_tab("/")
  enter(first, "Goal", "2000")
  add_milestone(second, "100", "Door")
  expect labels(first) == ["$100 Door", "$500", "$1,000", "$1,500", "$2,000"]
  expect first.is_disabled("Undo")
}

test "the design can still be changed when storage is full" {
  tab = open_with(tee())
  tab.set_storage_full(true)
  enter(tab, "Goal", "2000")
  expect labels(tab).last() == "$2,000"
}

import test_tabs { css, open_tab }
import ./rules/design { Design, Milestone }
import ./rules/samples { tee }
import ./steps

with test_tabs

test "the first screen shows half the money coloring half a teddy bear" {
  tab = open_tab("/")
  expect tab.texts(css(".trial dd"))[..3] == ["$125,000", "50.0%", "50.0%"]
  expect tab.texts(css(".label.milestone"))
    == ["$60,000 A new playroom", "$130,000 Two family suites", "$210,000 The children’s scanner"]
}

test "every preset fills in step with the money" {
  tab = open_tab("/")
  for preset in ["Heart", "Star", "Paw", "House", "Trophy", "Tree", "Thermometer", "Teddy bear"] {
    tab.click(preset)
    tab.type("Try a total", "47")
    expect tab.texts(css(".trial dd"))[..3] == ["$58,750", "23.5%", "23.5%"]
  }
}

test "each screen fits a phone, where milestones are starred" {
  tab = open_tab("/")
  tab.resize(360, 740)
  expect tab.texts(css(".label.milestone"))[0] == "$60,000 ★"
  for screen in ["Design", "Painting guide", "Live show"] {
    tab.click(screen)
    expect not tab.overflows_horizontally(css("html"))
  }
}

test "a finger lands in the right place on a phone" {
  tab = steps.open_with(tee())
  tab.resize(390, 800)
  tab.finger_down(css("#board"), 550.0, 900.0)
  tab.finger_move(css("#board"), 650.0, 800.0)
  tab.finger_up()
  expect steps.positions(tab, 0)[2] == (650, 800)
}

test "the most labels that there can be neither overlap nor leave the picture" {
  milestones =
    List.filled_by(12, i => Milestone { amount: 500_000_001 + i, name: "Wide MW ".repeat(5) })
  tab = steps.open_with(Design { ..tee(), goal: 1_000_000_000, steps: 24, milestones })
  tab.resize(each(390, 1280), 800)
  board = tab.bounding_box(css("#board"))
  boxes = tab.bounding_boxes(css(".label text"))
  expect boxes.size == 36
  for i, box in boxes {
    expect box.y >= board.y and box.x + box.width <= board.x + board.width
    expect i == 0 or not box.overlaps(boxes[i - 1])
  }
}

test "what's typed in any field is still there after a visit to another screen" {
  (home, field) = each(
    ("Design", "Goal"),
    ("Design", "Title"),
    ("Design", "Amount for A new playroom"),
    ("Design", "Name of milestone 1"),
    ("Design", "New milestone’s amount"),
    ("Design", "New milestone’s name"),
    ("Design", "Height on the wall"),
    ("Design", "A large gift is"),
    ("Design", "It barely shows under"),
    ("Live show", "Gift"),
  )

  tab = open_tab("/")
  tab.click(home)
  tab.type(field, "75")
  tab.click("Painting guide")
  tab.click(home)
  expect tab.value(field) == "75"
}

test "random use doesn't break the page" {
  set_time_limit(120s)
  open_tab("/").run_random_steps(80)
}

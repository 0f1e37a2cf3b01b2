// The keys for Undo and Redo, in the fields that hold the design's values. Only a real browser has
// an Undo of its own, so these run in Chromium.
import test_tabs { BrowserTab, css }
import ./rules/design { Design, Milestone }
import ./rules/presets
import ./rules/samples { spaced, tee }
import ./steps { enter, labels, open_in_chromium, saved_design }

with test_tabs

test "Ctrl+Z just after entering a goal brings back the goal and the mark every so much" {
  tab = open_in_chromium(spaced(120_000, 5000))
  enter(tab, "Goal", each("240,000", "240000", "240k"))
  for key in ["ctrl+z", "tab"] {
    tab.press(key)
    expect tab.value("Goal") == "120,000" and labels(tab).last() == "$120,000"
    expect tab.value("A mark every") == "5,000" and saved_design(tab) == spaced(120_000, 5000)
  }

  tab.click("Redo")
  expect tab.value("Goal") == "240,000" and tab.value("Even steps") == "24"
  expect labels(tab).size == 24 and labels(tab).last() == "$240,000"
}

test "Ctrl+Z before Enter takes back the typing, and not the change before it" {
  tab = open_in_chromium(presets.sample)
  tab.click("Blue")
  tab.press_in("Goal", "end")
  if each("key", "paste") == "key" { tab.press("9") } else { tab.paste("Goal", "9") }
  expect tab.value("Goal") == "250,0009"
  tab.press("ctrl+z")
  expect tab.value("Goal") == "250,000"
  expect saved_design(tab) == Design { ..presets.sample, paint: :blue }
}

// Each field, with an entry that changes it.
const fields = [
  ("Goal", "90k"),
  ("A mark every", "30000"),
  ("Title", "Gala 2"),
  ("Amount for Roof", "700"),
  ("Name of milestone 1", "Roof 2"),
  ("Height on the wall", "120"),
  ("A large gift is", "2k"),
  ("It barely shows under", "2"),
]

fn furnished() -> Design {
  Design { ..spaced(120_000, 20_000), milestones: [Milestone { amount: 500, name: "Roof" }] }
}

// What the fields would say if they showed a design. Its height is whole centimeters.
fn wording_of(design: Design) -> List<Text> {
  [
    design.goal.with_commas(),
    (design.spacing else 0).with_commas(),
    design.title,
    design.milestones[0].amount.with_commas(),
    design.milestones[0].name,
    "{design.height / 1000}",
    design.large_gift.with_commas(),
    "{F64(design.least_rise) / 1000.0}",
  ]
}

fn is_in_force(tab: BrowserTab, design: Design) -> Bool {
  shown = fields.map(((name, _)) => {
    tab.value(if name == "Amount for Roof" { css("#milestones .input input") } else { name })
  })

  saved_design(tab) == design and shown == wording_of(design)
}

test "in any field with nothing typed, the keys do what the buttons do" {
  set_time_limit(120s)
  (field, entry) = each(fields)
  tab = open_in_chromium(furnished())
  tab.click("Blue")
  painted = saved_design(tab)
  enter(tab, field, entry)
  entered = saved_design(tab)
  expect entered != painted
  for (key, design) in [
    ("ctrl+z", painted),
    ("ctrl+z", furnished()),
    ("ctrl+z", furnished()),
    ("ctrl+shift+z", painted),
    ("ctrl+y", entered),
    ("tab", entered),
    ("shift+tab", entered),
    ("ctrl+z", painted),
    ("tab", painted),
  ] {
    tab.press(key)
    expect is_in_force(tab, design)
  }
}

test "in any field with typing that isn't entered, the keys act on that alone" {
  set_time_limit(120s)
  (field, entry) = each(fields)
  tab = open_in_chromium(furnished())

  // The browser has earlier typing to undo, in this field and another, and the design has a Redo.
  enter(tab, "Title", "Fair")
  enter(tab, field, entry)
  entered = saved_design(tab)
  tab.click("Blue")
  tab.click("Undo")
  tab.press_in(field, "home")
  tab.press("1")
  typed = tab.value(field)
  for _ in 0..3 {
    tab.press("ctrl+z")
    expect is_in_force(tab, entered) and tab.is_focused(field)
  }

  for key in ["ctrl+shift+z", "ctrl+y"] {
    tab.press(key)
    expect tab.value(field) == typed and saved_design(tab) == entered
  }

  tab.press("enter")
  expect saved_design(tab) != entered and is_in_force(tab, saved_design(tab))
  tab.press("ctrl+z")
  expect is_in_force(tab, entered)
}

test "the browser's own Undo, from anywhere else, leaves the fields showing what's in force" {
  tab = open_in_chromium(furnished())
  enter(tab, "Title", "Fair")
  enter(tab, "Goal", "90,000")
  entered = saved_design(tab)
  tab.type("New milestone’s name", "Door")
  for _ in 0..4 {
    tab.press("ctrl+z")
    expect is_in_force(tab, entered)
  }

  expect tab.value("New milestone’s name") == ""
}

test "an entry that's refused gets one notice, and the keys then go to the design" {
  tab = open_in_chromium(furnished())
  tab.click("Blue")
  tab.type("Goal", "lots")
  tab.press(each("enter", "tab"))
  expect tab.count(css(".toast")) == 1
  tab.press_in("Goal", "ctrl+z")
  expect is_in_force(tab, furnished())
}

test "typing that's left by a drag on the board is entered, and the drag goes on" {
  tab = open_in_chromium(tee())
  tab.type("Goal", "2000")
  for key in each(List<Text>(), ["ctrl+z", "ctrl+y"]) { tab.press(key) }
  steps.drag(tab, (550.0, 900.0), (650.0, 900.0))
  expect saved_design(tab).goal == 2000 and steps.positions(tab, 0)[2] == (650, 900)
}

test "typing that Redo has put back is refused like any other" {
  tab = open_in_chromium(furnished())
  typed = each("", "lots")
  tab.type("Goal", typed)
  for key in ["ctrl+z", "ctrl+y"] { tab.press(key) }
  expect tab.value("Goal") == typed
  tab.press("enter")
  expect tab.count(css(".toast")) == 1 and is_in_force(tab, furnished())
}

test "Ctrl+Z changes nothing in the painting guide or the live show" {
  tab = open_in_chromium(presets.sample)
  enter(tab, "Amount for A new playroom", "240k")
  entered = saved_design(tab)
  for screen in ["Painting guide", "Live show"] {
    tab.click(screen)
    before = tab.screen()
    tab.press("ctrl+z")
    expect tab.screen() == before and saved_design(tab) == entered
  }

  tab.click("Design")
  tab.press("ctrl+z")
  expect tab.value("Amount for A new playroom") == "60,000"
}

test "Ctrl+Z in the field for a mark every so much takes it away, and Ctrl+Y brings it back" {
  tab = open_in_chromium(presets.sample)
  tab.type("Even steps", "A mark every…")
  tab.focus("A mark every")
  expect tab.value("A mark every") == "25,000"
  tab.press("ctrl+z")
  expect tab.count(css(".spacing")) == 0 and tab.value("Even steps") == "10"
  expect tab.is_disabled("Undo")
  tab.press("ctrl+y")
  expect tab.count(css(".spacing")) == 1 and tab.value("A mark every") == "25,000"
}

import test_tabs { css, open_tab }
import ./rules/design { Design }
import ./rules/samples { box, hole, polygon, tee }
import ./rules/shape { Coordinate, Point, oval }
import ./steps { enter, mark_ys, open_with, positions, pull, saved_design }

with test_tabs

test "dragging a point moves the marks as it goes, and is one step for Undo" {
  tab = open_with(tee())
  pull(tab, (550.0, 900.0), (600.0, 900.0))
  tab.point_at(css("#board"), 650.0, 900.0)

  // The stem is now a trapezoid with 120,000 of the area, and 75,000 of that lies below y = 600.
  expect mark_ys(tab)[0] == "600"
  expect saved_design(tab) == tee()
  tab.pointer_up()
  expect positions(tab, 0) == [(450, 300), (550, 300), (650, 900), (350, 900)]
  tab.click("Undo")
  expect saved_design(tab) == tee() and tab.is_disabled("Undo")
}

test "with the mirror off, only one side moves" {
  tab = open_with(tee())
  tab.click("Mirror")
  steps.drag(tab, (550.0, 900.0), (650.0, 900.0))
  expect positions(tab, 0) == [(450, 300), (550, 300), (650, 900), (450, 900)]
}

test "pulling an edge adds a point there, and clicking it doesn't" {
  tab = open_with(tee())
  steps.drag(tab, (550.0, 600.0), (551.0, 600.0))
  expect tab.is_disabled("Undo")
  steps.drag(tab, (550.0, 600.0), (700.0, 600.0))
  expect positions(tab, 0)
    == [(450, 300), (550, 300), (700, 600), (550, 900), (450, 900), (300, 600)]
}

test "a hole takes area away only while it's over a part" {
  shape = [box(100, 100, 500, 900), hole(700, 500, 900, 900)]
  tab = open_with(Design { ..tee(), shape, steps: 3, goal: 900 })
  expect mark_ys(tab) == ["633.33", "366.66", "100"]
  steps.drag(tab, (800.0, 700.0), (300.0, 700.0))
  expect mark_ys(tab) == ["500", "300", "100"]

  // It's drawn last, over the paint.
  expect tab.attribute(css(".figure > .hole:last-child"), "d")
    == "M200 500L400 500L400 900L200 900Z"
}

test "the corner handle resizes a part" {
  tab = open_with(tee())
  steps.drag(tab, (572.0, 922.0), (622.0, 922.0))
  expect saved_design(tab).shape[0] == box(400, 300, 600, 900)
}

test "an interrupted drag leaves nothing behind" {
  tab = open_with(tee())
  enter(tab, "Goal", "2000")
  pull(tab, (550.0, 900.0), (650.0, 900.0))
  tab.press(each("escape", "ctrl+z"))
  tab.point_at(css("#board"), 700.0, 900.0)
  tab.pointer_up()
  expect mark_ys(tab)[0] == "300" and saved_design(tab).shape == tee().shape
}

test "an arrow key on a point that a drag has only just added does no harm" {
  tab = open_with(tee())
  pull(tab, (550.0, 600.0), (700.0, 600.0))
  tab.press_in("Point 6", "right")
  tab.pointer_up()
  expect positions(tab, 0)
    == [(450, 300), (550, 300), (700, 600), (550, 900), (450, 900), (300, 600)]
}

test "no edit of a point or a part gets in the way of a drag" {
  set_time_limit(120s)
  (control, key) = each(
    ("Point 3", "right"),
    ("Point 3", "delete"),
    ("Part 2", "up"),
    ("Resize", "down"),
    ("Make smooth", "enter"),
    ("Add point", "enter"),
    ("Delete point", "enter"),
  )

  tab = open_with(tee())
  pull(tab, (550.0, 600.0), (650.0, 600.0))
  tab.press_in(control, key)
  tab.point_at(css("#board"), 700.0, 600.0)
  tab.pointer_up()
  stem = polygon([(450, 300), (550, 300), (700, 600), (550, 900), (450, 900), (300, 600)])
  expect saved_design(tab).shape == [stem, tee().shape[1]]
}

test "a drag doesn't write over another tab's new shape" {
  tab = open_with(tee())
  other = open_tab("/")
  pull(tab, (550.0, 900.0), (650.0, 900.0))
  other.click("Star")
  other.click("Replace")
  tab.point_at(css("#board"), 700.0, 900.0)
  tab.pointer_up()
  expect saved_design(tab).shape.size == 1
}

test "a second finger is ignored, and a canceled touch is undone" {
  tab = open_with(tee())
  tab.finger_down(css("#board"), 550.0, 900.0)
  tab.finger_move(css("#board"), 650.0, 900.0)
  tab.finger_down(css("#board"), 200.0, 200.0, finger: 2)
  tab.finger_move(css("#board"), 200.0, 400.0, finger: 2)
  tab.finger_up(finger: 2)
  expect mark_ys(tab)[0] == "600" and saved_design(tab) == tee()
  tab.cancel_touch()
  expect mark_ys(tab)[0] == "300" and saved_design(tab) == tee()
}

test "the board can be edited with the keys alone" {
  tab = open_with(tee())
  tab.press_in("Part 2", "shift+up")
  expect saved_design(tab).shape[1] == box(50, 75, 950, 275)
  tab.press_in("Point 1", "right")
  expect positions(tab, 1)[..2] == [(55, 75), (945, 75)]
  tab.click("Add point")
  tab.click("Make smooth")
  expect saved_design(tab).shape[1].points[1] == Point { x: 500, y: 75 }
  tab.press("delete")
  expect positions(tab, 1).size == 4
  tab.click("Delete point")
  expect tab.is_visible("An outline needs at least 3 points.")
}

test "an outline of 120 points takes no more, and says why" {
  teeth = List.filled_by(118, i => (Coordinate(8 * i), Coordinate(100 + 50 * (i % 2))))
  full = Design { shape: [polygon(teeth + [(936, 900), (0, 900)])] }
  tab = open_with(full)
  tab.press_in("Point 1", "enter")
  tab.click("Add point")
  expect tab.is_visible("An outline can have up to 120 points.")
  expect saved_design(tab) == full and positions(tab, 0).size == 120
}

test "a double click turns a corner smooth" {
  tab = open_with(tee())
  tab.double_click("Point 3")
  expect tab.is_disabled("Zoom out")
  expect saved_design(tab).shape[0].points.map(point => point.is_corner)
    == [true, true, false, false]
}

test "dragging still lands in the right place once zoomed in" {
  tab = open_with(tee())
  tab.click("Zoom in")
  test_tabs.wait(1s)
  steps.drag(tab, (550.0, 300.0), (700.0, 400.0))
  expect positions(tab, 0)[..2] == [(300, 400), (700, 400)]
}

test "Backspace in a field doesn't delete a part" {
  tab = open_with(tee())
  tab.press_in("Title", "backspace")
  expect saved_design(tab).shape.size == 2
  tab.click("Delete part 1")
  expect mark_ys(tab) == ["250", "200", "150", "100"]
}

test "Delete acts on what has the focus, and not on what was selected before" {
  tab = open_with(tee())
  tab.press_in("Part 2", "delete")
  expect saved_design(tab).shape == [box(450, 300, 550, 900)]
}

test "holding Delete on one part leaves the others" {
  tab = open_with(tee())
  tab.focus("Part 1")
  tab.key_down("delete")
  tab.key_repeat("delete")
  tab.key_up("delete")
  expect saved_design(tab).shape == [box(50, 100, 950, 300)]
}

test "wherever the focus is, one Undo takes back all that a held key did" {
  set_time_limit(120s)
  key = each("delete", "backspace", "up")
  target = each("Part 1", "Hole 1", "Point 2", "Resize", "Mirror")
  design = Design {
    ..tee(),
    shape: [oval(500, 600, 200, 200), hole(450, 550, 550, 650)] + tee().shape,
  }

  tab = open_with(design)
  tab.press_in("Point 2", "enter")
  tab.focus(target)
  tab.key_down(key)
  for _ in 0..3 { tab.key_repeat(key) }
  tab.key_up(key)

  // The arrows only act on a handle.
  expect (saved_design(tab) == design) == (key == "up" and target == "Mirror")
  tab.press("ctrl+z")
  expect saved_design(tab) == design
}

test "a clicked point takes the arrow keys, and a held key is one step for Undo" {
  tab = open_with(tee())
  steps.drag(tab, (550.0, 900.0), (550.0, 900.0))
  expect tab.has_text(css(".hint"), "Arrow keys nudge")
  tab.key_down("right")
  tab.key_repeat("right")
  tab.key_up("right")
  expect positions(tab, 0)[2] == (560, 900)
  tab.click("Undo")
  expect saved_design(tab) == tee()
}

test "a part that's dropped near the mirror snaps to it" {
  tab = open_with(tee())
  steps.drag(tab, (500.0, 600.0), (506.0, 650.0))
  expect saved_design(tab).shape[0] == box(450, 350, 550, 950)
}

test "a part that's just off the mirror can be put on it with the keys" {
  tab = open_with(Design { ..tee(), shape: [box(452, 300, 552, 900)] })
  for _ in 0..2 { tab.press_in("Part 1", "alt+left") }
  expect saved_design(tab).shape == [box(450, 300, 550, 900)]
}

test "wherever a drag puts a handle, the keys can too" {
  set_time_limit(120s)
  (handle, x, y) =
    each(("Part 1", 480.0, 600.0), ("Point 3", 550.0, 900.0), ("Resize", 572.0, 922.0))
  (across, down, sign) = each(("right", "down", 1.0), ("left", "up", -1.0))
  dragged = open_with(tee())
  steps.drag(dragged, (x, y), (x + 32.0 * sign, y + 11.0 * sign))
  wanted = saved_design(dragged)
  dragged.close()

  tab = open_with(tee())
  for key in [
    "shift+{across}",
    "{across}",
    "alt+{across}",
    "alt+{across}",
    "{down}",
    "{down}",
    "alt+{down}",
  ] {
    tab.press_in(handle, key)
  }

  expect saved_design(tab) == wanted and wanted != tee()
}

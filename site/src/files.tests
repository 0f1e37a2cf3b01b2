import codec
import json
import test_tabs { css, open_blank_tab, open_tab }
import ./rules/samples { tee }
import ./steps { choose, labels, open_file, open_in_chromium, open_with, saved_design }

with test_tabs

const picture_field = css(".sidebar input[type=file]")

test "a saved file opens in another browser, and Undo brings back what was there" {
  first = open_with(tee())
  first.click("Save to a file")
  file = first.downloads()[0]
  expect file.name == "Our telethon.json"

  second = open_tab("/", browser: "other")
  open_file(second, file.body)
  expect saved_design(second) == tee()
  second.click("Undo")
  expect second.value("Title") == "Teddy Bear Telethon"
}

test "a file that isn't a sound design changes nothing" {
  good = json.encode(tee())
  text = each("", `{}`, good.replace(`"goal":1000`, `"goal":0`), good.replace(`"x":450`, `"x":-1`))
  tab = open_with(tee())
  open_file(tab, text)
  expect tab.has_text(css(".toast"), "isn’t a design") and tab.is_disabled("Undo")
}

test "damaged storage falls back on the sample" {
  tab = open_tab("/")
  tab.store(each(:unsent, :local), "design", `{"shape":[{"points":[]}]}`)
  tab.reload()
  expect labels(tab).last() == "$250,000"
}

test "a design that an earlier version kept is opened, and its changes are kept" {
  tab = open_blank_tab()
  tab.store(:local, "design", json.encode(tee()))
  tab.visit("/")
  expect labels(tab).last() == "$1,000"
  steps.enter(tab, "Goal", "2000")
  tab.reload()
  expect labels(tab).last() == "$2,000" and saved_design(tab).shape == tee().shape
}

// A PNG of one red pixel.
const red_dot =
  "iVBORw0KGgoAAAANSUhEUgAAAAEAAAABCAIAAACQd1PeAAAADElEQVR4nGP4z8AAAAMBAQDJ/pLvAAAAAElFTkSuQmCC"

test "a picture is traced over, and put away" {
  tab = open_in_chromium(tee())
  picture = codec.from_base64(red_dot) else panic("it isn't base64")
  choose(tab, picture_field, "logo.png", "image/png", picture)
  steps.drag(tab, (550.0, 900.0), (650.0, 900.0))
  expect tab.count(css(".tracing img[src]")) == 1 and tab.count(css(".toast")) == 0
  expect tab.is_enabled("Undo")
  tab.click("Stop tracing")
  expect tab.count(css(".tracing img")) == 0
}

test "a file that isn't a picture can't be traced" {
  tab = open_in_chromium(tee())
  choose(tab, picture_field, "notes.png", "image/png", "not a picture".bytes)
  expect test_tabs.becomes_true(3s, () => tab.has_text(css(".toast"), "couldn’t be shown"))
  expect tab.is_visible("Trace a picture")
}

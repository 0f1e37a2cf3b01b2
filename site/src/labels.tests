// How a milestone's names share a label with its amount, on the board and in the live show.
import json
import test_tabs { BrowserTab, css }
import ./rules/design { Design, Milestone }
import ./rules/money { Currency }
import ./rules/samples { panel }
import ./steps { open_with }

with test_tabs

const playground = "New playground for the children's ward"
const matching = "Matching gift from Harbor Savings Bank"

fn named_panel() -> Design {
  Design {
    ..panel(),
    milestones: [
      Milestone { amount: 25_000, name: "Roof" },
      Milestone { amount: 50_000, name: playground },
      Milestone { amount: 50_000, name: matching },
      Milestone { amount: 70_000, name: playground },
    ],
  }
}

// A font size, in tenths of the board's units.
fn size_of(tab: BrowserTab, number: Int, part: Str) -> Int {
  size = tab.attribute(css(".label:nth-of-type({number}) {part}"), "font-size")?.to_float()
  ((size else panic("it has no size")) * 10.0).round().to_int_clamped()
}

// The sizes of a label's amount and of its names.
fn sizes(tab: BrowserTab, number: Int) -> (Int, Int) {
  (size_of(tab, number, "text"), size_of(tab, number, ".name"))
}

test "long names shrink and are cut off, and leave their amount as large as the others" {
  tab = open_with(named_panel())
  tab.click(each("Design", "Live show"))
  labels = steps.labels(tab)
  expect labels[4] == "$40,000" and size_of(tab, 5, "text") == 266
  expect sizes(tab, 6) == (266, 160)
  expect labels[5].starts_with("$50,000 New playground") and labels[5].ends_with("…")
  expect labels[2] == "$25,000 Roof" and sizes(tab, 3) == (266, 266)
  expect labels[7] == "$70,000 {playground}" and sizes(tab, 8).0 == 266
}

test "the list, the announcements and the guide keep the whole names" {
  tab = open_with(named_panel())
  expect tab.value("Name of milestone 2") == playground
  expect tab.value("Name of milestone 3") == matching
  tab.click("Painting guide")
  expect steps.column(tab, "Milestone")[5] == "{playground} · {matching}"
  tab.click("Live show")
  steps.enter(tab, "Gift", "50k")
  test_tabs.wait(2s)
  expect tab.texts(css(".landmarks p"))
    == ["Reached: {playground} · {matching}", "$20,000 to go: {playground}"]
}

const name_lengths: List<List<Int>> = [[1], [6], [12], [20], [40], [9, 9], [40, 40, 40, 40, 40]]

// Gives each of the first seven steps names of those lengths.
fn with_names(plain: Design, letters: Str) -> Design {
  var design = copy plain
  for step, lengths in name_lengths {
    for length in lengths {
      name = letters.repeat(length).chars.list()[..length].map(letter => "{letter}").join("")
      design.add_milestone(Milestone { amount: plain.goal / 8 * (step + 1), name })
    }
  }

  design
}

test "no name shrinks its amount, gets too small to read, or leaves the picture" {
  set_time_limit(120s)
  (goal, currency) =
    each((800, Currency.dollar), (8_000_000, Currency.dollar), (800_000_000, Currency.franc))

  plain = Design { ..panel(), goal, currency, steps: 8 }
  tab = open_with(plain)
  is_phone = each(false, true)
  if is_phone { tab.resize(390, 800) }
  tab.click(each("Design", "Live show"))
  alone = List.filled_by(7, i => size_of(tab, i + 1, "text"))
  amounts = tab.bounding_boxes(css(".label .amount"))

  // The panel is 800 wide, and the picture ends 620 to its right, or 440 on a phone.
  part = tab.bounding_box(css(".blank"))
  edge = part.x + part.width * (800.0 + if is_phone { 440.0 } else { 620.0 }) / 800.0

  for letters in ["A roof for the ward. ", "il", "W", "GOQ", "@", "Щж", "—", "😀"] {
    design = with_names(plain, letters)
    tab.store(:unsent, "design", json.encode(design))
    shown = tab.texts(css(".label .name"))
    boxes = tab.bounding_boxes(css(".label.milestone .name"))
    for i in 0..7 {
      (amount_size, names_size) = sizes(tab, i + 1)
      expect amount_size == alone[i] and 6 * amount_size <= 10 * names_size <= 10 * amount_size

      expect boxes[i].x + boxes[i].width <= edge
      expect boxes[i].x + 1.0 >= amounts[i].x + amounts[i].width
        or boxes[i].x + boxes[i].width <= amounts[i].x + 1.0

      names = design.milestones.filter(it => it.amount == goal / 8 * (i + 1)).map(it => it.name)
      if is_phone {
        expect shown[i] == "★"
      } else if shown[i].strip_suffix("…") is some(start) {
        // Names are only cut off once they can shrink no further, and fill much of their room.
        expect names.join(" · ").starts_with(start) and 10 * (names_size - 1) < 6 * amount_size
        expect boxes[i].width > (edge - boxes[i].x) / 2.0
      } else {
        expect shown[i] == names.join(" · ").trim()
      }
    }
  }
}

// How a milestone's names share a label with its amount, on the board and in the live show.
import test_tabs { BrowserTab, css }
import ./rules/design { Design, Milestone }
import ./rules/samples { box }
import ./steps { open_with }

with test_tabs

const playground = "New playground for the children's ward"
const matching = "Matching gift from Harbor Savings Bank"

const post = Design {
  shape: [box(100, 0, 900, 1000)],
  milestones: [
    Milestone { amount: 25_000, name: "Roof" },
    Milestone { amount: 50_000, name: playground },
    Milestone { amount: 50_000, name: matching },
    Milestone { amount: 70_000, name: playground },
  ],
}

// The font sizes of a label's amount and of its names, in tenths of the board's units.
fn sizes(tab: BrowserTab, number: Int) -> (Int, Int) {
  text = ".label:nth-of-type({number}) text"
  [amount, names] = [".amount", ".name"].map(part => {
    size =
      tab.attribute(css("{text} {part}"), "font-size") else tab.attribute(css(text), "font-size")
    ((size?.to_float() else panic("it has no size")) * 10.0).round().to_int_clamped()
  })[..] else panic("a label has two parts")

  (amount, names)
}

test "long names shrink and are cut off, and leave their amount as large as the others" {
  tab = open_with(post)
  tab.click(each("Design", "Live show"))
  labels = steps.labels(tab)
  expect labels[4] == "$40,000" and sizes(tab, 5).0 == 266
  expect sizes(tab, 6) == (266, 160)
  expect labels[5].starts_with("$50,000 New playground") and labels[5].ends_with("…")
  expect labels[2] == "$25,000 Roof" and sizes(tab, 3) == (266, 266)
  expect labels[7] == "$70,000 {playground}" and sizes(tab, 8).0 == 266
}

test "the list, the announcements and the guide keep the whole names" {
  tab = open_with(post)
  expect tab.value("Name of milestone 2") == playground
  expect tab.value("Name of milestone 3") == matching
  tab.click("Painting guide")
  expect tab.texts(css("tbody td:last-child"))[5] == "{playground} · {matching}"
  tab.click("Live show")
  steps.enter(tab, "Gift", "50k")
  test_tabs.wait(2s)
  expect tab.texts(css(".landmarks p"))
    == ["Reached: {playground} · {matching}", "$20,000 to go: {playground}"]
}

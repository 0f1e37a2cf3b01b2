import test_tabs { BrowserTab, css, open_tab, wait }
import ./rules/design { Design, Milestone }
import ./rules/samples { tee }
import ./steps { enter, give, open_with, paint_y, score }

with test_tabs

fn open_show() -> BrowserTab {
  milestones = [Milestone { amount: 125, name: "Door" }, Milestone { amount: 5000, name: "Pool" }]
  tab = open_with(Design { ..tee(), milestones })
  tab.click("Live show")
  tab
}

test "gifts fill the gauge, pass a milestone and overflow the goal" {
  tab = open_show()
  expect score(tab) == ["$0", "0% of $1,000", "$125 to go: Door"] and paint_y(tab) == "900"
  give(tab, "100")
  expect tab.count(css(".confetti")) == 0 and tab.count(css(".label.reached")) == 0
  give(tab, "25")
  expect score(tab) == ["$125", "12% of $1,000", "Reached: Door", "$875 to go: The goal"]
  expect paint_y(tab) == "600" and tab.count(css(".confetti")) == 1
  expect tab.texts(css(".label.reached")) == ["$125 Door"]
  give(tab, "874")
  expect score(tab)[..2] == ["$999", "99% of $1,000"]
  give(tab, "1000m")
  expect score(tab) == ["$1,000,000,999", "100,000,099% of $1,000", "Reached: The goal"]
  expect paint_y(tab) == "100"
}

test "the level only rises while quick gifts pour in, and a milestone among them is cheered" {
  tab = open_show()
  var lowest = 900.0
  for gift in ["300", "5", "195"] {
    enter(tab, "Gift", gift)
    for _ in 0..10 {
      wait(50ms)
      y = paint_y(tab).to_float() else panic("the paint has no level")
      expect y <= lowest
      lowest = y
    }
  }

  wait(2s)
  expect paint_y(tab) == "233.33" and tab.count(css(".confetti")) == 1
}

test "a second press of Enter, or a slip, adds nothing" {
  tab = open_show()
  give(tab, "40")
  tab.press_in("Gift", "enter")
  give(tab, "-5")
  expect score(tab)[0] == "$40" and tab.value("Gift") == "-5"
  expect tab.has_text(css("form [role=alert]"), "Enter a whole amount")
}

test "a gift is taken back, and starting over asks first" {
  tab = open_show()
  give(tab, "40")
  give(tab, "600")
  tab.double_click("Take back $600")
  tab.click("Start over")
  tab.click("Cancel")
  wait(2s)
  expect score(tab)[0] == "$40"
  tab.click("Start over")
  tab.click("Empty it")
  wait(2s)
  expect score(tab)[0] == "$0"
}

test "gifts from two windows add up, and outlast a reload" {
  desk = open_show()
  other = open_tab("/")
  other.click("Live show")
  enter(desk, "Gift", "200")
  enter(other, "Gift", "50")
  other.click("Present")
  wait(2s)
  expect score(other)[0] == "$250" and paint_y(other) == "300"
  desk.reload()
  desk.click("Live show")
  expect score(desk)[0] == "$250"
}

test "gifts are taken back from the last to the first, even after a reload" {
  tab = open_show()
  amounts = ["7", "300", "7", "40", "1", "90"]
  for amount in amounts { enter(tab, "Gift", amount) }
  wait(2s)
  tab.reload()
  tab.click("Live show")
  expect tab.count(css(".confetti")) == 0
  for amount in amounts.reversed() {
    tab.click("Take back ${amount}")
    wait(2s)
  }

  expect score(tab)[0] == "$0"
}

test "gifts that an earlier version listed still count, and can be taken back or cleared" {
  tab = open_show()
  tab.store(:local, "takings", `{"gifts":[100,20]}`)
  give(tab, "3")
  expect score(tab)[0] == "$123"
  for (button, left) in [("Take back $3", "$120"), ("Take back $20", "$100")] {
    tab.click(button)
    wait(2s)
    expect score(tab)[0] == left
  }

  give(tab, "5")
  tab.click("Start over")
  tab.click("Empty it")
  wait(2s)
  tab.reload()
  tab.click("Live show")
  expect score(tab)[0] == "$0"
}

test "the show goes on when storage is full, and says that it isn't saved" {
  tab = open_show()
  give(tab, "100")
  expect not tab.has_text(css("body"), "saved")
  tab.set_storage_full(true)
  give(tab, "20")
  give(tab, "3")
  expect score(tab)[0] == "$123" and tab.has_text(css("body"), "saved")
}

test "presenting hides the controls until Escape" {
  tab = open_show()
  tab.click("Present")
  expect not tab.is_visible("Add gift") and not tab.is_visible("Design")
  tab.press("escape")
  expect tab.is_visible("Add gift") and tab.is_visible("Design")
}

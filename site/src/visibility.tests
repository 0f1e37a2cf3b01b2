import test_tabs { css, open_tab }
import ./rules/design { Design }
import ./rules/samples { box, hole, tee }
import ./steps { enter, open_with, saved_design }

with test_tabs

// On the T, a gift of $10 lifts the level 6 cm in the stem, and 2/3 cm in the bar. At $248 it still
// makes 1.2 cm in the stem and 0.5 cm in the bar, and at $249 just 0.6 cm in each.
test "the wide part is warned about, and striped" {
  tab = open_with(tee())
  expect tab.texts(css(".verdict li span")) == ["$249 to $990", "as little as 0.6 cm"]
  expect tab.attribute(css("rect.faint"), "y") == "100"
  expect tab.attribute(css("rect.faint"), "height") == "202.4"
}

// Each end holds $4,975, and the neck only $50. A gift of $100 lifts the level 0.6 cm in the ends,
// and right through the neck's 1.4 m.
test "a thin neck between two wide parts isn't warned about, or striped" {
  shape = [box(2, 700, 997, 800), box(499, 200, 501, 700), box(2, 100, 997, 200)]
  tab = open_with(Design { shape, goal: 10_000, large_gift: 100 })
  expect tab.texts(css(".verdict li span:first-child")) == ["$0 to $4,875", "$5,025 to $9,900"]
  expect tab.count(css("rect.faint")) == 2
}

// A unit is 3 cm, and a square unit is $3. So a gift of $1,200 lifts the level 3 cm in the post,
// and 1.2 cm in the shelf, which holds the $3,000 after $601,200.
test "a thin shelf is warned about, though it holds very little of the goal" {
  shape = [box(300, 0, 700, 1000), box(0, 498, 1000, 499)]
  tab = open_with(Design { shape, goal: 1_201_800, large_gift: 1200, height: 3_000_000 })
  expect tab.texts(css(".verdict li span")) == ["$601,009 to $603,192", "as little as 1.2 cm"]
}

// The neck is most of the height, but only holds the $3,000 after $606,000.
test "a thin neck isn't striped, though it holds very little of the goal" {
  shape = [box(0, 699, 1000, 800), box(500, 199, 501, 699), box(0, 100, 1000, 199)]
  tab = open_with(Design { shape, goal: 1_203_000, large_gift: 600 })
  expect tab.count(css("rect.faint")) == 2
}

// Each slat is 4 cm tall and holds $20,000, so a gift of $25,000 always paints 5 cm.
const slats = Design {
  shape: [
    box(100, 0, 900, 20),
    box(100, 245, 900, 265),
    box(100, 490, 900, 510),
    box(100, 735, 900, 755),
    box(100, 980, 900, 1000),
  ],
  large_gift: 25_000,
  least_rise: 10_000,
}

test "the bare wall between slats isn't counted as rise" {
  tab = open_with(slats)
  expect tab.texts(css(".verdict li span")) == ["$0 to $75,000", "as little as 5.0 cm"]
  expect tab.is_visible("make it 400 cm tall")
  expect ["y", "height"].map(name => tab.attribute(css("rect.faint"), name) else "")
    == ["0", "1000"]

  // The chart is 30 cm tall, so 5 cm is 9.3 of its 56 units.
  path = tab.attribute(css(".rises path"), "d") else ""
  expect path.split('L').list().all(point => point.ends_with(" 46.7"))

  enter(tab, "It barely shows under", "5")
  expect tab.texts(css(".verdict")) == ["A gift of $25,000 lifts the level by 5.0 cm or more."]
}

test "the painter's heights include the bare wall between slats" {
  tab = steps.open_guide(slats)
  expect tab.texts(css("tbody tr"))[2] == "3 $20,000 $30,000 $10,000 51.0 cm 0.032 m²"
}

test "a hole that cuts right across doesn't part two warnings" {
  shape = [box(100, 0, 900, 1000), hole(0, 400, 1000, 600)]
  tab = open_with(Design { shape, least_rise: 2000 })
  expect tab.texts(css(".verdict li span")) == ["$0 to $99,000", "as little as 1.6 cm"]
  expect tab.is_visible("make it 250 cm tall")
}

test "a neck counts in full, and so does part two warnings" {
  shape = [box(100, 0, 900, 400), box(100, 600, 900, 1000), box(495, 400, 505, 600)]
  tab = open_with(Design { shape, least_rise: 2000 })
  expect tab.texts(css(".verdict li span:first-child")) == ["$0 to $48,847", "$50,153 to $99,000"]
}

test "the first visit's bear has two warnings" {
  expect open_tab("/").texts(css(".verdict li span:first-child"))
    == ["$50,991 to $65,322", "$124,548 to $141,863"]
}

// It's 1.8 m tall, and a gift of $10 lifts the level 0.75 cm in its foot, 3 cm in its stem and
// 0.375 cm in its bowl.
const goblet = Design {
  shape: [box(300, 700, 700, 800), box(450, 300, 550, 700), box(100, 200, 900, 300)],
  goal: 1600,
  large_gift: 10,
  height: 180_000,
}

test "each warning has its own figure and stripes, and the suggested height ends them all" {
  tab = open_with(goblet)
  expect tab.texts(css(".verdict li span"))
    == ["$0 to $393", "as little as 0.7 cm", "$796 to $1,590", "as little as 0.3 cm"]
  for (which, top, height) in [("nth-of-type(2)", "697", "103"), ("last-of-type", "200", "104")] {
    expect tab.attribute(css("rect.faint:{which}"), "y") == top
    expect tab.attribute(css("rect.faint:{which}"), "height") == height
  }

  expect tab.is_visible("make it 720 cm tall")
  tab.type("Measure in", "Inches")
  tab.click("make it 284 in tall")
  expect saved_design(tab).height == 284 * 2540 and tab.count(css(".verdict.clear")) == 1
}

test "a gift that's larger than the goal is only tried on the empty gauge" {
  tab = open_with(Design { ..goblet, large_gift: 5000, height: 10_000, least_rise: 20_000 })
  expect tab.texts(css(".verdict li span")) == ["At $0", "as little as 10.0 cm"]
}

test "the chart dips below the limit where the warning starts" {
  tab = open_with(tee())
  path = tab.attribute(css(".rises path"), "d") else ""

  // The chart is 4.5 cm tall, so 6 cm runs off its top, and 2/3 cm is 8.3 of its 56 units.
  expect path.starts_with("M0 0L") and path.ends_with("L336.6 47.7")
  expect (tab.attribute(css(".rises rect"), "y") else "").starts_with("37.33")
}

test "the suggested height ends the warning, and a little less doesn't" {
  tab = open_with(tee())
  tab.click("make it 452 cm tall")
  expect tab.texts(css(".verdict")) == ["A gift of $10 lifts the level by 1.5 cm or more."]
  expect tab.count(css("rect.faint")) == 0
  enter(tab, "Height on the wall", "449")
  expect tab.texts(css(".verdict li span")) == ["$250 to $990", "as little as 1.4 cm"]
}

test "the warning follows the gift and the limit" {
  tab = open_with(tee())
  enter(tab, "A large gift is", "40")
  expect tab.texts(css(".verdict")) == ["A gift of $40 lifts the level by 2.6 cm or more."]
  enter(tab, "It barely shows under", "30")
  expect tab.texts(css(".verdict li span")) == ["$0 to $960", "as little as 2.6 cm"]
}

test "switching to inches changes no length" {
  tab = open_with(tee())
  tab.type("Measure in", "Inches")
  expect tab.value("Height on the wall") == "78.7"
  expect tab.texts(css(".verdict li span")).last() == "as little as 1/4 in"
  tab.type("Measure in", "Centimeters")
  expect saved_design(tab) == tee()
}

test "a height that can't be used is put back" {
  tab = open_with(tee())
  enter(tab, "Height on the wall", each("9.9", "3001", "", "tall", "-200"))
  expect tab.value("Height on the wall") == "200"
  expect tab.has_text(css(".toast"), "Enter from 10.0 to 3000.0 cm")
}

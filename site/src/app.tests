import test_tabs { css, open_tab }

with test_tabs

test "the first screen shows half the money coloring half a teddy bear" {
  tab = open_tab("/")
  expect tab.texts(css(".trial dd"))[..3] == ["$125,000", "50.0%", "50.0%"]
  expect tab.texts(css(".label.milestone"))
    == ["$60,000 A new playroom", "$130,000 Two family suites", "$210,000 The children’s scanner"]
}

test "every preset fills in step with the money" {
  tab = open_tab("/")
  for preset in ["Heart", "Star", "Paw", "House", "Trophy", "Tree", "Thermometer", "Teddy bear"] {
    tab.click(preset)
    tab.type("Try a total", "47")
    expect tab.texts(css(".trial dd"))[..3] == ["$58,750", "23.5%", "23.5%"]
  }
}

import test_tabs { css, open_tab }

with test_tabs

test "the page opens with the sample room" {
  tab = open_tab("/")
  expect tab.attribute(css(".floor"), "points")
    == "96.0,72.0 384.0,72.0 384.0,276.0 216.0,276.0 216.0,228.0 96.0,228.0"
  expect tab.texts(css(".fixture-name"))
    == ["Sink", "Fireplace", "Door", "Archway", "Fridge", "Range"]
}

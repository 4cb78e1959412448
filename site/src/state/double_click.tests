import test_tabs { css }
import ../steps { open_page, open_touch_page, whereabouts }

with test_tabs

test "a double click on a button adds no outlet to the ruler that takes its place" {
  tab = open_page()
  ruler = tab.bounding_box(css("[data-letter=G] .ruler"))
  tab.click("Set up")
  button = tab.bounding_box("Try it")
  expect button.overlaps(ruler)
  tab.point_at("Try it", button.width / 2.0, max(ruler.y - button.y, 0.0) + 1.0)
  tab.double_click("Try it")
  expect tab.count(css(".ruler")) == 7 and tab.count(css(".outlet")) == 0
}

test "two quick taps on + add two outlets" {
  tab = open_touch_page()
  for _ in 0..2 { tab.tap("Add an outlet to Wall C") }
  expect [1, 2].filter_map(number => whereabouts(tab, number))
    == ["on Wall C, 8 ft from the fireplace", "on Wall C, 4 ft from the fireplace"]
}

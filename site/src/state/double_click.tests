import test_tabs { css }
import ../steps { open_page }

with test_tabs

test "a double click on a button adds no outlet to the ruler that takes its place" {
  tab = open_page()
  ruler = tab.bounding_box(css("[data-letter=G] .ruler"))
  tab.click("Set up")
  button = tab.bounding_box("Try it")
  expect button.overlaps(ruler)
  tab.point_at("Try it", button.width / 2.0, max(ruler.y - button.y, 0.0) + 1.0)
  tab.double_click("Try it")
  expect tab.count(css(".ruler")) == 7 and tab.count(css(".outlet")) == 0
}

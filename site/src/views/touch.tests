// A finger doesn't move the focus when it comes down, as a mouse does.
import test_tabs { css }
import ../steps { open_touch_page, swipe }

with test_tabs

test "a width that's been typed is kept when the floor is tapped" {
  tab = open_touch_page()
  tab.click("Set up")
  swipe(tab, (375, 170), (375, 170))
  tab.type("Width", "84")
  swipe(tab, (280, 170), (280, 170))
  expect tab.attribute(css(".symbol-fireplace .body"), "width") == "84"
}

test "Delete removes the outlet that a finger has just placed" {
  tab = open_touch_page()
  tab.click("Add an outlet to Wall B")
  tab.focus(css(".outlet"))
  swipe(tab, (384, 220), (384, 250))
  tab.press("delete")
  expect tab.texts(css(".peg")) == ["1"]
}

import test_tabs { BrowserTab, css, wait }
import ../rules/rooms { hallway }
import ../rules/sheets { sheet_with }
import ../steps {
  click_plan, load, open_page, open_touch_page, point, saved_sheet, swipe, whereabouts,
}

with test_tabs

test "a double click on a button adds no outlet to the ruler that takes its place" {
  tab = open_page()
  ruler = tab.bounding_box(css("[data-letter=G] .ruler"))
  tab.click("Set up")
  button = tab.bounding_box("Try it")
  expect button.overlaps(ruler)
  tab.point_at("Try it", button.width / 2.0, max(ruler.y - button.y, 0.0) + 1.0)
  tab.double_click("Try it")
  expect tab.count(css(".ruler")) == 7 and tab.count(css(".outlet")) == 0
}

test "a double click on Draw a room only opens the sheet" {
  tab = open_page()
  tab.click("Set up")
  tab.double_click("Draw a room")
  expect tab.is_visible("Click where the first corner goes. Each square is a foot.")
  expect tab.count(css(".first-corner")) == 0

  // A later click in the very same place is meant.
  wait(1s)
  tab.pointer_down()
  tab.pointer_up()
  expect tab.count(css(".first-corner")) == 1
}

// These are just outside the sample's right wall, near its countertop's front edge, and on a
// ruler's figures. No outlet is drawn under the pointer there.
fn aim(tab: BrowserTab, target: Int) -> Text {
  if target < 2 {
    (x, y) = [(390, 100), (120, 95)][target]
    point(tab, x, y)
    return css(".blueprint")
  }

  tab.point_at(css("[data-letter=C] .ruler"), 100.0, 38.0)
  css("[data-letter=C] .ruler")
}

test "a double click adds one outlet, and a later click there chooses it" {
  tab = open_page()
  target = each(0..3)
  tab.double_click(aim(tab, target))
  expect tab.count(css(".outlet")) == 1
  tab.press("escape")
  expect tab.count(css(".outlet.chosen")) == 0
  wait(2s)
  _ = aim(tab, target)
  tab.pointer_down()
  tab.pointer_up()
  expect tab.count(css(".outlet")) == 1 and tab.count(css(".outlet.chosen")) == 1
}

// The second half lands a few inches along the wall, and clear of the first one's outlet.
test "a double click whose pointer slips adds one outlet too, but two slow clicks add two" {
  tab = open_page()
  (pause, outlets) = each((200ms, 1), (2s, 2))
  click_plan(tab, 394, 100)
  wait(pause)
  click_plan(tab, 394, 102)
  expect tab.count(css(".outlet")) == outlets
}

test "on a phone, a double tap adds one outlet, but quick taps across a hallway add two" {
  tab = open_touch_page()
  tab.resize(390, 800)
  load(tab, sheet_with(hallway(), []))
  (first, second, places): ((Int, Int), (Int, Int), List<Int>) =
    each(((100, -20), (118, -20), [100]), ((100, 0), (100, 36), [100, 800]))
  swipe(tab, first, first)
  swipe(tab, second, second)
  expect saved_sheet(tab).places() == places
}

test "a quick second click is meant, if a key has let go of the first one's outlet" {
  tab = open_page()
  (key, places): (Text, List<Int>) =
    each(("escape", [316, 318]), ("delete", [318]), ("ctrl+z", [318]))
  click_plan(tab, 394, 100)
  tab.press(key)
  click_plan(tab, 394, 102)
  expect saved_sheet(tab).places() == places
}

test "a double click on + adds one outlet" {
  tab = open_page()
  tab.double_click("Add an outlet to Wall C")
  expect saved_sheet(tab).places() == [510]
}

test "two quick taps on + add two outlets" {
  tab = open_touch_page()
  for _ in 0..2 { tab.tap("Add an outlet to Wall C") }
  expect [1, 2].filter_map(number => whereabouts(tab, number))
    == ["on Wall C, 8 ft from the fireplace", "on Wall C, 4 ft from the fireplace"]
}

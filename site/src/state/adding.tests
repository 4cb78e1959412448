// Adding an outlet never puts it on another's place.
import test_tabs { BrowserTab, css, open_tab, wait }
import ../rules/rooms { hallway, heater_room, sheet_with }
import ../rules/spacing { starting_rules }
import ../steps { click_plan, load, notices, open_page, open_touch_page, point, saved_sheet, swipe }

with test_tabs

// These are just outside the sample's right wall, near its countertop's front edge, and on a
// ruler's figures. No outlet is drawn under the pointer there.
fn aim(tab: BrowserTab, target: Int) -> Text {
  if target < 2 {
    (x, y) = [(390, 100), (120, 95)][target]
    point(tab, x, y)
    return css(".blueprint")
  }

  tab.point_at(css("[data-letter=C] .ruler"), 100.0, 38.0)
  css("[data-letter=C] .ruler")
}

test "a double click adds one outlet, and a later click there chooses it" {
  tab = open_page()
  target = each(0..3)
  tab.double_click(aim(tab, target))
  expect tab.count(css(".outlet")) == 1
  tab.press("escape")
  expect tab.count(css(".outlet.chosen")) == 0
  wait(2s)
  _ = aim(tab, target)
  tab.pointer_down()
  tab.pointer_up()
  expect tab.count(css(".outlet")) == 1 and tab.count(css(".outlet.chosen")) == 1
}

// The second half lands a few inches along the wall, and clear of the first one's outlet.
test "a double click whose pointer slips adds one outlet too, but two slow clicks add two" {
  tab = open_page()
  (pause, outlets) = each((200ms, 1), (2s, 2))
  click_plan(tab, 394, 100)
  wait(pause)
  click_plan(tab, 394, 102)
  expect tab.count(css(".outlet")) == outlets
}

test "on a phone, a double tap adds one outlet, but quick taps across a hallway add two" {
  tab = open_touch_page()
  tab.resize(390, 800)
  load(tab, sheet_with(hallway(), []))
  (first, second, places): ((Int, Int), (Int, Int), List<Int>) =
    each(((100, -20), (118, -20), [100]), ((100, 0), (100, 36), [100, 800]))
  swipe(tab, first, first)
  swipe(tab, second, second)
  expect saved_sheet(tab).places() == places
}

test "a double click on + adds one outlet" {
  tab = open_page()
  tab.double_click("Add an outlet to Wall C")
  expect saved_sheet(tab).places() == [510]
}

// Wall A starts at 32. Its allowed places are 3 to 10 and 118 to 125 inches along it.
test "beside a long heater, + fills each allowed place once, and then says that there's none" {
  set_time_limit(120s)
  tab = open_tab("/")
  load(tab, sheet_with(heater_room(offset: 45, width: 102), [], rules: starting_rules))
  for _ in 0..16 { tab.click("Add an outlet to Wall A") }
  offsets = saved_sheet(tab).places().map(place => place - 32)
  expect offsets[..2] == [118, 10] and offsets[2] is 3 | 125
  expect offsets.sorted() == List.filled_by(8, at => 3 + at) + List.filled_by(8, at => 118 + at)
  expect notices(tab) == []
  tab.click("Add an outlet to Wall A")
  expect notices(tab) == ["Every allowed place on Wall A already has an outlet."]
  expect saved_sheet(tab).outlets.size == 16
}

test "an outlet may still be slid onto another, and the pair is there after a reload" {
  tab = open_page()
  click_plan(tab, 300, 72)
  click_plan(tab, 312, 72)
  tab.press("shift+left")
  tab.reload()
  expect saved_sheet(tab).places() == [204, 204] and tab.texts(css(".peg")) == ["1", "2"]
}

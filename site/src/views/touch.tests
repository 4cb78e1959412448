import test_tabs { css }
import ../rules/sample { sample_room }
import ../rules/sheets { sheet_with }
import ../rules/worksheet { Worksheet }
import ../steps { click_plan, hold, load, open_touch_page, release, saved_sheet, swipe }

with test_tabs

test "a width that's been typed is kept when the floor is tapped" {
  tab = open_touch_page()
  tab.click("Set up")
  swipe(tab, (375, 170), (375, 170))
  tab.type("Width", "84")
  swipe(tab, (280, 170), (280, 170))
  expect tab.attribute(css(".symbol-fireplace .body"), "width") == "84"
}

test "Delete removes the outlet that a finger has just placed" {
  tab = open_touch_page()
  tab.click("Add an outlet to Wall B")
  tab.focus(css(".outlet"))
  swipe(tab, (384, 220), (384, 250))
  tab.press("delete")
  expect tab.texts(css(".peg")) == ["1"]
}

test "wherever the focus was, a finger and then a key do just what a mouse and that key do" {
  set_time_limit(120s)
  (mode, focused, from, to) = each(
    ("Set up", "Width", (252, 276), (252, 276)),
    ("Set up", "From the corner", (252, 276), (300, 276)),
    ("Set up", "Wall reach", (252, 276), (300, 276)),
    ("Set up", "Wall 2", (252, 276), (300, 276)),
    ("Practice", "Outlet 1", (372, 240), (372, 220)),
    ("Practice", "Outlet 1", (280, 170), (300, 170)),
  )
  var results = List<Worksheet>()
  for is_finger in [false, true] {
    tab = open_touch_page()
    load(tab, sheet_with(sample_room(), [200, 456]))
    tab.click(mode)
    if mode == "Set up" { click_plan(tab, 375, 170) }
    tab.focus(focused)
    if tab.count(css("input:focus")) == 1 { tab.type(focused, "50") }
    if is_finger {
      swipe(tab, from, to)
    } else {
      hold(tab, from.0, from.1)
      release(tab, to.0, to.1)
    }

    tab.press("right")
    results.push(saved_sheet(tab))
    tab.close()
  }

  expect results[1] == results[0]
}

test "the keys go to the outlet that a finger has placed on a ruler" {
  tab = open_touch_page()
  tab.click("Add an outlet to Wall B")
  tab.focus(css(".outlet"))
  tab.finger_down(css("[data-letter=C] .ruler"), 100.0, 14.0)
  tab.finger_move(css("[data-letter=C] .ruler"), 200.0, 14.0)
  tab.finger_up()
  expect tab.texts(css(".peg")) == ["1", "2"]
  tab.press("delete")
  expect tab.texts(css(".peg")) == ["1"]
}

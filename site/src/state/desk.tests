import test_tabs { css, open_blank_tab, open_tab }
import ../rules/sample { sample_room }
import ../rules/sheets { sheet_with }
import ../steps { click_plan, hold, load, open_page, point, release, saved_sheet, whereabouts }

with test_tabs

test "Escape or Undo in the middle of a drag puts the outlet back" {
  tab = open_page()
  click_plan(tab, 300, 72)
  for key in ["escape", "ctrl+z"] {
    hold(tab, 300, 84)
    point(tab, 340, 84)
    tab.press(key)
    release(tab, 350, 84)
    expect whereabouts(tab, 1) == "on Wall B, 6 ft from the countertop"
  }
}

test "an outlet that's deleted in the middle of a drag doesn't come back" {
  tab = open_page()
  hold(tab, 300, 72)
  point(tab, 340, 84)
  tab.press("delete")
  release(tab, 350, 84)
  expect tab.count(css(".outlet")) == 0
}

test "a second finger adds nothing, and a touch that's canceled leaves nothing" {
  tab = open_blank_tab()
  tab.add_touch_screen()
  tab.visit("/")
  tab.finger_down(css(".blueprint"), 300.0, 72.0)
  tab.finger_down(css(".blueprint"), 384.0, 240.0, finger: 2)
  tab.finger_move(css(".blueprint"), 384.0, 220.0, finger: 2)
  expect tab.count(css(".outlet")) == 1
  expect whereabouts(tab, 1) == "on Wall B, 6 ft from the countertop"
  tab.cancel_touch()
  expect tab.count(css(".outlet")) == 0
}

test "two tabs share the work, and neither can undo the other's" {
  (first, second) = (open_tab("/"), open_tab("/"))
  first.click("Add an outlet to Wall C")
  second.click("Add an outlet to Wall D")
  expect first.texts(css(".peg")) == ["1", "2"] and first.is_disabled("Undo")
}

test "saved work that's been damaged is set aside" {
  tab = open_tab("/")
  tab.click("Add an outlet to Wall C")
  tab.click("Add an outlet to Wall D")
  text = tab.stored(:local, "worksheet") else panic("nothing was saved")
  (good, bad) =
    each((`"number":2`, `"number":1`), (`"place":510`, `"place":-5`), (`"reach":72`, `"reach":0`))
  tab.store(:local, "worksheet", text.replace(good, bad))
  tab.reload()
  expect tab.count(css(".outlet")) == 0 and tab.count(css(".stretch")) == 7
  tab.click("Add an outlet to Wall C")
  expect saved_sheet(tab).places() == [510]
  expect tab.stored(:local, "worksheet.unread") == text.replace(good, bad)
}

test "practice goes on when the browser's storage is full" {
  tab = open_tab("/")
  tab.set_storage_full(true)
  tab.click("Add an outlet to Wall C")
  tab.click("Add an outlet to Wall D")
  expect tab.texts(css(".peg")) == ["1", "2"]
  tab.set_storage_full(false)
  tab.click("Add an outlet to Wall B")
  expect saved_sheet(tab).places() == [510, 693, 243]
}

test "the work is still there after a reload, when a fixture has taken one outlet's place" {
  tab = open_tab("/")
  tab.click("Add an outlet to Wall C")
  for _ in 0..7 { tab.press("shift+left") }
  for _ in 0..3 { tab.press("right") }
  tab.click("Add an outlet to Wall D")

  // Outlet 1 is 15 inches from the fireplace, which comes to the clearance, and then an inch
  // nearer.
  for (key, pegs) in [("shift+right", "1 2"), ("right", "2")] {
    tab.click("Set up")
    tab.press_in(css("[aria-label='Fireplace on wall 2']"), key)
    tab.reload()
    expect tab.texts(css(".peg")).join(" ") == pegs
  }
}

// A tab that's frozen, or in the back/forward cache, doesn't hear what another tab saves.
test "a tab that has missed another's outlets doesn't save over them" {
  tab = open_tab("/")
  tab.click("Add an outlet to Wall C")
  newer = sheet_with(sample_room(), [510, 200, 300])
  load(tab, newer, is_heard: false)
  tab.click("Add an outlet to Wall D")
  expect saved_sheet(tab).places() == [510, 200, 300]
}

test "whatever is done in a tab that's behind, it catches up, says so, and then works again" {
  tab = open_tab("/")
  for step in ["Add an outlet to Wall C", "Add an outlet to Wall D", "Undo"] { tab.click(step) }
  newer = sheet_with(sample_room(), [510, 200, 300])
  load(tab, newer, is_heard: false)
  steps = each(
    "Practice, Undo",
    "Redo",
    "Clear outlets",
    "Outlet 1, An inch clockwise",
    "Invent a room, Bedroom",
    "Set up, Add door",
  )
  for step in steps.split_text(", ") { tab.click(step) }
  expect saved_sheet(tab) == newer and tab.is_disabled(css("[aria-label=Undo]"))
  expect tab.has_text(css(".toast"), "Another tab had changed this worksheet")
  tab.click("Practice")
  tab.click("Add an outlet to Wall D")
  expect saved_sheet(tab).places() == [510, 200, 300, 693]
}

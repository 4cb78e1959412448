// The box's top wall is at y = 96, and a place on it is 96 less than its x.
import test_tabs { css }
import ../rules/rooms {
  closet_with_openings, glass_room, heater_room, short_counter_room, sidelight_room,
}
import ../rules/sheets { sheet_with }
import ../rules/spacing { Rule, Rules, starting_rules }
import ../steps {
  click_plan, click_ruler, hold, load, notices, open_page, open_sheet, point, release, saved_sheet,
}

with test_tabs

// Wall A is 128 inches long and starts at 32. The heater takes 40 to 88 of it.
test "a click on a heater adds nothing and says why, and one beside it goes to the nearest place" {
  tab = open_sheet(sheet_with(heater_room(), [], rules: starting_rules))
  is_on_plan = each(true, false)
  for (inches, outlets) in [(each(40, 60, 88), 0), (39, 1)] {
    if is_on_plan {
      click_plan(tab, 96 + 32 + inches, 96)
    } else {
      click_ruler(tab, "A", inches, 128)
    }

    expect notices(tab) == ["An outlet can't go where the baseboard heater is."]
    expect tab.count(css(".outlet")) == outlets
  }

  expect saved_sheet(tab).places() == [32 + 37]
}

test "the arrows and a drag hop over a heater" {
  tab = open_sheet(sheet_with(heater_room(), [], rules: starting_rules))
  click_plan(tab, 96 + 32 + 39, 96)
  for (key, inches) in [("right", 91), ("left", 37), ("shift+right", 91), ("shift+left", 37)] {
    tab.press(key)
    expect saved_sheet(tab).places() == [32 + inches]
  }

  hold(tab, 96 + 32 + 37, 104)
  point(tab, 96 + 32 + 60, 104)
  expect tab.attribute(css(".outlet"), "aria-valuenow") == "{32 + 37}"
  release(tab, 96 + 32 + 70, 104)
  expect saved_sheet(tab).places() == [32 + 91]
}

test "a click on glass adds an outlet just if it takes floor outlets" {
  tab = open_sheet(sheet_with(glass_room(138), [], rules: starting_rules))
  click_plan(tab, 96 + 96, 96)
  expect notices(tab) == ["An outlet can't go where the fixed glass is."]
  expect saved_sheet(tab).places() == []
  load(tab, sheet_with(glass_room(139), [], rules: starting_rules))
  click_plan(tab, 96 + 96, 96)
  expect saved_sheet(tab).places() == [96]
}

test "a drag to a ruler's barred start doesn't come out at its other end" {
  tab = open_sheet(sheet_with(sidelight_room(69), [], rules: starting_rules))
  click_ruler(tab, "A", 200, 636)
  tab.pointer_down()
  tab.point_at(css("[data-letter=A] .ruler"), 1.0, 14.0)
  tab.pointer_up()
  expect saved_sheet(tab).places() == [132]
}

test "the + button uses the nearest allowed place, and adds nothing where there's none" {
  tab = open_sheet(sheet_with(heater_room(offset: 74), [], rules: starting_rules))
  tab.click("Add an outlet to Wall A")
  expect saved_sheet(tab).places() == [32 + 39]

  rules = Rules { counter: Rule { reach: 24, minimum: 13 }, clearance: 7 }
  load(tab, sheet_with(short_counter_room(), [], rules: rules))
  tab.click("Add an outlet to Countertop A")
  expect saved_sheet(tab).places() == [] and tab.is_disabled("Undo")
  expect notices(tab) == ["Outlets are barred all along Countertop A."]
}

test "a click adds nothing in a room that has no allowed place, and says why" {
  tab = open_sheet(sheet_with(closet_with_openings(:door, 44), [], rules: starting_rules))
  expect tab.texts(css(".extent")).map(text => text.starts_with("4 in from the door"))
    == [true, true, true, true]
  click_plan(tab, 46, 0)
  expect notices(tab) == ["Outlets are barred all along these walls."]
  expect tab.count(css(".outlet")) == 0 and saved_sheet(tab).places() == []
}

// Wall A starts at 32. Its allowed places are 3 to 10 and 118 to 125 inches along it.
test "beside a long heater, + fills each allowed place once, and then says that there's none" {
  set_time_limit(120s)
  tab = open_sheet(sheet_with(heater_room(offset: 45, width: 102), [], rules: starting_rules))
  for _ in 0..16 { tab.click("Add an outlet to Wall A") }
  offsets = saved_sheet(tab).places().map(place => place - 32)
  expect offsets[..2] == [118, 10] and offsets[2] is 3 | 125
  expect offsets.sorted() == List.filled_by(8, at => 3 + at) + List.filled_by(8, at => 118 + at)
  expect notices(tab) == []
  tab.click("Add an outlet to Wall A")
  expect notices(tab) == ["Every allowed place on Wall A already has an outlet."]
  expect saved_sheet(tab).outlets.size == 16
}

test "an outlet may still be slid onto another, and the pair is there after a reload" {
  tab = open_page()
  click_plan(tab, 300, 72)
  click_plan(tab, 312, 72)
  tab.press("shift+left")
  tab.reload()
  expect saved_sheet(tab).places() == [204, 204] and tab.texts(css(".peg")) == ["1", "2"]
}

import test_tabs { css }
import ../drawing/trace { Spot }
import ../drawing/vector { whole }
import ../rules/fixture { Fixture }
import ../rules/room { Room }
import ../rules/rooms { box_with, corner_fridge_room }
import ../rules/sample { sample_room }
import ../rules/sheets { sheet_with }
import ../steps {
  click_plan, hold, load, open_page, open_sheet, point, release, saved_sheet, whereabouts,
}

with test_tabs

test "a click adds an outlet, whose reach follows the wall around the corner" {
  tab = open_page()
  click_plan(tab, 360, 72)
  expect tab.texts(css(".whereabouts")) == ["Outlet 1 on Wall B, 11 ft from the countertop"]
  expect tab.count(css(".band.too-far[points='228.0,72.0 288.0,72.0']")) == 1
  expect tab.count(css(".band.too-far[points='384.0,120.0 384.0,138.0']")) == 1
  expect tab.attribute(css(".band.exempt"), "points") == "96.0,168.0 96.0,159.0"
}

test "an outlet can't be put in a doorway or in the middle of the floor" {
  tab = open_page()
  click_plan(tab, 250, 276)
  expect tab.is_visible("An outlet can't go where the door is.")
  click_plan(tab, 280, 170)
  expect tab.count(css(".outlet")) == 0 and tab.is_disabled("Undo")
}

test "a click on a corner fixture's end goes to that fixture, and not to the wall beside it" {
  tab = open_sheet(sheet_with(corner_fridge_room(), []))
  click_plan(tab, 286, 120)
  expect tab.is_visible("An outlet can't go where the fridge is.")
  load(tab, sheet_with(box_with([Fixture { kind: :counter, wall: 0, offset: 0, width: 192 }]), []))
  click_plan(tab, 286, 110)
  expect tab.texts(css(".whereabouts"))
    == ["Outlet 1 on Countertop B, 19 ft 2 in from the open end at B1"]
}

test "a drag goes around a corner, stops short of the fireplace, and is one step to undo" {
  tab = open_page()
  click_plan(tab, 360, 72)
  hold(tab, 360, 84)
  point(tab, 380, 100)
  expect whereabouts(tab, 1) == "on Wall B, 15 ft 4 in from the countertop"
  release(tab, 380, 150)
  expect whereabouts(tab, 1) == "on Wall B, 18 ft 3 in from the countertop"
  tab.click("Undo")
  expect whereabouts(tab, 1) == "on Wall B, 11 ft from the countertop"
  tab.click("Redo")
  tab.reload()
  expect whereabouts(tab, 1) == "on Wall B, 18 ft 3 in from the countertop"
}

test "a second click on an outlet doesn't add another, and its buttons slide and remove it" {
  tab = open_page()
  click_plan(tab, 300, 72)
  click_plan(tab, 300, 72)
  expect tab.count(css(".outlet")) == 1
  tab.click("An inch clockwise")
  expect whereabouts(tab, 1) == "on Wall B, 6 ft 1 in from the countertop"
  tab.click("An inch counterclockwise")
  expect whereabouts(tab, 1) == "on Wall B, 6 ft from the countertop"
  tab.click("Remove")
  expect tab.count(css(".outlet")) == 0
}

test "an outlet that's dragged away from a corner doesn't jump around it" {
  tab = open_page()
  click_plan(tab, 380, 72)
  expect whereabouts(tab, 1) == "on Wall B, 12 ft 8 in from the countertop"
  hold(tab, 380, 84)
  release(tab, 377, 84)
  expect whereabouts(tab, 1) == "on Wall B, 12 ft 5 in from the countertop"
}

test "beside any corner, an outlet that's held by its face slides as far as the pointer does" {
  set_time_limit(120s)
  tab = open_page()
  room = Room.bare(sample_room().outline)
  for wall in room.outline.walls() {
    for (from, to) in [(2, 6), (8, 3), (wall.length - 2, wall.length - 6)] {
      load(tab, sheet_with(room, [wall.start + from]))
      held = Spot { wall, offset: F64(from) }.point(inset: 14.0)
      dropped = Spot { wall, offset: F64(to) }.point(inset: 14.0)
      hold(tab, whole(held.x), whole(held.y))
      release(tab, whole(dropped.x), whole(dropped.y))
      expect saved_sheet(tab).places() == [wall.start + to]
    }
  }
}

test "the tape still runs in a new room, where the wall that an outlet was last held on has gone" {
  tab = open_page()
  click_plan(tab, 300, 72)
  load(tab, sheet_with(box_with([]), []))
  point(tab, 200, 96)
  expect tab.texts(css(".tape text")) == ["No outlet on A yet"]
}

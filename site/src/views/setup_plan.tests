import test_tabs { css, open_tab }
import ../rules/fixture { Fixture }
import ../rules/rooms { box_with }
import ../rules/sample { sample_room }
import ../rules/sheets { sheet_with }
import ../steps {
  click_plan, enter, hold, load, open_page, open_sheet, point, release, saved_sheet, tab_to,
  whereabouts,
}

with test_tabs

test "a door that's dragged to another wall breaks it, and spares an outlet that it only passes" {
  tab = open_page()
  click_plan(tab, 384, 240)
  tab.click("Set up")
  hold(tab, 252, 276)
  point(tab, 384, 240)
  point(tab, 384, 170)
  expect tab.is_visible("The door and the fireplace would overlap.")
  release(tab, 384, 102)
  tab.click("Practice")
  expect tab.texts(css(".extent"))[1..4] == [
    "14 ft from the countertop to the door",
    "1 ft 6 in from the door to the fireplace",
    "27 ft 6 in from the fireplace to the archway",
  ]
  expect whereabouts(tab, 1) == "on Wall D, 3 ft 6 in from the fireplace"
}

test "a fixture is sized by its ends or by its fields, as far as its wall allows" {
  tab = open_page()
  tab.click("Set up")
  click_plan(tab, 375, 170)
  hold(tab, 375, 138)
  release(tab, 375, 120)
  expect (tab.value("From the corner"), tab.value("Width")) == ("48", "78")
  enter(tab, "Width", "157")
  expect tab.is_visible("The fireplace wouldn't fit on its wall.") and tab.value("Width") == "78"

  // An entry belongs to the fixture that it was typed for, though another is clicked next.
  tab.type("Width", "84")
  click_plan(tab, 252, 276)
  expect tab.value("Width") == "36"
  tab.click("Practice")
  expect tab.is_visible("15 ft 6 in from the fireplace to the door")
}

test "fixtures are added, slid and removed without a pointer" {
  tab = open_tab("/")
  tab.click("Set up")
  tab.click("Add door")
  expect tab.count(css(".symbol-door")) == 2 and tab.value("Width") == "32"
  tab.click("Remove")
  tab.focus(css("[aria-label='Fireplace on wall 2']"))
  tab.press("shift+right")
  expect tab.value("From the corner") == "78"
  tab.press("delete")
  tab.press("delete")
  tab.click("Practice")
  expect tab.is_visible("39 ft 6 in from the countertop to the door")
}

test "walls and corners are dragged, and stop before the room would break" {
  tab = open_page()
  tab.click("Set up")
  hold(tab, 384, 240)
  release(tab, 409, 230)
  expect tab.texts(css(".wall-length")) == ["26'", "17'", "16'", "4'", "10'", "13'"]
  hold(tab, 216, 228)
  point(tab, 180, 228)
  point(tab, 180, 30)
  expect tab.is_visible("Walls can't cross or touch each other.")
  release(tab, 180, 228)
  expect tab.texts(css(".wall-length")) == ["26'", "17'", "16'", "5'", "7'", "13'"]
  tab.press("right")
  expect tab.texts(css(".wall-length"))[4] == `7'6"`
}

test "the fireplace can be sized with only the keys" {
  tab = open_tab("/")
  tab.click("Set up")
  tab_to(tab, css("[aria-label='Fireplace on wall 2']"))
  tab.press("enter")
  tab_to(tab, "Width")
  enter(tab, "Width", "50")
  expect tab.attribute(css(".symbol-fireplace .body"), "width") == "50"
}

test "every fixture's fields can be got to with the keys, and size that fixture alone" {
  tab = open_tab("/")
  tab.click("Set up")
  var fixtures = copy sample_room().fixtures
  index = each(0..10)
  (label, wall, width) = (fixtures[index].kind.label, fixtures[index].wall, fixtures[index].width)
  tab_to(tab, css("[aria-label='{label} on wall {wall + 1}'][width='{width}']"))
  for key in each("enter", "escape space").split(' ') { tab.press(key) }
  tab_to(tab, "Width")
  enter(tab, "Width", "20")
  tab_to(tab, "From the corner")
  fixtures[index].width = 20
  expect saved_sheet(tab).exercise.room.fixtures == fixtures
}

test "after an Undo, Delete doesn't remove a fixture that was never chosen" {
  tab = open_tab("/")
  tab.click("Set up")
  tab.press_in(css("[aria-label='Sink on wall 1']"), "delete")
  tab.focus(css("[aria-label='Door on wall 3']"))
  tab.click("Undo")
  tab.press("delete")
  expect tab.count(css(".symbol-fireplace")) == 1
}

test "however the fixtures change, the chosen one stays chosen or else none is" {
  tab = open_tab("/")
  tab.click("Set up")
  tab.press_in(css("[aria-label='Sink on wall 1']"), "delete")
  cause = each("Undo", "Redo", "another tab", "undoing a slide")
  if cause == "Redo" { tab.press("ctrl+z") }
  tab.focus(css("[aria-label='Door on wall 3']"))
  expect tab.texts(css(".inspector strong")) == ["Door."]
  match cause {
    "Undo" => tab.press("ctrl+z")
    "Redo" => tab.press("ctrl+shift+z")
    "another tab" => load(tab, sheet_with(sample_room(), []))
    else => for key in ["left", "ctrl+z"] { tab.press(key) }
  }

  expect tab.texts(css(".inspector strong")).join("")
    == if cause == "undoing a slide" { "Door." } else { "" }
}

test "fixed glass and a baseboard heater are offered, at their usual widths" {
  tab = open_tab("/")
  tab.click("Set up")
  (noun, name, width) = each(("fixed glass", "glass", "36"), ("baseboard heater", "heater", "72"))
  tab.click("Add {noun}")
  expect tab.count(css(".symbol-{name}")) == 1 and tab.value("Width") == width
  expect tab.has_text(css(".summary"), "has 7 stretches")
}

test "a window and the heater under it can each be picked up" {
  window = Fixture { kind: :window, wall: 0, offset: 72, width: 48 }
  both: List<Fixture> = [window, Fixture { ..window, kind: :heater }]
  tab = open_sheet(sheet_with(box_with(if each(true, false) { both } else { both.reversed() }), []))
  tab.click("Set up")
  for (y, label) in [(93, "Window."), (102, "Baseboard heater.")] {
    click_plan(tab, 180, y)
    expect tab.texts(css(".inspector strong")) == [label]
  }
}

import test_tabs { BrowserTab, css, open_tab, wait }
import ../rules/rooms { box_with }
import ../rules/sheets { sheet_with }
import ../state/link
import ../steps { click_plan, open_page, open_touch_page }

with test_tabs

fn draw(tab: BrowserTab, corners: [(Int, Int)]) {
  for (x, y) in corners {
    tab.point_at(css(".sketch .blueprint"), F64(x), F64(y))
    tab.pointer_down()
    tab.pointer_up()
  }
}

test "a room that's drawn with no door is one loop, whose ruler joins up at its ends" {
  set_time_limit(120s)
  tab = open_page()
  tab.click("Set up")
  tab.click("Draw a room")
  draw(tab, [(98, 95), (288, 96), (288, 96), (286, 243), (96, 240), (96, 96)])
  expect tab.texts(css(".wall-length")) == ["16'", "12'", "16'", "12'"]
  tab.click("Practice")
  expect tab.texts(css(".extent")) == ["56 ft around the whole room, so its ends join"]
  click_plan(tab, 240, 96)
  expect tab.texts(css(".stretch .badge")) == ["44 ft out of reach"]
  expect tab.count(css(".band.too-far")) == 1 and tab.count(css(".ruler .too-far")) == 2
  expect tab.texts(css(".figure")) == ["44'", "12'"]
  tab.click("Compare with the fewest")
  expect tab.texts(css(".tally dd")) == ["1", "5", "0 of 1"]
}

test "a wall that crosses another is refused, and giving up keeps the old room" {
  tab = open_page()
  tab.click("Set up")
  tab.click("Draw a room")
  draw(tab, [(96, 96), (288, 96), (288, 240), (144, 240), (144, 48)])
  expect tab.is_visible("Walls can't cross or touch each other.")
  tab.click("Take back")
  expect tab.attribute(css(".drawn-walls"), "points") == "96.0,96.0 288.0,96.0 288.0,240.0"
  expect tab.texts(css(".sketch .dimension"))[..2] == ["16'", "12'"]
  tab.press("escape")
  expect tab.count(css(".wall-length")) == 6 and tab.is_disabled("Undo")
}

test "a room can be drawn with the keys, and counterclockwise" {
  tab = open_tab("/")
  tab.click("Set up")
  tab.click("Draw a room")
  expect tab.is_focused(css(".sketch .blueprint"))
  for key in "enter down down enter right right right enter up up enter".split(' ') {
    tab.press(key)
  }

  tab.click("Close the room")
  expect tab.texts(css(".wall-length")) == ["2'", "3'", "2'", "3'"]
  tab.click("Add fireplace")
  expect tab.is_visible("No wall has enough free space for the fireplace.")
}

test "Escape doesn't throw away a room that's half drawn" {
  tab = open_tab("/")
  tab.click("Set up")
  tab.click("Draw a room")
  for key in "enter down enter right enter escape".split(' ') { tab.press(key) }
  tab.click("Draw a room")
  expect tab.attribute(css(".drawn-walls"), "points") == "120.0,96.0 120.0,108.0 132.0,108.0"
}

test "a drawing lasts until it's finished or canceled, however else it's left" {
  tab = open_tab("/")
  tab.click("Set up")
  tab.click("Draw a room")
  for key in "enter down enter right enter".split(' ') { tab.press(key) }
  drawn = tab.attribute(css(".drawn-walls"), "points")
  way_out = each("escape", "reload", "link", "Cancel", "Close the room")
  match way_out {
    "escape" => tab.press("escape")
    "reload" => tab.reload()
    "link" => tab.visit(link.address_of("/", sheet_with(box_with([]), []).exercise))
    else => tab.click(way_out)
  }

  for step in ["Practice", "Set up", "Draw a room"] { tab.click(step) }
  expect tab.attribute(css(".drawn-walls"), "points")
    == if way_out is "Cancel" | "Close the room" { some("") } else { drawn }
}

test "whatever opens the sheet draws nothing on it, and the next press does" {
  set_time_limit(120s)
  tab = open_touch_page()
  (width, height) = each((1440, 1000), (1024, 540), (390, 800))
  tab.resize(width, height)
  tab.click("Set up")
  match each("double click", "double tap", "held Enter") {
    "double click" => tab.double_click("Draw a room")
    "double tap" => {
      tab.hover("Draw a room")
      button = tab.bounding_box("Draw a room")
      (x, y) = (button.x + button.width / 2.0, button.y + button.height / 2.0)
      tab.tap("Draw a room")
      sheet = tab.bounding_box(css(".sketch"))
      tab.finger_down(css(".sketch"), x - sheet.x + 4.0, y - sheet.y - 4.0)
      tab.finger_up()
    }
    else => {
      tab.focus("Draw a room")
      tab.key_down("enter")
      tab.key_repeat("enter")
      tab.key_up("enter")
    }
  }

  expect tab.attribute(css(".drawn-walls"), "points") == ""
  wait(1s)
  tab.finger_down(css(".sketch .blueprint"), 60.0, 60.0)
  tab.finger_move(css(".sketch .blueprint"), 120.0, 96.0)
  tab.finger_up()
  draw(tab, [(240, 96)])
  expect tab.attribute(css(".drawn-walls"), "points") == "120.0,96.0 240.0,96.0"
}

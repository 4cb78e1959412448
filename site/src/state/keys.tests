import test_tabs { css, open_tab }
import ../rules/remodel { place_fixture }
import ../rules/rooms { odd_room }
import ../rules/sample { sample_room }
import ../rules/sheets { sheet_with }
import ../steps { load, open_sheet, saved_sheet, whereabouts }

with test_tabs

test "the arrows slide an outlet, and hop over the archway" {
  tab = open_tab("/")
  tab.click("Add an outlet to Wall E")
  tab.press("right")
  expect whereabouts(tab, 1) == "on Wall E, 2 ft 10 in from the archway"
  for _ in 0..3 { tab.press("shift+left") }
  expect whereabouts(tab, 1) == "on Wall D, 8 ft 3 in from the door"
}

test "a held key is one step to undo" {
  tab = open_tab("/")
  tab.click("Add an outlet to Wall C")
  tab.key_down("left")
  for _ in 0..3 { tab.key_repeat("left") }
  tab.key_up("left")
  expect whereabouts(tab, 1) == "on Wall C, 7 ft 8 in from the fireplace"
  tab.press("ctrl+z")
  expect whereabouts(tab, 1) == "on Wall C, 8 ft from the fireplace"
}

test "Delete removes only the outlet that has the focus, and nothing while the help is open" {
  tab = open_tab("/")
  tab.click("Add an outlet to Wall C")
  tab.click("Add an outlet to Wall D")
  tab.click("Help")
  tab.press("delete")
  tab.click("Close")
  tab.focus(css(".outlet[aria-label='Outlet 1']"))
  tab.press("delete")
  tab.press("delete")
  expect tab.texts(css(".peg")) == ["2"]
}

test "a fireplace that the arrows slide past an outlet spares it, as a dragged one does" {
  tab = open_sheet(sheet_with(sample_room(), [420]))
  tab.click("Set up")
  for _ in 0..6 {
    tab.press_in(css("[aria-label='Fireplace on wall 2']"), "shift+right")
  }

  expect tab.value("From the corner") == "138"
  expect saved_sheet(tab).places() == [420]
}

test "whatever the arrows move away and back, no outlet is lost or moved" {
  set_time_limit(120s)
  sheet = sheet_with(
    sample_room(),
    sample_room().stretches().flat_map(it => [it.place_at(0), it.place_at(it.length - 1)])
      + sample_room().outline.turns(),
  )
  tab = open_sheet(sheet)
  tab.click("Set up")
  part =
    each("Door on wall 3", "Sink on wall 1", "Wall 1", "Wall 2", "Wall 3", "Corner 3", "Corner 5")
  (away, back) = each(("left", "right"), ("up", "down"))
  for key in [away, away, back, back] { tab.press_in(css("[aria-label='{part}']"), key) }
  expect saved_sheet(tab) == sheet
}

test "a key that's still held after Undo makes a step of its own" {
  tab = open_tab("/")
  tab.click("Add an outlet to Wall C")
  tab.key_down("left")
  tab.click("Undo")
  tab.key_repeat("left")
  tab.key_up("left")
  tab.press("ctrl+z")
  expect saved_sheet(tab).places() == [510]
}

test "whatever interrupts a held key, one Undo takes back just the sliding that follows" {
  tab = open_tab("/")
  tab.click("Add an outlet to Wall B")
  tab.click("Add an outlet to Wall C")
  (mode, held, other, add) = each(
    ("Practice", "Outlet 2", "Outlet 1", "Add an outlet to Wall D"),
    ("Set up", "Door on wall 3", "Sink on wall 1", "Add window"),
  )
  tab.click(mode)
  tab.focus(css("[aria-label='{held}']"))
  tab.key_down("left")
  match each(0..4) {
    0 => tab.click("Undo")
    1 => tab.click(add)
    2 => tab.focus(css("[aria-label='{other}']"))
    else => load(tab, sheet_with(sample_room(), [200, 500]))
  }

  interrupted = saved_sheet(tab)
  for _ in 0..3 { tab.key_repeat("left") }
  tab.key_up("left")
  expect saved_sheet(tab) != interrupted and tab.is_disabled("Redo")
  tab.press("ctrl+z")
  expect saved_sheet(tab) == interrupted
}

test "the arrows take a door around a corner" {
  tab = open_tab("/")
  tab.click("Set up")
  tab.focus(css("[aria-label='Door on wall 3']"))
  for _ in 0..2 { tab.press("shift+right") }
  expect tab.value("From the corner") == "132"
  tab.press("right")
  expect tab.attribute(css(".handle.chosen"), "aria-label") == "Door on wall 4"
  expect tab.value("From the corner") == "0"
}

test "either arrow takes a fixture to every spot where it fits, and then back to its own" {
  set_time_limit(120s)
  rooms = List
    .filled_by(40, seed => odd_room(seed))
    .filter(it => it.fixtures.size > 1 and 50 < it.outline.perimeter() < 200)
  room = rooms[each(0..4)]
  (fixture, key) = (room.fixtures[0], each("left", "right"))
  var fits = List<(Int, Int)>()
  for wall in 0..room.outline.corners.size {
    for offset in 0..60 {
      _ = place_fixture(room, 0, wall, offset, offset + fixture.width) catch _ { continue }
      fits.push((wall, offset))
    }
  }

  tab = open_sheet(sheet_with(room, []))
  tab.click("Set up")

  // The countertops' handles are drawn first.
  before = if fixture.kind == :counter { 0 } else { room.fixtures.count(it => it.kind == :counter) }
  tab.focus(css(":nth-child({before + 1} of g:has(> .handle)) > .handle"))
  var visited = List<(Int, Int)>()
  for _ in fits {
    tab.press(key)
    moved = saved_sheet(tab).exercise.room.fixtures[0]
    visited.push((moved.wall, moved.offset))
  }

  expect visited.sorted() == fits and saved_sheet(tab).exercise.room == room
}

test "keys in the link's field leave a chosen door alone, and slide it once it has the focus again" {
  tab = open_tab("/")
  tab.click("Set up")
  tab.click("Add door")
  (sheet, address) = (saved_sheet(tab), tab.value("Link to this exercise"))
  tab.click("Link to this exercise")
  for key in ["shift+left", "right", "backspace", "delete"] {
    tab.press(key)
    expect saved_sheet(tab) == sheet and tab.value("Link to this exercise") == address
  }

  tab.press_in(css(".handle.chosen"), "right")
  offsets = [sheet, saved_sheet(tab)].filter_map(it => it.exercise.room.fixtures.last()?.offset)
  expect offsets[1] == offsets[0] + 1
}

// An entry is only sent when its field is left, so nothing may be saved before then.
test "in any field, the arrows, Backspace and Delete change nothing else" {
  set_time_limit(120s)
  tab = open_tab("/")
  tab.click("Set up")
  tab.click("Add door")
  fields = [
    "Wall reach",
    "Wall minimum",
    "Countertop reach",
    "Countertop minimum",
    "Clearance",
    "Width",
    "From the corner",
    "Link to this exercise",
  ]
  expect tab.count(css("input, textarea, select")) == fields.size
  for field in fields {
    tab.focus(field)
    saved = tab.stored(:local, "worksheet")
    for key in ["left", "right", "up", "down", "shift+left", "shift+right", "backspace", "delete"] {
      tab.press(key)
      expect tab.stored(:local, "worksheet") == saved
    }

    expect tab.count(css(".handle.chosen")) == 1
  }
}

test "Backspace removes an outlet, whose number is used again, and after Escape the keys do nothing" {
  tab = open_tab("/")
  for letter in ["B", "C", "D"] { tab.click("Add an outlet to Wall {letter}") }
  tab.focus(css(".outlet[aria-label='Outlet 2']"))
  tab.press("backspace")
  expect tab.texts(css(".peg")) == ["1", "3"]
  tab.click("Add an outlet to Wall E")
  expect tab.texts(css(".whereabouts")) == ["Outlet 2 on Wall E, 2 ft 9 in from the archway"]
  sheet = saved_sheet(tab)
  for key in ["escape", "delete", "right"] {
    tab.press(key)
    expect saved_sheet(tab) == sheet and tab.count(css(".whereabouts")) == 0
  }
}

import json
import random
import test_tabs { BrowserTab, css, open_blank_tab, wait }
import ../rules/rooms { box_with, corner_fridge_room, glass_room, pieced_fridge_room }
import ../rules/sample { sample_room }
import ../rules/saved_work { SavedWork }
import ../rules/sheets { model_of, sheet_with }
import ../rules/spacing { starting_rules }
import ../rules/worksheet { Outlet }
import ../steps { enter, hold, load, notices, open_sheet, point, release, saved_sheet }
import ./link

with test_tabs

const behind_fridge: [u8] = embed "../rules/behind_fridge.json"
const first_release: [u8] = embed "../rules/first_release.json"
const lost_one = "Outlet 1 was removed. Undo brings it back."

// The sample's right wall starts at 288, and its fireplace takes inches 66 to 125 of that.
fn open_at_fireplace(outlets: [Int]) -> BrowserTab {
  tab = open_sheet(sheet_with(sample_room(), outlets.map(offset => 288 + offset)))
  tab.click("Set up")
  tab.focus(css("[aria-label='Fireplace on wall 2']"))
  tab
}

fn open_saved(text: Str, address: Str = "/") -> BrowserTab {
  tab = open_blank_tab()
  tab.store(:local, "worksheet", text)
  tab.visit(address)
  tab
}

test "a change that removes an outlet says so, and Undo brings it back" {
  tab = open_at_fireplace([58])
  enter(tab, "From the corner", "40")
  expect notices(tab) == [lost_one] and saved_sheet(tab).places() == []
  tab.click("Undo")
  expect notices(tab) == [] and saved_sheet(tab).places() == [288 + 58]
}

test "the message outlasts a click that ends the typing, and then goes by itself" {
  tab = open_at_fireplace([58, 10, 45, 50])
  tab.type("From the corner", "40")
  tab.click("Add window")
  expect notices(tab)
    == ["Outlets 1, 3 and 4 were removed. Undo brings them back, in more than one step."]
  wait(11s)
  tab.click("Add window")
  expect notices(tab) == []
}

test "a drag says nothing until it ends, and then only of an outlet that's gone" {
  tab = open_at_fireplace([58])
  hold(tab, 375, 170)
  point(tab, 375, 144)
  expect tab.value("From the corner") == "40" and notices(tab) == []
  release(tab, 375, 170)
  expect notices(tab) == []
  hold(tab, 375, 170)
  release(tab, 375, 144)
  expect notices(tab) == [lost_one]
}

test "the arrows leave no message for an outlet that they pass, and one Undo is enough if they stop" {
  tab = open_at_fireplace([132])
  for _ in 0..5 {
    tab.press("shift+right")
    expect notices(tab) == [lost_one]
  }

  tab.press(each("shift+right", "ctrl+z"))
  expect notices(tab) == [] and saved_sheet(tab).places() == [288 + 132]
}

test "a longer reach removes a floor outlet that's no longer needed, and one Undo brings both back" {
  sheet = sheet_with(glass_room(139), [96, 300], rules: starting_rules)
  tab = open_sheet(sheet)
  tab.click("Set up")
  expect tab.has_text(css(".summary"), "needs 5 outlets")
  enter(tab, "Wall reach", "73")
  expect notices(tab) == [lost_one] and saved_sheet(tab).places() == [300]
  expect tab.has_text(css(".summary"), "needs 6 outlets")
  tab.click("Undo")
  expect notices(tab) == [] and saved_sheet(tab) == sheet
}

test "an earlier save keeps an outlet in a corner, until the rules are reset" {
  tab = open_saved(first_release.utf8_lossy().replace("510", "288").replace("979", "348"))
  expect tab.texts(css(".peg")) == ["1", "2"] and notices(tab) == []
  tab.click("Set up")
  expect tab.value("Clearance") == "0" and tab.has_text(css(".summary"), "needs 11 outlets")
  tab.click("Reset rules")
  expect notices(tab) == [lost_one]
  expect saved_sheet(tab).outlets == [Outlet { number: 2, place: 348 }]
  expect tab.value("Clearance") == "3" and tab.has_text(css(".summary"), "needs 11 outlets")
}

test "a save that's been changed by hand opens without an outlet that's barred" {
  text = json.encode(SavedWork(sheet_with(glass_room(138), [24, 168], rules: starting_rules)))
  tab = open_saved(text.replace(`"place":24`, `"place":25`))
  expect notices(tab) == ["Outlet 1 was removed from your saved work."]
  expect saved_sheet(tab).places() == [168]
}

fn numbers_in(messages: [Text]) -> List<Int> {
  messages.join(" ").replace(",", "").split(' ').list().filter_map(word => word.to_int())
}

test "whatever is done in Set up, the page names just the outlets that are gone, and Undo does as it says" {
  set_time_limit(120s)
  var rng = random.new(each(0..30))
  room = sample_room()
  sheet = sheet_with(room, List.filled_by(41, at => 24 * at).filter(place => room.can_hold(place)))
  tab = open_sheet(sheet)
  tab.click("Set up")
  parts = ["Fireplace on wall 2", "Door on wall 3", "Fridge on wall 6", "Wall 2", "Corner 3"]
  keys = ["shift+left", "shift+right", "left", "up", "ctrl+z", "ctrl+shift+z"]
  for _ in 0..1 + rng.below(4) {
    (part, key) = (css("[aria-label='{parts[rng.below(5)]}']"), keys[rng.below(6)])
    if rng.chance(0.2) { tab.click("Add archway") }
    for _ in 0..1 + rng.below(6) {
      if tab.count(part) == 1 { tab.press_in(part, key) }
      kept = saved_sheet(tab).outlets.map(outlet => outlet.number)
      gone = sheet.outlets.filter(outlet => not kept.has(outlet.number))
      expect numbers_in(notices(tab)) == gone.map(outlet => outlet.number)
    }
  }

  message = notices(tab).first_where(it => it.contains("removed")) else return
  tab.click("Undo")
  expect (saved_sheet(tab).outlets.size == sheet.outlets.size) == not message.contains("more than")
}

test "a new room needs no message, and nor does another tab's change" {
  tab = open_at_fireplace([58, 10])
  enter(tab, "From the corner", "40")
  match each(0..3) {
    0 => tab.click("Invent a bedroom")
    1 => load(tab, sheet_with(box_with([]), []))
    else => {
      tab.visit(link.address_of("/", sheet_with(box_with([]), []).exercise))
      tab.click("Open the link")
    }
  }

  expect saved_sheet(tab).places() == [] and not notices(tab).any(it => it.contains("removed"))
}

test "saved work with an outlet behind a corner fridge opens without it, and says so once" {
  tab = open_saved(behind_fridge.utf8_lossy())
  wait(10m)
  expect notices(tab) == [
    "Outlet 1 was removed from your saved work. A fixture in a corner now takes up the wall beside it.",
  ]
  expect saved_sheet(tab).exercise == sheet_with(corner_fridge_room(), []).exercise
  expect saved_sheet(tab).outlets == [Outlet { number: 2, place: 60 }]
  expect tab.texts(css(".peg")) == ["2"] and tab.is_disabled("Undo")
  tab.reload()
  expect notices(tab) == [] and tab.texts(css(".peg")) == ["2"]
}

test "saved work opens without an outlet behind a fridge whose side wall is in pieces, and its model can be copied" {
  exercise = sheet_with(pieced_fridge_room([12]), [], rules: starting_rules).exercise
  outlets: List<Outlet> = [Outlet { number: 1, place: 192 + 26 }]
  tab = open_saved(json.fill(`{"exercise":?,"outlets":?}`, exercise, outlets))
  expect notices(tab) == [
    "Outlet 1 was removed from your saved work. A fixture in a corner now takes up the wall beside it.",
  ]
  expect saved_sheet(tab).exercise == exercise and saved_sheet(tab).places() == []

  load(
    tab,
    sheet_with(exercise.room, model_of(exercise.room, starting_rules), rules: starting_rules),
  )
  tab.click("Compare with the fewest")
  expect tab.count(css(".model-outlet")) == 4 and tab.has_text(css(".score h2"), "Perfect")
}

test "a save that can't be read says so, until that's dismissed" {
  tab = open_saved("broken")
  expect tab.count(css(".stretch")) == 7
  tab.click("Add an outlet to Wall C")
  wait(10m)
  expect notices(tab) == ["Your saved work couldn't be read, so this is the sample room."]
  tab.click("Dismiss")
  tab.click("Add an outlet to Wall D")
  expect notices(tab) == []
}

test "a link's room isn't called the sample, when the save can't be read" {
  tab = open_saved("broken", link.address_of("/", sheet_with(box_with([]), []).exercise))
  wait(10m)
  expect notices(tab) == ["Your saved work couldn't be read."]
}

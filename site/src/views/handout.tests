import test_tabs { css, open_tab }
import ../steps { enter, saved_sheet }

with test_tabs

// Returns a link to the sample room with no fireplace, and a reach of four feet.
fn handed_out() -> Text {
  tab = open_tab("/", browser: "instructor")
  tab.click("Add an outlet to Wall C")
  tab.click("Set up")
  expect tab.has_text(css(".summary"), "has 7 stretches and needs 11 outlets.")
  enter(tab, "Wall reach", "48")
  tab.press_in(css("[aria-label='Fireplace on wall 2']"), "delete")
  expect tab.has_text(css(".summary"), "has 6 stretches and needs 13 outlets.")
  tab.click("Copy link")
  address = tab.copied() else panic("nothing was copied")
  expect address.starts_with("http") and address == tab.value("Link to this exercise")
  "/#{address.cut('#').1 else ""}"
}

test "a link carries the room and the rules, and opening it again keeps the apprentice's work" {
  address = handed_out()
  tab = open_tab(address)
  tab.click("Compare with the fewest")
  expect tab.texts(css(".tally dd")) == ["0", "13", "0 of 5"]
  expect saved_sheet(tab).exercise.rules.clearance == 3
  tab.click("Add an outlet to Wall B")
  tab.visit(address)
  expect tab.count(css(".outlet")) == 1
}

test "a reload doesn't bring the link's room back over a later one" {
  tab = open_tab(handed_out())
  expect tab.count(css(".symbol-sink")) == 1
  tab.click("Invent a room")
  tab.click("Bedroom")
  tab.reload()
  expect tab.count(css(".symbol-sink")) == 0 and tab.has_text(css(".rules"), "within 4 ft")
}

test "a link that's been cut short changes nothing" {
  address = handed_out()
  tab = open_tab(address[..address.size - 40])
  expect tab.is_visible("That link is damaged or incomplete. Ask for it again.")
  expect tab.count(css(".stretch")) == 7
}

test "a link that's opened in another tab and closed again leaves the apprentice's work alone" {
  tab = open_tab("/")
  tab.click("Add an outlet to Wall C")
  other = open_tab(handed_out())
  expect other.is_visible("Replace your worksheet?")
  other.close()
  expect tab.count(css(".outlet")) == 1 and tab.count(css(".symbol-fireplace")) == 1
}

test "a link replaces no kind of work until someone says that it may" {
  address = handed_out()
  tab = open_tab("/")
  work = each("Add an outlet to Wall C", "Add door", "Invent a bedroom", "Wall reach")
  if not tab.is_visible(work) { tab.click("Set up") }
  if work == "Wall reach" { enter(tab, work, "50") } else { tab.click(work) }
  saved = saved_sheet(tab)

  tab.visit(address)
  expect saved_sheet(tab) == saved
  match each(0..3) {
    0 => tab.press("escape")
    1 => tab.click("Keep mine")
    else => {
      tab.click("Open the link")
      expect saved_sheet(tab).exercise.rules.wall.reach == 48
      tab.click("Undo")
    }
  }

  tab.reload()
  expect saved_sheet(tab) == saved and not tab.is_visible("Keep mine")
}

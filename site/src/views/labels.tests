// Each dimension, letter, name and mark stands by the face that it's about, and hides no red.
import test_tabs { BoundingBox, BrowserTab, css }
import ../rules/fixture { Fixture }
import ../rules/rooms { divided_room, sheet_with }
import ../rules/spacing { starting_rules }
import ../steps { boxes_on_plan, load, open_page }

with test_tabs

const divider_outlets: List<Int> = [192, 312, 330, 492]

fn box_of(tab: BrowserTab, target: Str, text: Str) -> BoundingBox {
  index = tab.texts(css(".blueprint {target}")).find(text) else panic("{text} isn't on the plan")
  boxes_on_plan(tab, target)[index]
}

test "each face of a divider has its own dimension, and all of its red shows" {
  tab = open_page()
  tab.resize(each(1440, 390), 1000)
  load(tab, sheet_with(divided_room([]), divider_outlets, rules: starting_rules))
  passing = box_of(tab, ".dimension:not(.too-long) text", "10'")
  expect 150.0 < passing.x and passing.x + passing.width < 180.0
  failing = box_of(tab, ".dimension.too-long text", `13'6"`)
  expect 192.0 < failing.x and failing.x + failing.width < 222.0
  red = BoundingBox { x: 192.0, y: 60.0, width: 6.1, height: 18.0 }
  expect not boxes_on_plan(tab, "text").any(box => box.overlaps(red))
}

test "a door in a divider has its name and its marks on its own side, clear of all else" {
  tab = open_page()
  tab.resize(each(1440, 390), 1000)
  room = divided_room([Fixture { kind: :door, wall: 1, offset: 48, width: 32 }])
  load(tab, sheet_with(room, divider_outlets, rules: starting_rules))
  others = boxes_on_plan(tab, ":is(text, .face)")
  for text in ["Door", "A1", "A2"] {
    box = box_of(tab, ":is(.fixture-name, .end-mark text)", text)
    expect 120.0 < box.x and box.x + box.width < 180.0
    expect others.filter(other => other.overlaps(box)) == [box]
  }
}

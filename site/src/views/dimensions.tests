import test_tabs { BoundingBox, css }
import ../rules/rooms { two_door_room }
import ../rules/sample { sample_room }
import ../rules/sheets { sheet_with }
import ../rules/spacing { Rule, Rules }
import ../steps { click_plan, load, open_page, open_sheet, point }

with test_tabs

test "each stretch's dimension is split at its outlets" {
  tab = open_page()
  expect tab.texts(css(".dimension text")) == [`4'6"`, `18'6"`, `16'`, `8'6"`, `5'6"`, `9"`, `8'9"`]
  click_plan(tab, 300, 72)
  expect tab.texts(css(".dimension:not(.too-long) text")) == [`6'`, `9"`]
  expect tab.texts(css(".dimension.too-long text"))[1] == `12'6"`
  expect tab.count(css(".too-long polyline[points='300.0,59.8 396.2,59.8 396.2,138.0']")) == 1
}

test "the tape goes around a corner, but never across the doorway" {
  tab = open_page()
  click_plan(tab, 276, 276)
  point(tab, 384, 252)
  expect tab.texts(css(".tape text")) == ["11' to outlet 1, too far"]
  expect tab.attribute(css(".tape .blade"), "points") == "386.5,252.0 386.5,278.5 276.0,278.5"
  point(tab, 228, 276)
  expect tab.texts(css(".tape text")) == ["No outlet on D yet"]
  tab.hover("Undo")
  expect tab.count(css(".tape")) == 0
}

// Each outlet is 4 inches from one of the doors, whose edges are at x = 246 and 138.
test "the tape says when a point is too far, in either direction, unless its stretch needs none" {
  (place, x, way) = each((378 + 4, 242, -1), (486 - 4, 142, 1))
  var sheet = sheet_with(two_door_room(), [place])
  tab = open_sheet(sheet)
  for (inches, reading) in [
    (72, "6' to outlet 1"),
    (73, `6'1" to outlet 1, too far`),
    (90, `7'6" to outlet 1, too far`),
  ] {
    point(tab, x + way * inches, 240)
    expect tab.texts(css(".tape text")) == [reading]
  }

  sheet.set_rules(Rules { wall: Rule { reach: 72, minimum: 120 } })
  load(tab, sheet)
  expect tab.texts(css(".tape text")) == [`7'6" to outlet 1`]
}

// A text's box has blank space above and below its digits.
fn inked(box: BoundingBox) -> BoundingBox {
  BoundingBox { x: box.x + 2.0, y: box.y + 2.0, width: box.width - 4.0, height: box.height - 4.0 }
}

// The sample has a 9-inch countertop, and these outlets leave short measures on its other sides.
test "a short dimension's figure is clear of the dots and the letters, on a phone too" {
  tab = open_sheet(sheet_with(sample_room(), [141, 155, 425, 445, 595]), width: each(1440, 600))
  expect tab.texts(css(".dimension .raised")) == [`9"`, `1'2"`, `11"`, `1'8"`, `11"`, `9"`]
  others = tab.bounding_boxes(css(".dimension circle, .stretch-letter rect"))
  for figure in tab.bounding_boxes(css(".dimension text")) {
    expect others.filter(other => other.overlaps(inked(figure))) == []
  }
}

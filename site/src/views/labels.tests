// Each dimension, letter, name and mark stands by the face that it's about, and hides no red.
import test_tabs { BoundingBox, BrowserTab, css }
import ../drawing/plan { Backdrop }
import ../drawing/trace { Leg, Spot, legs, nearest_on, nearest_spot }
import ../rules/fixture { Fixture }
import ../rules/length { in_marks }
import ../rules/measure { measures }
import ../rules/outline { Wall }
import ../rules/review { Review }
import ../rules/rooms { divided_room, narrow_room, room_with }
import ../rules/sheets { model_of, sheet_with }
import ../rules/spacing { starting_rules }
import ../steps {
  boxes_on_plan, label_on_plan, labels_on_plan, load, middle, open_page, open_sheet,
}

with test_tabs

const divider_outlets: List<Int> = [192, 312, 330, 492]

test "each face of a divider has its own dimension, and all of its red shows" {
  tab = open_sheet(
    sheet_with(divided_room([]), divider_outlets, rules: starting_rules),
    width: each(1440, 390),
  )
  passing = label_on_plan(tab, ".dimension:not(.too-long) text", "10'")
  expect 150.0 < passing.x and passing.x + passing.width < 180.0
  failing = label_on_plan(tab, ".dimension.too-long text", `13'6"`)
  expect 192.0 < failing.x and failing.x + failing.width < 222.0
  red = BoundingBox { x: 192.0, y: 60.0, width: 6.1, height: 18.0 }
  expect not boxes_on_plan(tab, "text").any(box => box.overlaps(red))
}

test "a door in a divider has its name and its marks on its own side, clear of all else" {
  room = divided_room([Fixture { kind: :door, wall: 1, offset: 48, width: 32 }])
  tab = open_sheet(sheet_with(room, divider_outlets, rules: starting_rules), width: each(1440, 390))
  others = boxes_on_plan(tab, ":is(text, .face)")
  for text in ["Door", "A1", "A2"] {
    box = label_on_plan(tab, ":is(.fixture-name, .end-mark text)", text)
    expect 120.0 < box.x and box.x + box.width < 180.0
    expect others.filter(other => other.overlaps(box)) == [box]
  }
}

// No wall is nearer to the box's middle than one of these legs' walls is, there or within `slack`.
fn is_by(box: BoundingBox, own: [Leg], walls: [Wall], slack: F64 = 0.5) -> Bool {
  point = middle(box)
  least = nearest_spot(walls, point).point().distance_to(point)
  own.any(leg => {
    spot = nearest_on(leg.wall, point)
    spot.point().distance_to(point) < least + 0.5
      and leg.from - slack <= spot.offset <= leg.to + slack
  })
}

// The red is 11 pixels deep. The walls of these rooms are all upright or level.
fn red_box(leg: Leg, unit: F64) -> BoundingBox {
  from = Spot { wall: leg.wall, offset: leg.from }.point()
  to = Spot { wall: leg.wall, offset: leg.to }.point(inset: 11.0 * unit)
  BoundingBox {
    x: min(from.x, to.x),
    y: min(from.y, to.y),
    width: (to.x - from.x).abs(),
    height: (to.y - from.y).abs(),
  }
}

fn expect_names_by_their_fixtures(tab: BrowserTab, fixtures: [Fixture], walls: [Wall]) {
  names = labels_on_plan(tab, ".fixture-name")
  expect names.size == fixtures.count(it => it.kind.is_break)
  for at, it in fixtures.filter(it => it.kind.is_break) {
    expect names[at].0 == it.kind.label
    expect is_by(names[at].1, legs(walls, walls[it.wall].start + it.offset, it.width), walls)
  }
}

test "in any narrow room, each label is by the face that it's about, and hides no red" {
  set_time_limit(240s)
  tab = open_page(width: each(1440, 390))
  for seed in 0..12 {
    room = narrow_room(seed)
    model = model_of(room, starting_rules)
    sheet = sheet_with(room, model.filter(place => place % 3 != 0), rules: starting_rules)
    (walls, findings) = (room.outline.walls(), Review(sheet).findings)
    load(tab, sheet)
    if seed % 2 == 1 { tab.click("Compare with the fewest") }
    expect_names_by_their_fixtures(tab, room.fixtures, walls)

    for is_red in [false, true] {
      for (text, box) in labels_on_plan(
        tab,
        if is_red { ".too-long text" } else { ".dimension:not(.too-long) text" },
      ) {
        expect findings.any(on => measures(on).any(it => {
          in_marks(it.length) == text
            and it.is_too_long(on) == is_red
            and is_by(box, legs(walls, on.stretch().place_at(it.offset), it.length), walls)
        }))
      }
    }

    letters = labels_on_plan(tab, ":is(.stretch-letter, .end-mark) text")
    for finding in findings {
      parts = legs(walls, finding.stretch().start, finding.stretch().length)
      own = letters.filter(((text, _)) => text.starts_with(finding.letter))
      expect own.size >= if finding.marks is none { 1 } else { 2 }
      for (text, box) in own {
        (first, last) = (parts[0], parts[parts.size - 1])
        expect match text[1..] {
          "1" => is_by(box, [Leg { ..first, to: first.from }], walls, slack: 15.0)
          "2" => is_by(box, [Leg { ..last, from: last.to }], walls, slack: 15.0)
          else => is_by(box, parts, walls)
        }
      }
    }

    unit = Backdrop(room.outline, enlargement: 1.0).scale.unit
    gaps = findings.flat_map(finding => finding.gaps)
    reds = gaps.flat_map(gap => legs(walls, gap.start, gap.length)).map(leg => red_box(leg, unit))
    labels = ":is(.dimension text, .fixture-name, .stretch-letter rect, .end-mark rect)"
    for box in boxes_on_plan(tab, labels) { expect reds.filter(red => red.overlaps(box)) == [] }
  }
}

test "in Set up too, each name and each wall's length is by its own face" {
  set_time_limit(240s)
  tab = open_page(width: each(1440, 390))
  tab.click("Set up")
  for seed in 0..12 {
    room = narrow_room(seed)
    walls = room.outline.walls()
    load(tab, sheet_with(room, []))
    expect_names_by_their_fixtures(tab, room.fixtures, walls)
    lengths = labels_on_plan(tab, ".wall-length")
    expect lengths.map(it => it.0) == walls.map(wall => in_marks(wall.length))
    for at, wall in walls {
      expect is_by(lengths[at].1, legs(walls, wall.start, wall.length), walls)
    }
  }
}

test "the length of a divider's tip is clear of its corners' handles" {
  tab = open_sheet(sheet_with(divided_room([]), []))
  tab.click("Set up")
  length = label_on_plan(tab, ".wall-length", "1'")
  expect not boxes_on_plan(tab, ".outline-handle circle").any(handle => handle.overlaps(length))
}

// The passage is 3 ft wide, beside a divider, so in so large a room its face has no lane. Outlets 1
// and 2 are on that face, and 3 is just around the corner from it.
test "a dimension that has no room is left off the plan, and is still on the ruler" {
  corners = [(0, 0), (36, 0), (36, 300), (48, 300), (48, 0), (480, 0), (480, 360), (0, 360)]
  door = Fixture { kind: :door, wall: 3, offset: 6, width: 32 }
  room = room_with(corners, [door, Fixture { ..door, wall: 7, offset: 200 }])
  tab = open_sheet(sheet_with(room, [36 + 110, 36 + 230, 32]))
  (on_plan, on_ruler) = (tab.texts(css(".dimension text")), tab.texts(css(".ruler .figure")))
  for text in [`9'6"`, "10'"] { expect on_ruler.has(text) and not on_plan.has(text) }
  expect on_ruler.has(`13'4"`) and on_plan.has(`13'4"`)
}

// The room's first gap is on the divider's right face, at x = 186.
test "a thin divider's red doesn't show through on its other face" {
  tab = open_sheet(
    sheet_with(divided_room([], thickness: 6), [192, 312, 327, 483], rules: starting_rules)
  )
  target = ".band.too-far:nth-of-type(2)"
  width = tab.attribute(css(target), "stroke-width")?.to_float() else panic("a band has a width")
  expect 180.0 < middle(boxes_on_plan(tab, target)[0]).x - width / 2.0 < 186.0
}

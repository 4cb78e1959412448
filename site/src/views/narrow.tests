// In a narrow place, each outlet and diamond is still by its own wall.
import test_tabs { BrowserTab, css }
import ../drawing/trace { Spot, heading, nearest_on, spot_at }
import ../drawing/vector { Vector, whole }
import ../rules/outline { Wall }
import ../rules/rooms { hallway, narrow_room }
import ../rules/sheets { model_of, sheet_with }
import ../rules/spacing { starting_rules }
import ../steps {
  boxes_on_plan, click_plan, hold, load, middle, open_page, open_sheet, point, release, saved_sheet,
}

with test_tabs

// A diamond shows if no outlet is over its middle.
fn expect_diamonds_to_show(tab: BrowserTab) {
  faces = boxes_on_plan(tab, ".outlet .face")
  for diamond in boxes_on_plan(tab, ".model-outlet path") {
    expect faces.all(face => middle(face).distance_to(middle(diamond)) > face.width / 2.0)
  }
}

test "a layout that's copied from a hallway's diamonds is perfect, on a phone too" {
  set_time_limit(120s)
  tab = open_sheet(sheet_with(hallway(), [], rules: starting_rules), width: each(1440, 390))
  tab.click("Compare with the fewest")
  diamonds = boxes_on_plan(tab, ".model-outlet path").map(middle)
  expect diamonds.map(it => it.y < 18.0) == [true, true, false, false, false, true, true]
  expect not diamonds.any(it => 200.0 <= it.x <= 232.0 and it.y < 18.0)
  for it in diamonds {
    click_plan(tab, whole(it.x), if it.y < 18.0 { 0 } else { 36 })
  }

  expect tab.has_text(css(".score h2"), "Perfect")
  expect tab.count(css(".model-outlet")) == 7
  expect_diamonds_to_show(tab)
}

test "outlets that face each other in a hallway are both seen, and each is dragged by itself" {
  set_time_limit(120s)
  tab = open_sheet(sheet_with(hallway(), [], rules: starting_rules), width: each(1440, 390))
  click_plan(tab, 100, 0)
  click_plan(tab, 100, 36)
  expect saved_sheet(tab).places() == [100, 800]
  faces = boxes_on_plan(tab, ".outlet .face")
  expect not faces[0].overlaps(faces[1])

  // Each is held near the middle of the hallway, and the pointer strays past that.
  hold(tab, 100, 14)
  release(tab, 140, 22)
  expect saved_sheet(tab).places() == [140, 800]
  hold(tab, 100, 22)
  release(tab, 60, 14)
  expect saved_sheet(tab).places() == [140, 840]

  // It still goes across if it's taken all the way.
  hold(tab, 60, 28)
  release(tab, 60, 2)
  expect saved_sheet(tab).places() == [140, 60]
}

// The last outlet is in a narrow passage, on the little wall between a range and a corner.
test "a diamond that has no free place is drawn over the outlets" {
  room = narrow_room(280)
  tab = open_sheet(sheet_with(room, model_of(room, starting_rules), rules: starting_rules))
  tab.click("Compare with the fewest")
  expect tab.count(css(".outlet ~ .model-outlet")) == 1
}

fn is_nearer_than_across(point: Vector, own: Spot, walls: [Wall]) -> Bool {
  away = nearest_on(own.wall, point).point().distance_to(point)
  across = walls.filter(wall => heading(wall).dot(heading(own.wall)) < -0.5)
  across.all(wall => nearest_on(wall, point).point().distance_to(point) > away + 1.0)
}

test "from 3 ft wide, each diamond and outlet shows, and is nearer its wall than any across" {
  set_time_limit(240s)
  tab = open_page(width: each(1440, 390))
  for seed in 0..12 {
    room = narrow_room(seed)
    (walls, model) = (room.outline.walls(), model_of(room, starting_rules))
    load(tab, sheet_with(room, model, rules: starting_rules))
    tab.click("Compare with the fewest")
    spots = model.map(place => spot_at(walls, place))
    faces = boxes_on_plan(tab, ".outlet .face")
    for boxes in [faces, boxes_on_plan(tab, ".model-outlet path")] {
      expect boxes.size == spots.size
      for at, box in boxes { expect is_nearer_than_across(middle(box), spots[at], walls) }
    }

    expect_diamonds_to_show(tab)
    for later, face in faces {
      for earlier, other in faces[..later] {
        if heading(spots[later].wall).dot(heading(spots[earlier].wall)) > -0.5 { continue }
        expect middle(face).distance_to(middle(other)) > (face.width + other.width) / 2.0 - 0.2
      }
    }
  }
}

test "the tape's reading is nearer the wall that it's about than the one across" {
  set_time_limit(120s)
  room = narrow_room(each(1, 2))
  tab = open_sheet(sheet_with(room, []))
  walls = room.outline.walls()
  for wall in walls.filter(it => it.length >= 36) {
    spot = Spot { wall, offset: F64(wall.length / 2) }
    if not room.can_hold(spot.place()) { continue }
    point(tab, whole(spot.point().x), whole(spot.point().y))
    expect is_nearer_than_across(middle(boxes_on_plan(tab, ".tape rect")[0]), spot, walls)
  }
}

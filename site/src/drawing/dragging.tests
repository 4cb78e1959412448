import random
import ../rules/fixture { Fixture }
import ../rules/invent { Style, invent }
import ../rules/outline { Outline }
import ../rules/remodel { remodeled }
import ../rules/review { Review }
import ../rules/rooms { corner_fridge_room, cut_box_with, odd_room }
import ../rules/sheets { sheet_trying, sheet_with }
import ./trace { Spot, spot_at }

test "any drag is refused, or leaves every outlet on a stretch" (
  style: Style,
  seed: u8,
  part: u8,
  x: i8,
  y: i8,
) {
  room = invent(style, seed)
  (fixture, wall) = (Int(part) % room.fixtures.size, Int(part) % room.outline.corners.size)
  from = Vector.to(room.outline.corners[wall])
  to = from.plus(Vector { x: F64(x), y: F64(y) }.times(2.5))
  sheet = sheet_trying(room, room.stretches().map(stretch => Int(stretch.start)))
  handles: List<Handle> = [
    :fixture(fixture),
    :left_end(fixture),
    :right_end(fixture),
    :wall(wall),
    :corner(wall),
  ]
  for handle in handles {
    changed = dragged(room, handle, from, to) catch _ { continue }
    review = Review(remodeled(sheet, changed))
    expect review.findings.sum(finding => Int(finding.outlets.size)) == review.placed
  }
}

test "reshaping a room leaves the outlets on its other walls where they were" (seed: Int) {
  var rng = random.new(seed)
  room = odd_room(seed)
  walls = room.outline.walls()
  ends = room.stretches().flat_map(it => [it.place_at(0), it.place_at(it.length - 1)])
  corners = walls.map(wall => Int(wall.start))
  sheet = sheet_trying(room, ends + corners)
  index = rng.below(walls.size)
  pull = Vector { x: F64(rng.below(49) - 24), y: F64(rng.below(49) - 24) }
  for handle in [Handle.wall(index), Handle.corner(index)] {
    changed = dragged(room, handle, Vector { x: 0.0, y: 0.0 }, pull) catch _ { continue }
    (next, new_walls) = (remodeled(sheet, changed), changed.outline.walls())
    for outlet in sheet.outlets {
      before = spot_at(walls, outlet.place)
      same = new_walls.first_where(it => (it.from, it.to) == (before.wall.from, before.wall.to))
        else continue

      // The change may have put a fixture of the next wall into the corner, or barred the place.
      place = Spot { ..before, wall: same }.place()
      is_hidden = changed.is_unoccupied(place) and changed.break_at(place) is not none
      is_barred = next.strips.any(it => it.is_in_run(place) and not it.takes_floor(place))
      expect next.outlet(outlet.number).map(it => spot_at(new_walls, it.place).point())
        == if is_hidden or is_barred { none } else { some(before.point()) }
    }
  }
}

test "a wall that's pushed up to a fridge loses the outlet that's then behind it" {
  room = corner_fridge_room(gap: 6)
  pushed_in = with_wall_pushed(room, 1, Vector { x: -6.0, y: 0.0 })
  expect remodeled(sheet_with(room, [192 + 29, 192 + 30]), pushed_in).places() == [186 + 30]
}

fn with_wall_pushed(room: Room, index: Int, push: Vector) -> Room {
  dragged(room, :wall(index), Vector { x: 0.0, y: 0.0 }, push)
}

test "a wall beside a cut corner stays level when it's pushed out" {
  pushed_out = with_wall_pushed(cut_box_with([]), 0, Vector { x: 0.0, y: -24.0 })
  expect pushed_out.outline.corners[..2] == [corner_at(156, 72), corner_at(288, 72)]
}

test "a pushed wall keeps its direction, and goes as far as it's pushed" (style: Style, seed: u16) {
  var rng = random.new(seed)
  for room in [invent(style, seed), odd_room(seed)] {
    for index, wall in room.outline.walls() {
      push = Vector { x: F64(rng.below(61) - 30), y: F64(rng.below(61) - 30) }
      changed = with_wall_pushed(room, index, push) catch _ { continue }
      moved = changed.outline.walls()[index]
      expect heading(moved).dot(heading(wall)) > 0.0
      depths = [(wall.from, moved.from), (wall.to, moved.to)].map(
        ((before, after)) => Vector.to(after).minus(Vector.to(before)).dot(inward(wall))
      )

      // A slanted wall's corners are each rounded to a whole inch, across and down.
      rounding = if wall.from.x == wall.to.x or wall.from.y == wall.to.y { 0.001 } else { 0.71 }
      expect (depths[0] - depths[1]).abs() <= 2.0 * rounding
      expect (depths[0] - push.dot(inward(wall))).abs() <= 3.0 + rounding
    }
  }
}

// The wall's start moves 2 ft to the right as it's pushed out, so each offset has to drop by 24.
test "a wall beside a cut corner takes its door and its outlets straight out with it" {
  room = cut_box_with([Fixture { kind: :door, wall: 0, offset: 48, width: 32 }])
  pushed_out = with_wall_pushed(room, 0, Vector { x: 0.0, y: -24.0 })
  expect remodeled(sheet_with(room, [100, 140]), pushed_out).places() == [76, 116]
  expect pushed_out.fixtures[0].offset == 24
}

test "whatever is on a pushed wall goes straight across, if the wall is still there" (seed: Int) {
  var rng = random.new(seed)
  room = odd_room(seed)
  index = rng.below(room.outline.corners.size)
  push = Vector { x: F64(rng.below(61) - 30), y: F64(rng.below(61) - 30) }
  changed = with_wall_pushed(room, index, push) catch _ { return }
  (wall, moved) = (room.outline.walls()[index], changed.outline.walls()[index])

  places = List.filled_by(8, _ => wall.start + rng.below(wall.length))
  sheet = sheet_trying(room, places)
  next = remodeled(sheet, changed)
  for outlet in sheet.outlets {
    offset = straight_across(wall, outlet.place - wall.start, moved)
    match next.outlet(outlet.number) {
      some(kept) => expect (kept.place - moved.start - offset).abs() <= 1
      none => expect [offset - 1, offset, offset + 1].any(
        it => not (0 <= it < moved.length and next.allows(moved.start + it))
      )
    }
  }

  // A countertop may stay in its corner instead.
  for at, fixture in room.fixtures {
    if fixture.wall != index or fixture.kind == :counter { continue }
    offset = straight_across(wall, fixture.offset, moved).clamp(0, moved.length - fixture.width)
    expect (changed.fixtures[at].offset - offset).abs() <= 1
  }
}

// Rounding a slanted wall's length can put this an inch out.
fn straight_across(wall: Wall, offset: Int, moved: Wall) -> Int {
  whole(Spot { wall, offset: F64(offset) }.point().minus(Vector.to(moved.from)).dot(heading(moved)))
}

test "a wall can't be pushed past where its neighbors' lines meet" {
  corners = [(77, 10), (119, 36), (118, 21), (134, 0), (200, 0), (200, 100), (77, 100)]
  room = Room.bare(Outline(corners.map(((x, y)) => corner_at(x, y))))
  expect with_wall_pushed(room, 1, Vector { x: -9.0, y: 24.0 }) fails Flaw.short_wall
}

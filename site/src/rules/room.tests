import random
import ../drawing/trace { Spot, heading, inward, spot_at }
import ../drawing/vector { Vector }
import ./invent { invent }
import ./outline { Corner }
import ./review { Review }
import ./rooms { box_with, odd_room, pieced_fridge_room, room_with }
import ./sample { sample_room }
import ./sheets { odd_rules, sheet_with }
import ./stretch { Surface }

fn spans(room: Room) -> List<(Surface, Int, Int)> {
  room.stretches().map(stretch => (stretch.surface, Int(stretch.start), Int(stretch.length)))
}

test "with one door, a single stretch goes around all four corners" {
  room = box_with([Fixture { kind: :door, wall: 1, offset: 8, width: 36 }])
  expect spans(room) == [(:wall, 236, 636)]
}

test "a window, fixed glass or a heater breaks nothing, even in a corner" {
  kind = each(Kind.window, Kind.glass, Kind.heater)
  room = box_with([Fixture { kind, wall: 1, offset: each(8, 0), width: 36 }])
  expect spans(room) == [(:wall, 0, 672)]
}

test "where a corner fixture takes a heater's wall, it's still a break or countertop" {
  beside = Fixture { kind: each(Kind.glass, Kind.heater), wall: 1, offset: 0, width: 72 }
  fridge = Fixture { kind: :fridge, wall: 0, offset: 156, width: 36 }
  expect spans(box_with([beside, fridge])) == [(:wall, 222, 606)]
  expect spans(box_with([beside, Fixture { ..fridge, kind: :counter }]))
    == [(:counter, 156, 60), (:wall, 216, 612)]
}

test "the sample unrolls as it does by hand" {
  expect spans(sample_room()) == [
    (:counter, 78, 54),
    (:wall, 132, 156 + 66),
    (:wall, 414, 78 + 114),
    (:wall, 642, 18 + 48 + 36),
    (:wall, 786, 42 + 24),
    (:counter, 888, 9),
    (:counter, 927, 57 + 48),
  ]
}

test "a fridge takes nothing past a blunt corner, an outside one, or the next wall's far end" {
  fridge = Fixture { kind: :fridge, wall: 0, offset: 156, width: 36 }
  blunt = [(0, 0), (156, 0), (192, 36), (192, 144), (0, 144)]
  outside = [(0, 0), (192, 0), (192, 72), (120, 72), (120, 144), (0, 144)]
  alcove = [(0, 0), (192, 0), (192, 20), (156, 20), (156, 144), (0, 144)]
  expect spans(room_with(blunt, [Fixture { ..fridge, offset: 120 }])) == [(:wall, 156, 51 * 12 + 3)]
  expect spans(room_with(outside, [Fixture { ..fridge, wall: 2, offset: 36 }]))
    == [(:wall, 336, 53 * 12)]
  expect spans(room_with(alcove, [fridge])) == [(:wall, 212, 51 * 12 + 4)]
}

test "a corner fridge takes its whole depth of a wall that was drawn in pieces" {
  points: List<Int> = each([], [12], [12, 24])
  expect spans(pieced_fridge_room(points)) == [(:wall, 222, 10), (:wall, 264, 47 * 12)]
}

test "a corner countertop takes its whole depth of a wall on its left that was drawn in pieces" {
  room = room_with(
    [(0, 0), (192, 0), (192, 144), (0, 144), (0, 12)],
    [
      Fixture { kind: :counter, wall: 0, offset: 0, width: 96 },
      Fixture { kind: :door, wall: 2, offset: 80, width: 32 },
    ],
  )
  expect spans(room) == [(:wall, 96, 320), (:wall, 448, 16 * 12 + 8), (:counter, 648, 10 * 12)]
}

test "a corner fridge takes nothing past an outside turn in the wall beside it" {
  corners = [(0, 0), (192, 0), (192, 12), (240, 12), (240, 144), (0, 144)]
  room = room_with(corners, [Fixture { kind: :fridge, wall: 0, offset: 156, width: 36 }])
  expect spans(room) == [(:wall, 192 + 12, 768 - 36 - 12)]
}

test "beside a corner, a break wins over countertop, and a door keeps its own name" {
  room = box_with([
    Fixture { kind: :counter, wall: 0, offset: 0, width: 192 },
    Fixture { kind: :range, wall: 0, offset: 160, width: 30 },
    Fixture { kind: :counter, wall: 1, offset: 0, width: 60 },
    Fixture { kind: :fireplace, wall: 2, offset: 132, width: 60 },
    Fixture { kind: :door, wall: 3, offset: 10, width: 32 },
  ])
  expect spans(room)
    == [(:counter, 192 + 26, 34), (:wall, 252, 216), (:wall, 570, 78), (:counter, 648, 24 + 160)]
  expect [191, 217, 528 + 9, 528 + 10].filter_map(place => room.break_at(place))
    == [:range, :range, :fireplace, :door]
}

test "fixtures have to fit their walls, and may touch but not clash" {
  door = Fixture { kind: :door, wall: 1, offset: 108, width: 36 }
  expect box_with([door, Fixture { ..door, offset: 72 }]).fixtures.size == 2
  expect box_with([Fixture { ..door, offset: 109 }]) fails Misfit.overhang(:door)
  expect box_with([Fixture { ..door, wall: 4 }]) fails Misfit.overhang(:door)
  expect box_with([door, Fixture { ..door, kind: :counter, offset: 73 }]) fails Misfit.clash(
    :counter, :door,
  )
}

test "a room that's read from text is checked too" {
  text = json.encode(sample_room())
  expect json.try_decode<Room>(text) == sample_room()
  expect json.try_decode<Room>(text.replace(`"wall":4`, `"wall":9`)) is none
  expect json.try_decode<Room>(text.replace(`"y":228`, `"y":10`)) is none
}

// Counts the half-inch marks that fit on a wall, which rounds its length without a square root.
fn inches_between(from: Corner, to: Corner) -> Int {
  var inches = 0
  while (2 * inches + 1).pow(2) <= 4 * ((to.x - from.x).pow(2) + (to.y - from.y).pow(2)) {
    inches += 1
  }

  inches
}

// How far each kind stands out into the room.
table stands_out(kind: Kind) -> Int {
  :fridge           => 30
  :range            => 26
  :counter or :sink => 24
  :fireplace        => 18
  else              => 0
}

// How far the way around turns right at a corner. It goes by compass bearings, where the code
// multiplies.
fn degrees_turned(corners: [Corner], index: Int) -> F64 {
  bearings = [index - 1, index].map(wall => {
    (from, to) = (corners[wall.floor_mod(corners.size)], corners[(wall + 1) % corners.size])
    F64(to.y - from.y).atan2(F64(to.x - from.x)).to_degrees()
  })

  turn = bearings[1] - bearings[0]
  turn - 360.0 * (turn / 360.0).round()
}

fn wall_lengths(corners: [Corner]) -> List<Int> {
  List.filled_by(corners.size, at => inches_between(corners[at], corners[(at + 1) % corners.size]))
}

// Steps out of a corner an inch at a time, clockwise if `way` is 1, and stops where the wall turns.
fn inches_from(corners: [Corner], corner: Int, way: Int, depth: Int) -> List<(Int, Int)> {
  lengths = wall_lengths(corners)
  var inches = List<(Int, Int)>(), at = corner
  loop {
    next = (at + way).floor_mod(corners.size)
    wall = if way == 1 { at } else { next }
    for step in 0..min(lengths[wall], depth - inches.size) {
      inches.push((wall, if way == 1 { step } else { lengths[wall] - 1 - step }))
    }

    if degrees_turned(corners, next).abs() > 0.00001 { return inches }
    at = next
  }
}

// Lists the inches that a fixture takes, each as a wall and an offset on it.
fn taken_by(fixture: Fixture, corners: [Corner], lengths: [Int]) -> List<(Int, Int)> {
  (wall, depth): (Int, Int) = (fixture.wall, stands_out(fixture.kind))
  after = (wall + 1) % corners.size
  var taken = List<(Int, Int)>(), from: Int = fixture.offset, to = fixture.end()
  if depth > 0 and from < 6 and degrees_turned(corners, wall) > 89.99999 {
    from = 0
    taken.extend(inches_from(corners, wall, -1, depth))
  }

  if depth > 0 and lengths[wall] - to < 6 and degrees_turned(corners, after) > 89.99999 {
    to = lengths[wall]
    taken.extend(inches_from(corners, after, 1, depth))
  }

  for inch in from..to { taken.push((wall, inch)) }
  taken
}

// A plain model, which walks each wall an inch at a time and notes what's there.
fn walk(room: Room) -> List<Surface?> {
  lengths = wall_lengths(room.outline.corners)
  var kinds = Map<(Int, Int), List<Kind>>()
  for fixture in room.fixtures {
    for inch in taken_by(fixture, room.outline.corners, lengths) {
      kinds.get_or_insert(inch, []).push(fixture.kind)
    }
  }

  var seen = List<Surface?>()
  for wall, length in lengths {
    for inch in 0..length {
      here = kinds.get((wall, inch)) else []
      if here.any(kind => kind is not :window | :counter | :glass | :heater) {
        seen.push(none)
      } else {
        seen.push(if here.has(:counter) { :counter } else { :wall })
      }
    }
  }

  seen
}

fn runs_in(seen: [Surface?]) -> List<(Surface, Int, Int)> {
  var runs = List<(Surface, Int, Int)>()
  for place, inch in seen {
    surface = inch else continue
    if place > 0 and seen[place - 1] == inch {
      runs[runs.size - 1].2 += 1
    } else {
      runs.push((surface, place, 1))
    }
  }

  // The walk may have begun partway along a run.
  if runs.size > 1 and seen[0] is not none and seen[0] == seen[seen.size - 1] {
    (_, _, length) = runs.remove(0)
    runs[runs.size - 1].2 += length
  }

  runs
}

test "any room unrolls as a walk around its walls does" (seed: Int) {
  room = odd_room(seed)
  seen = walk(room)
  expect room.outline.perimeter() == seen.size
  expect spans(room) == runs_in(seen)
}

// Adds a point to a wall, unless it would be inside a fixture or rounding would change a length.
fn with_point(room: Room, index: Int, offset: Int) -> Room? {
  wall = room.outline.walls()[index]
  (across, down) = (wall.to.x - wall.from.x, wall.to.y - wall.from.y)
  if (across * offset) % wall.length != 0 or (down * offset) % wall.length != 0 { return none }
  if room.fixtures.any(it => it.wall == index and it.offset < offset < it.end()) { return none }
  var corners = copy room.outline.corners, fixtures = copy room.fixtures
  corners.insert(index + 1, Corner {
    x: wall.from.x + across * offset / wall.length,
    y: wall.from.y + down * offset / wall.length,
  })

  for edit it in fixtures {
    if it.wall == index and it.offset >= offset {
      (it.wall, it.offset) = (index + 1, it.offset - offset)
    } else if it.wall > index {
      it.wall += 1
    }
  }

  Room(Outline(corners), fixtures) catch _ { return none }
}

fn drawn_from(room: Room, first: Size) -> Room {
  corners = room.outline.corners
  fixtures =
    room.fixtures.map(it => Fixture { ..it, wall: (it.wall - first).floor_mod(corners.size) })
  Room(Outline(corners[first..] + corners[..first]), fixtures)
}

test "extra points along a straight wall change neither the stretches nor the fewest" (seed: Int) {
  var rng = random.new(seed)
  room = if rng.chance(0.5) { odd_room(seed) } else { invent(:kitchen, seed) }
  var pieced = copy room
  for _ in 0..20 {
    index = rng.below(pieced.outline.corners.size)
    length = pieced.outline.walls()[index].length
    near = min(6 + rng.below(26), length)
    pieced =
      with_point(pieced, index, if rng.chance(0.5) { near } else { length - near }) else continue
  }

  expect spans(pieced) == spans(room)

  // Any of the points may have been the first that was drawn.
  redrawn = drawn_from(pieced, rng.below(pieced.outline.corners.size))
  expect spans(redrawn) == runs_in(walk(redrawn))
  rules = odd_rules(seed)
  [before, after] = [room, redrawn].map(
    it => Review(sheet_with(it, [], rules: rules)).findings
      .map(on => (on.stretch().length, on.model.size))
  ) else panic("there are two")
  expect after.sorted() == before.sorted()
}

// This asks where the appliance stands on the floor, and knows nothing of corners.
test "in a square room, no outlet can go within six inches of an appliance's side" (
  kind: Kind,
  wall: u8,
  gap: u8,
  is_at_end: Bool,
) {
  if kind is not :fridge | :range | :sink | :fireplace { return }
  walls = box_with([]).outline.walls()
  own = walls[wall % 4]
  offset = if is_at_end { own.length - 30 - gap % 9 } else { Int(gap % 9) }
  room = box_with([Fixture { kind, wall: wall % 4, offset, width: 30 }])
  for place in 0..672 {
    spot = spot_at(walls, place)
    middle = Spot { ..spot, offset: spot.offset + 0.5 }.point().minus(Vector.to(own.from))
    (along, out) = (middle.dot(heading(own)) - F64(offset), middle.dot(inward(own)))
    if -5.9 < along < 35.9 and 0.1 < out < F64(stands_out(kind)) { expect not room.can_hold(place) }
  }
}

test "the odd rooms include the cases that they're for" {
  rooms = List.filled_by(100, seed => odd_room(seed))
  stretches = rooms.flat_map(room => room.stretches())
  expect [3, 32].all(count => rooms.any(room => room.outline.corners.size == count))
  expect [1, 2].all(length => stretches.any(it => it.length == length))
  expect stretches.any(it => it.is_loop())
  expect stretches.any(it => it.surface == :counter and it.start + it.length > it.perimeter)
}

test "only a countertop's appliances, and a window behind it, its sink or a heater, can share a wall" {
  var sharing = List<Text>()
  for first in Kind.all {
    for second in Kind.all {
      fixture = Fixture { kind: first, wall: 0, offset: 60, width: 30 }
      expect box_with([fixture, Fixture { ..fixture, kind: second, offset: 90 }]) succeeds
      expect box_with([fixture, Fixture { ..fixture, kind: second, wall: 2 }]) succeeds
      _ = box_with([fixture, Fixture { ..fixture, kind: second, offset: 89 }]) catch _ { continue }
      sharing.push("{first.name} {second.name}")
    }
  }

  expect sharing.join(", ")
    == "window counter, window sink, window heater, counter window, counter sink, counter range, "
      + "counter fridge, sink window, sink counter, range counter, fridge counter, heater window"
}

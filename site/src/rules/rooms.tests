// Rooms that several files' tests share.
import random { Rng }
import ./fixture { Fixture, Kind }
import ./outline { Corner, Outline, corner_at }
import ./room { Room }

// The walls are 16 ft by 12 ft, so the corners are at 0, 192, 336 and 528 of 672 inches.
pub fn box_with(fixtures: [Fixture]) -> Room {
  Room(
    Outline([corner_at(96, 96), corner_at(288, 96), corner_at(288, 240), corner_at(96, 240)]),
    fixtures,
  )
}

// The same box with 3 ft cut off its top left corner, as an invented room may have. Its top wall is
// the first, and runs from x = 132 to 288.
pub fn cut_box_with(fixtures: [Fixture]) -> Room {
  room_with([(132, 96), (288, 96), (288, 240), (96, 240), (96, 132)], fixtures)
}

pub fn room_with(corners: [(Int, Int)], fixtures: [Fixture]) -> Room {
  Room(Outline(corners.map(((x, y)) => corner_at(x, y))), fixtures)
}

// The box with a fridge near its top right corner, and a door 56 inches down its right wall.
pub fn corner_fridge_room(gap: Size = 0) -> Room {
  box_with([
    Fixture { kind: :fridge, wall: 0, offset: 156 - gap, width: 36 },
    Fixture { kind: :door, wall: 1, offset: 56, width: 32 },
  ])
}

// The box with a fridge in its top right corner, and a door 40 inches down its right wall. That
// wall has extra points, which are given in inches from the top.
pub fn pieced_fridge_room(points: [Int]) -> Room {
  right: List<(Int, Int)> = points.map(down => (288, 96 + down))
  room_with([(96, 96), (288, 96)] + right + [(288, 240), (96, 240)], [
    Fixture { kind: :fridge, wall: 0, offset: 156, width: 36 },
    Fixture { kind: :door, wall: 1 + points.size, offset: 40 - (points.last() else 0), width: 32 },
  ])
}

// The box with a door 10 inches from each end of its bottom wall. Between them are inches 378 to
// 485, which run from the plan's right to its left.
pub fn two_door_room() -> Room {
  door = Fixture { kind: :door, wall: 2, offset: 10, width: 32 }
  box_with([door, Fixture { ..door, offset: 150 }])
}

// The box with a door in each of its top corners. Between them are inches 32 to 159, with a heater.
pub fn heater_room(offset: Size = 72, width: Size = 48) -> Room {
  door = Fixture { kind: :door, wall: 0, offset: 0, width: 32 }
  box_with([
    door,
    Fixture { ..door, offset: 160 },
    Fixture { kind: :heater, wall: 0, offset, width },
  ])
}

// The box with a countertop along all of its top wall, and a door just past that on the right.
pub fn long_counter_room() -> Room {
  box_with([
    Fixture { kind: :counter, wall: 0, offset: 0, width: 192 },
    Fixture { kind: :door, wall: 1, offset: 30, width: 32 },
  ])
}

// The box with fixed glass from 27 on its top wall, and a door in its bottom wall.
pub fn glass_room(width: Size) -> Room {
  box_with([
    Fixture { kind: :glass, wall: 0, offset: 27, width },
    Fixture { kind: :door, wall: 2, offset: 80, width: 32 },
  ])
}

// The box with a door in each of its top corners, and fixed glass along most of its bottom wall.
// The long stretch is the second, and has inches 192 to 671.
pub fn glass_and_doors_room() -> Room {
  door = Fixture { kind: :door, wall: 0, offset: 0, width: 32 }
  box_with([
    door,
    Fixture { ..door, offset: 160 },
    Fixture { kind: :glass, wall: 2, offset: 27, width: 139 },
  ])
}

// The box with a door on its top wall, and fixed glass from that door's edge at 60.
pub fn sidelight_room(width: Size) -> Room {
  box_with([
    Fixture { kind: :door, wall: 0, offset: 24, width: 36 },
    Fixture { kind: :glass, wall: 0, offset: 60, width },
  ])
}

// The box with a foot of countertop from 70 on its top wall, between a range and a fridge.
pub fn short_counter_room() -> Room {
  box_with([
    Fixture { kind: :range, wall: 0, offset: 40, width: 30 },
    Fixture { kind: :counter, wall: 0, offset: 70, width: 12 },
    Fixture { kind: :fridge, wall: 0, offset: 82, width: 36 },
  ])
}

// A room that's 4 ft square, with an opening at the start of each wall.
pub fn closet_with_openings(kind: Kind, width: Size) -> Room {
  openings = List.filled_by(4, wall => Fixture { kind, wall, offset: 0, width })
  room_with([(0, 0), (48, 0), (48, 48), (0, 48)], openings)
}

// A hallway of 36 ft by 3 ft, with a door at 200 on its top wall. Its bottom wall starts at 468.
pub fn hallway() -> Room {
  room_with(
    [(0, 0), (432, 0), (432, 36), (0, 36)],
    [Fixture { kind: :door, wall: 0, offset: 200, width: 32 }],
  )
}

// A room of 30 ft by 20 ft, with a divider that comes 12 ft down from its top wall. The divider's
// left face is the second wall, at x = 180, and has inches 180 to 323.
pub fn divided_room(fixtures: [Fixture], thickness: Int = 12) -> Room {
  right = 180 + thickness
  room_with(
    [(0, 0), (180, 0), (180, 144), (right, 144), (right, 0), (360, 0), (360, 240), (0, 240)],
    fixtures,
  )
}

// Makes a room that's odder than an invented one. It may be tiny or fill the sheet, have 3 to 32
// corners, and have fixtures that fill a wall, meet in a corner or leave a sliver.
pub fn odd_room(seed: Int) -> Room {
  var rng = random.new(seed)
  var room = Room.bare(odd_outline(edit rng))
  for _ in 0..[0, 1, 4, 12, 40][rng.below(5)] {
    fixture = odd_fixture(edit rng, room)
    room = Room(room.outline, room.fixtures + [fixture]) catch _ { continue }
  }

  room
}

// Starts from a triangle or a rectangle, and adds or drops corners wherever that leaves a room.
fn odd_outline(edit rng: Rng) -> Outline {
  (width, height) = [(6, 7), (40, 30), (200, 150), (480, 360)][rng.below(4)]
  bottom: List<Int> = if rng.chance(0.25) { [width / 2] } else { [width, 0] }
  var outline =
    Outline(bottom.map(x => corner_at(x, height)) + [corner_at(0, 0), corner_at(width, 0)])
  for _ in 0..[0, 6, 40, 300][rng.below(4)] {
    var corners = copy outline.corners
    index = rng.below(corners.size)
    if rng.chance(0.05) {
      _ = corners.remove(index)
    } else {
      (from, to) = (corners[index], corners[(index + 1) % corners.size])
      x = ((from.x + to.x) / 2 + rng.below(61) - 30).clamp(0, width)
      y = ((from.y + to.y) / 2 + rng.below(61) - 30).clamp(0, height)
      corners.insert(index + 1, Corner { x, y })
    }

    outline = Outline(corners) catch _ { continue }
  }

  outline
}

fn odd_fixture(edit rng: Rng, room: Room) -> Fixture {
  wall = rng.below(room.outline.corners.size)
  length = room.outline.walls()[wall].length
  width = if rng.chance(0.15) { length } else { 6 + rng.below(min(length - 5, 90)) }
  slack = length - width
  sliver = min(rng.below(3), slack)
  offset = [sliver, slack - sliver, rng.below(slack + 1)][rng.below(3)]
  kind = if rng.chance(0.3) { Kind.counter } else { Kind.all[rng.below(Kind.all.size)] }
  Fixture { kind, wall, offset, width }
}

// A room that dividers and notches cut into passages, none less than 3 ft wide. It faces any way,
// may fill the sheet, and has some doors and appliances.
pub fn narrow_room(seed: Int) -> Room {
  var rng = random.new(seed)
  is_turned = rng.chance(0.5)
  (long, short) = if is_turned { (360, 480) } else { (480, 360) }
  (width, height) = ([192, 300, long][rng.below(3)], [36, 144, 240, short][rng.below(4)])
  var points: List<(Int, Int)> = [(0, 0)], x = 0
  while height > 36 and points.size < 20 {
    left = x + [36, 36, 48, 72, 150][rng.below(5)]
    x = left + [6, 12, 12, 24, 36, 60][rng.below(6)]
    if x > width - 36 { break }
    depth = height - [36, 72, 96][rng.below(3)]
    points.extend([(left, 0), (left, depth), (x, depth), (x, 0)])
  }

  points.extend([(width, 0), (width, height), (0, height)])
  if is_turned {
    points = points.map(((across, down)) => (height - down, across))
  }

  if rng.chance(0.5) {
    (right, bottom) = if is_turned { (height, width) } else { (width, height) }
    points = points.map(((across, down)) => (right - across, bottom - down))
  }

  var room = room_with(points, [])
  for _ in 0..rng.below(8) {
    kind = [Kind.door, Kind.door, Kind.door, Kind.archway, Kind.range, Kind.counter][rng.below(6)]
    fixture = Fixture { ..odd_fixture(edit rng, room), kind, width: kind.usual_width }
    room = Room(room.outline, room.fixtures + [fixture]) catch _ { continue }
  }

  room
}

// An odd room that an earlier release could have made.
pub fn earlier_room(seed: Int) -> Room {
  room = odd_room(seed)
  Room(room.outline, room.fixtures.filter(it => it.kind is not :glass | :heater))
}

// An odd room with more glass and heaters. One in three has nothing else, so it's one loop.
pub fn barred_room(seed: Int) -> Room {
  var rng = random.new(seed)
  var room = odd_room(rng.below(1 << 48))
  if rng.below(3) == 0 { room = Room.bare(room.outline) }
  for _ in 0..rng.below(12) {
    fixture = Fixture {
      ..odd_fixture(edit rng, room),
      kind: [Kind.glass, Kind.heater][rng.below(2)],
    }

    room = Room(room.outline, room.fixtures + [fixture]) catch _ { continue }
  }

  room
}

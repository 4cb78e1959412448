import ./outline { Flaw, corner_at }
import ./rooms { box_with, glass_room }
import ./sheets { sheet_with }
import ./spacing { starting_rules }

const door = Fixture { kind: :door, wall: 0, offset: 60, width: 36 }

// The box's left wall starts at x = 96.
fn with_left_wall_at(room: Room, x: Int) -> Room {
  move_corners(room, [(3, Corner { x, y: 240 }), (4, Corner { x, y: 96 })])
}

test "a new sink goes in the countertop, and a new door on a free wall" {
  room = box_with([Fixture { kind: :counter, wall: 1, offset: 0, width: 48 }])
  expect add_fixture(room, :sink).fixtures[1]
    == Fixture { kind: :sink, wall: 1, offset: 18, width: 30 }
  expect add_fixture(room, :door).fixtures[1].offset == 80
}

test "a room that's full says so" {
  room =
    box_with(List.filled_by(4, wall => Fixture { kind: :archway, wall, offset: 0, width: 144 }))
  expect add_fixture(room, :fireplace) fails Misfit.no_space(:fireplace)
  expect add_fixture(room, :counter).fixtures[4].width == 24
}

test "a door stays put as a wall moves, until the wall pushes it" {
  room = box_with([door])
  expect with_left_wall_at(room, 72).fixtures[0].offset == 84
  expect with_left_wall_at(room, 200).fixtures[0].offset == 0
  expect with_left_wall_at(room, 260) fails Misfit.overhang(:door)
  expect with_left_wall_at(room, 400) fails Flaw.inside_out
}

test "a countertop stays in its corner" {
  room = box_with([
    Fixture { kind: :counter, wall: 0, offset: 0, width: 48 },
    Fixture { kind: :counter, wall: 2, offset: 144, width: 48 },
  ])
  expect with_left_wall_at(room, 72).fixtures.map(it => (Int(it.offset), it.end()))
    == [(0, 72), (144, 216)]
}

test "outlets stay put too, unless a door or a moved wall takes their place" {
  sheet = sheet_with(box_with([]), [10, 70, 200])
  expect remodeled(sheet, box_with([door])).places() == [10, 200]
  expect remodeled(sheet, with_left_wall_at(box_with([]), 120)).places() == [46, 176]
}

test "a fixture that's slid a foot at a time stops at another, and then hops over it" {
  var room = box_with([door, Fixture { kind: :fireplace, wall: 0, offset: 113, width: 30 }])
  for (inches, offset) in [(12, 72), (12, 77), (12, 143), (-12, 77), (-12, 65)] {
    room = step_fixture(room, 0, inches)
    expect room.fixtures[0] == Fixture { ..door, offset }
  }
}

test "a point goes straight across to a slanted wall, even one that has become very short" {
  before = Wall { from: corner_at(476, 200), to: corner_at(447, 249), start: 0, length: 57 }
  after = Wall { from: corner_at(478, 257), to: corner_at(475, 262), start: 0, length: 6 }
  expect carry(51, before, after) == 3
}

test "a change to the room removes just the outlets whose places it bars" {
  sheet = sheet_with(box_with([]), [57, 58, 98, 99], rules: starting_rules)
  kind = each(Kind.door, Kind.heater, Kind.glass)
  expect remodeled(sheet, box_with([Fixture { ..door, kind }])).places() == [57, 99]

  // A floor outlet stays while its run takes them, and becomes an ordinary one if the run goes.
  floored = sheet_with(glass_room(139), [96], rules: starting_rules)
  expect [150, 138, 30].map(width => remodeled(floored, glass_room(width)).outlets.size)
    == [1, 0, 1]
}

// Changes to a room. Each returns a new one, or fails with the Flaw or Misfit that it would have.
import ./fixture { Fixture, Kind, Offset, Width }
import ./outline { Corner, Outline, Wall }
import ./room { Misfit, Room }
import ./worksheet { Exercise, Outlet, Worksheet }

pub fn add_fixture(room: Room, kind: Kind) -> Room {
  // A countertop can be cut down to fit a small room.
  spot = best_spot(room, kind, kind.usual_width)
    else (if kind == :counter { best_spot(room, kind, 24) } else { none })
    else fail Misfit.no_space(kind)
  Room(room.outline, room.fixtures + [spot])
}

// Prefers a countertop for whatever is set in one, and then the middle of a long wall.
fn best_spot(room: Room, kind: Kind, width: Width) -> Fixture? {
  walls = room.outline.walls()
  spots = free_spots(room, kind, width)
  spots.max_by(spot => (suits(room, spot), min(spot.offset, walls[spot.wall].length - spot.end())))
}

// Lists everywhere that one more fixture would fit, going clockwise.
fn free_spots(room: Room, kind: Kind, width: Width) -> List<Fixture> {
  var spots = List<Fixture>()
  for index, wall in room.outline.walls() {
    for offset in 0..=wall.length - width {
      spots.push(Fixture { kind, wall: index, offset, width })
    }
  }

  spots.filter(spot => not room.fixtures.any(other => other.clashes_with(spot)))
}

fn suits(room: Room, spot: Fixture) -> Bool {
  shared = room.fixtures.filter(other => other.overlaps(spot))
  if spot.kind is not :sink | :range { return shared.is_empty() }
  shared.any(it => it.kind == :counter and it.offset <= spot.offset and spot.end() <= it.end())
}

pub fn remove_fixture(room: Room, index: Int) -> Room {
  var fixtures = copy room.fixtures
  _ = fixtures.remove(index)
  Room(room.outline, fixtures)
}

// Makes a fixture run between two offsets on a wall.
pub fn place_fixture(room: Room, index: Int, wall: Size, from: Int, to: Int) -> Room {
  kind = room.fixtures[index].kind
  offset = Offset.of(from) else fail Misfit.overhang(kind)
  width = Width.of(to - from) else fail Misfit.overhang(kind)
  var fixtures = copy room.fixtures
  fixtures[index] = Fixture { kind, wall, offset, width }
  Room(room.outline, fixtures)
}

// Slides a fixture clockwise, or the other way if `inches` is negative, and stops it at a corner or
// another fixture. If it's already there, it hops to the next spot where it fits.
pub fn step_fixture(room: Room, index: Int, inches: Int) -> Room {
  require inches != 0

  fixture = room.fixtures[index]
  spots = free_spots(remove_fixture(room, index), fixture.kind, fixture.width)
  own = spots.find(fixture) else panic("a fixture fits where it stands")
  way = if inches < 0 { -1 } else { 1 }
  var goal = spots[(own + way).floor_mod(spots.size)]
  for gone in 1..=inches.abs() {
    spot = spots[(own + way * gone).floor_mod(spots.size)]
    if spot.wall != fixture.wall or spot.offset != fixture.offset + way * gone { break }
    goal = spot
  }

  place_fixture(room, index, goal.wall, goal.offset, goal.end())
}

// Moves some corners. Fixtures stay where they stand, unless a corner runs into them.
pub fn move_corners(room: Room, moves: [(Int, Corner)]) -> Room {
  var corners = copy room.outline.corners
  for (index, corner) in moves { corners[index % corners.size] = corner }
  outline = Outline(corners)
  (before, after) = (room.outline.walls(), outline.walls())
  Room(outline, room.fixtures.map(it => refit(it, before[it.wall], after[it.wall])))
}

fn refit(fixture: Fixture, before: Wall, after: Wall) -> Fixture {
  var from = carry(fixture.offset, before, after), to = from + fixture.width

  // A countertop that runs into a corner grows or shrinks to stay in it.
  if fixture.kind == :counter {
    if fixture.offset == 0 { from = 0 }
    if fixture.end() == before.length { to = after.length }
  }

  width = Width.of(to - from) else fail Misfit.overhang(fixture.kind)
  Fixture { ..fixture, offset: max(0, min(from, after.length - width)), width }
}

// Keeps a point's distance from the end of its wall that didn't move. If both did, the point goes
// straight across to the new wall.
fn carry(offset: Int, before: Wall, after: Wall) -> Int {
  if before.to == after.to { return offset + after.length - before.length }
  if before.from == after.from { offset } else { after.offset_facing(before, offset) }
}

// Swaps in a changed room that has the same walls, and keeps each outlet that still has a place.
pub fn remodeled(sheet: Worksheet, room: Room) -> Worksheet {
  claim result.exercise.room == room and result.exercise.rules == sheet.exercise.rules

  // If only fixtures changed, an outlet stays just where it was, unless one of them bars its place.
  claim if room.outline == sheet.exercise.room.outline {
    result.outlets == sheet.outlets.filter(outlet => result.allows(outlet.place))
  }

  var carried = List<Outlet>()
  for at, outlet in sheet.outlets {
    invariant if room.outline == sheet.exercise.room.outline { carried == sheet.outlets[..at] }

    place = carry_place(outlet.place, sheet.exercise.room.outline, room.outline) else continue
    carried.push(Outlet { ..outlet, place })
  }

  Worksheet.keeping(Exercise { ..sheet.exercise, room }, carried)
}

// Returns none if the place's wall has become too short for it.
fn carry_place(place: Int, from: Outline, to: Outline) -> Int? {
  claim if from == to and 0 <= place < from.lap() { result == place }

  (before, after) = (from.walls(), to.walls())
  wall = try before.find_last_where(it => it.start <= place)
  offset = carry(place - before[wall].start, before[wall], after[wall])
  if 0 <= offset < after[wall].length { after[wall].start + offset } else { none }
}

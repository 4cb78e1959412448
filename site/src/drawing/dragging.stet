// What dragging each part of a room does to it.
import ../rules/fixture { narrowest }
import ../rules/outline { Corner, Flaw, Wall, corner_at }
import ../rules/remodel { move_corners, place_fixture }
import ../rules/room { Room }
import ./trace { heading, inward, nearest_on, nearest_spot }
import ./vector { Vector, whole }

// Each case holds the index of what it belongs to.
pub type Handle = fixture(Int) | left_end(Int) | right_end(Int) | wall(Int) | corner(Int)

// Walls and corners move in steps of this many inches, which makes it easy to keep them square.
pub const grid = 6

pub fn Handle.fixture_index(self) -> Int? {
  match self {
    :fixture(index) | :left_end(index) | :right_end(index) => index
    :wall(_) | :corner(_) => none
  }
}

pub fn dragged(room: Room, handle: Handle, from: Vector, to: Vector) -> Room {
  match handle {
    :fixture(index) => slide_fixture(room, index, from, to)
    :left_end(index) => resize_fixture(room, index, left: travel(room, index, from, to))
    :right_end(index) => resize_fixture(room, index, right: travel(room, index, from, to))
    :wall(index) => push_wall(room, index, to.minus(from))
    :corner(index) => pull_corner(room, index, to.minus(from))
  }
}

// The fixture goes to the nearest wall that's long enough, and is held where it was picked up.
fn slide_fixture(room: Room, index: Int, from: Vector, to: Vector) -> Room {
  (walls, fixture) = (room.outline.walls(), room.fixtures[index])
  held = nearest_on(walls[fixture.wall], from)
  own = nearest_on(walls[fixture.wall], to)
  nearest = nearest_spot(walls.filter(wall => wall.length >= fixture.width), to)

  // Near a corner, another wall may be closer from the start. So it has to be pulled off its own.
  is_pulled_off = own.distance_to(to) > held.distance_to(from) + 12.0
  spot = if is_pulled_off { nearest } else { own }
  offset =
    (fixture.offset + whole(spot.offset - held.offset)).clamp(0, spot.wall.length - fixture.width)
  wall = walls.find(spot.wall) else panic("the spot is on one of the walls")
  place_fixture(room, index, wall, offset, offset + fixture.width)
}

// Returns how far the pointer has gone along a fixture's wall.
fn travel(room: Room, index: Int, from: Vector, to: Vector) -> Int {
  whole(to.minus(from).dot(heading(room.outline.walls()[room.fixtures[index].wall])))
}

fn resize_fixture(room: Room, index: Int, left: Int = 0, right: Int = 0) -> Room {
  fixture = room.fixtures[index]
  length = room.outline.walls()[fixture.wall].length
  from = (fixture.offset + left).clamp(0, fixture.end() - narrowest)
  to = (fixture.end() + right).clamp(from + narrowest, length)
  place_fixture(room, index, fixture.wall, from, to)
}

fn pull_corner(room: Room, index: Int, pull: Vector) -> Room {
  point = Vector.to(room.outline.corners[index]).plus(pull)
  move_corners(room, [(index, corner_at(whole(point.x, step: grid), whole(point.y, step: grid)))])
}

// Both ends go equally deep, so that the wall keeps its direction.
fn push_wall(room: Room, index: Int, push: Vector) -> Room {
  walls = room.outline.walls()
  (wall, normal) = (walls[index], inward(walls[index]))

  // A step shifts a slanted wall by the grid across or down the sheet, like any other.
  step = F64(grid) * max(normal.x.abs(), normal.y.abs())
  depth = step * (push.dot(normal) / step).round()
  from = pushed(wall.from, normal, walls[(index - 1).floor_mod(walls.size)], depth)
  to = pushed(wall.to, normal, walls[(index + 1) % walls.size], depth)

  // Past the point where its neighbors' lines meet, the wall would come out backward.
  if Vector.to(to).minus(Vector.to(from)).dot(heading(wall)) <= 0.0 { fail Flaw.short_wall }
  move_corners(room, [(index, from), (index + 1, to)])
}

// The end of a pushed wall rides along its neighbor, unless the two are nearly in line.
fn pushed(corner: Corner, normal: Vector, neighbor: Wall, depth: F64) -> Corner {
  rail = if heading(neighbor).dot(normal).abs() > 0.3 { heading(neighbor) } else { normal }
  point = Vector.to(corner).plus(rail.times(depth / rail.dot(normal)))
  corner_at(whole(point.x), whole(point.y))
}

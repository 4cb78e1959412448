// How much of the sheet belongs to a spot on a wall, and not to some other wall.
import ../rules/outline { Wall }
import ./trace { Spot, heading, inward, nearest_on, nearest_spot }
import ./vector { Vector }

// Two walls that face each other, or stand back to back. Those of a square corner do neither.
pub fn are_across(a: Wall, b: Wall) -> Bool { heading(a).dot(heading(b)) < -0.25 }

pub fn across_from(wall: Wall, walls: [Wall]) -> List<Wall> {
  walls.filter(other => are_across(wall, other))
}

// How far out into the room a point can stand, with none of these walls nearer than the spot.
pub fn space_before(spot: Spot, walls: [Wall]) -> F64 {
  space_toward(spot.point(), inward(spot.wall), walls)
}

// The same, on the other side of the spot's wall.
pub fn space_behind(spot: Spot, walls: [Wall]) -> F64 {
  space_toward(spot.point(), inward(spot.wall).times(-1.0), walls)
}

// Something at this inset, and this deep on each side of its middle, is plainly the spot's. No
// other wall is nearer to its middle, and none that's across is nearer to any of it.
pub fn stands_by(spot: Spot, inset: F64, half_depth: F64, walls: [Wall]) -> Bool {
  (point, across) = (spot.point(inset: inset), across_from(spot.wall, walls))
  space = if inset < 0.0 { space_behind(spot, across) } else { space_before(spot, across) }
  inset.abs() + half_depth <= space
    and nearest_on(spot.wall, point).distance_to(point) < distance_to(walls, point) + 0.01
}

pub fn distance_to(walls: [Wall], point: Vector) -> F64 {
  nearest_spot(walls, point).distance_to(point)
}

// A line from the point to the right crosses the walls an odd number of times.
pub fn is_indoors(point: Vector, walls: [Wall]) -> Bool {
  crossings = walls.count(wall => {
    (from, to) = (Vector.to(wall.from), Vector.to(wall.to))
    (from.y > point.y) != (to.y > point.y)
      and point.x < from.x + (to.x - from.x) * (point.y - from.y) / (to.y - from.y)
  })

  crossings % 2 == 1
}

// A circle grows from the point in one direction. This is its radius when it first touches a wall,
// either at an end or in between.
fn space_toward(point: Vector, way: Vector, walls: [Wall]) -> F64 {
  var radius = 1000.0
  for wall in walls {
    (from, to) = (Vector.to(wall.from).minus(point), Vector.to(wall.to).minus(point))
    if max(from.dot(way), to.dot(way)) < 0.001 { continue }
    for end in [from, to] {
      if end.dot(way) >= 0.001 { radius = min(radius, end.dot(end) / (2.0 * end.dot(way))) }
    }

    toward = inward(wall).times(if from.dot(inward(wall)) < 0.0 { -1.0 } else { 1.0 })
    closing = 1.0 + way.dot(toward)
    if closing < 0.001 { continue }
    touching = from.dot(toward) / closing
    along = way.times(touching).dot(heading(wall))
    if from.dot(heading(wall)) <= along <= to.dot(heading(wall)) { radius = min(radius, touching) }
  }

  radius
}

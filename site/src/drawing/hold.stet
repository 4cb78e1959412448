import ../rules/outline { Wall }
import ./trace { Spot, heading, inward, nearest_spot }
import ./vector { Vector }

// Anywhere on a countertop is close enough to mean the wall behind it.
const near_wall = 26.0

// The spot that a pointer means, if it's near enough to any of these walls.
pub fn spot_near(walls: [Wall], pointer: Vector) -> Spot? {
  if walls.is_empty() { return none }
  spot = nearest_spot(walls, pointer)
  if spot.distance_to(pointer) <= near_wall { spot } else { none }
}

// The wall that an outlet was picked up from, and where the pointer was.
pub data Hold { wall: Wall, from: Vector }

// A pointer that strays past the middle of a hallway, but is still near the wall that it started
// on, doesn't take the outlet across.
pub fn Hold.spot_under(self, pointer: Vector, walls: [Wall]) -> Spot {
  nearest = nearest_spot(walls, @aim(pointer))

  // There may be no wall in line, if the room has changed since the hold was taken.
  own = spot_near(walls.filter(wall => @is_in_line(wall)), pointer) else return nearest
  is_in_front = @depth_of(pointer) >= 0.0
  if is_in_front and heading(nearest.wall).dot(heading(@wall)) < -0.9 { own } else { nearest }
}

// An outlet's face stands out in the room, where another wall may be nearer than its own. So the
// pointer counts as that much closer to the wall, by less and less once it has gone as far again.
fn Hold.aim(self, pointer: Vector) -> Vector {
  held = @depth_of(@from)
  allowance = min(held, 2.0 * held - @from.distance_to(pointer))
  pointer.minus(inward(@wall).times(max(0.0, min(allowance, @depth_of(pointer)))))
}

fn Hold.is_in_line(self, wall: Wall) -> Bool {
  [wall.from, wall.to].all(end => @depth_of(Vector.to(end)).abs() < 1.0)
}

fn Hold.depth_of(self, point: Vector) -> F64 {
  point.minus(Vector.to(@wall.from)).dot(inward(@wall))
}

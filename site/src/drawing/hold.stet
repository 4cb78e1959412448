import ../rules/outline { Wall }
import ./trace { inward }
import ./vector { Vector }

// The wall that an outlet was picked up from, and where the pointer was.
pub data Hold { wall: Wall, from: Vector }

// An outlet's face stands out in the room, where another wall may be nearer than its own. So the
// pointer counts as that much closer to the wall, by less and less once it has gone as far again.
pub fn Hold.aim(self, pointer: Vector) -> Vector {
  held = @depth_of(@from)
  allowance = min(held, 2.0 * held - @from.distance_to(pointer))
  pointer.minus(inward(@wall).times(max(0.0, min(allowance, @depth_of(pointer)))))
}

fn Hold.depth_of(self, point: Vector) -> F64 {
  point.minus(Vector.to(@wall.from)).dot(inward(@wall))
}

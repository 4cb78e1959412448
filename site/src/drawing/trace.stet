// Converts between places on a room's edge and points on the sheet.
//
// An inset is a distance from the wall into the room, so a negative one is outside.
import ../rules/outline { Wall }
import ./vector { Vector }

pub fn heading(wall: Wall) -> Vector {
  run = Vector.to(wall.to).minus(Vector.to(wall.from))
  run.times(1.0 / run.length())
}

pub fn inward(wall: Wall) -> Vector { Vector { x: -heading(wall).y, y: heading(wall).x } }

pub fn degrees(wall: Wall) -> F64 { heading(wall).y.atan2(heading(wall).x).to_degrees() }

// Text along a wall is turned so that it reads from the bottom or the right of the sheet.
pub fn text_degrees(wall: Wall) -> F64 {
  angle = degrees(wall).round()
  if angle >= 90.0 { angle - 180.0 } else if angle < -90.0 { angle + 180.0 } else { angle }
}

// A position on one wall.
pub data Spot { wall: Wall, offset: F64 }

pub fn Spot.point(self, inset: F64 = 0.0) -> Vector {
  from = Vector.to(@wall.from)
  along = Vector.to(@wall.to).minus(from).times(@offset / F64(@wall.length))
  from.plus(along).plus(inward(@wall).times(inset))
}

pub fn Spot.place(self) -> F64 { F64(@wall.start) + @offset }

// Converts between places on a room's edge and points on the sheet.
//
// An inset is a distance from the wall into the room, so a negative one is outside.
import ../rules/outline { Wall }
import ./vector { Vector, whole }

pub fn heading(wall: Wall) -> Vector {
  run = Vector.to(wall.to).minus(Vector.to(wall.from))
  run.times(1.0 / run.length())
}

pub fn inward(wall: Wall) -> Vector { Vector { x: -heading(wall).y, y: heading(wall).x } }

pub fn degrees(wall: Wall) -> F64 { heading(wall).y.atan2(heading(wall).x).to_degrees() }

// Text along a wall is turned so that it reads from the bottom or the right of the sheet.
pub fn text_degrees(wall: Wall) -> F64 {
  angle = degrees(wall).round()
  if angle >= 90.0 { angle - 180.0 } else if angle < -90.0 { angle + 180.0 } else { angle }
}

// A position on one wall.
pub data Spot { wall: Wall, offset: F64 }

pub fn Spot.point(self, inset: F64 = 0.0) -> Vector {
  from = Vector.to(@wall.from)
  along = Vector.to(@wall.to).minus(from).times(@offset / F64(@wall.length))
  from.plus(along).plus(inward(@wall).times(inset))
}

// How far a point on the sheet is from the spot. For a wall's nearest spot, that's how far it is
// from the wall.
pub fn Spot.distance_to(self, point: Vector) -> F64 { @point().distance_to(point) }

pub fn Spot.place(self) -> Int { @wall.start + whole(@offset) }

pub fn spot_at(walls: [Wall], place: Int) -> Spot {
  wall = walls.last_where(it => it.start <= place) else panic("the first wall starts at 0")
  Spot { wall, offset: F64(place - wall.start) }
}

pub fn nearest_on(wall: Wall, point: Vector) -> Spot {
  along = point.minus(Vector.to(wall.from)).dot(heading(wall))
  Spot { wall, offset: along.clamp(0.0, F64(wall.length)) }
}

pub fn nearest_spot(walls: [Wall], point: Vector) -> Spot {
  spots = walls.map(wall => nearest_on(wall, point))
  spots.min_by(spot => spot.distance_to(point)) else panic("a room has walls")
}

// The straight part of a run that lies along one wall.
pub data Leg { wall: Wall, from: F64, to: F64 }

pub fn legs(walls: [Wall], start: Int, length: Int) -> List<Leg> {
  legs_between(walls, F64(start), F64(start + length))
}

fn legs_between(walls: [Wall], start: F64, end: F64) -> List<Leg> {
  perimeter = walls.sum(wall => Int(wall.length))
  var found = List<Leg>()
  for lap in [0, perimeter] {
    for wall in walls {
      from = max(start - F64(lap + wall.start), 0.0)
      to = min(end - F64(lap + wall.start), F64(wall.length))
      if from < to { found.push(Leg { wall, from, to }) }
    }
  }

  found
}

// Follows the walls clockwise from a place, and is mitered at each corner.
pub fn path_along(walls: [Wall], start: Int, length: Int, inset: F64 = 0.0) -> List<Vector> {
  path_between(walls, F64(start), F64(start + length), inset)
}

pub fn path_between(walls: [Wall], start: F64, end: F64, inset: F64) -> List<Vector> {
  path_through(legs_between(walls, start, end), inset)
}

// Each leg has to start where the one before it ends.
pub fn path_through(parts: [Leg], inset: F64) -> List<Vector> {
  first = parts.first() else return []
  var points: List<Vector> = [Spot { wall: first.wall, offset: first.from }.point(inset: inset)]
  for index, leg in parts {
    points.push(match parts.get(index + 1) {
      some(next) => miter(leg.wall, next.wall, inset)
      none => Spot { wall: leg.wall, offset: leg.to }.point(inset: inset)
    })
  }

  points
}

fn miter(before: Wall, after: Wall, inset: F64) -> Vector {
  (a, b) = (inward(before), inward(after))
  Vector.to(before.to).plus(a.plus(b).times(inset / (1.0 + a.dot(b))))
}

// The labels for a run's two ends go `margin` in from them, but are kept `apart` on a short one.
pub fn end_spots(walls: [Wall], start: Int, length: Int, margin: F64, apart: F64) -> (Spot, Spot) {
  parts = legs(walls, start, length)
  (first, last) = (parts[0], parts[parts.size - 1])
  shift = min(margin, (F64(length) - apart) / 2.0)
  (
    Spot { wall: first.wall, offset: first.from + shift },
    Spot { wall: last.wall, offset: last.to - shift },
  )
}

// A run's label goes halfway along its longest leg, where it's clear of the corners.
pub fn label_spot(walls: [Wall], start: Int, length: Int) -> Spot {
  leg = legs(walls, start, length).max_by(it => it.to - it.from) else return spot_at(walls, start)
  Spot { wall: leg.wall, offset: (leg.from + leg.to) / 2.0 }
}

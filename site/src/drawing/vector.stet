import ../rules/outline { Corner }

// A point or a direction on the drawing sheet, in inches.
pub data Vector { x: F64, y: F64 }

pub fn Vector.to(corner: Corner) -> Vector { Vector { x: F64(corner.x), y: F64(corner.y) } }

pub fn Vector.plus(self, other: Vector) -> Vector { Vector { x: @x + other.x, y: @y + other.y } }

pub fn Vector.minus(self, other: Vector) -> Vector { Vector { x: @x - other.x, y: @y - other.y } }

pub fn Vector.times(self, factor: F64) -> Vector { Vector { x: @x * factor, y: @y * factor } }

pub fn Vector.dot(self, other: Vector) -> F64 { @x * other.x + @y * other.y }

pub fn Vector.length(self) -> F64 { @dot(self).sqrt() }

pub fn Vector.distance_to(self, other: Vector) -> F64 { @minus(other).length() }

pub fn arrow_direction(key: Str) -> Vector? {
  match key {
    "ArrowLeft" => Vector { x: -1.0, y: 0.0 }
    "ArrowRight" => Vector { x: 1.0, y: 0.0 }
    "ArrowUp" => Vector { x: 0.0, y: -1.0 }
    "ArrowDown" => Vector { x: 0.0, y: 1.0 }
    else => none
  }
}

// Writes the `points` of an SVG polyline or polygon.
pub fn svg_points(points: [Vector]) -> Text {
  points.map(point => "{point.x.to_fixed(1)},{point.y.to_fixed(1)}").join(" ")
}

// Rounds to the nearest multiple of `step` inches.
pub fn whole(inches: F64, step: Int = 1) -> Int {
  steps = (inches / F64(step)).round().to_int() else panic("a position is finite")
  steps * step
}

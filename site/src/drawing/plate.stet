import ./trace { Leg, Spot, heading }
import ./vector { Vector }

// A rectangle on the sheet, whose length runs in the direction `along`.
pub data Plate { center: Vector, along: Vector, length: F64, depth: F64 }

// The strip beside a leg, from one inset to another.
pub fn Plate.beside(leg: Leg, near: F64, far: F64) -> Plate {
  middle = Spot { wall: leg.wall, offset: (leg.from + leg.to) / 2.0 }
  Plate {
    center: middle.point(inset: (near + far) / 2.0),
    along: heading(leg.wall),
    length: leg.to - leg.from,
    depth: (far - near).abs(),
  }
}

// How far it reaches from its center in a direction.
pub fn Plate.reach(self, way: Vector) -> F64 {
  (@along.dot(way).abs() * @length + (@along.x * way.y - @along.y * way.x).abs() * @depth) / 2.0
}

// This is quick, and is false only if none of the plate is within the distance.
pub fn Plate.is_near(self, point: Vector, distance: F64) -> Bool {
  (x, y) = (point.x - @center.x, point.y - @center.y)
  (x * @along.x + y * @along.y).abs() < @length / 2.0 + distance
    and (x * @along.y - y * @along.x).abs() < @depth / 2.0 + distance
}

// Two rectangles are apart just if one of their sides' directions shows a gap.
pub fn Plate.overlaps(self, other: Plate) -> Bool {
  @is_near(other.center, (other.length + other.depth) / 2.0) and @meets(other) and other.meets(self)
}

fn Plate.meets(self, other: Plate) -> Bool {
  (apart, crosswise) = (other.center.minus(@center), Vector { x: -@along.y, y: @along.x })
  apart.dot(@along).abs() < @length / 2.0 + other.reach(@along)
    and apart.dot(crosswise).abs() < @depth / 2.0 + other.reach(crosswise)
}

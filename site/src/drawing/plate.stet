import ./trace { Leg, Spot, heading }
import ./vector { Vector }

// A rectangle on the sheet, whose length runs in the direction `along`.
pub data Plate { center: Vector, along: Vector, length: F64, depth: F64 }

// The strip beside a leg, from one inset to another.
pub fn Plate.beside(leg: Leg, near: F64, far: F64) -> Plate {
  middle = Spot { wall: leg.wall, offset: (leg.from + leg.to) / 2.0 }
  Plate {
    center: middle.point(inset: (near + far) / 2.0),
    along: heading(leg.wall),
    length: leg.to - leg.from,
    depth: (far - near).abs(),
  }
}

fn Plate.crosswise(self) -> Vector { Vector { x: -@along.y, y: @along.x } }

// How far it reaches from its center in a direction.
pub fn Plate.reach(self, way: Vector) -> F64 {
  (@along.dot(way).abs() * @length + @crosswise().dot(way).abs() * @depth) / 2.0
}

// Two rectangles are apart just if one of their sides' directions shows a gap.
pub fn Plate.overlaps(self, other: Plate) -> Bool {
  not (@is_apart(other, @along)
    or @is_apart(other, @crosswise())
    or @is_apart(other, other.along)
    or @is_apart(other, other.crosswise()))
}

fn Plate.is_apart(self, other: Plate, way: Vector) -> Bool {
  other.center.minus(@center).dot(way).abs() >= @reach(way) + other.reach(way)
}

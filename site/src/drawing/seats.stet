// Where outlets, the model's diamonds and the tape's reading stand, so that each is by its own
// wall.
import ../rules/outline { Wall }
import ../rules/stretch { Stretch }
import ./plate { Plate }
import ./scale { Scale, label_inset }
import ./space { across_from, distance_to, is_indoors, space_before, space_behind, stands_by }
import ./trace { Leg, Spot, spot_at }
import ./vector { Vector }

// These are in a marker's pixels.
pub const face_radius = 12.0
pub const halo_radius = 18.0
pub const diamond_radius = 10.0

// The middle of a diamond has to show, since that's where a floor outlet's is marked.
pub const core_radius = 4.0

// Where there's little space, a marker is drawn at a `share` of its size, but no less than this.
pub const least_share = 0.6

pub data Seat { spot: Spot, inset: F64, share: F64 = 1.0 }

pub fn Seat.point(self) -> Vector { @spot.point(inset: @inset) }

// Converts a length in the marker's pixels to inches.
pub fn Seat.inches(self, pixels: F64, scale: Scale) -> F64 { pixels * @share * scale.marker() }

// What a marker of this radius covers, with its stem.
pub fn Seat.plate(self, radius: F64, scale: Scale) -> Plate {
  half = @inches(radius, scale)
  leg = Leg { wall: @spot.wall, from: @spot.offset - half, to: @spot.offset + half }
  Plate.beside(leg, min(@inset - half, 0.0), max(@inset + half, 0.0))
}

// A pixel is left between what stands on the two sides of a passage.
fn own_half(spot: Spot, walls: [Wall], scale: Scale) -> F64 {
  space_before(spot, across_from(spot.wall, walls)) - scale.unit
}

// In a narrow place an outlet backs onto its wall, and shrinks if there's another behind that.
pub fn face_seat(spot: Spot, walls: [Wall], scale: Scale) -> Seat {
  (ahead, radius) = (own_half(spot, walls, scale), face_radius * scale.marker())
  share = ((ahead + space_behind(spot, walls)) / (2.0 * radius)).clamp(least_share, 1.0)
  Seat { spot, inset: min(26.0 * scale.unit, ahead - share * radius), share }
}

pub fn has_space_for_halo(face: Seat, walls: [Wall], scale: Scale) -> Bool {
  face.inset + face.inches(halo_radius, scale) <= own_half(face.spot, walls, scale)
}

// A diamond stands farther out than an outlet, so that one can't hide it, or else behind the wall.
// With space for neither, it stands closer in, and may have to step aside for an outlet.
pub fn diamond_seat(
  place: Int,
  stretch: Stretch,
  faces: [Seat],
  walls: [Wall],
  scale: Scale,
) -> Seat {
  spot = spot_at(walls, place)
  (ahead, radius) = (own_half(spot, walls, scale), diamond_radius * scale.marker())
  usual = Seat { spot, inset: 52.0 * scale.unit }
  if usual.inset + radius <= ahead and is_in_the_clear(usual, faces, walls, scale) { return usual }

  face = face_seat(spot, walls, scale)
  face_back = face.inset - face.inches(face_radius, scale)
  behind = Seat { spot, inset: min(label_inset(scale.unit), face_back - 0.8 * radius) }
  if stands_by(spot, behind.inset, radius, walls) and is_in_the_clear(behind, faces, walls, scale) {
    return behind
  }

  near = Seat { ..face, inset: min(usual.inset, ahead - face.share * radius) }
  on_wall = Seat { ..face, inset: face.share * radius / 2.0 }
  for pixels in [0.0, 22.0, -22.0, 17.0, -17.0, 11.0, -11.0, 33.0, -33.0, 44.0, -44.0] {
    aside = Spot { ..spot, offset: spot.offset + near.inches(pixels, scale) }
    for seat in [Seat { ..near, spot: aside }, Seat { ..on_wall, spot: aside }] {
      is_by_stretch = stretch.has(aside.place()) and is_indoors(seat.point(), walls)
      if is_by_stretch and is_in_the_clear(seat, faces, walls, scale) { return seat }
    }
  }

  // This one has to be drawn over the outlets, so it's small and keeps to the back.
  Seat { spot, inset: max(face_back, scale.unit - space_behind(spot, walls)), share: least_share }
}

// The diamond is on no other wall, and needn't be drawn over any outlet.
fn is_in_the_clear(diamond: Seat, faces: [Seat], walls: [Wall], scale: Scale) -> Bool {
  least = min(diamond.inches(diamond_radius, scale), diamond.inset.abs() - 0.01)
  distance_to(walls, diamond.point()) > least and not is_crowded(diamond, faces, scale)
}

// An outlet would hide much of the diamond.
pub fn is_crowded(diamond: Seat, faces: [Seat], scale: Scale) -> Bool {
  (point, middle) = (diamond.point(), diamond.inches(core_radius, scale))
  faces.any(face => face.point().distance_to(point) <= face.inches(face_radius, scale) + middle)
}

// Returns none if the tape's reading can stand at its usual inset. Otherwise it has to lie along
// its wall, behind that if it can.
pub fn narrow_reading_inset(spot: Spot, usual: F64, walls: [Wall], scale: Scale) -> F64? {
  ahead = own_half(spot, walls, scale)
  if usual <= ahead { return none }
  behind = label_inset(scale.unit) - 26.0 * scale.marker()
  if stands_by(spot, behind, 0.0, walls) { behind } else { min(0.75 * ahead, 52.0 * scale.unit) }
}

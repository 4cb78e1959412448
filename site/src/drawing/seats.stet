// Where outlets, the model's diamonds and the tape's reading stand, so that each is by its own
// wall.
import ../rules/outline { Wall }
import ../rules/stretch { Stretch }
import ./plate { Plate }
import ./scale { Scale, label_inset }
import ./space { across_from, distance_to, is_indoors, space_before, space_behind, stands_by }
import ./trace { Leg, Spot, spot_at }
import ./vector { Vector }

// These are in a marker's pixels.
pub const face_radius = 12.0
pub const halo_radius = 18.0
pub const diamond_radius = 10.0

// The middle of a diamond has to show, since that's where a floor outlet's is marked.
pub const core_radius = 4.0

// How many pixels out from its wall each usually stands. A diamond is farther, so that an outlet on
// the same place can't hide it.
const face_inset = 26.0
const diamond_inset = 52.0

// Where there's little space, a marker is drawn at a `share` of its size, but no less than this.
pub const least_share = 0.6

pub data Seat { spot: Spot, inset: F64, share: F64 = 1.0 }

pub fn Seat.point(self) -> Vector { @spot.point(inset: @inset) }

// Converts a length in the marker's pixels to inches.
pub fn Seat.inches(self, pixels: F64, scale: Scale) -> F64 { pixels * @share * scale.marker() }

// What a marker of this radius covers, with its stem.
pub fn Seat.plate(self, radius: F64, scale: Scale) -> Plate {
  half = @inches(radius, scale)
  leg = Leg { wall: @spot.wall, from: @spot.offset - half, to: @spot.offset + half }
  Plate.beside(leg, min(@inset - half, 0.0), max(@inset + half, 0.0))
}

// A pixel is left between what stands on the two sides of a passage.
fn own_half(spot: Spot, walls: [Wall], scale: Scale) -> F64 {
  space_before(spot, across_from(spot.wall, walls)) - scale.unit
}

// In a narrow place an outlet backs onto its wall, and shrinks if there's another behind that.
pub fn face_seat(spot: Spot, walls: [Wall], scale: Scale) -> Seat {
  (ahead, radius) = (own_half(spot, walls, scale), face_radius * scale.marker())
  share = ((ahead + space_behind(spot, walls)) / (2.0 * radius)).clamp(least_share, 1.0)
  Seat { spot, inset: min(face_inset * scale.unit, ahead - share * radius), share }
}

pub fn has_space_for_halo(face: Seat, walls: [Wall], scale: Scale) -> Bool {
  face.inset + face.inches(halo_radius, scale) <= own_half(face.spot, walls, scale)
}

// Takes the best kind of seat that's free. `faces` are the outlets' seats.
pub fn diamond_seat(
  place: Int,
  stretch: Stretch,
  faces: [Seat],
  walls: [Wall],
  scale: Scale,
) -> Seat {
  spot = spot_at(walls, place)
  if out_in_the_room(spot, faces, walls, scale) is some(seat) { return seat }

  // The others go by where an outlet on the same place would stand.
  face = face_seat(spot, walls, scale)
  behind_the_wall(face, faces, walls, scale)
    else close_to_the_wall(face, stretch, faces, walls, scale)
    else over_the_outlets(face, walls, scale)
}

fn out_in_the_room(spot: Spot, faces: [Seat], walls: [Wall], scale: Scale) -> Seat? {
  seat = Seat { spot, inset: diamond_inset * scale.unit }
  fits = seat.inset + seat.inches(diamond_radius, scale) <= own_half(spot, walls, scale)
  if fits and is_in_the_clear(seat, faces, walls, scale) { seat } else { none }
}

// It's in the labels' lane, or farther back if an outlet would cover more than its tip.
fn behind_the_wall(face: Seat, faces: [Seat], walls: [Wall], scale: Scale) -> Seat? {
  radius = diamond_radius * scale.marker()
  inset = min(label_inset(scale.unit), back_of(face, scale) - 0.8 * radius)
  seat = Seat { spot: face.spot, inset }
  fits = stands_by(face.spot, inset, radius, walls)
  if fits and is_in_the_clear(seat, faces, walls, scale) { seat } else { none }
}

// A diamond that's this many pixels to one side of an outlet just touches it.
const side_by_side = face_radius + diamond_radius

// At this many it's partly under the outlet, but its core shows, with a pixel to spare.
const core_showing = face_radius + core_radius + 1.0

// How far a diamond may step aside, best first. If it can't stand right beside the outlet, it tries
// half that step, and then goes on by half steps.
const steps_aside = [
  side_by_side,
  core_showing,
  0.5 * side_by_side,
  1.5 * side_by_side,
  2.0 * side_by_side,
]

// It's as far out as its half of the passage allows, or else right against the wall. It tries its
// own place, and then each step aside, clockwise first.
fn close_to_the_wall(
  face: Seat,
  stretch: Stretch,
  faces: [Seat],
  walls: [Wall],
  scale: Scale,
) -> Seat? {
  radius = face.share * (diamond_radius * scale.marker())
  farthest = min(diamond_inset * scale.unit, own_half(face.spot, walls, scale) - radius)
  for pixels in [0.0] + steps_aside.flat_map(step => [step, -step]) {
    spot = Spot { ..face.spot, offset: face.spot.offset + face.inches(pixels, scale) }
    for inset in [farthest, radius / 2.0] {
      seat = Seat { ..face, spot, inset }
      is_by_stretch = stretch.has(spot.place()) and is_indoors(seat.point(), walls)
      if is_by_stretch and is_in_the_clear(seat, faces, walls, scale) { return seat }
    }
  }

  none
}

// This one has to be drawn over the outlets, so it's small and keeps to the back.
fn over_the_outlets(face: Seat, walls: [Wall], scale: Scale) -> Seat {
  inset = max(back_of(face, scale), scale.unit - space_behind(face.spot, walls))
  Seat { spot: face.spot, inset, share: least_share }
}

// The inset of an outlet's edge that's toward its wall.
fn back_of(face: Seat, scale: Scale) -> F64 { face.inset - face.inches(face_radius, scale) }

// The diamond is on no other wall, and needn't be drawn over any outlet.
fn is_in_the_clear(diamond: Seat, faces: [Seat], walls: [Wall], scale: Scale) -> Bool {
  least = min(diamond.inches(diamond_radius, scale), diamond.inset.abs() - 0.01)
  distance_to(walls, diamond.point()) > least and not is_crowded(diamond, faces, scale)
}

// An outlet would hide much of the diamond.
pub fn is_crowded(diamond: Seat, faces: [Seat], scale: Scale) -> Bool {
  (point, middle) = (diamond.point(), diamond.inches(core_radius, scale))
  faces.any(face => face.point().distance_to(point) <= face.inches(face_radius, scale) + middle)
}

// Behind a wall, the tape's reading is this many pixels beyond the labels' lane, clear of its
// figures.
const reading_gap = 26.0

// Returns none if the tape's reading can stand at its usual inset. Otherwise it has to lie along
// its wall, behind that if it can, or else well within its own half and no farther out than a
// diamond.
pub fn narrow_reading_inset(spot: Spot, usual: F64, walls: [Wall], scale: Scale) -> F64? {
  ahead = own_half(spot, walls, scale)
  if usual <= ahead { return none }
  behind = label_inset(scale.unit) - reading_gap * scale.marker()
  if stands_by(spot, behind, 0.0, walls) { return behind }
  min(0.75 * ahead, diamond_inset * scale.unit)
}

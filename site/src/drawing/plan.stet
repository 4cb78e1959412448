// Works out where everything stands on the Practice plan.
import ../rules/outline { Outline, Wall }
import ../rules/review { Review }
import ../rules/worksheet { Outlet, Worksheet }
import ./arranging { Label }
import ./frame { Frame }
import ./labels { practice_labels }
import ./lanes { Lanes }
import ./scale { Scale }
import ./seats { Seat, diamond_radius, diamond_seat, face_radius, face_seat, is_crowded }
import ./trace { spot_at }

// This many pixels around the room are kept for its dimensions and letters.
const margin = 74.0

// All that follows from just the room's shape and the screen. Finding the lanes is slow, so this is
// kept while outlets move.
pub data Backdrop { frame: Frame, scale: Scale, walls: List<Wall>, lanes: Lanes }

pub fn Backdrop.new(outline: Outline, enlargement: F64) -> Backdrop {
  (frame, walls) = (Frame.around(outline, margin: margin), outline.walls())
  scale = Scale { unit: frame.unit(), enlargement }
  Backdrop { frame, scale, walls, lanes: Lanes(walls, scale) }
}

// What stands on the backdrop. There are diamonds only while comparing.
pub data Plan { faces: List<Face>, diamonds: List<Diamond>, labels: List<Label> }

// One of the apprentice's outlets.
pub data Face { outlet: Outlet, seat: Seat }

// One of the model's outlets. If it's crowded, a face would hide it unless it's drawn on top.
pub data Diamond { key place: Int, seat: Seat, is_crowded: Bool }

// The faces are seated first. The diamonds make way for them, and the labels for both.
pub fn Plan.new(backdrop: Backdrop, sheet: Worksheet, review: Review, is_comparing: Bool) -> Plan {
  (walls, scale) = (backdrop.walls, backdrop.scale)
  faces = sheet.outlets.map(outlet => Face {
    outlet,
    seat: face_seat(spot_at(walls, outlet.place), walls, scale),
  })

  diamonds = if is_comparing { diamonds_of(review, faces, backdrop) } else { List<Diamond>() }
  markers = faces.map(face => face.seat.plate(face_radius, scale))
    + diamonds.map(diamond => diamond.seat.plate(diamond_radius, scale))
  labels = practice_labels(sheet.exercise.room, review.findings, backdrop.lanes, markers, scale)
  Plan { faces, diamonds, labels }
}

fn diamonds_of(review: Review, faces: [Face], backdrop: Backdrop) -> List<Diamond> {
  taken = faces.map(face => face.seat)
  review.model.map(place => {
    stretch =
      review.stretches.first_where(it => it.has(place)) else panic("the model is on the stretches")
    seat = diamond_seat(place, stretch, taken, backdrop.walls, backdrop.scale)
    Diamond { place, seat, is_crowded: is_crowded(seat, taken, backdrop.scale) }
  })
}

// What's written on the plan, and what it has to keep clear of.
import ../rules/finding { Finding }
import ../rules/fixture { Fixture }
import ../rules/length { in_marks }
import ../rules/measure { Measure, measures }
import ../rules/outline { Wall }
import ../rules/room { Room }
import ./arranging { Label, LabelKind, Wish, arrange }
import ./lanes { Lanes, Track }
import ./plate { Plate }
import ./scale { Scale, label_inset, largest_enlargement, red_depth, wall_thickness }
import ./seats { Seat }
import ./trace { Leg, Spot, end_spots, label_spot, legs }

// A mark may slide this many inches in from its stretch's end, or out past it.
const mark_slides_in = 14.0
const mark_slides_out = 8.0

// These are in pixels. A mark usually stands this far in from its end, but on a short stretch the
// two are kept apart.
const mark_margin = 12.0
const marks_apart = 38.0

// A letter would touch a mark whose middle is this near to its own.
const letter_to_mark = 34.0

// How far beyond the dimensions' lane a letter's edge is, which leaves space for a raised figure.
const letter_gap = 17.0

// How far beyond the lane of the fixtures' names a wall's length is, in Set up.
const wall_length_gap = 24.0

// In Set up, each corner has a handle of this many pixels.
pub const handle_radius = 7.0

// The fixtures' names, and each wall's length.
pub fn setup_labels(room: Room, scale: Scale) -> List<Label> {
  walls = room.outline.walls()
  inset = label_inset(scale.unit) - wall_length_gap * scale.unit
  lengths = walls.map(wall => centered(:wall_length, in_marks(wall.length), all_of(wall), inset))
  radius = handle_radius * scale.marker()
  handles = walls.flat_map(
    wall => [0.0, F64(wall.length)].map(
      end => Plate.beside(Leg { wall, from: end - radius, to: end + radius }, 0.0, radius)
    )
  )
  arrange(names(room, walls, scale) + lengths, solids(room, walls) + handles, walls, scale)
}

// Finds a wall's length among the labels for Set up.
pub fn length_label(wall: Wall, labels: [Label]) -> Label {
  labels.first_where(it => it.kind == :wall_length and it.seat.spot.wall == wall)
    else panic("a wall's length is never left off")
}

// `markers` are the outlets and the diamonds. The labels keep clear of wherever red could be, so
// that they don't move as it comes and goes.
pub fn practice_labels(
  room: Room,
  findings: [Finding],
  lanes: Lanes,
  markers: [Plate],
  scale: Scale,
) -> List<Label> {
  walls = room.outline.walls()
  var wishes = names(room, walls, scale), plates = solids(room, walls) + markers
  for finding in findings {
    wishes.extend(measures(finding).filter_map(measure => figure(finding, measure, lanes, scale)))
    wishes.extend(letters(finding, walls, scale))
    for leg in legs(walls, finding.stretch().start, finding.stretch().length) {
      plates.push(Plate.beside(leg, 0.0, red_depth * scale.unit))
    }
  }

  arrange(wishes, plates, walls, scale)
}

// A figure goes halfway along its longest leg. If it wouldn't fit between its dots, it's raised.
fn figure(finding: Finding, measure: Measure, lanes: Lanes, scale: Scale) -> Wish? {
  start = finding.stretch().place_at(measure.offset)
  tracks = lanes.tracks(start, measure.length)
  longest = try tracks.max_by(track => track.leg.to - track.leg.from)
  label = Label {
    ..centered(:figure, in_marks(measure.length), longest.leg, longest.inset).label,
    is_too_long: measure.is_too_long(finding),
  }

  width = label.kind.text_width(label.text) * scale.unit
  is_between_dots = lanes.dots(start, measure.length).all(
    dot => dot.distance_to(label.seat.point())
      > largest_enlargement * width / 2.0 + 4.0 * scale.unit
  )

  // It's left off if its line is too short, as when most of the line has no lane.
  drawn = tracks.sum(track => track.leg.to - track.leg.from)
  if drawn <= width and (not is_between_dots or drawn < F64(measure.length)) { return none }
  Wish {
    label: if is_between_dots { label } else { label.raised(scale) },
    tracks: tracks.filter(
      it => it == longest or it.leg.to - it.leg.from > width * scale.enlargement
    ),
  }
}

// A stretch's marks, if it has any, and its letter. An enlarged one stands farther out.
fn letters(finding: Finding, walls: [Wall], scale: Scale) -> List<Wish> {
  (start, length, unit) = (finding.stretch().start, finding.stretch().length, scale.unit)
  inset = label_inset(unit) - letter_gap * unit - LabelKind.letter.height / 2.0 * scale.marker()
  parts = legs(walls, start, length)
  middle = Seat { spot: label_spot(walls, start, length), inset }
  letter = Wish {
    label: Label { kind: :letter, text: finding.letter, seat: middle },
    tracks: parts.map(leg => Track { leg, inset }),
  }

  (first_mark, last_mark) = finding.marks else return [letter]
  (first, last) = end_spots(walls, start, length, mark_margin * unit, marks_apart * unit)
  (from, to) = (parts[0].from, parts[parts.size - 1].to)
  slide = min(mark_slides_in, F64(length) / 2.0 - 0.5)
  var wishes: List<Wish> = [
    mark(first_mark, Seat { spot: first, inset }, from - mark_slides_out, from + slide),
    mark(last_mark, Seat { spot: last, inset }, to - slide, to + mark_slides_out),
  ]

  // The marks have the letter in them, so it gives way where they'd touch.
  if wishes.all(it => it.label.seat.point().distance_to(middle.point()) > letter_to_mark * unit) {
    wishes.push(letter)
  }

  wishes
}

fn mark(text: Str, seat: Seat, from: F64, to: F64) -> Wish {
  wall = seat.spot.wall
  leg = Leg { wall, from: max(from, 0.0), to: min(to, F64(wall.length)) }
  Wish { label: Label { kind: :mark, text, seat }, tracks: [Track { leg, inset: seat.inset }] }
}

fn names(room: Room, walls: [Wall], scale: Scale) -> List<Wish> {
  breaks = room.fixtures.filter(it => it.kind.is_break)
  breaks.map(it => centered(:name, it.kind.label, back_of(it, walls), label_inset(scale.unit)))
}

fn centered(kind: LabelKind, text: Str, leg: Leg, inset: F64) -> Wish {
  spot = Spot { wall: leg.wall, offset: (leg.from + leg.to) / 2.0 }
  Wish { label: Label { kind, text, seat: Seat { spot, inset } }, tracks: [Track { leg, inset }] }
}

// The walls, and the breaks that stand out from them.
fn solids(room: Room, walls: [Wall]) -> List<Plate> {
  standing = room.fixtures.filter(it => it.kind.is_break and it.kind.depth > 0)
  walls.map(wall => Plate.beside(all_of(wall), -wall_thickness, 0.0))
    + standing.map(it => Plate.beside(back_of(it, walls), 0.0, F64(it.kind.depth)))
}

fn all_of(wall: Wall) -> Leg { Leg { wall, from: 0.0, to: F64(wall.length) } }

fn back_of(fixture: Fixture, walls: [Wall]) -> Leg {
  Leg { wall: walls[fixture.wall], from: F64(fixture.offset), to: F64(fixture.end()) }
}

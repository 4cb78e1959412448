// Finds each label a place by the face that it's about, where it hides nothing.
import ../rules/outline { Wall }
import ./lanes { Track, figure_height }
import ./plate { Plate }
import ./scale { Scale, red_depth, wall_thickness }
import ./seats { Seat, least_share }
import ./space { space_before, space_behind, stands_by }
import ./trace { Leg, Spot, heading, inward }
import ./vector { Vector }

// The sizes are in a marker's pixels, and serve both to place a label and to draw its box. Those
// with the least choice of places come first.
pub table LabelKind | letter_width: F64 | padding: F64 | height: F64   | is_turned: Bool {
  name              | 6.0               | 4.0          | 15.0          | true
  mark              | 8.0               | 6.0          | 16.0          | false
  wall_length       | 0.0               | 52.0         | 20.0          | true
  figure            | 7.0               | 4.0          | figure_height | true
  raised            | 6.0               | 2.0          | 11.0          | true
  letter            | 0.0               | 18.0         | 18.0          | false
}

pub data Label { kind: LabelKind, text: Text, seat: Seat, is_too_long: Bool = false }

// A label in its usual seat, and where it may slide.
pub data Wish { label: Label, tracks: List<Track> }

// Takes a figure off its line, to stand just beyond it. An enlarged one would touch the letters.
pub fn Label.raised(self, scale: Scale) -> Label {
  seat = Seat { ..@seat, share: if scale.enlargement > 1.0 { 0.85 } else { 1.0 } }
  rise = 3.0 * scale.unit + seat.inches(5.0, scale)
  inset = seat.inset + if seat.inset < 0.0 { -rise } else { rise }
  Label { ..self, kind: :raised, seat: Seat { ..seat, inset } }
}

pub fn LabelKind.text_width(self, text: Str) -> F64 { @letter_width * F64(text.size) }

pub fn Label.width(self) -> F64 { @kind.text_width(@text) + @kind.padding }

pub fn Label.plate(self, scale: Scale) -> Plate {
  Plate {
    center: @seat.point(),
    along: if @kind.is_turned { heading(@seat.spot.wall) } else { Vector { x: 1.0, y: 0.0 } },
    length: @seat.inches(@width(), scale),
    depth: @seat.inches(@kind.height, scale),
  }
}

fn Label.half_depth(self, scale: Scale) -> F64 { @plate(scale).reach(inward(@seat.spot.wall)) }

// A label keeps its usual seat outside the wall, if that's its own and is clear of what's `drawn`.
// The rest then find places that are clear of those labels too. A figure that finds none is left
// out.
pub fn arrange(wishes: [Wish], drawn: [Plate], walls: [Wall], scale: Scale) -> List<Label> {
  var labels: List<Label?> =
    wishes.map(wish => if can_stay(wish.label, drawn, walls, scale) { wish.label } else { none })

  var taken = drawn + labels.filter_map(it => it?.plate(scale))
  for kind in LabelKind.all {
    for index, wish in wishes {
      if wish.label.kind != kind or labels[index] is not none { continue }
      seats = seats_for(wish, scale)
      label = if kind is :figure | :raised {
        moved_figure(wish.label, seats, taken, walls, scale) else continue
      } else {
        moved(wish.label, seats, taken, walls, scale)
      }

      taken.push(label.plate(scale))
      labels[index] = label
    }
  }

  labels.filter_map(it => it)
}

fn can_stay(label: Label, drawn: [Plate], walls: [Wall], scale: Scale) -> Bool {
  plate = label.plate(scale)
  label.seat.inset < 0.0
    and stands_by(label.seat.spot, label.seat.inset, label.half_depth(scale), walls)
    and not drawn.any(other => other.overlaps(plate))
}

// A figure keeps to its line, or stands just beyond it.
fn moved_figure(
  usual: Label,
  seats: [Seat],
  taken: [Plate],
  walls: [Wall],
  scale: Scale,
) -> Label? {
  var choices = seats.map(seat => Label { ..usual, seat }.raised(scale))
  if usual.kind == :figure {
    choices = seats.map(seat => Label { ..usual, seat }) + choices
  }

  choices.first_where(label => is_free(label, taken, walls, scale))
}

// No part of a label is more than this many of its pixels from its spot on the wall.
const farthest = 100.0

// It tries the label's tracks, then other insets, and then smaller sizes. If no place is free, it
// takes the one by its own wall that overlaps the least.
fn moved(usual: Label, seats: [Seat], taken: [Plate], walls: [Wall], scale: Scale) -> Label {
  var choices = List<Label>()
  points = seats.map(seat => seat.spot.point())
  nearby =
    taken.filter(other => points.any(point => other.is_near(point, farthest * scale.marker())))
  for share in [1.0, 0.8, least_share] {
    choices = seats.map(seat => Label { ..usual, seat: Seat { ..seat, share } })
    if choices.first_where(it => is_free(it, nearby, walls, scale)) is some(label) { return label }
    for on_track in copy choices {
      for inset in other_insets(on_track, scale) {
        label = Label { ..on_track, seat: Seat { ..on_track.seat, inset } }
        if is_free(label, nearby, walls, scale) { return label }
        choices.push(label)
      }
    }
  }

  choices.filter(it => it.is_by_own_wall(walls, scale)).min_by(it => {
    plate = it.plate(scale)
    nearby.count(other => other.overlaps(plate))
  }) else usual
}

// These are against the wall on either side, then in rows beyond the red, and last on the wall
// itself.
fn other_insets(label: Label, scale: Scale) -> List<F64> {
  clear = label.half_depth(scale) + scale.unit
  rows = List.filled_by(7, row => red_depth * scale.unit + clear + 8.0 * F64(row) * scale.marker())
  [-wall_thickness - clear, clear] + rows + [0.0]
}

fn is_free(label: Label, taken: [Plate], walls: [Wall], scale: Scale) -> Bool {
  plate = label.plate(scale)
  not taken.any(other => other.overlaps(plate)) and label.is_by_own_wall(walls, scale)
}

// Its middle is on its wall, or is at least a pixel short of where another wall is nearer.
fn Label.is_by_own_wall(self, walls: [Wall], scale: Scale) -> Bool {
  (spot, inset) = (@seat.spot, @seat.inset)
  space = if inset < 0.0 { space_behind(spot, walls) } else { space_before(spot, walls) }
  inset == 0.0 or inset.abs() + scale.unit <= space
}

const most_seats = 24

// The nearest to the usual seat come first.
fn seats_for(wish: Wish, scale: Scale) -> List<Seat> {
  // A mark's middle may go all along its track, but other labels stay wholly on theirs.
  margin = if wish.label.kind == :mark { 0.0 } else { wish.label.width() * scale.marker() / 2.0 }
  usual = wish.label.seat.point()
  var seats = wish.tracks.flat_map(track => seats_on(track, margin, scale))
  seats.sort_by(seat => seat.point().distance_to(usual))
  seats.truncate(most_seats)
  seats
}

// These run from end to end, and include the middle, which is all that a short track has.
fn seats_on(track: Track, margin: F64, scale: Scale) -> List<Seat> {
  leg = track.leg
  slack = max((leg.to - leg.from) / 2.0 - margin, 0.0)
  steps = (slack / (4.0 * scale.marker())).ceil().to_int_clamped(0, 8)
  List.filled_by(2 * steps + 1, at => {
    shift = slack * F64(at - steps) / F64(max(steps, 1))
    Seat {
      spot: Spot { wall: leg.wall, offset: (leg.from + leg.to) / 2.0 + shift },
      inset: track.inset,
    }
  })
}

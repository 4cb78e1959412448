// Finds each label a place by the face that it's about, where it hides nothing.
import ../rules/outline { Wall }
import ./lanes { Track, figure_height }
import ./plate { Plate }
import ./scale { Scale, red_depth, wall_thickness }
import ./seats { Seat, least_share }
import ./space { space_before, space_behind, stands_by }
import ./trace { Leg, Spot, heading, inward }
import ./vector { Vector }

// The sizes are in a marker's pixels. Those with the least choice of places come first.
pub table Style | letter_width: F64 | padding: F64 | height: F64   | is_turned: Bool {
  name          | 6.0               | 4.0          | 15.0          | true
  mark          | 8.0               | 6.0          | 16.0          | false
  wall_length   | 0.0               | 52.0         | 20.0          | true
  figure        | 7.0               | 4.0          | figure_height | true
  raised        | 6.0               | 2.0          | 11.0          | true
  letter        | 0.0               | 18.0         | 18.0          | false
}

pub data Label { style: Style, text: Text, seat: Seat, is_too_long: Bool = false }

// A label in its usual seat, and where it may slide.
pub data Wish { label: Label, tracks: List<Track> }

// Takes a figure off its line, to stand just beyond it. An enlarged one would touch the letters.
pub fn Label.raised(self, scale: Scale) -> Label {
  seat = Seat { ..@seat, share: if scale.enlargement > 1.0 { 0.85 } else { 1.0 } }
  rise = 3.0 * scale.unit + seat.inches(5.0, scale)
  inset = seat.inset + if seat.inset < 0.0 { -rise } else { rise }
  Label { ..self, style: :raised, seat: Seat { ..seat, inset } }
}

pub fn Label.width(self) -> F64 { @style.letter_width * F64(@text.size) + @style.padding }

pub fn Label.plate(self, scale: Scale) -> Plate {
  Plate {
    center: @seat.point(),
    along: if @style.is_turned { heading(@seat.spot.wall) } else { Vector { x: 1.0, y: 0.0 } },
    length: @seat.inches(@width(), scale),
    depth: @seat.inches(@style.height, scale),
  }
}

fn Label.half_depth(self, scale: Scale) -> F64 { @plate(scale).reach(inward(@seat.spot.wall)) }

// A label keeps its usual seat outside the wall, if that's its own and is clear of the obstacles.
// The rest then find places that are clear of those labels too. A figure that finds none is left
// out.
pub fn arrange(wishes: [Wish], obstacles: [Plate], walls: [Wall], scale: Scale) -> List<Label> {
  var labels: List<Label?> = wishes.map(wish => if can_stay(wish.label, obstacles, walls, scale) {
    wish.label
  } else {
    none
  })

  var taken = obstacles + labels.filter_map(it => it?.plate(scale))
  for style in Style.all {
    for index, wish in wishes {
      if wish.label.style != style or labels[index] is not none { continue }
      stops = stops_for(wish, taken, walls, scale)
      label = if style is :figure | :raised {
        moved_figure(wish.label, stops, scale) else continue
      } else {
        moved(wish.label, stops, scale)
      }

      taken.push(label.plate(scale))
      labels[index] = label
    }
  }

  labels.filter_map(it => it)
}

fn can_stay(label: Label, obstacles: [Plate], walls: [Wall], scale: Scale) -> Bool {
  plate = label.plate(scale)
  label.seat.inset < 0.0
    and stands_by(label.seat.spot, label.seat.inset, label.half_depth(scale), walls)
    and not obstacles.any(other => other.overlaps(plate))
}

// A seat on a track, with the space that's its own on each side, and what's taken in line with it.
data Stop { seat: Seat, before: F64, behind: F64, taken: List<Plate> }

// A figure keeps to its line, or stands just beyond it.
fn moved_figure(usual: Label, stops: [Stop], scale: Scale) -> Label? {
  for is_raised in [usual.style == :raised, true] {
    for stop in stops {
      on_line = Label { ..usual, seat: stop.seat }
      label = if is_raised { on_line.raised(scale) } else { on_line }
      if faults(label, stop, scale) == 0 { return label }
    }
  }

  none
}

// It tries the label's tracks, then other insets, and then smaller sizes. If no place is free, it
// takes the one with the fewest faults, at its smallest.
fn moved(usual: Label, stops: [Stop], scale: Scale) -> Label {
  var best = usual, fewest = Int.max_value()
  for share in [1.0, 0.8, least_share] {
    for is_on_track in [true, false] {
      for stop in stops {
        on_track = Label { ..usual, seat: Seat { ..stop.seat, share } }
        insets: List<F64> = if is_on_track {
          [stop.seat.inset]
        } else {
          other_insets(on_track, scale)
        }

        for inset in insets {
          label = Label { ..on_track, seat: Seat { ..on_track.seat, inset } }
          count = faults(label, stop, scale)
          if count == 0 { return label }
          if (count, share) < (fewest, best.seat.share) { (best, fewest) = (label, count) }
        }
      }
    }
  }

  best
}

// These are against the wall on either side, then in rows beyond the red, and last on the wall
// itself.
fn other_insets(label: Label, scale: Scale) -> List<F64> {
  clear = label.half_depth(scale) + scale.unit
  rows = List.filled_by(7, row => red_depth * scale.unit + clear + 8.0 * F64(row) * scale.marker())
  [-wall_thickness - clear, clear] + rows + [0.0]
}

// To be by another wall is worse than to overlap a few things.
fn faults(label: Label, stop: Stop, scale: Scale) -> Int {
  plate = label.plate(scale)
  is_by_own = -stop.behind <= label.seat.inset <= stop.before
  stop.taken.count(other => other.overlaps(plate)) + if is_by_own { 0 } else { 10 }
}

const most_stops = 24

// The nearest to the usual seat come first.
fn stops_for(wish: Wish, taken: [Plate], walls: [Wall], scale: Scale) -> List<Stop> {
  width = wish.label.width() * scale.marker()
  usual = wish.label.seat

  // A mark's middle may go all along its track, but other labels stay wholly on theirs.
  margin = if wish.label.style == :mark { 0.0 } else { width / 2.0 }
  var seats = wish.tracks.flat_map(track => seats_on(track, margin, scale))
  seats.sort_by(seat => seat.point().distance_to(usual.point()))
  seats.truncate(most_stops)
  seats.map(seat => {
    line = Leg {
      wall: seat.spot.wall,
      from: seat.spot.offset - width,
      to: seat.spot.offset + width,
    }

    nearby = Plate.beside(line, -150.0 * scale.unit, 150.0 * scale.unit)
    Stop {
      seat,
      before: space_before(seat.spot, walls) - scale.unit,
      behind: space_behind(seat.spot, walls) - scale.unit,
      taken: taken.filter(other => nearby.overlaps(other)),
    }
  })
}

// These run from end to end, and include the middle, which is all that a short track has.
fn seats_on(track: Track, margin: F64, scale: Scale) -> List<Seat> {
  leg = track.leg
  slack = max((leg.to - leg.from) / 2.0 - margin, 0.0)
  steps = (slack / (4.0 * scale.marker())).ceil().to_int_clamped(0, 8)
  List.filled_by(2 * steps + 1, at => {
    shift = slack * F64(at - steps) / F64(max(steps, 1))
    Seat {
      spot: Spot { wall: leg.wall, offset: (leg.from + leg.to) / 2.0 + shift },
      inset: track.inset,
    }
  })
}

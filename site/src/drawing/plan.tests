// The page's tests read a few narrow rooms back from Chromium. These try many more, without it.
import ../rules/invent
import ../rules/room { Room }
import ../rules/rooms { narrow_room, odd_room }
import ../rules/sheets { Scatter, model_of, sheet_trying }
import ../rules/spacing { starting_rules }
import ./labels { setup_labels }
import ./plate { Plate }
import ./scale { largest_enlargement }
import ./space { distance_to }
import ./trace { Spot, heading, legs, nearest_on }
import ./vector { Vector }

fn backdrop_of(room: Room, is_phone: Bool) -> Backdrop {
  Backdrop(room.outline, if is_phone { largest_enlargement } else { 1.0 })
}

// The apprentice has copied most of the model, has some strays, and is comparing.
fn attempt(room: Room, strays: [u16], backdrop: Backdrop) -> (Plan, Review) {
  model = model_of(room, starting_rules)
  places =
    model.filter(place => place % 3 != 0) + strays.map(it => Int(it) % room.outline.perimeter())
  sheet = sheet_trying(room, places, rules: starting_rules)
  review = Review(sheet)
  (Plan(backdrop, sheet, review, is_comparing: true), review)
}

fn Plan.marker_seats(self) -> List<Seat> {
  @faces.map(it => it.seat) + @diamonds.map(it => it.seat)
}

fn away_from(wall: Wall, point: Vector) -> F64 {
  nearest_on(wall, point).point().distance_to(point)
}

test "each outlet and diamond is nearer its wall than any across, and facing outlets are apart" (
  seed: Int,
  strays: Scatter,
  is_phone: Bool,
) {
  room = narrow_room(seed)
  backdrop = backdrop_of(room, is_phone)
  (plan, _) = attempt(room, strays, backdrop)
  for seat in plan.marker_seats() {
    across = room.outline.walls().filter(wall => heading(wall).dot(heading(seat.spot.wall)) < -0.5)
    expect away_from(seat.spot.wall, seat.point()) < distance_to(across, seat.point())
  }

  faces = plan.faces.map(it => it.seat)
  for face in faces {
    for other in faces.filter(it => heading(it.spot.wall).dot(heading(face.spot.wall)) < -0.5) {
      expect face.point().distance_to(other.point())
        > face.inches(12.0, backdrop.scale) + other.inches(12.0, backdrop.scale) - 0.01
    }
  }
}

test "no label is nearer another wall, and only a figure is ever left off" (
  seed: Int,
  strays: Scatter,
  is_phone: Bool,
) {
  room = narrow_room(seed)
  (plan, review) = attempt(room, strays, backdrop_of(room, is_phone))
  for label in plan.labels {
    point = label.seat.point()
    expect away_from(label.seat.spot.wall, point) < distance_to(room.outline.walls(), point) + 0.1
  }

  expect plan.labels.count(it => it.kind == :name) == room.fixtures.count(it => it.kind.is_break)
  for finding in review.findings {
    texts: List<Text> = if finding.marks is some((first, last)) {
      [first, last]
    } else {
      [finding.letter]
    }

    expect texts.all(text => plan.labels.any(it => it.text == text))
  }
}

test "a figure that's shown is clear of the red, the outlets and the diamonds" (
  seed: Int,
  strays: Scatter,
  is_phone: Bool,
) {
  room = narrow_room(seed)
  backdrop = backdrop_of(room, is_phone)
  (plan, review) = attempt(room, strays, backdrop)
  markers = plan.faces.map(it => it.seat.plate(face_radius, backdrop.scale))
    + plan.diamonds.map(it => it.seat.plate(diamond_radius, backdrop.scale))
  reds = review.findings
    .flat_map(finding => finding.gaps)
    .flat_map(gap => legs(room.outline.walls(), gap.start, gap.length))
    .map(leg => Plate.beside(leg, 0.0, 11.0 * backdrop.scale.unit))
  for label in plan.labels.filter(it => it.kind is :figure | :raised) {
    expect not (reds + markers).any(it => it.overlaps(label.plate(backdrop.scale)))
  }
}

test "each wall's dimension line is nearer that wall than any parallel one" (
  seed: Int,
  is_phone: Bool,
) {
  room = narrow_room(seed)
  walls = room.outline.walls()
  for track in backdrop_of(room, is_phone).lanes.tracks(0, room.outline.perimeter()) {
    wall = track.leg.wall
    parallel = walls.filter(it => it != wall and heading(it).dot(heading(wall)).abs() > 0.5)
    for offset in 0..=wall.length by 3 {
      point = Spot { wall, offset: F64(offset) }.point(inset: track.inset)
      expect track.inset.abs() < distance_to(parallel, point)
    }
  }
}

test "an invented room's dimensions all run outside it, and its outlets keep their distance" (
  seed: Int,
  is_phone: Bool,
) {
  room = invent.invent(invent.Style.all[seed.floor_mod(3)], seed)
  backdrop = backdrop_of(room, is_phone)
  (plan, _) = attempt(room, [], backdrop)
  tracks = backdrop.lanes.tracks(0, room.outline.perimeter())
  expect tracks.map(it => it.inset)
    == room.outline.walls().map(_ => -5.0 - 16.0 * backdrop.scale.unit)
  expect plan.faces.all(it => it.seat.inset == 26.0 * backdrop.scale.unit and it.seat.share == 1.0)
}

test "a room that's past the limit is still laid out, and nothing strays far from the sheet" (
  seed: Int,
  strays: Scatter,
  is_phone: Bool,
) {
  room = odd_room(seed)
  backdrop = backdrop_of(room, is_phone)
  (plan, _) = attempt(room, strays, backdrop)
  labels = plan.labels + setup_labels(room, backdrop.scale)
  expect labels.count(it => it.kind == :wall_length) == room.outline.corners.size
  for seat in plan.marker_seats() + labels.map(it => it.seat) {
    expect -100.0 < seat.point().x < 580.0 and -100.0 < seat.point().y < 460.0
  }
}

// The page's tests read a few narrow rooms back from Chromium. These try many more, without it.
import ../rules/invent
import ../rules/review { Review }
import ../rules/rooms { Scatter, narrow_room, odd_room, sheet_trying, sheet_with }
import ../rules/spacing { starting_rules }
import ./frame { Frame }
import ./seats { diamond_radius, diamond_seat, face_radius, face_seat }
import ./space { distance_to }
import ./trace { heading, nearest_on, spot_at }
import ./vector { Vector }

data Plan {
  scale: Scale,
  findings: List<Finding>,
  faces: List<Seat>,
  diamonds: List<Seat>,
  markers: List<Plate>,
  labels: List<Label>,
}

// The apprentice has copied most of the model, and has some strays.
fn plan_of(room: Room, strays: [u16], is_phone: Bool) -> Plan {
  walls = room.outline.walls()
  model = Review(sheet_with(room, [], rules: starting_rules)).model
  places =
    model.filter(place => place % 3 != 0) + strays.map(it => Int(it) % room.outline.perimeter())
  sheet = sheet_trying(room, places, rules: starting_rules)
  review = Review(sheet)
  unit = Frame.around(room.outline, margin: 74.0).unit()
  scale = Scale { unit, enlargement: if is_phone { 1.6 } else { 1.0 } }
  faces = sheet.places().map(place => face_seat(spot_at(walls, place), walls, scale))
  diamonds = model.filter_map(
    place => diamond_seat(place, try review.finding_at(place)?.stretch, faces, walls, scale)
  )
  markers = faces.map(it => it.plate(face_radius, scale))
    + diamonds.map(it => it.plate(diamond_radius, scale))
  labels = practice_labels(room, review.findings, Lanes(walls, scale), markers, scale)
  Plan { scale, findings: review.findings, faces, diamonds, markers, labels }
}

fn away_from(wall: Wall, point: Vector) -> F64 {
  nearest_on(wall, point).point().distance_to(point)
}

test "each outlet and diamond is nearer its wall than any across, and facing outlets are apart" (
  seed: Int,
  strays: Scatter,
  is_phone: Bool,
) {
  room = narrow_room(seed)
  plan = plan_of(room, strays, is_phone)
  for seat in plan.faces + plan.diamonds {
    across = room.outline.walls().filter(wall => heading(wall).dot(heading(seat.spot.wall)) < -0.5)
    expect away_from(seat.spot.wall, seat.point()) < distance_to(across, seat.point())
  }

  for face in plan.faces {
    for other in plan.faces.filter(
      it => heading(it.spot.wall).dot(heading(face.spot.wall)) < -0.5
    ) {
      expect face.point().distance_to(other.point())
        > face.inches(12.0, plan.scale) + other.inches(12.0, plan.scale) - 0.01
    }
  }
}

test "no label is nearer another wall, and only a figure is ever left off" (
  seed: Int,
  strays: Scatter,
  is_phone: Bool,
) {
  room = narrow_room(seed)
  plan = plan_of(room, strays, is_phone)
  for label in plan.labels {
    point = label.seat.point()
    expect away_from(label.seat.spot.wall, point) < distance_to(room.outline.walls(), point) + 0.1
  }

  expect plan.labels.count(it => it.style == :name) == room.fixtures.count(it => it.kind.is_break)
  for finding in plan.findings {
    texts: List<Text> = if finding.marks is some((first, last)) {
      [first, last]
    } else {
      [finding.letter]
    }

    expect texts.all(text => plan.labels.any(it => it.text == text))
  }
}

test "a figure that's shown is clear of the red, the outlets and the diamonds" (
  seed: Int,
  strays: Scatter,
  is_phone: Bool,
) {
  room = narrow_room(seed)
  plan = plan_of(room, strays, is_phone)
  reds = plan.findings
    .flat_map(finding => finding.gaps)
    .flat_map(gap => legs(room.outline.walls(), gap.start, gap.length))
    .map(leg => Plate.beside(leg, 0.0, 11.0 * plan.scale.unit))
  for label in plan.labels.filter(it => it.style is :figure | :raised) {
    expect not (reds + plan.markers).any(it => it.overlaps(label.plate(plan.scale)))
  }
}

test "each wall's dimension line is nearer that wall than any parallel one" (
  seed: Int,
  is_phone: Bool,
) {
  room = narrow_room(seed)
  walls = room.outline.walls()
  lanes = Lanes(walls, plan_of(room, [], is_phone).scale)
  for track in lanes.tracks(0, room.outline.perimeter()) {
    wall = track.leg.wall
    parallel = walls.filter(it => it != wall and heading(it).dot(heading(wall)).abs() > 0.5)
    for offset in 0..=wall.length by 3 {
      point = Spot { wall, offset: F64(offset) }.point(inset: track.inset)
      expect track.inset.abs() < distance_to(parallel, point)
    }
  }
}

test "an invented room's dimensions all run outside it, and its outlets keep their distance" (
  seed: Int,
  is_phone: Bool,
) {
  room = invent.invent(invent.Style.all[seed.floor_mod(3)], seed)
  (plan, walls) = (plan_of(room, [], is_phone), room.outline.walls())
  tracks = Lanes(walls, plan.scale).tracks(0, room.outline.perimeter())
  expect tracks.map(it => it.inset) == walls.map(_ => -5.0 - 16.0 * plan.scale.unit)
  expect plan.faces.all(it => it.inset == 26.0 * plan.scale.unit and it.share == 1.0)
}

test "a room that's past the limit is still laid out, and nothing strays far from the sheet" (
  seed: Int,
  strays: Scatter,
  is_phone: Bool,
) {
  room = odd_room(seed)
  plan = plan_of(room, strays, is_phone)
  labels = plan.labels + setup_labels(room, plan.scale)
  expect labels.count(it => it.style == :wall_length) == room.outline.corners.size
  for seat in plan.faces + plan.diamonds + labels.map(it => it.seat) {
    expect -100.0 < seat.point().x < 580.0 and -100.0 < seat.point().y < 460.0
  }
}

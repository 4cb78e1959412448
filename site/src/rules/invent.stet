// Invents rooms to practice on.
import random { Rng }
import ./fixture { Fixture, Kind, Width }
import ./outline { Outline, Wall, corner_at, sheet_height, sheet_width }
import ./room { Room }

// The sizes are the least that such a room has, in feet.
pub table Style | label: Str    | width: Int | height: Int {
  bedroom       | "Bedroom"     | 13         | 12
  living_room   | "Living room" | 20         | 15
  kitchen       | "Kitchen"     | 18         | 16
}

// The earlier ones get the first choice of wall, and one that has no space is left out.
fn furnishings(style: Style) -> List<Kind> {
  match style {
    :bedroom => [:door, :door, :window, :window]
    :living_room => [:fireplace, :door, :archway, :door, :window, :window]
    :kitchen => [:door, :archway, :window]
  }
}

pub fn invent(style: Style, seed: Int) -> Room {
  var rng = random.new(seed)
  outline = invent_outline(edit rng, style) catch _ { panic("an invented outline is valid") }
  walls = outline.walls()
  var fixtures = if style == :kitchen { fit_kitchen(edit rng, walls) } else { List<Fixture>() }
  for kind in furnishings(style) {
    spots =
      spots_for(kind, walls).filter(spot => fixtures.all(other => is_clear(spot, other, walls)))
    if rng.choice(spots) is some(fixture) { fixtures.push(fixture) }
  }

  if rng.chance(0.65) and rng.choice(barriers_for(style, fixtures, walls)) is some(barrier) {
    fixtures.push(barrier)
  }

  Room(outline, fixtures) catch _ { panic("invented fixtures fit") }
}

// Starts from a rectangle, and cuts into some of its corners. The first is left square for a
// kitchen.
fn invent_outline(edit rng: Rng, style: Style) -> Outline {
  half_width = 6 * (style.width + rng.below(6))
  half_height = 6 * (style.height + rng.below(3))
  first = rng.below(4)
  var points = List<(Int, Int)>()
  for index in 0..4 {
    turn = (first + index) % 4
    (x_side, y_side) = [(-1, -1), (1, -1), (1, 1), (-1, 1)][turn]
    for (before, after) in cut_corner(edit rng, index) {
      (x_in, y_in) = if turn % 2 == 0 { (after, before) } else { (before, after) }
      points.push((x_side * (half_width - x_in), y_side * (half_height - y_in)))
    }
  }

  Outline(points.map(((x, y)) => corner_at(sheet_width / 2 + x, sheet_height / 2 + y)))
}

// Returns what replaces a corner, as distances from it along the walls before and after it.
fn cut_corner(edit rng: Rng, index: Int) -> List<(Int, Int)> {
  if index == 2 and rng.chance(0.8) {
    (before, after) = (36 + 6 * rng.below(6), 42 + 6 * rng.below(6))
    return [(before, 0), (before, after), (0, after)]
  }

  if index > 0 and rng.chance(0.3) { [(36, 0), (0, 36)] } else { [(0, 0)] }
}

// Runs a countertop around the first corner, with the sink on one side and the range on the other.
fn fit_kitchen(edit rng: Rng, walls: [Wall]) -> List<Fixture> {
  last = walls.size - 1
  sink_side = min(96 + 3 * rng.below(20), walls[0].length - 30)
  sink = 36 + 3 * rng.below((sink_side - 72) / 3)
  range_side = min(90 + 3 * rng.below(14), walls[last].length - 48)
  start = walls[last].length - range_side
  range = start + 9 + 3 * rng.below((range_side - 69) / 3)
  [
    Fixture { kind: :counter, wall: 0, offset: 0, width: sink_side },
    Fixture { kind: :sink, wall: 0, offset: sink, width: 30 },
    Fixture { kind: :window, wall: 0, offset: sink - 3, width: 36 },
    Fixture { kind: :fridge, wall: last, offset: start - 36, width: 36 },
    Fixture { kind: :counter, wall: last, offset: start, width: range_side },
    Fixture { kind: :range, wall: last, offset: range, width: 30 },
  ]
}

// Lists the heaters that would fit under a bedroom's windows, or the glass beside a living room's
// doors.
fn barriers_for(style: Style, fixtures: [Fixture], walls: [Wall]) -> List<Fixture> {
  var spots = List<Fixture>()
  for base in fixtures {
    (kind, spans): (Kind, List<(Int, Width)>) = match (style, base.kind) {
      (:bedroom, :window) => (:heater, [(base.offset - 6, 48), (base.offset - 18, 72)])
      (:living_room, :door) => (
        :glass,
        [(base.offset - 36, 36), (base.end(), 36), (base.offset - 72, 72), (base.end(), 72)],
      )
      else => continue
    }

    for (offset, width) in spans {
      if offset < 0 or offset + width > walls[base.wall].length { continue }
      spot = Fixture { kind, wall: base.wall, offset, width }
      if fixtures.all(other => other == base or is_clear(spot, other, walls)) { spots.push(spot) }
    }
  }

  spots
}

fn spots_for(kind: Kind, walls: [Wall]) -> List<Fixture> {
  from_corner = if kind == :door { 4 } else { 18 }
  var spots = List<Fixture>()
  for index, wall in walls {
    for offset in from_corner..=wall.length - from_corner - kind.usual_width by 2 {
      spots.push(Fixture { kind, wall: index, offset, width: kind.usual_width })
    }
  }

  spots
}

// Fixtures need more space around a corner, where a door could swing into its neighbor.
fn is_clear(a: Fixture, b: Fixture, walls: [Wall]) -> Bool {
  perimeter = walls.sum(wall => Int(wall.length))
  ahead = (walls[b.wall].start + b.offset - walls[a.wall].start - a.offset).floor_mod(perimeter)
  space = min(ahead - a.width, perimeter - ahead - b.width)
  space >= if a.wall == b.wall { 10 } else { 66 }
}

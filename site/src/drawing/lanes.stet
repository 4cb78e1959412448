// Where the dimension lines run.
import ../rules/outline { Wall }
import ./scale { Scale, label_inset, red_depth }
import ./space { distance_to, is_indoors }
import ./trace { Leg, Spot, legs, path_through }
import ./vector { Vector }

// With its outline, a figure is this many of a marker's pixels high.
pub const figure_height = 19.0

// A leg along which something runs or may slide, at this inset.
pub data Track { leg: Leg, inset: F64 }

// Each wall has a lane outside it, if there's space for a figure there, or else in the room, beyond
// the red. A wall with space for neither has none.
pub type Lanes { walls: List<Wall>, insets: Map<Int, F64> }

pub fn Lanes.new(walls: [Wall], scale: Scale) -> Lanes {
  half = figure_height * scale.marker() / 2.0
  (outside, inside) = (label_inset(scale.unit), (red_depth + 1.0) * scale.unit + half)
  var insets = Map<Int, F64>()
  for wall in walls {
    if is_open(wall, outside, half - outside, walls) {
      insets[wall.start] = outside
    } else if is_open(wall, inside, inside + half / 2.0, walls) {
      insets[wall.start] = inside
    }
  }

  Lanes { walls, insets }
}

// All along the wall, the lane is on the right side of every wall, and this far from them. Near a
// corner, it's enough that it is so a little farther on.
fn is_open(wall: Wall, inset: F64, distance: F64, walls: [Wall]) -> Bool {
  steps = wall.length.ceil_div(12)
  List.filled_by(steps + 1, step => F64(wall.length * step) / F64(steps)).all(offset => {
    [0.0, 0.5, -0.5, 1.0, -1.0, 1.5, -1.5].any(shift => {
      spot = Spot { wall, offset: offset + shift * distance }
      point = spot.point(inset: if inset < 0.0 { -distance } else { distance })
      is_indoors(point, walls) == (inset > 0.0) and distance_to(walls, point) > distance - 0.01
    })
  })
}

// The parts of a run that have a lane.
pub fn Lanes.tracks(self, start: Int, length: Int) -> List<Track> {
  legs(@walls, start, length)
    .filter_map(leg => Track { leg, inset: try @insets.get(leg.wall.start) })
}

// A run's line is broken wherever it changes sides or has no lane.
pub fn Lanes.lines(self, start: Int, length: Int) -> List<List<Vector>> {
  var pieces = List<(F64?, List<Leg>)>()
  for leg in legs(@walls, start, length) {
    inset: F64? = @insets.get(leg.wall.start)
    if pieces.is_empty() or pieces[pieces.size - 1].0 != inset { pieces.push((inset, [])) }
    pieces[pieces.size - 1].1.push(leg)
  }

  pieces.filter_map(((inset, parts)) => path_through(parts, try inset))
}

// The two ends of a run's line, apart from one that has no lane.
pub fn Lanes.dots(self, start: Int, length: Int) -> List<Vector> {
  parts = legs(@walls, start, length)
  (first, last) = (parts[0], parts[parts.size - 1])
  ends = [Spot { wall: first.wall, offset: first.from }, Spot { wall: last.wall, offset: last.to }]
  ends.filter_map(end => end.point(inset: try @insets.get(end.wall.start)))
}

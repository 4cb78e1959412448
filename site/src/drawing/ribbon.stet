// A stretch that's being peeled off the walls and laid out in a row.
import ../rules/outline { Wall }
import ../rules/stretch { Stretch }
import ./trace { Leg, degrees, legs, spot_at }
import ./vector { Vector }

// `scale` is how long an inch of the stretch is drawn.
pub type Ribbon { start: Vector, scale: F64, links: List<Link> }

data Link { length: F64, degrees: F64 }

// At a `progress` of 0 the ribbon lies on the walls, and at 1 it runs to the right from `row`.
pub fn Ribbon.new(
  walls: [Wall],
  stretch: Stretch,
  row: Vector,
  row_scale: F64,
  progress: F64,
) -> Ribbon {
  bent = links_of(legs(walls, stretch.start, stretch.length))
  links = bent.map(link => Link { ..link, degrees: link.degrees * (1.0 - progress) })
  loose = Ribbon {
    start: Vector { x: 0.0, y: 0.0 },
    scale: 1.0 + (row_scale - 1.0) * progress,
    links,
  }

  // It's carried by its middle, so that neither end swings far.
  half = stretch.length / 2
  on_wall = spot_at(walls, stretch.place_at(half)).point()
  in_row = Vector { x: row.x + F64(half) * row_scale, y: row.y }
  middle = on_wall.plus(in_row.minus(on_wall).times(progress))
  Ribbon { ..loose, start: middle.minus(loose.point_at(F64(half))) }
}

// The angles never jump by a full turn, so each corner opens the short way.
fn links_of(parts: [Leg]) -> List<Link> {
  var links = List<Link>(), previous = 0.0
  for leg in parts {
    previous = degrees(leg.wall) - full_turns(degrees(leg.wall) - previous)
    links.push(Link { length: leg.to - leg.from, degrees: previous })
  }

  spin = full_turns(links[links.size / 2].degrees)
  links.map(link => Link { ..link, degrees: link.degrees - spin })
}

fn full_turns(angle: F64) -> F64 { 360.0 * (angle / 360.0).round() }

pub fn Ribbon.point_at(self, offset: F64) -> Vector {
  var point = @start, remaining = offset
  for link in @links {
    angle = link.degrees.to_radians()
    run = min(remaining, link.length)
    point = point.plus(Vector { x: angle.cos(), y: angle.sin() }.times(run * @scale))
    remaining -= run
  }

  point
}

pub fn Ribbon.path(self, offset: Int, length: Int) -> List<Vector> {
  @path_between(F64(offset), F64(offset + length))
}

pub fn Ribbon.path_between(self, from: F64, to: F64) -> List<Vector> {
  var stops: List<F64> = [from], joint = 0.0
  for link in @links {
    joint += link.length
    if from < joint < to { stops.push(joint) }
  }

  stops.push(to)
  stops.map(stop => @point_at(stop))
}

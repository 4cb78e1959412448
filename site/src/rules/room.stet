// A room is an outline with fixtures that fit along its walls.
import json { Json }
import ./fixture { Fixture, Footprint, Kind, stretches_between }
import ./outline { Outline }
import ./stretch { Stretch, are_separate }

pub type Misfit = overhang(Kind) | clash(Kind, Kind) | no_space(Kind)

pub Misfit is Shown {
  fn text(self) -> LogLine {
    match self {
      :overhang(kind) => "The {kind.noun()} wouldn't fit on its wall."
      :clash(kind, other) => "The {kind.noun()} and the {other.noun()} would overlap."
      :no_space(kind) => "No wall has enough free space for the {kind.noun()}."
    }
  }
}

pub type Room { pub readonly outline: Outline, pub readonly fixtures: List<Fixture> }
  where misfit_in(outline, fixtures) is none

pub Room is Json

pub fn Room.new(outline: Outline, fixtures: [Fixture]) -> Room {
  if misfit_in(outline, fixtures) is some(misfit) { fail misfit }
  Room { outline, fixtures }
}

pub fn Room.bare(outline: Outline) -> Room { Room { outline, fixtures: [] } }

fn misfit_in(outline: Outline, fixtures: [Fixture]) -> Misfit? {
  walls = outline.walls()
  for index, fixture in fixtures {
    wall = walls.get(fixture.wall) else return :overhang(fixture.kind)
    if fixture.end() > wall.length { return :overhang(fixture.kind) }
    if fixtures[..index].first_where(it => it.clashes_with(fixture)) is some(other) {
      return :clash(fixture.kind, other.kind)
    }
  }

  none
}

pub fn Room.footprints(self) -> List<Footprint> {
  walls = @outline.walls()
  @fixtures.map(fixture => {
    start = walls[fixture.wall].start + fixture.offset
    Footprint { kind: fixture.kind, start, end: start + fixture.width }
  })
}

pub fn Room.break_at(self, place: Int) -> Kind? {
  @footprints().first_where(it => it.kind.is_break and it.has(place))?.kind
}

pub fn Room.stretches(self) -> List<Stretch> {
  claim are_separate(result)

  stretches_between(@footprints(), @outline.perimeter())
}

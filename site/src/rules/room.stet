// A room is an outline with fixtures that fit along its walls.
import json { Json }
import ./fixture { Fixture, Footprint, Kind, has_counter, is_interrupted, stretches_between }
import ./outline { Outline, Wall }
import ./stretch { Stretch, are_separate, inch_before }

// A fixture's end that's this many inches from a corner, or more, isn't in it.
const clear_of_corner = 6

pub type Misfit = overhang(Kind) | clash(Kind, Kind) | no_space(Kind)

pub Misfit is Shown {
  fn text(self) -> LogLine {
    match self {
      :overhang(kind) => "The {kind.noun()} wouldn't fit on its wall."
      :clash(kind, other) => "The {kind.noun()} and the {other.noun()} would overlap."
      :no_space(kind) => "No wall has enough free space for the {kind.noun()}."
    }
  }
}

pub type Room { pub readonly outline: Outline, pub readonly fixtures: List<Fixture> }
  where misfit_in(outline, fixtures) is none

pub Room is Json

pub fn Room.new(outline: Outline, fixtures: [Fixture]) -> Room {
  if misfit_in(outline, fixtures) is some(misfit) { fail misfit }
  Room { outline, fixtures }
}

pub fn Room.bare(outline: Outline) -> Room { Room { outline, fixtures: [] } }

fn misfit_in(outline: Outline, fixtures: [Fixture]) -> Misfit? {
  walls = outline.walls()
  for index, fixture in fixtures {
    wall = walls.get(fixture.wall) else return :overhang(fixture.kind)
    if fixture.end() > wall.length { return :overhang(fixture.kind) }
    if fixtures[..index].first_where(it => it.clashes_with(fixture)) is some(other) {
      return :clash(fixture.kind, other.kind)
    }
  }

  none
}

// Where the fixtures stand comes first, so a door that's beside a fridge is still called a door.
pub fn Room.footprints(self) -> List<Footprint> {
  claim every place: Int { is_interrupted(result, place) == @has_break(place) }
  claim every place: Int { has_counter(result, place) == @has_counter(place) }

  walls = @outline.walls()
  var found = @fixtures.map(fixture => footprint_of(fixture, walls))
  for index, fixture in @fixtures {
    invariant every it in found {
      any owner in @fixtures { it.kind == owner.kind and @is_all_behind(owner, it) }
    }

    invariant every at, owner in @fixtures {
      every place: Int {
        if @is_at_back(owner, place) or (at < index and @is_behind(owner, place)) {
          any it in found { it.kind == owner.kind and it.has(place) }
        }
      }
    }

    found.extend(@corner_footprints(fixture, walls))
  }

  found
}

spec fn Room.is_all_behind(self, fixture: Fixture, footprint: Footprint) -> Bool {
  every place in footprint.start..footprint.end { @is_behind(fixture, place) }
}

fn footprint_of(fixture: Fixture, walls: [Wall]) -> Footprint {
  start = walls[fixture.wall].start + fixture.offset
  Footprint { kind: fixture.kind, start, end: start + fixture.width }
}

// What a fixture in a corner takes besides: the gap to that corner, and some of the wall beside it.
fn Room.corner_footprints(self, fixture: Fixture, walls: [Wall]) -> List<Footprint> {
  proved require @outline.has_walls(walls)
  claim every it in result { it.kind == fixture.kind }
  claim every place: Int {
    (any it in result { it.has(place) })
      == (@is_at_left(fixture, place) or @is_at_right(fixture, place))
  }

  (kind, wall) = (fixture.kind, walls[fixture.wall])
  if kind.depth == 0 { return [] }
  before = walls[if fixture.wall == 0 { walls.size - 1 } else { fixture.wall - 1 }]
  after = walls[if fixture.wall + 1 == walls.size { 0 } else { fixture.wall + 1 }]
  var found = List<Footprint>()
  if fixture.offset < clear_of_corner and before.makes_nook_with(wall) {
    found.push(Footprint { kind, start: wall.start, end: wall.start + fixture.offset })
    start = wall.start - @outline.straight_from(wall.start, :counterclockwise, kind.depth)
    found.extend(wrapped(kind, start, wall.start, @outline.perimeter()))
  }

  if wall.length - fixture.end() < clear_of_corner and wall.makes_nook_with(after) {
    found.push(Footprint { kind, start: wall.start + fixture.end(), end: wall.end() })
    end = after.start + @outline.straight_from(after.start, :clockwise, kind.depth)
    found.extend(wrapped(kind, after.start, end, @outline.perimeter()))
  }

  found
}

// A run may pass the first corner, where the edge's inches start again from 0.
fn wrapped(kind: Kind, start: Int, end: Int, lap: Int) -> List<Footprint> {
  claim every it in result { it.kind == kind }
  claim every place: Int {
    (any it in result { it.has(place) })
      == (0 <= place < lap
        and (start <= place < end or start <= place - lap < end or start <= place + lap < end))
  }

  [-lap, 0, lap].map(shift => Footprint {
    kind,
    start: max(start + shift, 0),
    end: min(end + shift, lap),
  })
}

// The claims start from the corners and fixtures, so that they don't share a slip in `footprints`.
pub spec fn Room.is_behind(self, fixture: Fixture, place: Int) -> Bool {
  @is_at_back(fixture, place) or @is_at_left(fixture, place) or @is_at_right(fixture, place)
}

spec fn Room.is_at_back(self, fixture: Fixture, place: Int) -> Bool {
  fixture.offset <= place - @outline.distance_to(fixture.wall) < fixture.offset + fixture.width
}

// A fixture in a corner takes the gap to it, and the wall beside it for its depth or until it
// turns.
spec fn Room.is_at_left(self, fixture: Fixture, place: Int) -> Bool {
  corner = @outline.distance_to(fixture.wall)
  @is_in_corner(fixture.kind, fixture.wall, fixture.offset)
    and (0 <= place - corner < fixture.offset
      or @outline.goes_straight_to(corner, place, depth_of(fixture.kind)))
}

spec fn Room.is_at_right(self, fixture: Fixture, place: Int) -> Bool {
  beside = @outline.index_after(fixture.wall)
  wall_end = @outline.distance_to(fixture.wall + 1)
  gap = wall_end - @outline.distance_to(fixture.wall) - fixture.offset - fixture.width
  @is_in_corner(fixture.kind, beside, gap)
    and (0 < wall_end - place <= gap
      or @outline.goes_straight_from(@outline.distance_to(beside), place, depth_of(fixture.kind)))
}

spec fn Room.is_in_corner(self, kind: Kind, corner: Int, gap: Int) -> Bool {
  depth_of(kind) > 0 and gap < 6 and @outline.has_nook(corner)
}

spec fn depth_of(kind: Kind) -> Int {
  match kind {
    :fridge => 30
    :range => 26
    :counter | :sink => 24
    :fireplace => 18
    :door | :archway | :window | :glass | :heater => 0
  }
}

spec fn Room.has_break(self, place: Int) -> Bool {
  any it in @fixtures {
    @is_behind(it, place) and it.kind is :door | :archway | :fireplace | :sink | :range | :fridge
  }
}

spec fn Room.has_counter(self, place: Int) -> Bool {
  any it in @fixtures { @is_behind(it, place) and it.kind == :counter }
}

// There's wall or countertop here, and no doorway or other break.
pub spec fn Room.has_surface(self, place: Int) -> Bool {
  0 <= place < @outline.lap() and not @has_break(place)
}

pub fn Room.break_at(self, place: Int) -> Kind? {
  claim (result is not none) == @has_break(place)

  @footprints().first_where(it => it.kind.is_break and it.has(place))?.kind
}

pub fn Room.can_hold(self, place: Int) -> Bool {
  claim result == @has_surface(place)

  @is_unoccupied(place) and @break_at(place) is none
}

// No break stands here, though one in a corner may still take this place from the side. This is for
// reading old saves, which may have an outlet there. `can_hold` would refuse the whole save, where
// this lets it open without that outlet.
pub fn Room.is_unoccupied(self, place: Int) -> Bool {
  claim result
    == (0 <= place < @outline.lap() and every it in @fixtures {
      it.kind is :window | :counter | :glass | :heater or not @is_at_back(it, place)
    })

  walls = @outline.walls()
  0 <= place < @outline.perimeter()
    and not @fixtures.any(it => it.kind.is_break and footprint_of(it, walls).has(place))
}

// No stretch takes in any of a doorway or another break, and every other inch is in just one.
pub spec fn Room.unrolls_to(self, stretches: [Stretch]) -> Bool {
  are_separate(stretches)
    and (every stretch in stretches { @has_whole(stretch) })
    and every place in 0..@outline.lap() {
      (any stretch in stretches { stretch.has(place) }) == @has_surface(place)
    }
}

// A stretch is all wall or all countertop. Only a fixture can end it, so a corner never does.
spec fn Room.has_whole(self, stretch: Stretch) -> Bool {
  stretch.perimeter == @outline.lap()
    and (every place in 0..stretch.perimeter {
      if stretch.has(place) { @could_join(stretch, place) }
    })
    and (stretch.is_loop()
      or (not @could_join(stretch, inch_before(stretch.start, stretch.perimeter))
        and not @could_join(stretch, stretch.place_at(stretch.length))))
}

spec fn Room.could_join(self, stretch: Stretch, place: Int) -> Bool {
  not @has_break(place) and @has_counter(place) == (stretch.surface == :counter)
}

pub fn Room.stretches(self) -> List<Stretch> {
  claim @unrolls_to(result)

  stretches_between(@footprints(), @outline.perimeter())
}

// Where the fixed glass and the heaters stand.
pub fn Room.barrier_footprints(self) -> List<Footprint> {
  walls = @outline.walls()
  @fixtures.filter(it => it.kind.bars_outlets()).map(it => footprint_of(it, walls))
}

// Returns the fixed glass or the heater that's at a place, if there is one. Its edges count.
pub fn Room.barrier_at(self, place: Int) -> Kind? {
  lap = @outline.perimeter()
  @barrier_footprints()
    .first_where(it => (place - it.start).floor_mod(lap) <= it.end - it.start)?.kind
}

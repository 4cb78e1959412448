// The shape of a room. Its corners go clockwise, in inches from the top left of the drawing sheet.
import json { Json }

pub const sheet_width = 40 * 12
pub const sheet_height = 30 * 12
const sheet_diagonal = 50 * 12
pub const max_corners = 32
const shortest_wall = 6

type Across = Int where 0 <= it <= sheet_width
type Down = Int where 0 <= it <= sheet_height

pub data Corner { x: Across, y: Down }
pub Corner is Json

pub table Flaw | message: Literal {
  too_few      | "A room needs at least three corners."
  too_many     | "A room can have 32 corners at most."
  off_sheet    | "The room has to stay on the sheet."
  short_wall   | "A wall has to be at least 6 inches long."
  crossing     | "Walls can't cross or touch each other."
  sharp_corner | "A corner can't be sharper than 45°."
  inside_out   | "That would turn the room inside out."
}

pub Flaw is Shown {
  fn text(self) -> LogLine { "{@message}" }
}

pub fn corner_at(x: Int, y: Int) -> Corner {
  Corner { x: Across.of(x) else fail Flaw.off_sheet, y: Down.of(y) else fail Flaw.off_sheet }
}

// `start` is the place on the room's edge where the wall begins.
pub data Wall { from: Corner, to: Corner, start: Size, length: Size }

pub fn Wall.end(self) -> Int { @start + @length }

// Returns the offset that's straight across from one on another wall. It may be beyond either end.
pub fn Wall.offset_facing(self, other: Wall, offset: Int) -> Int {
  (first, last) = (F64(dot(@from, @to, other.from)), F64(dot(@from, @to, other.to)))
  share = F64(offset) / F64(other.length)
  inches = (first + (last - first) * share) / F64(dot(@from, @to, @to)).sqrt()
  inches.round().to_int() else panic("a wall has some length")
}

// Whether this wall ends at an inside corner that's square or sharper.
pub fn Wall.makes_nook_with(self, next: Wall) -> Bool {
  cross(@from, @to, next.to) > 0 and dot(@to, @from, next.to) >= 0
}

pub type Direction = clockwise | counterclockwise

pub type Outline { pub readonly corners: List<Corner> } where flaw_in(corners) is none
pub Outline is Json

pub fn Outline.new(corners: [Corner]) -> Outline {
  if flaw_in(corners) is some(flaw) { fail flaw }
  Outline { corners }
}

// Accepts corners that were drawn in either direction.
pub fn Outline.drawn(corners: [Corner]) -> Outline {
  if twice_area(corners) < 0 { Outline(corners.reversed()) } else { Outline(corners) }
}

// How far it is along the walls from the first corner to another.
pub spec fn Outline.distance_to(self, corner: Int) -> Int {
  claim 0 <= result <= sheet_diagonal * max(corner, 0)

  if corner <= 0 or corner > @corners.size { return 0 }
  @distance_to(corner - 1) + length_between(@corners[corner - 1], @corners[corner % @corners.size])
}

// How far it is all the way around.
pub spec fn Outline.lap(self) -> Int { @distance_to(@corners.size) }

// A wall has the index of the corner that it starts at, so these serve for both.
pub spec fn Outline.index_before(self, index: Int) -> Int {
  if index == 0 { @corners.size - 1 } else { index - 1 }
}

pub spec fn Outline.index_after(self, index: Int) -> Int {
  if index + 1 == @corners.size { 0 } else { index + 1 }
}

// Whether a corner is an inside one that's square or sharper. There the way around the room turns
// right, by a quarter turn or more.
pub spec fn Outline.has_nook(self, corner: Int) -> Bool {
  (from, at, to) =
    (@corners[@index_before(corner)], @corners[corner], @corners[@index_after(corner)])
  (at.x - from.x) * (to.y - at.y) > (at.y - from.y) * (to.x - at.x)
    and (at.x - from.x) * (to.x - at.x) + (at.y - from.y) * (to.y - at.y) <= 0
}

// Whether the walls on the two sides of a corner are out of line.
pub spec fn Outline.has_turn(self, corner: Int) -> Bool {
  (from, at, to) =
    (@corners[@index_before(corner)], @corners[corner], @corners[@index_after(corner)])
  (at.x - from.x) * (to.y - at.y) != (at.y - from.y) * (to.x - at.x)
}

// How far it is clockwise from one mark on the edge to another.
pub spec fn Outline.way(self, from: Int, to: Int) -> Int {
  if from <= to { to - from } else { to + @lap() - from }
}

// The inch is among the last so many before a mark, and the wall doesn't turn between the two.
pub spec fn Outline.goes_straight_to(self, mark: Int, inch: Int, inches: Int) -> Bool {
  0 <= inch < @lap() and @way(inch + 1, mark) < inches and every corner in 0..@corners.size {
    not (@has_turn(corner) and 0 < @way(@distance_to(corner), mark) <= @way(inch + 1, mark))
  }
}

// The inch is among the first so many after a mark, and the wall doesn't turn between the two.
pub spec fn Outline.goes_straight_from(self, mark: Int, inch: Int, inches: Int) -> Bool {
  0 <= inch < @lap() and @way(mark, inch) < inches and every corner in 0..@corners.size {
    not (@has_turn(corner) and 0 < @way(mark, @distance_to(corner)) <= @way(mark, inch))
  }
}

// A wall runs from each corner to the next, and they lie end to end on the room's edge.
pub spec fn Outline.has_walls(self, walls: [Wall]) -> Bool {
  walls.size == @corners.size and every index, wall in walls {
    wall.from == @corners[index]
      and wall.to == @corners[@index_after(index)]
      and wall.start == @distance_to(index)
      and wall.start + wall.length == @distance_to(index + 1)
  }
}

pub fn Outline.walls(self) -> List<Wall> {
  claim @has_walls(result)

  var walls = List<Wall>(), start = 0
  for index, from in @corners {
    to = @corners[(index + 1) % @corners.size]
    length = length_between(from, to)
    walls.push(Wall { from, to, start, length })
    start += length
  }

  walls
}

pub fn Outline.perimeter(self) -> Size {
  claim result == @lap()
  claim never panics

  @walls().sum(wall => Int(wall.length))
}

// The places on the edge where it turns. Two walls that are in line have no turn between them.
pub fn Outline.turns(self) -> List<Int> {
  claim every place in result {
    any corner in 0..@corners.size { @has_turn(corner) and place == @distance_to(corner) }
  }

  claim every corner in 0..@corners.size {
    if @has_turn(corner) { result.has(@distance_to(corner)) }
  }

  var places = List<Int>(), previous = @corners[@corners.size - 1]
  for wall in @walls() {
    if cross(wall.from, previous, wall.to) != 0 { places.push(wall.start) }
    previous = wall.from
  }

  places
}

// How far the wall goes straight from a mark, counting no more than `most` inches.
pub fn Outline.straight_from(self, mark: Int, direction: Direction, most: Int) -> Int {
  proved require 0 <= mark <= @lap() and 0 <= most
  claim 0 <= result <= @lap()
  claim if direction == :clockwise {
    every inch in 0..@lap() {
      @goes_straight_from(mark, inch, most) == (@way(mark, inch) < result)
    }
  }

  claim if direction == :counterclockwise {
    every inch in 0..@lap() {
      @goes_straight_to(mark, inch, most) == (@way(inch + 1, mark) < result)
    }
  }

  (turns, lap) = (@turns(), @perimeter())
  var run = min(most, lap)
  for at, turn in turns {
    invariant 0 <= run <= min(most, lap)
    invariant run == min(most, lap)
      or any it in turns { 0 < @way_going(direction, mark, it) == run }
    invariant every it in turns[..at] { not (0 < @way_going(direction, mark, it) < run) }

    ahead = if direction == :clockwise { turn - mark } else { mark - turn }
    way = if ahead < 0 { ahead + lap } else { ahead }
    if 0 < way < run { run = way }
  }

  run
}

spec fn Outline.way_going(self, direction: Direction, from: Int, to: Int) -> Int {
  if direction == :clockwise { @way(from, to) } else { @way(to, from) }
}

// A slanted wall is measured to the nearest inch.
pub fn length_between(a: Corner, b: Corner) -> Size {
  spec squared = (a.x - b.x) * (a.x - b.x) + (a.y - b.y) * (a.y - b.y)
  claim 4 * squared < (2 * result + 1) * (2 * result + 1)
  claim result == 0 or (2 * result - 1) * (2 * result - 1) <= 4 * squared
  claim result <= sheet_diagonal

  F64(dot(a, b, b)).sqrt().round().to_int() else panic("a wall's length is finite")
}

fn flaw_in(corners: [Corner]) -> Flaw? {
  if corners.size < 3 { return :too_few }
  if corners.size > max_corners { return :too_many }
  if flaw_in_walls(corners, corners.size) is some(flaw) { return flaw }
  if twice_area(corners) <= 0 { :inside_out } else { none }
}

// Checks the walls of a room that's still being drawn.
pub fn flaw_in_path(corners: [Corner]) -> Flaw? {
  if corners.size > max_corners { :too_many } else { flaw_in_walls(corners, corners.size - 1) }
}

fn flaw_in_walls(corners: [Corner], wall_count: Int) -> Flaw? {
  count = corners.size
  for index in 0..wall_count {
    if length_between(corners[index], corners[(index + 1) % count]) < shortest_wall {
      return :short_wall
    }
  }

  for later in 1..wall_count {
    (c, d) = (corners[later], corners[(later + 1) % count])
    for earlier in 0..later {
      (a, b) = (corners[earlier], corners[earlier + 1])
      if earlier + 1 == later {
        if is_sharp(b, a, d) { return :sharp_corner }
      } else if (later + 1) % count == earlier {
        if is_sharp(a, b, c) { return :sharp_corner }
      } else if walls_meet(a, b, c, d) {
        return :crossing
      }
    }
  }

  none
}

fn is_sharp(corner: Corner, a: Corner, b: Corner) -> Bool {
  dot(corner, a, b) > cross(corner, a, b).abs()
}

// Each wall has to straddle or touch the other's line. Their boxes settle it if they're in line.
fn walls_meet(a: Corner, b: Corner, c: Corner, d: Corner) -> Bool {
  cross(a, b, c) * cross(a, b, d) <= 0
    and cross(c, d, a) * cross(c, d, b) <= 0
    and ranges_meet(a.x, b.x, c.x, d.x)
    and ranges_meet(a.y, b.y, c.y, d.y)
}

fn ranges_meet(a: Int, b: Int, c: Int, d: Int) -> Bool {
  min(a, b) <= max(c, d) and min(c, d) <= max(a, b)
}

// The area is positive if the corners go clockwise.
fn twice_area(corners: [Corner]) -> Int {
  var area = 0
  for index in 2..corners.size {
    area += cross(corners[0], corners[index - 1], corners[index])
  }

  area
}

fn cross(origin: Corner, a: Corner, b: Corner) -> Int {
  (a.x - origin.x) * (b.y - origin.y) - (a.y - origin.y) * (b.x - origin.x)
}

fn dot(origin: Corner, a: Corner, b: Corner) -> Int {
  (a.x - origin.x) * (b.x - origin.x) + (a.y - origin.y) * (b.y - origin.y)
}

// Where outlets are barred on each stretch, and which of those runs take floor outlets.
import ./room { Room }
import ./spacing { Clearance, Reach, Rules, is_reached, reaches, rule_for }
import ./stretch { Stretch, Surface, are_separate, inch_before, unroll }

// An unbroken part of a stretch where no outlet may go in the wall.
pub data Run { extent: Stretch, takes_floor: Bool }

// A stretch with its barred runs.
pub data Strip { stretch: Stretch, runs: List<Run> }

pub fn Strip.is_in_run(self, place: Int) -> Bool { @runs.any(run => run.extent.has(place)) }

pub fn Strip.takes_floor(self, place: Int) -> Bool {
  @runs.any(run => run.takes_floor and run.extent.has(place))
}

// An outlet of one kind or the other may go here.
pub fn Strip.allows(self, place: Int) -> Bool {
  @stretch.has(place) and not @runs.any(run => not run.takes_floor and run.extent.has(place))
}

pub fn is_allowed(strips: [Strip], place: Int) -> Bool { strips.any(strip => strip.allows(place)) }

pub table floor_outlet_on(surface: Surface) -> Str {
  :wall    => "floor outlet"
  :counter => "pop-up outlet"
}

// The claims start from the corners and fixtures, so that they don't share a slip in
// `obstacles_in`.
pub spec fn is_barred(room: Room, clearance: Int, stretch: Stretch, place: Int) -> Bool {
  offset = stretch.offset_of(place)
  stretch.has(place)
    and ((not stretch.is_loop() and (offset < clearance or stretch.length - offset < clearance))
      or is_obstructed(room, clearance, place - stretch.perimeter)
      or is_obstructed(room, clearance, place)
      or is_obstructed(room, clearance, place + stretch.perimeter))
}

// The mark is measured from the first corner, and may be a lap ahead or behind.
spec fn is_obstructed(room: Room, clearance: Int, mark: Int) -> Bool {
  (any corner in 0..room.outline.corners.size {
    room.outline.has_turn(corner) and (mark - room.outline.distance_to(corner)).abs() < clearance
  })
    or any it in room.fixtures {
      along = mark - room.outline.distance_to(it.wall) - it.offset
      it.kind is :glass | :heater
        and (0 <= along <= it.width or -clearance < along < it.width + clearance)
    }
}

// No place outside the runs can reach this inch.
spec fn is_stranded(room: Room, rules: Rules, stretch: Stretch, inch: Int) -> Bool {
  stretch.has(inch) and every place in 0..stretch.perimeter {
    is_barred(room, rules.clearance, stretch, place)
      or not reaches(stretch, rule_for(stretch, rules).reach, place, stretch.offset_of(inch))
  }
}

// All of the extent is barred, and it stops only where the barring does.
spec fn is_whole(extent: Stretch, room: Room, clearance: Int, stretch: Stretch) -> Bool {
  extent.perimeter == stretch.perimeter
    and (every place in 0..stretch.perimeter {
      if extent.has(place) { is_barred(room, clearance, stretch, place) }
    })
    and (extent.is_loop()
      or (not is_barred(room, clearance, stretch, inch_before(extent.start, extent.perimeter))
        and not is_barred(room, clearance, stretch, extent.place_at(extent.length))))
}

spec fn needs_floor(extent: Stretch, room: Room, rules: Rules, stretch: Stretch) -> Bool {
  stretch.length >= rule_for(stretch, rules).minimum and any inch in 0..stretch.perimeter {
    extent.has(inch) and is_stranded(room, rules, stretch, inch)
  }
}

// Each barred place is in just one run, and a run takes floor outlets just when it needs them.
pub spec fn Strip.follows(self, room: Room, rules: Rules) -> Bool {
  are_separate(@runs.map(run => run.extent))
    and (every place in 0..@stretch.perimeter {
      if is_barred(room, rules.clearance, @stretch, place) { @is_in_run(place) }
    })
    and every run in @runs {
      is_whole(run.extent, room, rules.clearance, @stretch)
        and run.takes_floor == needs_floor(run.extent, room, rules, @stretch)
    }
}

pub spec fn are_strips_of(strips: [Strip], room: Room, rules: Rules) -> Bool {
  room.unrolls_to(strips.map(strip => strip.stretch))
    and every strip in strips { strip.follows(room, rules) }
}

// Each inch is within this reach of some allowed place.
pub spec fn Strip.is_within(self, reach: Reach) -> Bool {
  every inch in 0..@stretch.length {
    any place in 0..@stretch.perimeter { @allows(place) and reaches(@stretch, reach, place, inch) }
  }
}

pub spec fn Strip.is_solvable(self, rules: Rules) -> Bool {
  rule = rule_for(@stretch, rules)
  @stretch.length < rule.minimum or @is_within(rule.reach)
}

// Floor outlets see to it that every exercise can be solved.
pub proof fn every_strip_is_solvable(strip: Strip, room: Room, rules: Rules) {
  require strip.follows(room, rules)
  claim strip.is_solvable(rules)

  spec stretch = strip.stretch
  spec rule = rule_for(stretch, rules)

  if stretch.length >= rule.minimum {
    prove every inch in 0..stretch.length {
      any place in 0..stretch.perimeter {
        strip.allows(place) and reaches(stretch, rule.reach, place, inch)
      }
    } by {
      spec own = stretch.place_at(inch)
      prove if is_stranded(room, rules, stretch, own) { strip.allows(own) }
    }
  }
}

pub proof fn nothing_to_bar(strip: Strip, room: Room, rules: Rules) {
  require strip.follows(room, rules) and rules.clearance == 0
  require every it in room.fixtures { it.kind is not :glass | :heater }
  claim strip.runs.is_empty()

  if strip.runs.size > 0 {
    spec extent = strip.runs[0].extent
    prove not is_barred(room, rules.clearance, strip.stretch, extent.start)
  }
}

pub fn strips_of(room: Room, rules: Rules) -> List<Strip> {
  claim are_strips_of(result, room, rules)

  obstacles = obstacles_in(room, rules.clearance)
  room.stretches().map(stretch => strip_of(room, stretch, obstacles, rules))
}

// Outlets are barred at the marks that lie strictly between these two.
data Obstacle { after: Int, before: Int }

spec fn are_obstacles_of(obstacles: [Obstacle], room: Room, clearance: Int) -> Bool {
  every mark: Int {
    (any it in obstacles { it.after < mark < it.before }) == is_obstructed(room, clearance, mark)
  }
}

fn obstacles_in(room: Room, clearance: Clearance) -> List<Obstacle> {
  claim are_obstacles_of(result, room, clearance)

  // Even with no clearance, a fixture's own edges are barred.
  margin = max(clearance, 1)
  room.outline.turns().map(it => Obstacle { after: it - clearance, before: it + clearance })
    + room.barrier_footprints()
      .map(it => Obstacle { after: it.start - margin, before: it.end + margin })
}

fn strip_of(room: Room, stretch: Stretch, obstacles: [Obstacle], rules: Rules) -> Strip {
  proved require are_obstacles_of(obstacles, room, rules.clearance)
  claim result.stretch == stretch and result.follows(room, rules)

  extents = unroll(List.filled_by(stretch.perimeter, place => {
    if bars(stretch, obstacles, rules.clearance, place) { some(stretch.surface) } else { none }
  }))

  prove every extent in extents { is_whole(extent, room, rules.clearance, stretch) }
  prove every extent in extents {
    needs_floor(extent, room, rules, stretch) == is_beyond_its_sides(extent, stretch, rules)
  } by {
    only_the_sides_matter(extent, room, rules, stretch)
  }

  Strip {
    stretch,
    runs: extents.map(extent => Run { extent, takes_floor: is_too_wide(extent, stretch, rules) }),
  }
}

fn bars(stretch: Stretch, obstacles: [Obstacle], clearance: Clearance, place: Int) -> Bool {
  if not stretch.has(place) { return false }
  (offset, lap) = (stretch.offset_of(place), stretch.perimeter)
  if not stretch.is_loop() and min(offset, stretch.length - offset) < clearance { return true }
  obstacles.any(it => it.bars(place - lap) or it.bars(place) or it.bars(place + lap))
}

fn Obstacle.bars(self, mark: Int) -> Bool { @after < mark < @before }

// No place outside a run reaches farther into it than the two at its sides do.
fn is_too_wide(extent: Stretch, stretch: Stretch, rules: Rules) -> Bool {
  proved require extent.perimeter == stretch.perimeter
  claim result == is_beyond_its_sides(extent, stretch, rules)

  if rules.exempts(stretch) { return false }
  if extent.is_loop() { return true }
  sides = [inch_before(extent.start, extent.perimeter), extent.place_at(extent.length)]
  for offset in 0..extent.length {
    inch = stretch.offset_of(extent.place_at(offset))
    if not is_reached(stretch, rules.on(stretch.surface).reach, sides, inch) {
      prove not is_reached_from_a_side(
        extent,
        stretch,
        rule_for(stretch, rules).reach,
        extent.place_at(offset),
      )
      return true
    }
  }

  false
}

spec fn is_beyond_its_sides(extent: Stretch, stretch: Stretch, rules: Rules) -> Bool {
  rule = rule_for(stretch, rules)
  stretch.length >= rule.minimum
    and (extent.is_loop() or any inch in 0..stretch.perimeter {
      extent.has(inch) and not is_reached_from_a_side(extent, stretch, rule.reach, inch)
    })
}

spec fn is_reached_from_a_side(
  extent: Stretch,
  stretch: Stretch,
  reach: Reach,
  inch: Size,
) -> Bool {
  reaches(stretch, reach, inch_before(extent.start, extent.perimeter), stretch.offset_of(inch))
    or reaches(stretch, reach, extent.place_at(extent.length), stretch.offset_of(inch))
}

proof fn only_the_sides_matter(extent: Stretch, room: Room, rules: Rules, stretch: Stretch) {
  require is_whole(extent, room, rules.clearance, stretch)
  claim needs_floor(extent, room, rules, stretch) == is_beyond_its_sides(extent, stretch, rules)

  if extent.is_loop() { prove extent.has(0) and is_stranded(room, rules, stretch, 0) }
}

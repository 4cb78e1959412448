// The instructor's spacing rules, and the check of a layout against them.
//
// Lengths are whole inches. An outlet is a place on the room's edge: the mark at which the inch of
// that number begins.
import json { Json }
import ./length { longest_entry }
import ./stretch { Stretch, Surface, are_separate, unroll }

pub const shortest_reach = 6
pub const widest_clearance = 12

pub type Reach = Int where shortest_reach <= it <= longest_entry
pub type Minimum = Int where 0 <= it <= longest_entry
pub type Clearance = Int where 0 <= it <= widest_clearance

// No point may be farther than `reach` from an outlet, on a stretch of `minimum` or longer.
pub data Rule { reach: Reach, minimum: Minimum }
pub Rule is Json

// The defaults are what's read for a number that's missing. Earlier saves and links have no
// clearance, so a new worksheet takes `starting_rules` instead.
pub data Rules {
  wall: Rule = Rule { reach: 72, minimum: 24 },
  counter: Rule = Rule { reach: 24, minimum: 12 },
  clearance: Clearance = 0,
}

pub Rules is Json

pub const starting_rules = Rules { clearance: 3 }

pub fn Rules.on(self, surface: Surface) -> Rule {
  match surface {
    :wall => @wall
    :counter => @counter
  }
}

pub fn Rules.exempts(self, stretch: Stretch) -> Bool {
  stretch.length < @on(stretch.surface).minimum
}

// Measures along the stretch from an outlet to the far side of an inch, so an inch is in reach only
// if all of it is. Both are given as offsets. On a loop, it takes the shorter way around.
fn distance(stretch: Stretch, outlet: Size, inch: Size) -> Int {
  direct = if inch >= outlet { inch + 1 - outlet } else { outlet - inch }
  if stretch.is_loop() { min(direct, stretch.length + 1 - direct) } else { direct }
}

pub fn reaches(stretch: Stretch, reach: Reach, outlet: Int, inch: Size) -> Bool {
  stretch.has(outlet) and distance(stretch, stretch.offset_of(outlet), inch) <= reach
}

// A tape that's run clockwise from a place for this many inches never leaves the stretch.
spec fn is_unbroken(stretch: Stretch, from: Int, inches: Int) -> Bool {
  every place in 0..stretch.perimeter {
    if clockwise(from, place, stretch.perimeter) < inches { stretch.has(place) }
  }
}

spec fn clockwise(from: Int, to: Int, perimeter: Int) -> Int {
  if to >= from { to - from } else { to + perimeter - from }
}

// This says what reach means without using `distance`. An outlet reaches an inch just when a tape
// of that length gets from one to the other, in either direction, without crossing any break.
pub proof fn reach_follows_the_wall(stretch: Stretch, reach: Reach, outlet: Int, place: Int) {
  require stretch.has(place)

  spec ahead = clockwise(outlet, place, stretch.perimeter) + 1
  spec behind = clockwise(place, outlet, stretch.perimeter)
  spec tape_reaches = (ahead <= reach and is_unbroken(stretch, outlet, ahead))
    or (behind <= reach and is_unbroken(stretch, place, behind))
  claim reaches(stretch, reach, outlet, stretch.offset_of(place))
    == (stretch.has(outlet) and tape_reaches)

  // A tape that went the other way around the room would cross the inch beyond the stretch's end.
  if stretch.has(outlet) and not stretch.is_loop() {
    beyond = stretch.place_at(stretch.length)
    prove 0 <= beyond < stretch.perimeter and not stretch.has(beyond)
    prove if is_unbroken(stretch, outlet, ahead) {
      clockwise(outlet, beyond, stretch.perimeter) >= ahead
    }

    prove if is_unbroken(stretch, place, behind) {
      clockwise(place, beyond, stretch.perimeter) >= behind
    }
  }
}

pub fn is_reached(stretch: Stretch, reach: Reach, outlets: [Int], inch: Size) -> Bool {
  outlets.any(outlet => reaches(stretch, reach, outlet, inch))
}

// The claims pick the rule for themselves, so that they don't share a slip in `Rules.on`.
pub spec fn rule_for(stretch: Stretch, rules: Rules) -> Rule {
  if stretch.surface == :wall { rules.wall } else { rules.counter }
}

pub spec fn is_served(stretch: Stretch, rules: Rules, outlets: [Int]) -> Bool {
  rule = rule_for(stretch, rules)
  stretch.length < rule.minimum
    or every inch in 0..stretch.length { is_reached(stretch, rule.reach, outlets, inch) }
}

pub spec fn is_out_of_reach(stretch: Stretch, rules: Rules, outlets: [Int], place: Int) -> Bool {
  rule = rule_for(stretch, rules)
  stretch.has(place)
    and stretch.length >= rule.minimum
    and not is_reached(stretch, rule.reach, outlets, stretch.offset_of(place))
}

// Each inch that's out of reach is in just one gap, and no other inch is in any.
pub spec fn are_the_gaps(found: [Stretch], stretch: Stretch, rules: Rules, outlets: [Int]) -> Bool {
  are_separate(found)
    and (every gap in found { gap.perimeter == stretch.perimeter })
    and every place in 0..stretch.perimeter {
      (any gap in found { gap.has(place) }) == is_out_of_reach(stretch, rules, outlets, place)
    }
}

// Returns the parts of a stretch that are too far from an outlet, which the page colors.
pub fn gaps(stretch: Stretch, rules: Rules, outlets: [Int]) -> List<Stretch> {
  claim are_the_gaps(result, stretch, rules, outlets)
  claim result.is_empty() == is_served(stretch, rules, outlets)

  found = unroll(List.filled_by(stretch.perimeter, place => {
    if is_too_far(stretch, rules, outlets, place) { some(stretch.surface) } else { none }
  }))

  prove every inch in 0..stretch.length {
    if found.is_empty() and not rules.exempts(stretch) {
      is_reached(stretch, rules.on(stretch.surface).reach, outlets, inch)
    }
  } by {
    prove not is_too_far(stretch, rules, outlets, stretch.place_at(inch))
  }

  found
}

fn is_too_far(stretch: Stretch, rules: Rules, outlets: [Int], place: Int) -> Bool {
  claim result == is_out_of_reach(stretch, rules, outlets, place)

  stretch.has(place)
    and not rules.exempts(stretch)
    and not is_reached(stretch, rules.on(stretch.surface).reach, outlets, stretch.offset_of(place))
}

pub fn stretch_passes(stretch: Stretch, rules: Rules, outlets: [Int]) -> Bool {
  claim result == is_served(stretch, rules, outlets)

  gaps(stretch, rules, outlets).is_empty()
}

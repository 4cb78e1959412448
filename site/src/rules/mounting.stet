// Where an outlet comes to rest as it's slid along the room's edge.
import ./barring { Strip, is_allowed }
import ./stretch { Stretch, are_separate }

// Even with no clearance, an outlet in the wall stays an inch clear of each end of its stretch, if
// there's space to.
pub fn can_mount(strip: Strip, place: Int) -> Bool {
  if not strip.allows(place) { return false }
  stretch = strip.stretch
  place != stretch.start
    or stretch.length == 1
    or stretch.is_loop()
    or strip.is_in_run(place)
    or strip.is_in_run(stretch.place_at(1))
}

pub spec fn is_mount(strips: [Strip], place: Int) -> Bool {
  any strip in strips { can_mount(strip, place) }
}

// Returns none only if no place is allowed.
pub fn nearest_mount(strips: [Strip], place: Int) -> Int? {
  claim if result is some(mount) { is_allowed(strips, mount) }

  // An outlet stays just where it's put, if it may go there.
  claim if are_separate(strips.map(it => it.stretch)) and is_mount(strips, place) {
    result == place
  }

  perimeter = try strips.first()?.stretch.perimeter
  spec stretches = strips.map(it => it.stretch)
  for away in 0..perimeter {
    invariant away == 0 or not (are_separate(stretches) and is_mount(strips, place))

    for nearby in [place + away, place - away] {
      mount = nearby.floor_mod(perimeter)
      if strips.any(strip => can_mount(strip, mount)) { return mount }
    }
  }

  none
}

// Measures along one stretch, whose other end may be just across a doorway.
pub fn nearest_mount_along(strip: Strip, offset: Int) -> Int? {
  claim if result is some(mount) { strip.allows(mount) }
  claim if 0 <= offset < strip.stretch.length and can_mount(strip, strip.stretch.place_at(offset)) {
    result == strip.stretch.place_at(offset)
  }

  stretch = strip.stretch
  for away in 0..stretch.length {
    for nearby in [offset + away, offset - away] {
      if not stretch.is_loop() and not (0 <= nearby < stretch.length) { continue }
      mount = stretch.place_at(nearby.floor_mod(stretch.length))
      if can_mount(strip, mount) { return mount }
    }
  }

  none
}

// Returns the free place on a stretch that's farthest from the outlets there, if any is free.
pub fn loneliest_mount(strip: Strip, outlets: [Int]) -> Int? {
  claim if result is some(mount) { can_mount(strip, mount) and not outlets.has(mount) }
  claim every place in 0..strip.stretch.perimeter {
    if can_mount(strip, place) and not outlets.has(place) {
      result is some(mount)
        and way_to_nearest(strip.stretch, place, outlets)
          <= way_to_nearest(strip.stretch, mount, outlets)
    }
  }

  List
    .filled_by(strip.stretch.perimeter, place => Int(place))
    .filter(place => can_mount(strip, place) and not outlets.has(place))
    .max_by(place => way_to_nearest(strip.stretch, place, outlets))
}

fn way_to_nearest(stretch: Stretch, place: Int, outlets: [Int]) -> Int {
  ways = outlets
    .filter(outlet => stretch.has(outlet))
    .map(outlet => stretch.shortest_way(stretch.offset_of(place), stretch.offset_of(outlet)).abs())
  ways.min() else stretch.length
}

// Moves clockwise, or the other way if `inches` is negative, and carries on past any break or
// barred run.
pub fn slide(strips: [Strip], place: Int, inches: Int) -> Int? {
  claim if result is some(mount) { is_allowed(strips, mount) }

  // It goes just as far as it's asked to, if it may stop there.
  claim if strips.first() is some(first) {
    goal = (place + inches).floor_mod(first.stretch.perimeter)
    if is_mount(strips, goal) { result == goal }
  }

  perimeter = try strips.first()?.stretch.perimeter
  for extra in 0..perimeter {
    invariant extra == 0 or not is_mount(strips, (place + inches).floor_mod(perimeter))

    mount = (place + inches + if inches < 0 { -extra } else { extra }).floor_mod(perimeter)
    if strips.any(strip => can_mount(strip, mount)) { return mount }
  }

  none
}

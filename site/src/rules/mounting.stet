// Where an outlet comes to rest as it's slid along the room's edge.
import ./stretch { Stretch, are_separate }

// An outlet stays an inch clear of each end of its stretch, if there's space to.
pub fn can_mount(stretch: Stretch, place: Int) -> Bool {
  stretch.has(place) and (place != stretch.start or stretch.length == 1 or stretch.is_loop())
}

pub spec fn is_mount(stretches: [Stretch], place: Int) -> Bool {
  any stretch in stretches { can_mount(stretch, place) }
}

// Returns none only if there are no stretches.
pub fn nearest_mount(stretches: [Stretch], place: Int) -> Int? {
  claim if result is some(mount) {
    any stretch in stretches { stretch.has(mount) }
  }

  // An outlet stays just where it's put, if it may go there.
  claim if are_separate(stretches) and is_mount(stretches, place) { result == place }

  perimeter = try stretches.first()?.perimeter
  for away in 0..perimeter {
    for nearby in [place + away, place - away] {
      mount = nearby.floor_mod(perimeter)
      if stretches.any(stretch => can_mount(stretch, mount)) { return mount }
    }
  }

  none
}

// Moves clockwise, or the other way if `inches` is negative, and carries on past any break.
pub fn slide(stretches: [Stretch], place: Int, inches: Int) -> Int? {
  claim if result is some(mount) {
    any stretch in stretches { stretch.has(mount) }
  }

  // It goes just as far as it's asked to, if it may stop there.
  claim if stretches.first() is some(first) {
    goal = (place + inches).floor_mod(first.perimeter)
    if is_mount(stretches, goal) { result == goal }
  }

  perimeter = try stretches.first()?.perimeter
  for extra in 0..perimeter {
    invariant extra == 0 or not is_mount(stretches, (place + inches).floor_mod(perimeter))

    mount = (place + inches + if inches < 0 { -extra } else { extra }).floor_mod(perimeter)
    if stretches.any(stretch => can_mount(stretch, mount)) { return mount }
  }

  none
}

// Where an outlet comes to rest as it's slid along the room's edge.
import ./stretch { Stretch }

// An outlet stays an inch clear of each end of its stretch, if there's space to.
fn can_mount(stretch: Stretch, place: Int) -> Bool {
  stretch.has(place) and (place != stretch.start or stretch.length == 1 or stretch.is_loop())
}

// Returns none only if there are no stretches.
pub fn nearest_mount(stretches: [Stretch], place: Int) -> Int? {
  claim if result is some(mount) {
    any stretch in stretches { stretch.has(mount) }
  }

  perimeter = try stretches.first()?.perimeter
  for away in 0..perimeter {
    for nearby in [place + away, place - away] {
      mount = nearby.floor_mod(perimeter)
      if stretches.any(stretch => can_mount(stretch, mount)) { return mount }
    }
  }

  none
}

// Moves clockwise, or the other way if `inches` is negative, and carries on past any break.
pub fn slide(stretches: [Stretch], place: Int, inches: Int) -> Int? {
  claim if result is some(mount) {
    any stretch in stretches { stretch.has(mount) }
  }

  perimeter = try stretches.first()?.perimeter
  for extra in 0..perimeter {
    mount = (place + inches + if inches < 0 { -extra } else { extra }).floor_mod(perimeter)
    if stretches.any(stretch => can_mount(stretch, mount)) { return mount }
  }

  none
}

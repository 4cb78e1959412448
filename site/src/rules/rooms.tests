// Rooms that several files' tests share.
import ./fixture { Fixture }
import ./outline { Outline, corner_at }
import ./room { Room }
import ./spacing { Rules }
import ./worksheet { Exercise, Worksheet }

// A generated layout is kept to a size that's quick to review.
pub type Scatter = List<u16> where it.size <= 40

// The walls are 16 ft by 12 ft, so the corners are at 0, 192, 336 and 528 of 672 inches.
pub fn box_with(fixtures: [Fixture]) -> Room {
  Room(
    Outline([corner_at(96, 96), corner_at(288, 96), corner_at(288, 240), corner_at(96, 240)]),
    fixtures,
  )
}

pub fn sheet_with(room: Room, places: [Int]) -> Worksheet {
  var sheet = Worksheet { exercise: Exercise { room, rules: Rules {} } }
  for place in places { _ = sheet.add_outlet(place) }
  sheet
}

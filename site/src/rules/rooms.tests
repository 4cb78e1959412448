// Rooms that several files' tests share.
import ./fixture { Fixture }
import ./outline { Outline, corner_at }
import ./room { Room }

// The walls are 16 ft by 12 ft, so the corners are at 0, 192, 336 and 528 of 672 inches.
pub fn box_with(fixtures: [Fixture]) -> Room {
  Room(
    Outline([corner_at(96, 96), corner_at(288, 96), corner_at(288, 240), corner_at(96, 240)]),
    fixtures,
  )
}

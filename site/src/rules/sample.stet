import ./fixture { Fixture }
import ./outline { Corner, Outline }
import ./room { Room }

// The room that the page opens with is a kitchen and den that has one of each kind of puzzle.
pub fn sample_room() -> Room {
  corners = [
    Corner { x: 96, y: 72 },
    Corner { x: 384, y: 72 },
    Corner { x: 384, y: 276 },
    Corner { x: 216, y: 276 },
    Corner { x: 216, y: 228 },
    Corner { x: 96, y: 228 },
  ]
  fixtures = [
    Fixture { kind: :counter, wall: 0, offset: 0, width: 132 },
    Fixture { kind: :sink, wall: 0, offset: 48, width: 30 },
    Fixture { kind: :window, wall: 0, offset: 45, width: 36 },
    Fixture { kind: :window, wall: 0, offset: 186, width: 60 },
    Fixture { kind: :fireplace, wall: 1, offset: 66, width: 60 },
    Fixture { kind: :door, wall: 2, offset: 114, width: 36 },
    Fixture { kind: :archway, wall: 4, offset: 36, width: 42 },
    Fixture { kind: :fridge, wall: 5, offset: 24, width: 36 },
    Fixture { kind: :counter, wall: 5, offset: 60, width: 96 },
    Fixture { kind: :range, wall: 5, offset: 69, width: 30 },
  ]

  Room(Outline(corners), fixtures) catch _ { panic("the sample is a valid room") }
}

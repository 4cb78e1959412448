// What's written on the plan, and what it has to keep clear of.
import ../rules/length { in_marks }
import ../rules/fixture { Fixture }
import ../rules/outline { Wall }
import ../rules/room { Room }
import ./arranging { Label, Style, Track, Wish, arrange }
import ./plate { Plate }
import ./scale { Scale, label_inset, wall_thickness }
import ./seats { Seat }
import ./trace { Leg, Spot }

// The fixtures' names, and then each wall's length.
pub fn setup_labels(room: Room, scale: Scale) -> List<Label> {
  walls = room.outline.walls()
  inset = label_inset(scale.unit) - 24.0 * scale.unit
  lengths = walls.map(wall => centered(:wall_length, in_marks(wall.length), all_of(wall), inset))
  arrange(names(room, walls, scale) + lengths, solids(room, walls), walls, scale)
}

pub fn practice_labels(room: Room, scale: Scale) -> List<Label> {
  walls = room.outline.walls()
  arrange(names(room, walls, scale), solids(room, walls), walls, scale)
}

fn names(room: Room, walls: [Wall], scale: Scale) -> List<Wish> {
  breaks = room.fixtures.filter(it => it.kind.is_break)
  breaks.map(it => centered(:name, it.kind.label, back_of(it, walls), label_inset(scale.unit)))
}

fn centered(style: Style, text: Str, leg: Leg, inset: F64) -> Wish {
  spot = Spot { wall: leg.wall, offset: (leg.from + leg.to) / 2.0 }
  Wish { label: Label { style, text, seat: Seat { spot, inset } }, tracks: [Track { leg, inset }] }
}

// The walls, and the breaks that stand out from them.
fn solids(room: Room, walls: [Wall]) -> List<Plate> {
  standing = room.fixtures.filter(it => it.kind.is_break and it.kind.depth > 0)
  walls.map(wall => Plate.beside(all_of(wall), -wall_thickness, 0.0))
    + standing.map(it => Plate.beside(back_of(it, walls), 0.0, F64(it.kind.depth)))
}

fn all_of(wall: Wall) -> Leg { Leg { wall, from: 0.0, to: F64(wall.length) } }

fn back_of(fixture: Fixture, walls: [Wall]) -> Leg {
  Leg { wall: walls[fixture.wall], from: F64(fixture.offset), to: F64(fixture.end()) }
}

// The things that stand along a wall, and what each does to the measuring.
import json { Json }
import ./length { longest_entry }
import ./stretch { Stretch, Surface, are_separate, inch_before, unroll }

// `depth` is how far a fixture stands out from its wall.
pub table Kind | label: Str         | usual_width: Int | depth: Int | is_break: Bool {
  door         | "Door"             | 32               | 0          | true
  archway      | "Archway"          | 48               | 0          | true
  fireplace    | "Fireplace"        | 60               | 18         | true
  window       | "Window"           | 36               | 0          | false
  counter      | "Countertop"       | 96               | 24         | false
  sink         | "Sink"             | 30               | 24         | true
  range        | "Range"            | 30               | 26         | true
  fridge       | "Fridge"           | 36               | 30         | true
  glass        | "Fixed glass"      | 36               | 0          | false
  heater       | "Baseboard heater" | 72               | 0          | false
}

pub Kind is Json

pub fn Kind.noun(self) -> Text { @label.lower_ascii() }

// Its wall has to be served, but can't take an outlet.
pub fn Kind.bars_outlets(self) -> Bool { self is :glass | :heater }

// Whether the first kind may share a piece of wall with the second, as a sink is set in a
// countertop.
table goes_with(kind: Kind, base: Kind) -> Bool {
  :sink or :range or :fridge or :window | :counter         => true
  :window                               | :sink or :heater => true
  _                                     | _                => false
}

pub const narrowest = 6

pub type Offset = Int where 0 <= it <= longest_entry
pub type Width = Int where narrowest <= it <= longest_entry

// `offset` is measured from the left end of the wall, as seen from inside the room.
pub data Fixture { kind: Kind, wall: Size, offset: Offset, width: Width }
pub Fixture is Json

pub fn Fixture.end(self) -> Int { @offset + @width }

pub fn Fixture.overlaps(self, other: Fixture) -> Bool {
  @wall == other.wall and @offset < other.end() and other.offset < @end()
}

pub fn Fixture.clashes_with(self, other: Fixture) -> Bool {
  @overlaps(other) and not goes_with(@kind, other.kind) and not goes_with(other.kind, @kind)
}

// A run of the room's edge that a fixture takes up.
pub data Footprint { kind: Kind, start: Int, end: Int }

pub fn Footprint.has(self, place: Int) -> Bool { @start <= place < @end }

fn surface_at(footprints: [Footprint], place: Int) -> Surface? {
  if footprints.any(it => it.has(place) and it.kind.is_break) { return none }
  if footprints.any(it => it.has(place) and it.kind == :counter) { :counter } else { :wall }
}

// This lists the kinds again, so that a slip in the table above can't go unnoticed.
pub spec fn is_interrupted(footprints: [Footprint], place: Int) -> Bool {
  any it in footprints {
    it.has(place) and it.kind is :door | :archway | :fireplace | :sink | :range | :fridge
  }
}

pub spec fn has_counter(footprints: [Footprint], place: Int) -> Bool {
  any it in footprints { it.has(place) and it.kind == :counter }
}

pub fn stretches_between(footprints: [Footprint], perimeter: Size) -> List<Stretch> {
  // No stretch takes in any of a doorway or another break, and nothing else is left out.
  claim every place in 0..perimeter {
    (any stretch in result { stretch.has(place) }) == not is_interrupted(footprints, place)
  }

  claim every stretch in result {
    every place in 0..perimeter {
      if stretch.has(place) {
        (stretch.surface == :counter) == has_counter(footprints, place)
      }
    }
  }

  // Only a fixture can end a stretch, so a corner never does.
  claim every stretch in result {
    every beyond in [inch_before(stretch.start, perimeter), stretch.place_at(stretch.length)] {
      stretch.is_loop()
        or is_interrupted(footprints, beyond)
        or (stretch.surface == :counter) != has_counter(footprints, beyond)
    }
  }

  claim every stretch in result { stretch.perimeter == perimeter }
  claim are_separate(result)

  unroll(List.filled_by(perimeter, place => surface_at(footprints, place)))
}

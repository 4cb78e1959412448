// All that the page saves: the instructor's exercise, and the apprentice's outlets.
import json { Json }
import ./barring { Strip, are_strips_of, is_allowed, is_barred, strips_of }
import ./room { Room }
import ./spacing { Rules }

pub data Exercise { room: Room, rules: Rules }
pub Exercise is Json

pub data Outlet { key number: Int, place: Int }
pub Outlet is Json

// No outlet is in a doorway, off the room's edge or in a barred run that takes no floor outlets,
// and no two share a number. `strips` follows from the exercise, and is kept since each move needs
// it.
pub type Worksheet {
  pub readonly exercise: Exercise,
  pub readonly strips: List<Strip>,
  pub readonly outlets: List<Outlet>,
}
  claim are_strips_of(@strips, @exercise.room, @exercise.rules)
  claim if strips_of(@exercise.room, @exercise.rules) returns strips { @strips == strips }
  claim every outlet in @outlets { is_allowed(@strips, outlet.place) }
  claim every outlet in @outlets { @exercise.room.has_surface(outlet.place) }
  claim have_own_numbers(@outlets)

pub spec fn have_own_numbers(outlets: [Outlet]) -> Bool {
  every later in 0..outlets.size {
    every earlier in 0..later { outlets[earlier].number != outlets[later].number }
  }
}

pub fn Worksheet.new(exercise: Exercise) -> Worksheet { Worksheet.keeping(exercise, []) }

// Keeps whichever of the outlets the exercise allows.
pub fn Worksheet.keeping(exercise: Exercise, outlets: [Outlet]) -> Worksheet {
  proved require have_own_numbers(outlets)
  claim result.exercise == exercise
  claim result.outlets == outlets.filter(outlet => result.allows(outlet.place))

  strips = strips_of(exercise.room, exercise.rules)
  Worksheet {
    exercise,
    strips,
    outlets: outlets.filter(outlet => is_allowed(strips, outlet.place)),
  }
}

pub fn Worksheet.allows(self, place: Int) -> Bool {
  claim result == any strip in @strips {
    strip.stretch.has(place)
      and (strip.takes_floor(place)
        or not is_barred(@exercise.room, @exercise.rules.clearance, strip.stretch, place))
  }

  is_allowed(@strips, place)
}

pub fn Worksheet.places(self) -> List<Int> {
  claim result.size == @outlets.size
  claim every index, outlet in @outlets { result[index] == outlet.place }

  @outlets.map(outlet => outlet.place)
}

pub fn Worksheet.outlet(self, number: Int) -> Outlet? {
  @outlets.first_where(outlet => outlet.number == number)
}

// Of several outlets on one place, this is the one that's drawn on top.
pub fn Worksheet.outlet_at(self, place: Int) -> Outlet? {
  @outlets.last_where(outlet => outlet.place == place)
}

// Returns the numbers, in order, of whichever of some outlets aren't on this worksheet.
pub fn Worksheet.lacks(self, outlets: [Outlet]) -> List<Int> {
  outlets.map(outlet => outlet.number).filter(number => @outlet(number) is none).sorted()
}

// Returns the new outlet's number, which is the lowest that's free. It never hides another, though
// one may be moved onto another later.
pub fn Worksheet.add_outlet(edit self, place: Int) -> Int {
  require @allows(place)
  proved require every outlet in @outlets { outlet.place != place }
  claim @outlets == old @outlets + [Outlet { number: result, place }]
  claim @exercise == old @exercise

  taken = Set.of(@outlets.map(outlet => outlet.number))
  var number = 1
  while taken.has(number) { number += 1 }
  @outlets.push(Outlet { number, place })
  number
}

pub fn Worksheet.move_outlet(edit self, number: Int, place: Int) {
  require @allows(place)
  claim @outlets
    == (old @outlets).map(it => if it.number == number { Outlet { number, place } } else { it })
  claim @exercise == old @exercise

  for edit outlet in @outlets {
    if outlet.number == number { outlet.place = place }
  }
}

pub fn Worksheet.remove_outlet(edit self, number: Int) {
  claim @outlets == (old @outlets).filter(it => it.number != number)
  claim @exercise == old @exercise

  @outlets.retain(outlet => outlet.number != number)
}

// Removes just the outlets whose places the new rules bar.
pub fn Worksheet.set_rules(edit self, rules: Rules) {
  claim @exercise.rules == rules and @exercise.room == old @exercise.room
  claim @outlets == (old @outlets).filter(outlet => @allows(outlet.place))

  self = Worksheet.keeping(Exercise { ..@exercise, rules }, @outlets)
}

// Keeps the rules, and starts again with no outlets.
pub fn Worksheet.with_new_room(self, room: Room) -> Worksheet {
  Worksheet(Exercise { ..@exercise, room })
}

// All that the page saves: the instructor's exercise, and the apprentice's outlets.
import json { Json }
import ./room { Room }
import ./spacing { Rules }

pub data Exercise { room: Room, rules: Rules }
pub Exercise is Json

pub data Outlet { key number: Int, place: Int }
pub Outlet is Json

// No outlet is in a doorway or off the room's edge, and no two share a number.
pub type Worksheet { pub readonly exercise: Exercise, pub readonly outlets: List<Outlet> = [] }
  claim every outlet in @outlets { @exercise.room.can_hold(outlet.place) }
  claim have_own_numbers(@outlets)

pub spec fn have_own_numbers(outlets: [Outlet]) -> Bool {
  every later in 0..outlets.size {
    every earlier in 0..later { outlets[earlier].number != outlets[later].number }
  }
}

pub fn Worksheet.new(exercise: Exercise) -> Worksheet { Worksheet { exercise } }

pub fn Worksheet.places(self) -> List<Int> {
  claim result.size == @outlets.size
  claim every index, outlet in @outlets { result[index] == outlet.place }

  @outlets.map(outlet => outlet.place)
}

pub fn Worksheet.outlet(self, number: Int) -> Outlet? {
  @outlets.first_where(outlet => outlet.number == number)
}

// Returns the numbers, in order, of whichever of some outlets aren't on this worksheet.
pub fn Worksheet.lacks(self, outlets: [Outlet]) -> List<Int> {
  outlets.map(outlet => outlet.number).filter(number => @outlet(number) is none).sorted()
}

// Returns the new outlet's number, which is the lowest that's free.
pub fn Worksheet.add_outlet(edit self, place: Int) -> Int {
  require @exercise.room.can_hold(place)
  claim @outlets == old @outlets + [Outlet { number: result, place }]
  claim @exercise == old @exercise

  taken = Set.of(@outlets.map(outlet => outlet.number))
  var number = 1
  while taken.has(number) { number += 1 }
  @outlets.push(Outlet { number, place })
  number
}

pub fn Worksheet.move_outlet(edit self, number: Int, place: Int) {
  require @exercise.room.can_hold(place)
  claim @outlets
    == (old @outlets).map(it => if it.number == number { Outlet { number, place } } else { it })
  claim @exercise == old @exercise

  for edit outlet in @outlets {
    if outlet.number == number { outlet.place = place }
  }
}

pub fn Worksheet.remove_outlet(edit self, number: Int) {
  claim @outlets == (old @outlets).filter(it => it.number != number)
  claim @exercise == old @exercise

  @outlets.retain(outlet => outlet.number != number)
}

pub fn Worksheet.set_rules(edit self, rules: Rules) {
  claim @exercise.rules == rules and @exercise.room == old @exercise.room
  claim @outlets == old @outlets

  @exercise.rules = rules
}

// Keeps the rules, and starts again with no outlets.
pub fn Worksheet.with_new_room(self, room: Room) -> Worksheet { @moved_to(room, []) }

pub fn Worksheet.moved_to(self, room: Room, outlets: [Outlet]) -> Worksheet {
  proved require every outlet in outlets { room.can_hold(outlet.place) }
  proved require have_own_numbers(outlets)

  Worksheet { exercise: Exercise { room, rules: @exercise.rules }, outlets }
}

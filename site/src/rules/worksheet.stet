// All that the page saves: the instructor's exercise, and the apprentice's outlets.
import json { Json }
import ./room { Room }
import ./spacing { Rules }

pub data Exercise { room: Room, rules: Rules }
pub Exercise is Json

pub data Outlet { key number: Int, place: Int }
pub Outlet is Json

pub data Worksheet { exercise: Exercise, outlets: List<Outlet> = [] }
pub Worksheet is Json

// Saved text may have been changed by hand. The room and the rules check themselves as they're
// read.
pub fn read_worksheet(text: Str) -> Worksheet? {
  sheet = try json.try_decode<Worksheet>(text)
  stretches = sheet.exercise.room.stretches()
  numbers = Set.of(sheet.outlets.map(outlet => outlet.number))
  are_mounted = sheet.places().all(place => stretches.any(stretch => stretch.has(place)))
  if are_mounted and numbers.size == sheet.outlets.size { sheet } else { none }
}

pub fn Worksheet.places(self) -> List<Int> { @outlets.map(outlet => outlet.place) }

pub fn Worksheet.outlet(self, number: Int) -> Outlet? {
  @outlets.first_where(outlet => outlet.number == number)
}

// Returns the new outlet's number, which is the lowest that's free.
pub fn Worksheet.add_outlet(edit self, place: Int) -> Int {
  taken = Set.of(@outlets.map(outlet => outlet.number))
  var number = 1
  while taken.has(number) { number += 1 }
  @outlets.push(Outlet { number, place })
  number
}

pub fn Worksheet.move_outlet(edit self, number: Int, place: Int) {
  for edit outlet in @outlets {
    if outlet.number == number { outlet.place = place }
  }
}

pub fn Worksheet.remove_outlet(edit self, number: Int) {
  @outlets.retain(outlet => outlet.number != number)
}

// Keeps the rules, and starts again with no outlets.
pub fn Worksheet.with_new_room(self, room: Room) -> Worksheet {
  Worksheet { exercise: Exercise { room, rules: @exercise.rules } }
}

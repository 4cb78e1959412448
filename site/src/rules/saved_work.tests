import ./rooms { corner_fridge_room, earlier_room }
import ./sample { sample_room }
import ./sheets { sheet_with }

const first_release: [u8] = embed "first_release.json"

test "a worksheet that the first release saved is still read" {
  expect read_saved_work(first_release.utf8_lossy())?.opened()
    == sheet_with(sample_room(), [510, 979])
}

const behind_fridge: [u8] = embed "behind_fridge.json"

test "a worksheet with an outlet behind a corner fridge opens without that one" {
  sheet = read_saved_work(behind_fridge.utf8_lossy())?.opened() else panic("it can't be read")
  expect sheet.exercise == sheet_with(corner_fridge_room(), []).exercise
  expect sheet.outlets == [Outlet { number: 2, place: 60 }]
}

test "whatever an earlier release could save opens, with each outlet that's on a stretch" (
  seed: Int,
) {
  room = earlier_room(seed)
  var outlets = List<Outlet>()
  for index, wall in room.outline.walls() {
    breaks = room.fixtures.filter(it => it.wall == index and it.kind is not :window | :counter)
    for offset in [0, wall.length / 2, wall.length - 1] {
      if breaks.any(it => it.offset <= offset < it.end()) { continue }
      outlets.push(Outlet { number: outlets.size + 1, place: wall.start + offset })
    }
  }

  (exercise, stretches) = (sheet_with(room, []).exercise, room.stretches())
  text = json.fill(`{"exercise":?,"outlets":?}`, exercise, outlets)
  sheet = read_saved_work(text)?.opened() else panic("it can't be read")
  expect sheet.exercise == exercise
  expect sheet.outlets == outlets.filter(outlet => stretches.any(it => it.has(outlet.place)))
}

// The sample's door takes inches 606 to 641 of its 984.
test "an outlet is read just where there's wall or countertop for it" {
  places = [-1, 0, 605, 606, 641, 642, 983, 984]
  text = first_release.utf8_lossy()
  expect places.filter(place => read_saved_work(text.replace("510", "{place}")) is not none)
    == [0, 605, 642, 983]
}

import ./fixture { Fixture }
import ./length { in_words }
import ./naming { name_of }
import ./room { Room }
import ./rooms { box_with, corner_fridge_room }
import ./sample { sample_room }
import ./sheets { model_of, sheet_with }
import ./spacing { Rules }

test "stretches are graded one by one" {
  review = Review(sheet_with(sample_room(), [131, 690, 800, 820]))
  expect review.findings.map(it => it.grade())
    == [:failing, :failing, :failing, :best, :wasteful, :exempt, :failing]

  // The outlet at the countertop's end does nothing for the wall beside it.
  expect review.findings.map(it => it.inches_too_far()) == [29, 222, 192, 0, 0, 0, 105]
}

test "a stretch that only starts at a corner doesn't go around it" {
  room = box_with([Fixture { kind: :door, wall: 0, offset: 156, width: 36 }])
  expect Review(sheet_with(room, [])).findings[0].corners == [144, 336, 480]
}

fn marking(room: Room) -> List<Text> {
  Review(sheet_with(room, [])).findings.map(
    it => "{name_of(it)}, {in_words(it.stretch().length)} from {it.starts_at}, takes {it.model.size}"
  )
}

test "the model answer puts no outlet behind a corner fridge" {
  expect model_of(corner_fridge_room(), Rules {})[0] == 192 + 30 + 13
  expect marking(corner_fridge_room())
    == ["Wall A, 2 ft 2 in from the fridge, takes 1", "Wall B, 45 ft 8 in from the door, takes 4"]
  expect marking(corner_fridge_room(gap: 5))[0] == "Wall A, 2 ft 2 in from the fridge, takes 1"
  expect marking(corner_fridge_room(gap: 6))[0] == "Wall A, 5 ft 2 in from the fridge, takes 1"
}

test "no wall outlet is needed behind the cabinets" {
  room = box_with([
    Fixture { kind: :counter, wall: 0, offset: 0, width: 192 },
    Fixture { kind: :door, wall: 1, offset: 30, width: 32 },
  ])
  expect marking(room) == [
    "Wall A, 6 in from the countertop, takes 0",
    "Wall B, 32 ft 10 in from the door, takes 3",
    "Countertop C, 20 ft from the open end at C1, takes 5",
  ]
}

test "a corner countertop joins one that starts at its front, and stops at a door" {
  top = Fixture { kind: :counter, wall: 0, offset: 96, width: 96 }
  expect marking(box_with([top, Fixture { kind: :counter, wall: 1, offset: 24, width: 60 }])) == [
    "Countertop A, 15 ft from the open end at A1, takes 4",
    "Wall B, 41 ft from the countertop at B1, takes 4",
  ]
  expect marking(box_with([top, Fixture { kind: :door, wall: 1, offset: 10, width: 32 }])) == [
    "Countertop A, 8 ft 10 in from the open end, takes 3",
    "Wall B, 44 ft 6 in from the door, takes 4",
  ]
}

test "a layout passes only if every stretch does" {
  expect Review(sheet_with(corner_fridge_room(), [235, 348, 485, 622, 87])).is_passing
  expect not Review(sheet_with(corner_fridge_room(), [348, 485, 622, 87, 100])).is_passing
}

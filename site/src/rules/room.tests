import ./rooms { box_with }
import ./sample { sample_room }
import ./stretch { Surface }

fn spans(room: Room) -> List<(Surface, Int, Int)> {
  room.stretches().map(stretch => (stretch.surface, Int(stretch.start), Int(stretch.length)))
}

test "with one door, a single stretch goes around all four corners" {
  room = box_with([Fixture { kind: :door, wall: 1, offset: 8, width: 36 }])
  expect spans(room) == [(:wall, 236, 636)]
}

test "a window breaks nothing" {
  room = box_with([Fixture { kind: :window, wall: 1, offset: 8, width: 36 }])
  expect spans(room) == [(:wall, 0, 672)]
}

test "the sample unrolls as it does by hand" {
  expect spans(sample_room()) == [
    (:counter, 78, 54),
    (:wall, 132, 156 + 66),
    (:wall, 414, 78 + 114),
    (:wall, 642, 18 + 48 + 36),
    (:wall, 786, 42 + 24),
    (:counter, 888, 9),
    (:counter, 927, 57 + 48),
  ]
}

test "fixtures have to fit their walls, and may touch but not clash" {
  door = Fixture { kind: :door, wall: 1, offset: 108, width: 36 }
  expect box_with([door, Fixture { ..door, offset: 72 }]).fixtures.size == 2
  expect box_with([Fixture { ..door, offset: 109 }]) fails Misfit.overhang(:door)
  expect box_with([Fixture { ..door, wall: 4 }]) fails Misfit.overhang(:door)
  expect box_with([door, Fixture { ..door, kind: :counter, offset: 73 }]) fails Misfit.clash(
    :counter, :door,
  )
}

test "a room that's read from text is checked too" {
  text = json.encode(sample_room())
  expect json.try_decode<Room>(text) == sample_room()
  expect json.try_decode<Room>(text.replace(`"wall":4`, `"wall":9`)) is none
  expect json.try_decode<Room>(text.replace(`"y":228`, `"y":10`)) is none
}

import ./answer { model_answer }
import ./barring { strips_of }
import ./fixture { Fixture }
import ./rooms { barred_room, box_with, heater_room, odd_room, sidelight_room }
import ./sheets { odd_rules }
import ./spacing { Rules, starting_rules }
import ./stretch { Stretch }

const walls = [
  Strip { stretch: Stretch { surface: :wall, start: 40, length: 20, perimeter: 100 }, runs: [] },
  Strip { stretch: Stretch { surface: :wall, start: 90, length: 20, perimeter: 100 }, runs: [] },
]

test "an outlet that's dragged into a break rests at the nearer side" {
  expect [50, 70, 80, 100].filter_map(place => nearest_mount(walls, place)) == [50, 59, 91, 0]
  expect nearest_mount([], 5) is none
}

test "a slide hops over a break in the direction that it was going" {
  expect slide(walls, 59, 1) == 91
  expect slide(walls, 91, -1) == 59
  expect slide(walls, 5, -12) == 93
}

test "an outlet rests at the nearer side of a barred run, and a slide hops over it" {
  strips = strips_of(heater_room(), starting_rules)
  expect [0, 39, 63, 65].filter_map(at => nearest_mount(strips, 32 + at)) == [35, 69, 69, 123]
  expect slide(strips, 32 + 37, 1) == 32 + 91 and slide(strips, 32 + 91, -1) == 32 + 37
}

test "along a ruler, the nearest place is never the one across the doorway" {
  strips = strips_of(sidelight_room(69), starting_rules)
  expect nearest_mount(strips, 60) == 21 and nearest_mount_along(strips[0], 0) == 132
}

test "a floor outlet goes right to its run's end, and so does one that has no other place" {
  expect nearest_mount(strips_of(sidelight_room(70), starting_rules), 60) == 60
  room = box_with([
    Fixture { kind: :door, wall: 0, offset: 24, width: 36 },
    Fixture { kind: :heater, wall: 0, offset: 61, width: 72 },
  ])
  expect nearest_mount(strips_of(room, Rules {}), 60) == 60
}

test "the loneliest place is measured along its own stretch, and around a loop" {
  expect loneliest_mount(walls[0], [44, 52, 91]) == 59
  expect loneliest_mount(walls[1], [92, 8, 50]) == 0
  ring = Strip {
    stretch: Stretch { surface: :wall, start: 0, length: 100, perimeter: 100 },
    runs: [],
  }

  expect loneliest_mount(ring, [10, 40]) == 75
  expect loneliest_mount(walls[0], List.filled_by(19, at => 41 + at)) is none
}

test "an outlet that's slid an inch at a time stops at each of the model's" (
  seed: Int,
  any_rules: Rules,
) {
  for (room, rules) in [(odd_room(seed), any_rules), (barred_room(seed), odd_rules(seed))] {
    strips = strips_of(room, rules)
    model = model_answer(strips, rules)
    first = model.first() else continue
    for step in [1, -1] {
      var place = first, visited = Set<Int>()
      while not visited.has(place) {
        visited.add(place)
        place = slide(strips, place, step) else panic("an outlet can always be slid")
      }

      expect place == first and model.all(outlet => visited.has(outlet))
    }
  }
}

import ./answer { model_answer }
import ./rooms { odd_room }
import ./spacing { Rules }

const walls = [
  Stretch { surface: :wall, start: 40, length: 20, perimeter: 100 },
  Stretch { surface: :wall, start: 90, length: 20, perimeter: 100 },
]

test "an outlet that's dragged into a break rests at the nearer side" {
  expect [50, 70, 80, 100].filter_map(place => nearest_mount(walls, place)) == [50, 59, 91, 0]
  expect nearest_mount([], 5) is none
}

test "a slide hops over a break in the direction that it was going" {
  expect slide(walls, 59, 1) == 91
  expect slide(walls, 91, -1) == 59
  expect slide(walls, 5, -12) == 93
}

test "an outlet that's slid an inch at a time stops at each of the model's" (
  seed: Int,
  rules: Rules,
) {
  stretches = odd_room(seed).stretches()
  first = stretches.first() else return
  for step in [1, -1] {
    var place = Int(first.start), visited = Set<Int>()
    for _ in 0..first.perimeter {
      place = slide(stretches, place, step) else panic("an outlet can always be slid")
      visited.add(place)
    }

    expect model_answer(stretches, rules).all(outlet => visited.has(outlet))
  }
}

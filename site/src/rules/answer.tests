import ./spacing { Rule }

fn wall(start: Size, length: Size) -> Stretch {
  Stretch { surface: :wall, start, length, perimeter: 600 }
}

test "one more outlet is needed after each twelve feet" {
  lengths: List<Size> = [23, 24, 144, 145, 288, 289]
  expect lengths.map(length => fewest(wall(0, length), Rules {})) == [0, 1, 1, 2, 2, 3]
}

test "the model answer spaces outlets evenly, and skips short stretches" {
  stretches = [wall(200, 20), Stretch { ..wall(220, 60), surface: :counter }, wall(450, 300)]
  expect model_answer(stretches, Rules {}) == [235, 265, 500, 0, 100]
}

test "with no minimum, even one inch of wall gets an outlet" {
  expect spread(wall(7, 1), Rules { wall: Rule { reach: 72, minimum: 0 } }) == [7]
}

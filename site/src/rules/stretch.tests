// Reads a picture of an edge, in which w is wall, c is countertop and a dot is a break.
fn unrolled(picture: Str) -> List<(Surface, Int, Int)> {
  var edge = List<Surface?>()
  for letter in picture.bytes {
    edge.push(match letter {
      'w' => :wall
      'c' => :counter
      else => none
    })
  }

  unroll(edge).map(stretch => (stretch.surface, Int(stretch.start), Int(stretch.length)))
}

test "breaks and countertops end a stretch of wall" {
  expect unrolled(".www..wcc.c")
    == [(:wall, 1, 3), (:wall, 6, 1), (:counter, 7, 2), (:counter, 10, 1)]
}

test "a stretch carries on past the place where the numbering starts" {
  expect unrolled("ww..www") == [(:wall, 4, 5)]
  expect unrolled("cwwcc") == [(:wall, 1, 2), (:counter, 3, 3)]
}

test "an unbroken edge is one loop, and one that's all breaks has no stretches" {
  expect unrolled("wwww") == [(:wall, 0, 4)]
  expect unrolled("...").is_empty()
  expect unrolled("").is_empty()
}

test "only a loop has a shorter way around, and at a tie that's clockwise" {
  ring = Stretch { surface: :wall, start: 0, length: 100, perimeter: 100 }
  trips = [(10, 30), (10, 90), (90, 10), (60, 10)]
  expect trips.map(((from, to)) => ring.shortest_way(from, to)) == [20, -20, 20, 50]
  wall = Stretch { ..ring, perimeter: 132 }
  expect trips.map(((from, to)) => wall.shortest_way(from, to)) == [20, 80, -80, -50]
}

fn corners(points: [(Int, Int)]) -> List<Corner> { points.map(((x, y)) => Corner { x, y }) }

test "walls are laid end to end, and a slanted one is rounded to the inch" {
  outline = Outline(corners([(0, 0), (96, 0), (120, 24), (120, 60), (0, 60)]))
  expect outline.walls().map(wall => (wall.start, wall.length))
    == [(0, 96), (96, 34), (130, 36), (166, 120), (286, 60)]
  expect outline.perimeter() == 346
}

test "a room can be drawn counterclockwise" {
  backward = corners([(0, 0), (0, 60), (120, 60), (120, 0)])
  expect Outline(backward) fails Flaw.inside_out
  expect Outline.drawn(backward).corners == backward.reversed()
}

test "shapes that aren't rooms are refused" {
  expect Outline.drawn([]) fails Flaw.too_few
  expect Outline.drawn(corners([(0, 0), (60, 0)])) fails Flaw.too_few
  expect Outline.drawn(corners([(0, 0), (60, 60), (60, 0), (0, 60)])) fails Flaw.crossing
  expect Outline.drawn(corners([(0, 0), (60, 0), (60, 5), (0, 5)])) fails Flaw.short_wall
  expect Outline.drawn(corners([(0, 0), (60, 0), (120, 0)])) fails Flaw.sharp_corner
  expect Outline.drawn(corners([(0, 0), (200, 0), (200, 24)])) fails Flaw.sharp_corner
  expect corner_at(481, 0) fails Flaw.off_sheet
}

test "a wall may be in line with another, but may not end on it" {
  expect flaw_in_path(corners([(0, 0), (24, 0), (24, 24), (48, 24), (48, 0), (72, 0)])) is none
  expect flaw_in_path(corners([(0, 0), (60, 0), (60, 60), (30, 60), (30, 0)])) == :crossing
}

test "a point partway along a straight wall isn't a turn" {
  expect Outline(corners([(0, 0), (50, 0), (120, 0), (120, 60), (0, 60)])).turns()
    == [0, 120, 180, 300]
}

import random

fn corners(points: [(Int, Int)]) -> List<Corner> { points.map(((x, y)) => Corner { x, y }) }

test "walls are laid end to end, and a slanted one is rounded to the inch" {
  outline = Outline(corners([(0, 0), (96, 0), (120, 24), (120, 60), (0, 60)]))
  expect outline.walls().map(wall => (wall.start, wall.length))
    == [(0, 96), (96, 34), (130, 36), (166, 120), (286, 60)]
  expect outline.perimeter() == 346
}

test "a room can be drawn counterclockwise" {
  backward = corners([(0, 0), (0, 60), (120, 60), (120, 0)])
  expect Outline(backward) fails Flaw.inside_out
  expect Outline.drawn(backward).corners == backward.reversed()
}

test "shapes that aren't rooms are refused" {
  expect Outline.drawn([]) fails Flaw.too_few
  expect Outline.drawn(corners([(0, 0), (60, 0)])) fails Flaw.too_few
  expect Outline.drawn(corners([(0, 0), (60, 60), (60, 0), (0, 60)])) fails Flaw.crossing
  expect Outline.drawn(corners([(0, 0), (60, 0), (60, 5), (0, 5)])) fails Flaw.short_wall
  expect Outline.drawn(corners([(0, 0), (60, 0), (120, 0)])) fails Flaw.sharp_corner
  expect Outline.drawn(corners([(0, 0), (200, 0), (200, 24)])) fails Flaw.sharp_corner
  expect corner_at(481, 0) fails Flaw.off_sheet
}

test "a wall may be in line with another, but may not end on it" {
  expect flaw_in_path(corners([(0, 0), (24, 0), (24, 24), (48, 24), (48, 0), (72, 0)])) is none
  expect flaw_in_path(corners([(0, 0), (60, 0), (60, 60), (30, 60), (30, 0)])) == :crossing
}

test "a point partway along a straight wall isn't a turn" {
  expect Outline(corners([(0, 0), (50, 0), (120, 0), (120, 60), (0, 60)])).turns()
    == [0, 120, 180, 300]
}

// Cuts both walls into equal parts, and looks for a cut that they share. On a grid of four by four,
// 18 parts are enough to find any crossing.
fn share_a_point(a: Corner, b: Corner, c: Corner, d: Corner) -> Bool {
  for parts in 1..=18 {
    for first in 0..=parts {
      for second in 0..=parts {
        across = (a.x - c.x) * parts + (b.x - a.x) * first - (d.x - c.x) * second
        down = (a.y - c.y) * parts + (b.y - a.y) * first - (d.y - c.y) * second
        if across == 0 and down == 0 { return true }
      }
    }
  }

  false
}

fn degrees_at(corner: Corner, a: Corner, b: Corner) -> F64 {
  bearings = [a, b].map(it => F64(it.y - corner.y).atan2(F64(it.x - corner.x)).to_degrees())
  apart = (bearings[0] - bearings[1]).abs()
  min(apart, 360.0 - apart)
}

// A plain model of which shapes are rooms.
fn is_room(shape: [Corner]) -> Bool {
  count = shape.size
  for index, from in shape {
    to = shape[(index + 1) % count]
    if from == to or degrees_at(to, from, shape[(index + 2) % count]) < 44.999 { return false }
    for ahead in 2..count - 1 {
      other = index + ahead
      if share_a_point(from, to, shape[other % count], shape[(other + 1) % count]) { return false }
    }
  }

  true
}

// With so few points, walls often touch, overlap or meet at just 45°.
test "a shape on a small grid is accepted just when it's a room" (seed: Int) {
  var rng = random.new(seed)
  for _ in 0..100 {
    shape = List.filled_by(3 + rng.below(4), _ => corner_at(6 * rng.below(4), 6 * rng.below(4)))
    if is_room(shape) {
      expect Outline.drawn(shape) succeeds
    } else {
      expect Outline.drawn(shape) fails _
    }
  }
}

test "a room can have 32 corners, and no more" {
  straight = List.filled_by(31, index => corner_at(6 * index, 0))
  floor = corners([(180, 60), (0, 60)])
  expect Outline(straight[1..] + floor).corners.size == 32
  expect Outline(straight + floor) fails Flaw.too_many
}

test "plates overlap just where they share some of the sheet, even on a slant" {
  level = Plate {
    center: Vector { x: 0.0, y: 0.0 },
    along: Vector { x: 1.0, y: 0.0 },
    length: 20.0,
    depth: 4.0,
  }

  slant = Vector { x: 0.6, y: -0.8 }
  for (x, y, along, is_over) in [
    (19.9, 0.0, level.along, true),
    (20.1, 0.0, level.along, false),
    (0.0, 3.9, level.along, true),
    (0.0, 4.1, level.along, false),
    (11.0, 3.0, slant, true),
    (12.0, 3.0, slant, false),
  ] {
    other = Plate { ..level, center: Vector { x, y }, along }
    expect level.overlaps(other) == is_over and other.overlaps(level) == is_over
  }
}

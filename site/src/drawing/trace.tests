import ../rules/rooms { odd_room }

test "a press on any inch mark of any room means that place" (seed: Int) {
  outline = odd_room(seed).outline
  (walls, perimeter) = (outline.walls(), outline.perimeter())
  for place in 0..perimeter {
    expect nearest_spot(walls, spot_at(walls, place).point()).place() == place
  }
}

test "a run is drawn from its start to its end, through each corner between them" (
  seed: Int,
  from: u16,
  inches: u16,
) {
  outline = odd_room(seed).outline
  (walls, perimeter) = (outline.walls(), outline.perimeter())
  (start, length) = (Int(from) % perimeter, perimeter - Int(inches) % perimeter)
  var expected = List<Vector>()
  for step in 0..=length {
    spot = spot_at(walls, (start + step) % perimeter)
    if step == 0 or step == length or spot.offset == 0.0 { expected.push(spot.point()) }
  }

  path = path_along(walls, start, length)
  expect path.size == expected.size
  for index, point in path { expect point.distance_to(expected[index]) < 0.001 }
}

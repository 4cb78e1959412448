import ../rules/rooms { odd_room }

test "a press on any inch mark of any room means that place" (seed: Int) {
  outline = odd_room(seed).outline
  (walls, perimeter) = (outline.walls(), outline.perimeter())
  for place in 0..perimeter {
    expect nearest_spot(walls, spot_at(walls, place).point()).place() == place
  }
}

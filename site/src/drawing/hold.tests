import ../rules/rooms { room_with }

// The passage is 3 ft wide, between the left wall and a divider that's 6 inches thick.
test "an outlet that's dragged across a passage stays, and then goes to the divider's near face" {
  corners = [(0, 0), (36, 0), (36, 96), (42, 96), (42, 0), (144, 0), (144, 144), (0, 144)]
  walls = room_with(corners, []).outline.walls()
  hold = Hold { wall: walls[7], from: Vector { x: 8.0, y: 30.0 } }
  spots = [10.0, 25.0, 28.0, 35.0].map(x => hold.spot_under(Vector { x, y: 60.0 }, walls))
  expect spots.map(spot => spot.point().x) == [0.0, 0.0, 36.0, 36.0]
}

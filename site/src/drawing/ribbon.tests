import ../rules/sample { sample_room }
import ./vector { svg_points }

test "a ribbon starts on its walls, and ends up straight" {
  room = sample_room()
  wall_d = room.stretches()[3]
  paths = [0.0, 1.0].map(progress => {
    ribbon = Ribbon(room.outline.walls(), wall_d, Vector { x: 10.0, y: 20.0 }, 2.0, progress)
    svg_points(ribbon.path(0, wall_d.length))
  })

  expect paths[0] == "234.0,276.0 216.0,276.0 216.0,228.0 180.0,228.0"
  expect paths[1] == "10.0,20.0 46.0,20.0 142.0,20.0 214.0,20.0"
}

import ../rules/invent { Style, invent }
import ../rules/remodel { remodeled }
import ../rules/review { Review }
import ../rules/rooms { sheet_with }

test "any drag is refused, or leaves every outlet on a stretch" (
  style: Style,
  seed: u8,
  part: u8,
  x: i8,
  y: i8,
) {
  room = invent(style, seed)
  (fixture, wall) = (Int(part) % room.fixtures.size, Int(part) % room.outline.corners.size)
  from = Vector.to(room.outline.corners[wall])
  to = from.plus(Vector { x: F64(x), y: F64(y) }.times(2.5))
  sheet = sheet_with(room, room.stretches().map(stretch => Int(stretch.start)))
  handles: List<Handle> = [
    :fixture(fixture),
    :left_end(fixture),
    :right_end(fixture),
    :wall(wall),
    :corner(wall),
  ]
  for handle in handles {
    changed = dragged(room, handle, from, to) catch _ { continue }
    review = Review(remodeled(sheet, changed))
    expect review.findings.sum(finding => Int(finding.outlets.size)) == review.placed
  }
}

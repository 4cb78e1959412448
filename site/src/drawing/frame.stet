import ../rules/outline { Outline, sheet_width }
import ./vector { Vector }

// The part of the sheet that the plan shows, in inches. It's always four wide to three high.
pub data Frame { left: F64, top: F64, width: F64 }

const shape = 0.75

// Symbols are designed for a plan of this many pixels across.
const design_width = 800.0

pub const whole_sheet = Frame { left: -16.0, top: -12.0, width: F64(sheet_width) + 32.0 }

// Keeps `margin` of those pixels clear on each side of the room.
pub fn Frame.around(outline: Outline, margin: F64) -> Frame {
  (left, right) = extent(outline.corners.map(corner => Int(corner.x)))
  (top, bottom) = extent(outline.corners.map(corner => Int(corner.y)))
  across = (right - left) / (design_width - 2.0 * margin)
  down = (bottom - top) / (design_width * shape - 2.0 * margin)

  // A closet isn't blown up so far that its walls cover the margin.
  width = design_width * max(max(across, down), 0.3)
  Frame { left: (left + right - width) / 2.0, top: (top + bottom - width * shape) / 2.0, width }
}

fn extent(values: [Int]) -> (F64, F64) {
  sorted = values.sorted()
  (F64(sorted[0]), F64(sorted[sorted.size - 1]))
}

pub fn Frame.height(self) -> F64 { @width * shape }

// The inches in one pixel of a symbol, which keeps its size on screen however large the room is.
pub fn Frame.unit(self) -> F64 { @width / design_width }

// The event has to come from a handler on the plan itself.
pub fn Frame.point_under(self, event: PointerEvent) -> Vector {
  inches_a_pixel = @width / event.width
  Vector { x: @left + event.x * inches_a_pixel, y: @top + event.y * inches_a_pixel }
}

// How large things are drawn on the plan.

pub const wall_thickness = 5.0

// What's out of reach is colored this many pixels deep.
pub const red_depth = 11.0

// blueprint.css enlarges a marker by this much on a small screen.
pub const largest_enlargement = 1.6

// `unit` is the inches in one pixel of a symbol. On a small screen, markers are enlarged as well.
pub data Scale { unit: F64, enlargement: F64 }

// The inches in one pixel of a marker.
pub fn Scale.marker(self) -> F64 { @unit * @enlargement }

// Labels and dimensions run in a lane just outside the walls.
pub fn label_inset(unit: F64) -> F64 { -wall_thickness - 16.0 * unit }

// Where the frame sits on the canvas. Lengths are in cells, from the sheet's top left corner.
import shading { Camera2d, Vec2, vec2 }

pub const trough_depth: F32 = 11
const margin: F32 = 3

// What the trough and the margins add to the sheet's size.
pub const surround = vec2(2 * margin, 2 * margin + trough_depth)

// Shows the whole frame, centered and as large as it fits.
pub fn camera(sheet_size: Vec2, canvas_size: Vec2) -> Camera2d {
  needed = sheet_size + surround
  size = canvas_size * (needed / canvas_size).max_abs_component()
  Camera2d { top_left: (needed - size) / 2 - margin, size }
}

expect camera(vec2(94, 83), vec2(800, 400))
  == Camera2d { top_left: vec2(-53, -3), size: vec2(200, 100) }

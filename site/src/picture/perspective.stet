// The picture looks up the valley from above its foot. It's 240 units wide, with x = 0 in the
// middle and y = 100 at the valley's last row. Things shrink toward the ice, but a circle on the
// ground is the same shape of ellipse wherever it lies.
import shading { Quad, Vec2, exp, ln, vec2 }
import ../rules/grid

const nearest_pace: F32 = 1.6
const shrink_per_row: F32 = 0.0058
const depth: F32 = 150
const middle_x = F32(grid.columns) / 2
const last_row = F32(grid.rows)

// A circle on the ground is this much as tall as it's wide.
pub const flattening = depth * shrink_per_row / nearest_pace

// How many of the picture's units a pace covers, in this row.
pub fn pace_at(y: F32) -> F32 { nearest_pace * exp((y - last_row) * shrink_per_row) }

pub fn to_picture(ground: Vec2) -> Vec2 {
  pace = pace_at(ground.y)
  vec2((ground.x - middle_x) * pace, 100 - depth * (1 - pace / nearest_pace))
}

pub fn to_ground(point: Vec2) -> Vec2 {
  scale = max(1 - (100 - point.y) / depth, 0.01)
  vec2(middle_x + point.x / (scale * nearest_pace), last_row + ln(scale) / shrink_per_row)
}

// The quad around a circle that lies on the ground.
pub fn on_ground(center: Vec2, radius: F32) -> Quad {
  width = 2 * radius * pace_at(center.y)
  Quad.rectangle(to_picture(center), vec2(width, width * flattening), 0)
}

test "a place on the ground is found again from the picture" (x: u8, y: u8) {
  ground = vec2(F32(x), F32(y)) * 0.4
  expect (to_ground(to_picture(ground)) - ground).length() < 0.01
}

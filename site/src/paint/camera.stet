// Which part of the river the window shows.
import shading { Camera2d, Vec2, vec2 }
import ../river/banks

// A tall window shows more sky and water, up to this height. Beyond it, the sides are cut off.
const tallest = 1500.0

pub const whole_river = Camera2d { top_left: vec2(0, 0), size: banks.size }

// The next frame's view, where `aspect` is the window's width over its height. A window that's too
// narrow for the whole river pans just enough to keep the lantern away from its edges.
pub fn follow(before: Camera2d, aspect: F32, lantern: Vec2) -> Camera2d {
  size = vec2(aspect, 1) * (banks.size.x / aspect).clamp(banks.size.y, tallest)
  (slack, room) = (size.x * 0.25, max(banks.size.x - size.x, 0) / 2)
  wanted = min(max(place_at(before, vec2(0.5, 0.5)).x, lantern.x - slack), lantern.x + slack)
  pan = min(max(wanted - banks.size.x / 2, -room), room)
  Camera2d { top_left: (banks.size - size) / 2 + vec2(pan, 0), size }
}

// Where a place is in this view, from (0, 0) to (1, 1).
pub fn uv_of(view: Camera2d, at: Vec2) -> Vec2 { (at - view.top_left) / view.size }

pub fn place_at(view: Camera2d, uv: Vec2) -> Vec2 { view.top_left + uv * view.size }

import shading { Camera2d, Vec2, vec2 }
import ../river/banks

// The part of the river that a window shows, where `aspect` is its width over its height.
pub fn framing(aspect: F32) -> Camera2d {
  height = max(banks.size.y, banks.size.x / aspect)
  size = vec2(height * aspect, height)
  Camera2d { top_left: (banks.size - size) / 2, size }
}

// Where a place is in a picture that this camera took, from (0, 0) to (1, 1).
pub fn uv_of(view: Camera2d, at: Vec2) -> Vec2 { (at - view.top_left) / view.size }

// The place on the map for a touch at `uv` in the window.
pub fn place_under(uv: Vec2, aspect: F32) -> Vec2 {
  view = framing(aspect)
  view.top_left + uv * view.size
}

import shading { Camera2d, vec2 }
import ../river/banks

// The part of the river that a window shows, where `aspect` is its width over its height.
pub fn framing(aspect: F32) -> Camera2d {
  height = max(banks.size.y, banks.size.x / aspect)
  size = vec2(height * aspect, height)
  Camera2d { top_left: (banks.size - size) / 2, size }
}

// The shape of one mangrove. The same boughs hold its leaves and its fireflies.
import shading { Vec2, direction, random, sqrt, vec2 }

const bough_count = 22
const golden_angle = 2.39996

// A bough is a clump of leaves that's this much wider than it's tall.
pub const bough_shape = vec2(1.3, 0.85)

pub data Bough { center: Vec2, radius: F32 }

// `crown` is the middle of the leaves, and `spread` is half of their width and height. The trunk
// meets the water at `foot`.
pub data Tree { crown: Vec2, spread: Vec2, foot: Vec2 }

// The boughs make a dome, and are listed from the top down.
pub fn Tree.boughs(self) -> List<Bough> {
  seed = @crown.x.to_int_clamped(0, 9999) * 100
  unsorted = List.filled_by(bough_count, k => {
    outward = sqrt((F32(k) + 0.5) / bough_count) * (0.7 + random(seed + k) * 0.16)
    place = direction(F32(k) * golden_angle + @crown.x) * outward
    domed = vec2(place.x * (1 + place.y * 0.3), place.y * 0.9 + place.x * place.x * 0.3 - 0.05)
    Bough { center: @crown + domed * @spread, radius: @spread.y * (0.27 + random(seed - k) * 0.1) }
  })

  unsorted.sorted_by(bough => bough.center.y)
}

pub fn Bough.holds(self, at: Vec2) -> Bool { ((at - @center) / bough_shape).length() < @radius }

// A wanderer's wings catch the moonlight, so the eye can follow it between its flashes.
import math { tau }
import shading { Quad, Rgb, Rgba, Vec2, abs, direction, rgb, sin, smoothstep, vec2 }
import ../world { World }
import ./quads { Figure, Spot }

// `beat` is how far the wings are raised, in radians.
pub data Wings { at: Vec2, beat: F32, waterline: F32 }

pub fn gather(world: World) -> List<Wings> {
  world.wanderers().map(id => Wings {
    at: world.place_of(id, world.now),
    beat: 0.4 + sin(F32((world.now + id) % 8) * tau / 8) * 0.45,
    waterline: world.haunts[id].waterline_at(world.now),
  })
}

pub Wings is Figure {
  fn quad(self, _time: F32) -> Quad { Quad.square(@at, 12) }

  fn mirror_line(self) -> F32 { @waterline }

  fn color_at(self, spot: Spot, light: Rgb) -> Rgba {
    on_body = vec2(abs(spot.at.x - @at.x), spot.at.y - @at.y + 2)
    on_wing = on_body.rotate(direction(@beat)) - vec2(4.5, 0)
    wing = smoothstep(1.2, 0.7, (on_wing / vec2(4.2, 1.8)).length())
    body = smoothstep(1.2, 0.8, (on_body / vec2(1.5, 3.8)).length())
    ((rgb(0.7, 0.75, 0.9) + light).opaque() * (wing * 0.8)).mix(rgb(0.3, 0.1, 0.04).opaque(), body)
  }
}

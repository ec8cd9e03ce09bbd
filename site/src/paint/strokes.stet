// Every plant is made of brush strokes, each of which is a leaf or a length of wood.
import shading { Quad, Rgb, Rgba, Vec2, abs, mix, saturate, sin, smoothstep, vec2 }
import ./quads { Figure, Spot }

pub type Shape = leaf | wood

// `width` and `tip_width` are measured from the middle to one edge. `color` is how it looks by the
// sky's light alone, and `gloss` is how much it catches of the fireflies'. It's mirrored in the
// water at `waterline`.
pub data Stroke {
  shape: Shape,
  base: Vec2,
  tip: Vec2,
  width: F32,
  tip_width: F32 = 0,
  color: Rgb,
  gloss: F32,
  waterline: F32,
}

pub Stroke is Figure {
  fn quad(self, time: F32) -> Quad {
    if @shape == :wood { return Quad.stroke(@base, @tip, @width + 1) }
    gust = sin(time * 0.9 - @base.x * 0.012) * sin(time * 2.1 + @base.y * 0.3)
    half = (@tip + vec2(gust * 1.3, 0) - @base) / 2
    down = half.perpendicular().normalize_or_zero() * @width
    Quad { center: @base + half, across: half, down }
  }

  fn mirror_line(self) -> F32 { @waterline }

  fn color_at(self, spot: Spot, light: Rgb) -> Rgba {
    inside = if @shape == :wood { @depth_in_wood(spot.uv) } else { @depth_in_leaf(spot.uv) }

    // A leaf is folded along its rib, so one half catches more light than the other.
    fold = mix(0.7, 1.2, smoothstep(0.4, 0.6, spot.uv.y))
    (@color + light * (@gloss * fold)).opaque() * smoothstep(0, 0.8, inside)
  }
}

fn Stroke.depth_in_leaf(self, uv: Vec2) -> F32 {
  (4 * uv.x * (1 - uv.x) - abs(uv.y * 2 - 1)) * @width
}

fn Stroke.depth_in_wood(self, uv: Vec2) -> F32 {
  (length, margin) = ((@tip - @base).length() + 0.01, @width + 1)
  at = vec2(uv.x * (length + 2 * margin) - margin, (uv.y * 2 - 1) * margin)
  along = saturate(at.x / length)
  mix(@width, @tip_width, along) + 0.4 - (at - vec2(along * length, 0)).length()
}

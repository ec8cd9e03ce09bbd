// The river's surface.
import shading { Rgb, Vec2, exp, ln, noise, rgb, smoothstep, vec2 }
import ./sky

// How far the ripples move a reflection here. They look larger as they come nearer.
pub fn ripple(at: Vec2, time: F32) -> Vec2 {
  nearness = max(at.y - sky.horizon, 0) + 45
  on_water = vec2((at.x - 800) / (nearness + 160) * 9, ln(nearness) * 34)
  swell = noise(on_water * vec2(0.5, 0.6) + vec2(time * 0.1, -time * 0.5)) - 0.5
  chop = noise(on_water * vec2(1.5, 2.1) + vec2(-time * 0.3, -time * 0.9)) - 0.5
  vec2(swell * 0.045 + chop * 0.035, swell * 0.05 + chop * 0.07) * min(nearness, 420)
}

pub fn color_at(at: Vec2, bend: Vec2, time: F32) -> Rgb {
  shore = sky.shore_at(at.x)
  depth = at.y - shore

  // Water stretches what it mirrors, which draws the afterglow down the river.
  mirrored = vec2(at.x + bend.x, shore - max(depth + bend.y * 1.6, 0) * 0.52)
  sheen = 0.42 + 0.45 * exp(-depth / 120)
  rgb(0.001, 0.004, 0.008) + sky.reflected_at(mirrored) * sheen + moon_path(at, bend, time)
}

// Only the ripples that tilt toward the moon catch it.
fn moon_path(at: Vec2, bend: Vec2, time: F32) -> Rgb {
  depth = at.y - sky.horizon
  path = exp(-((at.x + bend.x * 3 - sky.moon.x) / (14 + depth * 0.1)).powi(2))
  glint = smoothstep(
    1 - path * 0.4,
    1.05,
    noise((at + bend * vec2(2, 0.15)) / vec2(15, 1.9) + vec2(0, -time * 2)),
  )
  sky.moonlight * (path * (glint * 0.4 + 0.006) * exp(-((depth - 300) / 170).powi(2)))
}

// Everything above the water: the last of the dusk, stars, the moon, hills and the far forest.
import shading {
  Rgb, Vec2, abs, exp, floor, noise, random, rgb, saturate, sin, smoothstep, sqrt, vec2,
}

pub const horizon = 384.0
pub const moon = vec2(1010, 104)
pub const moonlight = rgb(1, 0.92, 0.74)
pub const mist = rgb(0.028, 0.046, 0.1)

// The river comes out of the hills here, where the sun went down.
const source_x = 800.0

// Where the far banks meet the water. They come closer toward both sides of the picture.
pub fn shore_at(x: F32) -> F32 { horizon + smoothstep(0, 1100, abs(x - source_x)) * 135 }

pub fn color_at(at: Vec2, time: F32) -> Rgb {
  air = dusk(at) + rgb(0.5, 0.55, 0.9) * moon_haze(at)
  cloud = clouds(at, time)
  lit_cloud = air * 1.5 + rgb(0.012, 0.008, 0.012)
  land(at, air, (air + stars(at, time) + moonlight * moon_shine(at)).mix(lit_cloud, cloud))
}

// The same without the small things, which ripples would blur away.
pub fn reflected_at(at: Vec2) -> Rgb {
  air = dusk(at)
  land(at, air, air)
}

fn land(at: Vec2, air: Rgb, behind: Rgb) -> Rgb {
  var color = behind
  for range in 0..3 {
    nearness = F32(range)
    hill = air.mix(mist * (1.1 - nearness * 0.28), 0.4 + nearness * 0.22)
    color = color.mix(hill, smoothstep(-1, 1, at.y - ridge(at.x, nearness)))
  }

  forest(at, color)
}

fn dusk(at: Vec2) -> Rgb {
  height = max(horizon - at.y, 0)
  afterglow = exp(-((at.x - source_x) / 520).powi(2))
  rgb(0.002, 0.004, 0.016)
    + rgb(0.022, 0.055, 0.15) * exp(-height / 190)
    + rgb(0.16, 0.05, 0.12) * (exp(-height / 105) * afterglow)
    + rgb(0.85, 0.28, 0.04) * (exp(-height / 48) * afterglow.powi(4))
}

// Each square of the sky has one star, and most of them are too faint to see.
fn stars(at: Vec2, time: F32) -> Rgb {
  square = (at / 19).map(floor)
  seed = (square.x * 3 + square.y * 3001).to_int_clamped(-999_999, 999_999)
  star = (square + vec2(random(seed), random(seed + 1)) * 0.7 + 0.15) * 19
  magnitude = random(seed + 2).powi(16) * (0.8 + 0.2 * sin(time * 2 + star.x))
  shine = exp(-(at - star).length_squared() * 1.1) * smoothstep(330, 60, at.y)
    * smoothstep(30, 90, (at - moon).length())
  rgb(0.7, 0.8, 1) * (magnitude * shine)
}

fn moon_haze(at: Vec2) -> F32 {
  distance = (at - moon).length()
  exp(-distance / 34) * 0.12 + exp(-distance / 140) * 0.022
}

fn moon_shine(at: Vec2) -> F32 {
  disc = smoothstep(27, 25.5, (at - moon).length())
  sunlit = smoothstep(23, 27, (at - moon - vec2(9, -7)).length())
  disc * (sunlit * (1.2 + noise(at * 0.2)) + 0.008)
}

fn clouds(at: Vec2, time: F32) -> F32 {
  drifted = vec2(at.x / 420 + time * 0.008, (at.y + at.x * 0.04) / 46)
  wisps = noise(drifted) * 0.6 + noise(drifted * 2.7) * 0.28 + noise(drifted * vec2(9, 6)) * 0.12
  smoothstep(0.52, 0.85, wisps) * 0.7
}

// The top of a range of hills. They dip where the river passes through them.
fn ridge(x: F32, nearness: F32) -> F32 {
  peaks = noise(vec2(x / 130, nearness * 7.3)) + noise(vec2(x / 37, nearness)) * 0.22
  valley = saturate(abs(x - source_x + (nearness - 1) * 30) / 420)
  horizon - (26 - nearness * 12) - (peaks * 70 + 75 - nearness * 22) * valley - peaks * 9
}

// Two rows of treetops stand along the shore, with mist at their feet.
fn forest(at: Vec2, behind: Rgb) -> Rgb {
  shore = shore_at(at.x)
  scale = sqrt(max(shore - horizon, 0) / 135)
  rough = noise(at / 9) * 0.09 + noise(at / 3.5) * 0.05
  var color = behind
  for row in 0..2 {
    top = (noise(vec2(at.x / 48, F32(row) * 5)) * 0.4 + 0.6 + rough) * (165 - F32(row) * 80) * scale
    haze = 0.62 - F32(row) * 0.2 - scale * 0.28 + smoothstep(70, 0, shore - at.y) * 0.2
    color = color.mix(mist * haze, smoothstep(1, -1, shore - at.y - top + 4))
  }

  color
}

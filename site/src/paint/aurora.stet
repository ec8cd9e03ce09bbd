// The great flash sets the whole sky alight, and sends rings of gold across the river.
import shading { Rgb, Vec2, black, exp, fract, noise, rgb, sin, smoothstep, vec2 }
import ../river/banks
import ../rules/clock { ticks_per_second }
import ./sky

const show_seconds = 45.0
const gold = rgb(1, 0.58, 0.14)
const ring_center = banks.trees[banks.island].foot

// `seconds` is how long ago it began. It has no `strength` before that, or once it's over.
pub data Aurora { seconds: F32 = 0, strength: F32 = 0 }

pub fn Aurora.at(now: Int, great_flash_at: Int?) -> Aurora {
  seconds = F32(now - (great_flash_at else return Aurora {})) / ticks_per_second
  fading = smoothstep(show_seconds, show_seconds - 15, seconds)
  Aurora { seconds, strength: smoothstep(0, 0.8, seconds) * fading }
}

// The light that it adds to the sky.
pub fn Aurora.in_sky(self, at: Vec2) -> Rgb {
  if @strength == 0 { return black }
  (@curtains(at) + @rays(at)) * (@strength * smoothstep(sky.horizon, sky.horizon - 120, at.y))
}

// The light that it adds to the river, where the ripples have moved a reflection by `bend`.
pub fn Aurora.on_water(self, at: Vec2, bend: Vec2) -> Rgb {
  if @strength == 0 { return black }
  seen = at + bend * 1.5
  mirrored = vec2(seen.x, sky.horizon - (seen.y - sky.horizon) * 0.75)
  @in_sky(mirrored) * 0.22
    + @rings(seen) * (@strength * smoothstep(0, 50, at.y - sky.shore_at(at.x)))
}

// Each curtain is gold at its hem, and rises through green to violet.
fn Aurora.curtains(self, at: Vec2) -> Rgb {
  var light = black
  for k in 0..3 {
    layer = F32(k)
    wave = sin(at.x / (170 + layer * 50) + @seconds * (0.35 - layer * 0.3) + layer * 2)
    height = 205 - layer * 95 + wave * 42 + sin(at.x / 61 - @seconds * 0.6 + layer) * 9 - at.y
    folds = 0.3
      + noise(vec2(at.x / 13 + wave * 4 + height / 90, @seconds * 0.5 + layer * 9)).powi(2) * 1.4
    color = gold
      .mix(rgb(0.05, 0.8, 0.3), smoothstep(0, 40, height))
      .mix(rgb(0.7, 0.12, 1.2), smoothstep(35, 120, height))
    patches = smoothstep(0.15, 0.8, noise(vec2(at.x / 230 - @seconds * 0.15, layer * 5.5))) + 0.15
    light += color * (patches * folds * smoothstep(-7, 5, height) * exp(-max(height, 0) / 52))
  }

  // They spread from the middle, and stay dim in the corners, where the words are.
  aside = (at.x - 800).abs()
  shade = 1 - smoothstep(120, 380, aside) * smoothstep(230, 120, at.y) * 0.86
  light * (smoothstep(0, 250, @seconds * 600 - aside) * shade)
}

// Beams fan out from the head of the river.
fn Aurora.rays(self, at: Vec2) -> Rgb {
  way = at - vec2(800, sky.horizon + 10)
  beams = smoothstep(0.1, 1, sin(way.x.atan2(-way.y) * 22 + @seconds * 0.8))
  gold * ((0.25 + beams) * exp(-way.length() / 170) * (0.7 + 3 * exp(-@seconds / 2)))
}

// They spread from the island, one every two seconds.
fn Aurora.rings(self, at: Vec2) -> Rgb {
  distance = ((at - ring_center) * vec2(1, 3.2)).length()
  behind = @seconds / 2 - distance / 300
  if behind < 0 { return black }
  wake = fract(behind)
  gold * (smoothstep(0, 0.03, wake) * exp(-wake * 11) * exp(-distance / 700) * 1.8)
}

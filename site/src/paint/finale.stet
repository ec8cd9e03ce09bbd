// When the whole river first keeps the beat, paper lanterns rise from the lotus flowers.
import shading { Quad, Rgb, Rgba, Vec2, abs, exp, random, rgb, sin, smoothstep, vec2 }
import ../river/banks
import ../river/meals
import ../rules/clock { ticks_per_second }
import ./quads { Figure, Spot }

const lantern_count = 108
const flight_seconds = 36.0

pub data SkyLantern { at: Vec2, size: F32, opacity: F32, waterline: F32 }

pub fn gather(now: Int, won_at: Int?) -> List<SkyLantern> {
  since = F32(now - (won_at else return [])) / ticks_per_second
  List
    .filled_by(lantern_count, k => aloft(k, since - random(k) * 16))
    .filter(one => one.opacity > 0)
}

fn aloft(number: Size, seconds: F32) -> SkyLantern {
  flower =
    meals.flower(number % banks.tree_count, number / banks.tree_count % meals.flowers_per_tree)
  size = flower.y * (0.007 + random(number + 500) * 0.005)
  drift =
    (random(number + 900) - flower.x / banks.size.x) * 2 + sin(seconds * 0.5 + size * 9) * 0.15
  SkyLantern {
    at: flower + vec2(drift, -4) * (seconds * size),
    size,
    opacity: smoothstep(0, 1.5, seconds) * smoothstep(flight_seconds, flight_seconds - 8, seconds),
    waterline: flower.y,
  }
}

pub SkyLantern is Figure {
  fn quad(self, _time: F32) -> Quad { Quad.square(@at, @size * 4) }

  fn mirror_line(self) -> F32 { @waterline }

  // The paper is wider at the top, and brightest just over the flame.
  fn color_at(self, spot: Spot, _light: Rgb) -> Rgba {
    at = (spot.at - @at) / @size
    outline = abs(at.x / (0.72 - at.y.clamp(-1, 1) * 0.14)).powi(3) + at.y.powi(4)
    paper =
      rgb(1.1, 0.24, 0.04) + rgb(4, 2.2, 0.6) * exp(-(at - vec2(0, 0.7)).length_squared() * 2.4)
    halo = rgb(0.5, 0.16, 0.03) * (exp(-at.length()) * smoothstep(4, 2, at.length()))
    halo.with_alpha(0).mix(paper.opaque(), smoothstep(1.2, 0.7, outline)) * @opacity
  }
}

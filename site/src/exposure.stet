// A long exposure of the river. Every flash leaves a mark in the color of its tempo, which fades
// slowly. Flashes from one perch pile up, so each tree takes the color of its rhythm.
import shading { Rgb, Vec2, black, exp }
import ./palette
import ./rules/clock { Tempo, ticks_per_second }

const fade_ticks = 4 * ticks_per_second
const long_ago = -100_000

// `light` is how bright the mark was at the tick `made_at`, when it last had a flash.
pub data Mark { at: Vec2, light: Rgb = black, made_at: Int = long_ago }

pub fn Mark.light_at(self, now: Int) -> Rgb { @light * exp(F32(@made_at - now) / F32(fade_ticks)) }

// `latest` has a mark for each firefly.
pub type Exposure { pub readonly latest: List<Mark> }

pub fn Exposure.new(firefly_count: Size) -> Exposure {
  Exposure { latest: List.filled(firefly_count, Mark { at: Vec2.zero() }) }
}

pub fn Exposure.record(edit self, id: Size, at: Vec2, tempo: Tempo, now: Int) {
  light = @latest[id].light_at(now) + palette.color_of(tempo)
  @latest[id] = Mark { at, light, made_at: now }
}
